# Notes

## Open questions about the spec
None.

## Rules that must always hold
1. A link never points at an item that isn't there, and it looks the same from both sides.
2. Links follow their items through every edit. None is lost unless its item is deleted, and none
   appears between items that had nothing to do with each other.
3. Projecting a range gives every item that's linked to it and no other, even where links cross.
4. A grown selection contains the original, no link leaves it, and no smaller one would do.
5. Every cut that's offered breaks no link, and every cut that breaks no link is offered.
6. Splitting at an offered cut and rejoining gives back every item and every link.
7. A call that's refused changes nothing, and its problem names what was really wrong. A revision is
   refused as a whole.
8. After a revision, two items are linked just when the old items that they stand for had a link
   between them. Moving never loses or adds an item or a link.
9. A revision's record says exactly where each old item went, whatever is done to the pair later.
10. No call panics, and the package declares that to the programs that import it.
11. A program can be released with the package as it comes, whichever calls it makes and whatever
    its type of item, and gets the same answers as when it's only built. So no guard in a generic
    function may need the claims to prove it (core/checks.stet). A library that's built on the
    package can be added too, whichever calls it makes, with no trust, grant or extra line. That
    file says what a `proved require` has to avoid for that.
12. When a pair is cut into pieces, no piece has more items on either side than the limit.
13. Every item is in exactly one piece, with all of its links, and both sides keep their order.
14. No other choice among the offered cuts would fit the limit in fewer pieces.
15. Asking about a list of changes gives a problem just when the revision would be refused, and it's
    the same problem. Asking changes nothing, and leaves the list and its items with the caller.
16. The list of blocks over a limit has every one, in order, and no other. It's empty just when
    cutting into pieces would succeed.

## Other rules
- A cut keeps the two starts together and the two ends together, so two halves that have swapped
  places offer no cut between them.
- An empty range in a selection holds no items, so the grown one isn't stretched to reach it.
- A link that's given twice counts once, and so does one that two merged items both had.
- An item that's inserted between two items with the same partner still has no links.
- Deleting an item never deletes its partners, even if that leaves them with no links.
- `grow` returns an empty range as it was given, unless a link pulls something in on that side.
- A refused `insert` names its position as an empty range, such as 6..6.
- A split or merge of nothing, at a place that doesn't exist, is refused for the place.
- `unlink` is refused if either item doesn't exist, while `has_link` just answers no.
- A refused call doesn't hand back the items that it was given, which matters if they can't be copied.
- A block that's over the limit refuses the whole cutting, which names the first one and the limit.
- Listing the blocks over a limit refuses a limit below 1 even for an empty pair, as cutting does.
- A revision returns one list of old items for each change, and a move's is empty.
- Two changes that clash are named in list order, whichever of them is inside the other.
- In a revision, an insertion at a place that doesn't exist is refused for its empty range.
- A move that arrives at the edge of a moved range stays behind, as an insertion does.
- A move to an edge of its own range still arrives there in list order, so it can change places with
  an insertion or another move.
