# Notes

## Open questions about the spec
None.

## Rules that must always hold
1. A link never points at an item that isn't there, and it looks the same from both sides.
2. Links follow their items. After an edit or a revision, two items are linked just when old items
   that they stand for were. Moving never loses or adds an item or a link.
3. Projecting a range gives every item that's linked to it and no other, even where links cross.
4. A grown selection contains the original, no link leaves it, and no smaller one would do.
5. Every cut that's offered breaks no link, and every cut that breaks no link is offered.
6. Cutting a pair, at an offered cut or into pieces, puts every item in exactly one of the new
   pairs, in order and with all of its links. Rejoining them gives back the same pair.
7. No piece has more items on either side than the limit, and no other choice among the offered cuts
   would fit it in fewer pieces.
8. The list of blocks over a limit has every one, in order, and no other. It's empty just when
   cutting into pieces would succeed.
9. A call that's refused changes nothing, and its problem names what was really wrong. A revision is
   refused as a whole. Asking about it first gives the same problem, or none just when it would
   succeed, and leaves the pair, the list and its items as they were.
10. A revision's record says exactly where each old item went, whatever is done to the pair later.
11. No call panics, and the package declares that to the programs that import it.
12. A program can be released with the package as it comes, whichever calls it makes and whatever
    its type of item, and gets the same answers as when it's only built. A library that's built on
    the package can be added too, whichever calls it makes, with no trust, grant or extra line.

## Other rules
- A cut keeps the two starts together and the two ends together, so two halves that have swapped
  places offer no cut between them.
- A link that's given twice counts once, and so does one that two merged items both had.
- An insertion at a place that doesn't exist, alone or in a revision, is refused for its empty
  range, such as 6..6.
- A split or merge of nothing, at a place that doesn't exist, is refused for the place.
- `has_link` answers no if either item doesn't exist, where `unlink` is refused.
- Among the old items that a revision returns, a move has an empty list.
- Two changes that clash are named in list order, whichever of them is inside the other.
- A move that arrives at the edge of a moved range stays behind, as an insertion does.
- A move to an edge of its own range still arrives there in list order, so it can change places with
  an insertion or another move.
