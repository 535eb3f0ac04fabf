# Notes

## Open questions about the spec
- **Which links do the pieces of a split item get?** Each piece gets all of them, since the package
  can't know which piece means what, and dropping one would be a silent loss. The caller can unlink
  the rest.
- **May a cut pair the start of one sequence with the end of the other?** No. A cut keeps the two
  starts together and the two ends together, so two halves that have swapped places offer no cut
  between them.
- **Does an empty range in a selection have to stay inside the grown one?** No. It holds no items, so
  any range contains it, and a caret on one side doesn't stretch the selection to reach it.
- **Should `replace` of many items by many link every new one to every old partner?** It does, so
  that no link is lost, but the links multiply: 10,000 words replaced by 10,000 make 100 million.
  It could instead refuse unless the old or the new items number at most one.
- **How long a pair has to be quick to edit all over?** The spec gives no size. Links are stored by
  position, so reading is quick, and an edit takes time in proportion to what follows it. Editing
  every word of 40,000 takes 3 to 6 s, and that grows with the square of the length. If the last
  item is linked to both ends of a million, even an edit there takes 3 ms. A tree would make every
  edit quick, but reading would be slower, and `items` couldn't return a slice.

## Rules that must always hold
1. A link never points at an item that isn't there, and it looks the same from both sides.
2. Links follow their items through every edit. None is lost unless its item is deleted, and none
   appears between items that had nothing to do with each other.
3. Projecting a range gives every item that's linked to it and no other, even where links cross.
4. A grown selection contains the original, no link leaves it, and no smaller one would do.
5. Every cut that's offered breaks no link, and every cut that breaks no link is offered.
6. Splitting at an offered cut and rejoining gives back every item and every link.
7. A call that's refused changes nothing, and its problem names what was really wrong.

## Other rules
- A link that's given twice counts once, and so does one that two merged items both had.
- An item that's inserted between two items with the same partner still has no links.
- Deleting an item never deletes its partners, even if that leaves them with no links.
- `grow` returns an empty range as it was given, unless a link pulls something in on that side.
- A refused `insert` names its position as an empty range, such as 6..6.
- A split or merge of nothing, at a place that doesn't exist, is refused for the place.
- `unlink` is refused if either item doesn't exist, while `has_link` just answers no.
- A refused call doesn't hand back the items that it was given, which matters if they can't be copied.
