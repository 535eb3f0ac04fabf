# Reviews

## 2027-01-09, at dd6d3a2
No bug found.

### What was tried
All of it ran in separate programs that added the package, as a user's would.
- 40,000 random edits, revisions, projections, growths, cuts and cuttings into pieces, against a new model of README.md's rules. About a quarter were refused, some for the smallest or largest Int. Every answer agreed, including which block is named as over the limit.
- The same calls with 15 types of item, both built and released. They included optionals that are none, NaN, an empty record, items that can't be copied, and pairs inside a pair.
- A release of a program with `must only panic explicitly`, `claim never panics` around `cut_into_pieces`, and items that have a cleanup.
- Times at one and two million items: pieces of lopsided, one-sided and densely linked pairs, rejoining them, edits at the end, an item linked to all of the other side, repeated links, and a million insertions at one place. None was quadratic, and none took 2 s.
- Keeping 300 uneven pieces, emptied pairs, or lists of deleted items. None held on to a long pair's memory.

### For the owner to decide
These follow from what README.md or NOTES.md says, but could hurt a user. The worst comes first.
1. **A refused call destroys the items that it was given, if they can't be copied.** A revision with one good replacement and one bad range is refused and leaves the pair as it was, but the new items of both changes are dropped, and their cleanups run. One bad link given to `Linked.new` drops both whole sequences. The caller can't correct the mistake and try again. Should a refusal hand them back, or should there be a way to check a revision first?
2. **One long link stops all of `cut_into_pieces`, and the advice for that is quadratic.** This is NOTES.md's open question. Take a word-for-word pair with a limit of 20, and also link every 100th word to the one 25 places on. A refusal names only the first block, and README.md says to unlink some of it and call again. That loop takes 1.1 s for 100,000 words, and 266 s for a million, where one call takes 0.1 s. A caller could find all the blocks with `cuts()`, but isn't told to. Should the problem name them all, or README.md say that?
3. **Rewriting a long linked passage can use up the memory.** One `replace` of 5,000 word-for-word items by as many took 0.4 GB, and of 10,000 took 1.5 GB, as README.md warns. At that rate 100,000 would need 150 GB, which wasn't tried. Nothing refuses it first.
4. **Asking `can_cut` at every position is quadratic.** It took 8 s for 50,000 word-for-word items, and 33 s for 100,000. README.md gives the cost of one call, but its advice for long pairs doesn't say to use `cuts()`.
