# Reviews

## 2027-01-09, at dd6d3a2
No bug found.

### What was tried
All of it ran in separate programs that added the package, as a user's would.
- 40,000 random edits, revisions, projections, growths, cuts and cuttings into pieces, against a new model of README.md's rules. About a quarter were refused, some for the smallest or largest Int. Every answer agreed, including which block is named as over the limit.
- The same calls with 15 types of item, both built and released. They included optionals that are none, NaN, an empty record, items that can't be copied, and pairs inside a pair.
- A release of a program with `must only panic explicitly`, `claim never panics` around `cut_into_pieces`, and items that have a cleanup.
- Times at one and two million items: pieces of lopsided, one-sided and densely linked pairs, rejoining them, edits at the end, an item linked to all of the other side, repeated links, and a million insertions at one place. None was quadratic, and none took 2 s.
- Keeping 300 uneven pieces, emptied pairs, or lists of deleted items. None held on to a long pair's memory.

### For the owner to decide
These follow from what README.md or NOTES.md says, but could hurt a user. The worst comes first.
1. **A refused call destroys the items that it was given, if they can't be copied.** A revision with one good replacement and one bad range is refused and leaves the pair as it was, but the new items of both changes are dropped, and their cleanups run. One bad link given to `Linked.new` drops both whole sequences. The caller can't correct the mistake and try again. Should a refusal hand them back, or should there be a way to check a revision first?
2. **One long link stops all of `cut_into_pieces`, and the advice for that is quadratic.** This is NOTES.md's open question. Take a word-for-word pair with a limit of 20, and also link every 100th word to the one 25 places on. A refusal names only the first block, and README.md says to unlink some of it and call again. That loop takes 1.1 s for 100,000 words, and 266 s for a million, where one call takes 0.1 s. A caller could find all the blocks with `cuts()`, but isn't told to. Should the problem name them all, or README.md say that?
3. **Rewriting a long linked passage can use up the memory.** One `replace` of 5,000 word-for-word items by as many took 0.4 GB, and of 10,000 took 1.5 GB, as README.md warns. At that rate 100,000 would need 150 GB, which wasn't tried. Nothing refuses it first.
4. **Asking `can_cut` at every position is quadratic.** It took 8 s for 50,000 word-for-word items, and 33 s for 100,000. README.md gives the cost of one call, but its advice for long pairs doesn't say to use `cuts()`.

## 2027-01-09, a second review, at 4e0bfa5
One bug, in adding the package through another one. No call gave a wrong answer.

### The bug
**`stet add` fails for a library that's built on this package.**
- Input: make a library with `stet new lib1 package empty`, and add this package to it as `text/linked`. Give it this lib1.stet, with which its own `stet release` passes:
  ```stet
  pub module

  import text/linked { Link, Linked, Problem }

  pub fn count() -> Int fails Problem {
    Linked<Int>.new([1], [2], [Link(0, 0)]).links().size
  }
  ```
  Then, in a program from `stet new app tool empty`, run `stet add ../lib1 text/lib1`.
- Right answer: `add: passed.`, as when the package is added directly. README.md says "The package declares `must not panic`, and `stet add` proves that."
- What it did: it exited with 3 and `add: NOT READY`, after this error:
  ```
  deps/text.linked/core/trail.stet:49:32: error: unproved: This arithmetic may overflow, and `must not panic` covers it. This is in package `text/linked`. Its author needs to fix it. Also at 49:56.
  ```
  A library that also calls `revise` and `cut_into_pieces` got 13 such errors, in 8 files. Adding it again doesn't help, nor does adding this package directly first.
- How far it goes: the library is installed anyway, and the programs built, were released and gave the right answers. `stet prove deps` passes too. So the harm is a failed step in a script, and users being told that the package may crash. Three tiny packages with `must not panic` were added the same way with no error, but the toolchain hasn't been ruled out.

### What was tried
This review left the model alone, and looked at the ways in which a program can use the package.
- `claim never panics` around every call, released with six types of item: text, bytes, frozen values, and records with floats, with a map and a set, or with a `where`. All were proved.
- A web page that keeps a pair and its undo history, tested and released. A library that wraps the package, called from Python and from another Stet program.
- A pair given its own items or itself, as in `pair.append(pair)`, one list of changes used twice, a frozen pair, pieces edited by several tasks, and 1,000 tasks adding to one shared pair. Changing a pair through `items` or `partners`, or through a stale `get`, doesn't compile.
- 100,000 random calls on items with a cleanup, a third of them refused, both built and released. After each, every item was either in the pair once or had been dropped once.
- Times at a million items for reversed, scattered and interleaved links, 1.5 million mixed changes in a revision, and a million edits at the end of a summary's long side. None took a second.

### For the owner to decide
The four questions above are still open. These are smaller.
1. **`locate` isn't just a binary search, as README.md says it is.** Its time also grows with the changes inside the range. That matters for a caret, since an empty range goes nowhere, and the obvious way round is to locate everything before it. After splitting every fifth word, doing that for each position took 4 s for 100,000 words, and 16 s for 200,000. Should the record say where a place went, or README.md give that cost?
2. **A wrapper can't pass `Link`, `Span`, `Side`, `Selection` or `Problem` to Python.** `stet release --lib python` refuses an `export fn` that has one, saying that the type "isn't pub, or is in a private module". An alias in the wrapper doesn't help. Converting to types of its own works, and a record that's declared in another package's `pub module` needs no converting. Are other languages meant to be callers?
