# linked
This Stet package keeps two sequences lined up while you edit them, such as a sentence and its translation, or a transcript and its summary. You give it both sequences and the links between their items. An item may have any number of links, and the links may cross.

The links then follow their items through every edit. You can ask what a range on one side corresponds to on the other, grow a selection until no link leaves it, and find where both sequences can be cut without breaking a link.

## Getting started
Add the package to your program with `stet add PATH/TO/linked text/linked`. Then put this in src/main.stet, and run it with `stet run`. Positions count from 0, `Link(2, 4)` links left item 2 to right item 4, and `Span(1, 3)` is items 1 and 2.

```stet
import text/linked { Cut, Link, Linked, Selection, Span }

fn main() {
  english: List<Text> = ["I", "have", "read", "the", "book"]
  german: List<Text> = ["Ich", "habe", "das", "Buch", "gelesen"]
  links = [Link(0, 0), Link(1, 1), Link(2, 4), Link(3, 2), Link(4, 3)]
  var pair = Linked.new(english, german, links)

  // Find the German for "have read", which is in two places.
  for run in pair.project(:left, Span(1, 3)) {
    Console.print(pair.items(:right)[run.start..run.end].join(" "))
  }

  // To be self-contained, that selection has to take in "the book" too.
  grown = pair.grow(Selection.on(:left, Span(1, 3)))
  Console.print(pair.items(:left)[grown.left.start..grown.left.end].join(" "))

  // Split "book" in two. Both parts are linked to "Buch".
  pair.split(:left, 4, ["phone", "book"])

  // Cut after two words on each side, which breaks no link, and then rejoin.
  tail = pair.split_off(Cut(2, 2))
  Console.print("{tail.items(:left).join(" ")} / {tail.items(:right).join(" ")}")
  pair.append(tail)
}
```
It prints this:
```text
habe
gelesen
have read the book
read the phone book / das Buch gelesen
```
demo/main.stet is a longer example. You can build it in this folder with `stet build demo/main.stet -o tmp/demo`.

## What you can rely on
Stet proves these rules for every pair and every input:
- Links follow their items through every edit, and never point at an item that isn't there.
- Projecting a range gives exactly the items that are linked to it.
- A grown selection is the smallest that contains the original and that no link leaves.
- The cuts on offer are just those that break no link. Splitting at one and rejoining gives back the same pair.
- A call that's refused leaves the pair as it was, and gives a true reason. No call panics, though memory can run out.

Speed, memory use and the wording of problems are only tested. So is the promise that a program which uses the package can be released, and that a library which is built on it can be added. [What's proved](#whats-proved) and [What's only tested](#whats-only-tested) have the full lists.

The rest of this page is for reference. Its examples aren't whole programs, and need the first one's words and links. To run one, put it in that `main`, in place of everything from `var pair` to the end of the body.

## Calls
A `Linked<T>` has a `:left` and a `:right` side, both with items of type `T`. If your two sides hold different things, make `T` a variant. Positions count from 0, and `Span(start, end)` leaves out `end`. A call that's given a position or range that doesn't exist fails with a `Problem` that names it, or in a revision its change, and leaves the pair as it was. It doesn't hand back the items that you passed, so any that can't be copied are lost. See Checking first, below.

| Call | What it does |
|-|-|
| `Linked.new(left, right, links)` | Makes a pair. The links may come in any order. |
| `items(side)`, `size(side)`, `has_item(side, at)` | Read one sequence. |
| `get(side, at)` | Returns one item or none. Changing it in place keeps its links. |
| `links()`, `has_link(link)`, `partners(side, at)` | Read the links. Both lists are in ascending order, `links()` by left end and then right. |
| `link(link)`, `unlink(link)` | Add or remove a link, and say whether that changed anything. |
| `insert(side, at, items)` | Inserts items, which have no links. |
| `delete(side, span)` | Removes items and their links, and returns the items. |
| `split(side, at, pieces)` | Replaces an item with one or more parts. Each gets all of its links. |
| `merge(side, span, merged)` | Replaces one or more items with one, which gets all of their links. |
| `replace(side, span, items)` | Replaces any range with any items. Each new item gets all the links of the old ones, which are returned. |
| `revise(changes)` | Makes many replacements and moves in one go. See Revisions, below. |
| `revision_problem(changes)` | Returns the problem that `revise` would be refused with, or none. It changes nothing. |
| `project(side, span)` | Returns exactly the linked items of the other side, as the fewest ranges, in order. |
| `cover(side, span)` | Returns the smallest single range around those, or none. |
| `grow(selection)` | Returns the smallest pair of ranges that contains the selection and that no link leaves. An empty range holds no items, so the result isn't stretched to reach it. |
| `cuts()` | Returns every place where both sequences can be cut, in order, including the two ends. |
| `can_cut(cut)` | Says whether one cut is among those. |
| `split_off(cut)` | Keeps what's before the cut and returns the rest, or fails and names a link that would break. |
| `append(tail)` | Joins another pair to the end. |
| `cut_into_pieces(limit)` | Empties the pair into pieces with at most `limit` items on each side. See Pieces, below. |
| `blocks_over_limit(limit)` | Returns every block that would stop that, in order. It changes nothing. |

`Cut(left, right)` counts the items before it on each side. Unlinked items can go on either side of a cut, so `cuts()` returns each place as a `Gap` with a `first` and a `last` cut, and each sequence can be cut anywhere between the two.

## Revisions
To make many changes, as when you retokenize a book or take in an editor's corrections, use one revision. It's far quicker than single edits, you needn't renumber anything, and a bad change can't leave the work half done. It's also how to reorder items and keep their links.

```stet
var pair = Linked.new(english, german, links)
revision = pair.revise([
  :replace(:left, Span(4, 5), ["phone", "book"]),
  :replace(:left, Span(2, 2), ["just"]),  // With an empty range, it's an insertion.
  :replace(:left, Span(0, 2), ["I've"]),
  :move(:right, Span(4, 5), 2),
])

Console.print(pair.items(:left).join(" "))
Console.print(pair.items(:right).join(" "))
Console.print(revision.removed[2].join(" "))

// A highlight on "have read" is now on "I've" and "read".
for run in revision.record.locate(:left, Span(1, 3)) {
  Console.print("{run.start}..{run.end}")
}
```
With the first example's words and links, it prints this:
```text
I've just read the phone book
Ich habe gelesen das Buch
I have
0..1
2..3
```
Every position refers to the pair as it stood before the call, and a place counts the items before it. A `Change` is one of these:
- `:replace(side, span, items)` treats links as `replace` does, and with no items it's a deletion. If both ends of a link are replaced, each new item of one end is linked to each new item of the other.
- `:move(side, span, place)` takes the items to that place in order, each with just its own links. The place may be at an edge of the range.

A replacement of items that all lie in one moved range travels with it. So does an insertion strictly inside that range, but one at its edge stays behind. Insertions and moves that arrive at the same place come in list order, after the replacement of a range that ends there, and before that of one that starts there. Otherwise the list's order doesn't affect the pair.

The `Revision` that comes back has two fields:
- `removed` has the old items that each change took out, by its position in the list.
- `record.locate(side, span)` says where an old range went, as the fewest ranges, in order. A replaced item went to all the items that replaced it, and a deleted one went nowhere. Inserted items are never in an answer. A range that didn't exist before the revision is refused, and later edits don't change the answers.

The whole revision is refused with `:bad_change(number, fault)` or `:changes_clash(first, second, clash)`, which name changes by their position in the list, from 0. Only changes to the same side can clash.

| Fault or clash | What's wrong |
|-|-|
| `:no_such_range`, `:no_such_place` | A change's range, or a move's place, doesn't exist. |
| `:moves_nothing` | A move's range is empty. |
| `:moves_into_itself` | A move's place is strictly inside its own range. |
| `:both_replace`, `:both_move` | Two replaced ranges share an item, or two moved ranges do. |
| `:replaces_across_moved` | A replaced range has items both inside and outside a moved range. |
| `:inserts_in_replaced` | An insertion, even of nothing, is strictly inside a replaced range. |
| `:moves_into_replaced`, `:moves_into_moved` | A move's place is strictly inside another change's range. |

## Checking first
A refused call drops the new items that you gave it. If they can't be copied, check first, so that you can correct a mistake and still have them. For a revision, `revision_problem(changes)` returns the very problem that `revise` would give, or none. It only reads the list, and takes no longer than revising.

```stet
var pair = Linked.new(english, german, links)
var changes: List<linked.Change<Text>> = [
  :replace(:left, Span(0, 1), ["We"]),
  :replace(:left, Span(5, 6), ["novel"]),
]

if pair.revision_problem(changes) is some(problem) {
  Console.print("{problem}")
  if edit changes[1] is :replace(_, span, _) { span = Span(4, 5) }
}

if pair.revision_problem(changes) is none { pair.revise(changes) }
Console.print(pair.items(:left).join(" "))
```
With the first example's words and links, it prints this:
```text
change 1 has a range that doesn't exist
We have read the novel
```
The answer holds until the pair or the list is changed. The other calls that take items succeed just when these are true:

| Call | What to check |
|-|-|
| `Linked.new(left, right, links)` | `links.all(link => 0 <= link.left < left.size and 0 <= link.right < right.size)` |
| `insert(side, at, items)` | `0 <= at <= pair.size(side)` |
| `split(side, at, pieces)` | `pair.has_item(side, at) and not pieces.is_empty()` |
| `merge(side, span, merged)` | `span.fits(pair.size(side)) and not span.is_empty()` |
| `replace(side, span, items)` | `span.fits(pair.size(side))` |

## Pieces
When only so many items fit in a request, a subtitle or a page, `cut_into_pieces(limit)` returns the pair as a list of pieces, in order, with at most that many items on each side.

```stet
var pair = Linked.new(english, german, links)
for piece in pair.cut_into_pieces(4) {
  Console.print("{piece.items(:left).join(" ")} / {piece.items(:right).join(" ")}")
}
```
With the first example's words and links, it prints this:
```text
I have / Ich habe
read the book / das Buch gelesen
```
Pieces are filled from the front. Each ends at the furthest cut on offer that keeps both of its sides within the limit, so unlinked items go in the earlier piece as far as they fit, and no other choice of cuts would make fewer pieces. A piece is an ordinary pair, whose positions start from 0. It may have no items on one side, but never on both, so an empty pair gives no pieces. The items move into the pieces, and the pair is left empty and can be used again.

| Problem | What's wrong |
|-|-|
| `:limit_below_one(limit)` | The limit is below 1. That's refused even for an empty pair. There's no upper bound. |
| `:block_over_limit(block, limit)` | Links tie more items together than fit, as with "read the book" and a limit of 2. `block` is a `Selection` of the first such stretch, which no cut divides. The whole cutting is refused. |

To clear such blocks, list them all with `blocks_over_limit(limit)`, unlink some of each or raise the limit, and then cut. Don't call `cut_into_pieces` again for each one, since every call reads the whole pair. Each block is a `Selection`, as the problem would name it, and unlinking doesn't change their positions. The list is empty just when cutting would succeed, and a limit below 1 is refused in the same way.

## Speed and memory
`project`, `cover` and `grow` only visit the items that they select, and their links. `can_cut`, `split_off` and `append` take time in proportion to the tail, and `cuts` visits each item twice. An edit renumbers the links that come after it, so with a million items a side it takes about 30 ms at the start, and under a microsecond at the end unless links reach far back from there. `link` and `unlink` take time in proportion to the links that their two items have.

A revision rebuilds the whole pair, in time that's about in proportion to the items, the links before and after, and the changes, in whatever order. With a million items a side, splitting every fifth takes about 0.3 s, and a single change isn't much quicker. Its record needs memory only for the changes. `locate` does a binary search, and then takes time for each change inside the range, so a single item is quick and a long range may not be.

`cut_into_pieces` takes time about in proportion to the items and links, however many pieces there are. With a million items a side, it takes 0.1 to 0.2 s. `blocks_over_limit` takes less, however many blocks there are.

So on a long pair:
- To change an item and keep its links, use `get` and not `replace`. To make many other changes throughout, use `revise`.
- To follow a caret through a revision, `locate` the one item beside it, and not everything before it. The caret goes to the end of where the item before it went, or to the start of where the one after it went. A deleted item went nowhere, so then use the nearest one that's left. After splitting every fifth of 200,000 words, asking about each single item takes 20 ms in all, and about everything before each takes 15 s or more.
- To find where it can be cut, call `cuts` once, and don't ask `can_cut` at each position. With 100,000 items a side, the one takes 6 ms, and the other 8 s or more.
- To cut it into many pieces, use `cut_into_pieces`. With 100,000 items a side in 5,000 pieces, that takes 6 ms, and taking them off the front with `split_off` takes 2 s or more.
- To rewrite a long passage, `delete` it and `insert` the new one. A replacement, alone or in a revision, links every new item to every old partner, so for 10,000 linked words it makes 100 million links, in 1.5 GB.

A call that takes out most of a sequence frees its memory, so it's cheap to keep small pieces of a long pair. A pair that shrinks a little at a time keeps its spare room, as a list does.

## Releasing your program
A program that adds the package can be released with any of its calls and its own type of item, and needn't trust the package or grant it anything. The package declares `must not panic`, and `stet add` proves that. A library that's built on the package can be added in the same way.
- Your release still keeps some of the package's checks at run time, and its report counts them as places where a package can panic. They're proved here never to fail.
- To rely on the promise in your own proofs, write `claim never panics` in your function that calls the package. Stet then proves it for your type of item.
- `must only panic explicitly` works in your files too. But your own `must not panic` is refused for most calls, since that line counts the checks that remain.

## What's proved
Items and links:
- A link never points at an item that isn't there, and it's the same from both sides.
- `new`, `link`, `unlink`, `insert`, `delete`, `split`, `merge` and `replace` leave exactly the items and links that the table of calls says. Every other link stays with its items.
- When a sequence is edited, its other items keep their partners. The only edit that can take the last link from an item of the other side is a deletion.
- Deleting what was just inserted, or merging what was just split back into the old item, gives back the same pair.
- `get` returns the item at that position of that side, or none if there isn't one. Storing an item through it changes no other item and no link.
- `links` and `partners` list every link that they should, once and in order.
- Two pairs are `==` just when they have the same items and links, however each was made.

Revisions:
- A revision leaves exactly the items that the Revisions section says, in that order, and returns the old items of each replacement. A new item stands for the old ones that it replaced, and a kept one for itself. Two items are then linked just when old items that they stand for were.
- Its record says exactly where each old item went, and `locate` gives that for any old range as the fewest ranges, in order.
- A revision that only moves items never loses or adds an item or a link.
- `revision_problem` gives a problem just when the revision would be refused, and it's the same problem.

Ranges and cuts:
- `project` returns exactly the linked items, as the fewest ranges, in order. `cover` returns the smallest range around them, or none if there are none.
- A grown selection contains the original, no link leaves it, and no smaller one would do. An empty range comes back as it was given, unless a link pulls something in on that side.
- `cuts` and `can_cut` offer every cut that breaks no link, and no other.
- Splitting at an offered cut succeeds, and rejoining gives back every item and every link.
- `cut_into_pieces` puts every item in exactly one piece, in order and with just its own links, and leaves the pair empty. Rejoining the pieces gives back the same pair.
- No piece is empty, or has more items on a side than the limit. Each ends at the furthest cut that fits, and no other choice of cuts would fit in fewer pieces.
- `blocks_over_limit` lists every block that's over the limit, once and in order, and no other. It's empty just when `cut_into_pieces` would succeed, and otherwise has the block that the refusal names.

Refusals:
- A call is refused only for one of these:
  - a position, range or cut that doesn't exist
  - a cut that would break a link
  - a split into no parts, or a merge of no items
  - a revision that has one of the listed faults or clashes
  - a limit that's below 1, or for `cut_into_pieces` one that no choice of cuts would fit
- The checks in the table under Checking first are true just when their calls succeed.
- A refused call leaves the pair as it was. That doesn't cover new items that you passed to it: those that can't be copied are lost, even from the good changes of a refused revision.
- A `Problem` gives a true reason: what it names really is missing, would break, is at fault, clashes, or is over the limit and can't be divided. If several things are wrong, it isn't proved which is named.
- No call panics, though memory can run out.

These rules are stated as claims, in the calls' own code and in proved.stet. All are checked for items of type Int, and the calls' own also for items that can't be copied, are recursive or hold a function. Apart from `==`, the code never looks inside an item.

## What's only tested
- Tests check the wording of problems, and that the block that's named as over the limit is the first one.
- Scripts check that a program which adds the package can be released, and then gets the same answers as when it's only built. test/release_examples.sh tries this page's examples, and compares what they print with what's shown here. test/release_every_call.sh tries every call, with items that can't be copied, are recursive or hold a function.
- Scripts check that a library which is built on the package can be added. test/add_small_library.sh and test/add_full_library.sh try a small one and one that makes every call. slow/add_each_call.sh, which is run by hand, tries each call by itself.
- For speed, test/large.stet runs the calls on a million items a side, and fails if a check takes 10 s of CPU time, where each should take well under one. That catches one of those checks becoming quadratic, but not a few times slower. It doesn't time the slow uses that are described above. The times above were measured, and nothing checks them.
- For memory, test/memory.stet makes small pairs from long ones by each call that can, and fails if they, a pair that was emptied into pieces or a revision's record hold on to the long ones' memory.

The tests also compare edits, revisions, projection, growth, cuts, pieces and the blocks over a limit with a plain model.
