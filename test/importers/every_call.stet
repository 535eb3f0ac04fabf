// Makes every call, once for each of several types of item. test/release_every_call.sh releases it,
// and test/add_full_library.sh makes a library of all that comes before `main`.

import linked { Change, Cut, Link, Linked, Problem, Selection, Span }

// It can't be copied or compared.
unique type Token { number: Int }

type Tree = leaf(Int) | branch(List<Tree>)

fn Tree.total(self) -> Int {
  match self {
    :leaf(number) => number
    :branch(children) => children.sum(child => child.total())
  }
}

type Action { run: fn(Int) -> Int }

fn add(a: Int, b: Int) -> Int { a + b }

fn describe<T: Owned>(pair: Linked<T>, number: fn(T) -> Int) -> Text {
  links = pair.links().map(link => "{link.left}-{link.right}").join(" ")
  "{pair.items(:left).map(number)} {pair.items(:right).map(number)} {links}"
}

fn ranges(spans: [Span]) -> Text { spans.map(span => "{span.start}..{span.end}").join(" ") }

fn make_every_call<T: Owned>(item: fn(Int) -> T, number: fn(T) -> Int) -> List<Text> {
  var lines = List<Text>()
  var pair = Linked.new([item(1), item(2)], [item(3), item(4)], [Link(1, 1), Link(0, 0)])
  lines.push("new: {describe(pair, number)}")
  lines.push("size: {pair.size(:left)}")
  lines.push("has_item: {pair.has_item(:left, 1)} {pair.has_item(:right, 2)}")
  lines.push("has_link: {pair.has_link(Link(0, 0))} {pair.has_link(Link(0, 1))}")
  lines.push("link: {pair.link(Link(0, 1))}")
  lines.push("partners: {pair.partners(:right, 1)}")
  lines.push("unlink: {pair.unlink(Link(0, 1))}")

  if edit pair.get(:right, 1) is some(place) { place = item(5) }
  lines.push("get: {describe(pair, number)}")
  pair.insert(:left, 1, [item(6)])
  lines.push("insert: {describe(pair, number)}")
  deleted = pair.delete(:left, Span(1, 2))
  lines.push("delete {deleted.map(number)}: {describe(pair, number)}")
  pair.split(:right, 0, [item(7), item(8)])
  lines.push("split: {describe(pair, number)}")
  pair.merge(:right, Span(0, 2), item(9))
  lines.push("merge: {describe(pair, number)}")
  replaced = pair.replace(:left, Span(1, 2), [item(10), item(11)])
  lines.push("replace {replaced.map(number)}: {describe(pair, number)}")

  gaps = pair.cuts().map(gap => (gap.first.left, gap.first.right))
  lines.push("cuts: {gaps}")
  lines.push("can_cut: {pair.can_cut(Cut(1, 1))} {pair.can_cut(Cut(2, 1))}")
  tail = pair.split_off(Cut(1, 1))
  lines.push("split_off: {describe(pair, number)} and {describe(tail, number)}")
  pair.append(tail)
  lines.push("append: {describe(pair, number)}")

  revision = pair.revise([:move(:left, Span(0, 1), 2), :replace(:right, Span(0, 1), [item(12)])])
  lines.push("revise {revision.removed[1].map(number)}: {describe(pair, number)}")
  lines.push("locate: {ranges(revision.record.locate(:left, Span(1, 3)))}")
  _ = pair.revise([:move(:left, Span(0, 2), 1)]) catch problem { lines.push("{problem}") }

  changes: List<Change<T>> = [:replace(:left, Span(3, 4), [item(13)])]
  if pair.revision_problem(changes) is some(problem) { lines.push("revision_problem: {problem}") }

  lines.push("project: {ranges(pair.project(:right, Span(1, 2)))}")
  if pair.cover(:right, Span(1, 2)) is some(hull) { lines.push("cover: {ranges([hull])}") }
  grown = pair.grow(Selection.on(:left, Span(0, 1)))
  lines.push("grow: {ranges([grown.left, grown.right])}")

  blocks = pair.blocks_over_limit(2).map(block => ranges([block.left, block.right]))
  lines.push("blocks_over_limit: {blocks.join(" and ")}")
  _ = pair.cut_into_pieces(2) catch problem { lines.push("{problem}") }
  pair.unlink(Link(0, 1))
  pieces = pair.cut_into_pieces(2).map(piece => describe(piece, number))
  lines.push("cut_into_pieces: {pieces.join(" and ")} leave {pair.size(:left)}")
  lines
}

pub fn report() -> Text fails Problem {
  lines = make_every_call(n => Token { number: n }, token => token.number)
    + make_every_call(n => Tree.branch([:leaf(n)]), tree => tree.total())
    + make_every_call(n => Action { run: add(n, _) }, action => action.run(0))
  lines.join("\n")
}

fn main() { Console.print(report()) }
