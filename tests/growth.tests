import linked { Link, Linked, Selection, Span }
import ./model { Sketch, all_spans }
import ./samples { links, sentence, words }

test "a selection takes in what its links cross" {
  grown = sentence().grow(Selection.on(:left, Span(1, 3)))  // "have read"
  expect grown == Selection { left: Span(1, 5), right: Span(1, 5) }
}

test "a selection that's already self-contained only gains its partners" {
  grown = sentence().grow(Selection.on(:right, Span(2, 4)))  // "das Buch"
  expect grown == Selection { left: Span(3, 5), right: Span(2, 4) }
  expect sentence().grow(grown) == grown
}

test "growth follows a chain of links in both directions" {
  pair =
    Linked.new(words("a b c d e"), words("v w x y z"), links("0-0 0-1 1-1 1-2 2-2 2-3 3-3 4-4"))
  expect pair.grow(Selection.on(:left, Span(2, 3)))
    == Selection { left: Span(0, 4), right: Span(0, 4) }
}

test "a selection with no links stays as it is" {
  pair = Linked.new(words("a b c"), words("x y"), links("0-0 2-1"))
  selection = Selection { left: each(Span(1, 2), Span(2, 2)), right: Span(1, 1) }
  expect pair.grow(selection) == selection
}

test "a side that's left out can be a sequence with no items" {
  selection = Selection.on(:left, Span(0, 1))
  expect Linked.new(words("a"), words(""), []).grow(selection) == selection
  expect Linked.new(words(""), words(""), []).grow(Selection {}) == Selection {}
}

test "a caret on the other side doesn't stretch the result" {
  grown = sentence().grow(Selection { left: Span(0, 1), right: Span(4, 4) })
  expect grown == Selection { left: Span(0, 1), right: Span(0, 1) }
}

test "a selection outside the sequences is refused" {
  span = each(Span(-1, 2), Span(3, 2), Span(4, 6))
  expect sentence().grow(Selection { left: span }) fails :no_such_range(:left, _)
  expect sentence().grow(Selection { right: span }) fails :no_such_range(:right, _)
}

fn is_in(at: Int, span: Span) -> Bool { span.start <= at and at < span.end }

fn is_part(inner: Selection, outer: Selection) -> Bool {
  for at in inner.left.start..inner.left.end {
    if not is_in(at, outer.left) { return false }
  }

  for at in inner.right.start..inner.right.end {
    if not is_in(at, outer.right) { return false }
  }

  true
}

test "a grown selection is the smallest of all those that would do" (sketch: Sketch, pick: u16) {
  model = sketch.model()
  ties = model.links()
  all = all_spans(model.left.size)
    .flat_map(left => all_spans(model.right.size).map(right => Selection { left, right }))
  original = all[Int(pick) % all.size]
  candidates = all.filter(
    other => is_part(original, other)
      and ties.all(link => is_in(link.left, other.left) == is_in(link.right, other.right))
  )

  grown = model.pair().grow(original)
  expect candidates.has(grown)
  expect candidates.all(other => is_part(grown, other))
  expect grown.left.start < grown.left.end or grown.left == original.left
  expect grown.right.start < grown.right.end or grown.right == original.right
}
