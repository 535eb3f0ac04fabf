import linked { Link, Linked, Side, Span }
import ./model { Sketch, all_spans }
import ./samples { links, sentence, words }

test "a range projects to several where links cross" {
  expect sentence().project(:left, Span(1, 3)) == [Span(1, 2), Span(4, 5)]
  expect sentence().cover(:left, Span(1, 3)) == Span(1, 5)
  expect sentence().project(:right, Span(2, 5)) == [Span(2, 5)]
}

test "a range with no links projects to nothing" {
  pair = Linked.new(words("a b c"), words("x"), links("0-0 2-0"))
  span = each(Span(1, 2), Span(0, 0), Span(3, 3))
  expect pair.project(:left, span).is_empty() and pair.cover(:left, span) is none
}

test "a range outside the sequence has no projection" {
  span = each(Span(-1, 2), Span(3, 2), Span(4, 6))
  expect sentence().project(each(Side.all), span) fails :no_such_range(_, _)
  expect sentence().cover(each(Side.all), span) fails :no_such_range(_, _)
}

fn linked_positions(all: [Link], side: Side, span: Span) -> List<Int> {
  var found = List<Int>()
  for link in all {
    (near, far) = if side == :left { (link.left, link.right) } else { (link.right, link.left) }
    if span.start <= near < span.end { found.push_unique(far) }
  }

  found.sorted()
}

test "every range projects to just the items that it's linked to" (sketch: Sketch, side: Side) {
  model = sketch.model()
  pair = model.pair()
  for span in all_spans(pair.size(side)) {
    expected = linked_positions(model.links(), side, span)
    runs = pair.project(side, span)
    expect runs.flat_map(run => List.filled_by(run.end - run.start, i => run.start + i)) == expected
    expect runs.size == expected.count(far => not expected.has(far - 1))
    hull = expected.last().map(last => Span(expected[0], last + 1))
    expect pair.cover(side, span) == hull
  }
}
