import linked { Cut, Link, Linked, Problem, Selection, Span }
import ./samples { links, words }

fn message(problem: Problem) -> Text { "{problem}" }

test message {
  :no_such_item(:left, 7)             => "the left sequence has no item at position 7"
  :no_such_range(:right, Span(3, 2))  => "the right sequence has no range 3..2"
  :no_pieces                          => "an item can't be split into no pieces"
  :nothing_to_merge                   => "an empty range can't be merged"
  :no_such_cut(Cut(1, 9))             => "the cut at 1 and 9 is outside the sequences"
  :breaks_link(Link(2, 4))            => "the cut would break the link from 2 to 4"
  :bad_change(3, :no_such_range)      => "change 3 has a range that doesn't exist"
  :bad_change(0, :no_such_place)      => "change 0 has a place that doesn't exist"
  :bad_change(0, :moves_nothing)      => "change 0 moves nothing"
  :bad_change(0, :moves_into_itself)  => "change 0 has its place inside its own range"
  :changes_clash(1, 2, :both_replace) => "changes 1 and 2 clash: they replace the same item"
  :limit_below_one(-1)                => "the limit of -1 is below 1"
}

expect message(:block_over_limit(Selection { left: Span(1, 2), right: Span(3, 8) }, 4))
  == "the block at 1..2 and 3..8 is over the limit of 4, and can't be cut without breaking a link"

// The sides differ in size, so a call that checks the wrong one is caught too.
fn uneven() -> Linked<Text> { Linked.new(words("a b c d"), words("x y"), links("0-1 3-0")) }

test "a refusal names the side and the range that were given" {
  var pair = uneven()
  span = Span(1, 3)
  expect pair.delete(:right, span) fails :no_such_range(:right, Span { start: 1, end: 3 })
  expect pair.merge(:right, span, "z") fails :no_such_range(:right, Span { start: 1, end: 3 })
  expect pair.replace(:right, span, []) fails :no_such_range(:right, Span { start: 1, end: 3 })
  expect pair.project(:right, span) fails :no_such_range(:right, Span { start: 1, end: 3 })
  expect pair.cover(:left, Span(3, 1)) fails :no_such_range(:left, Span { start: 3, end: 1 })
  expect pair.insert(:left, 5, []) fails :no_such_range(:left, Span { start: 5, end: 5 })
  expect pair.grow(Selection { left: Span(0, 4), right: span }) fails :no_such_range(:right, Span {
    start: 1,
    end: 3,
  })
}

test "a refusal names the item that's missing" {
  var pair = uneven()
  expect pair.partners(:right, 2) fails :no_such_item(:right, 2)
  expect pair.split(:right, 3, words("z")) fails :no_such_item(:right, 3)
  expect pair.link(Link(3, 2)) fails :no_such_item(:right, 2)
  expect pair.unlink(Link(4, 1)) fails :no_such_item(:left, 4)
  expect Linked.new(words("a b"), words("x"), links("0-0 2-0 1-0")) fails :no_such_item(:left, 2)
}

test "a refusal names the cut that was given" {
  var pair = uneven()
  expect pair.split_off(Cut(2, 4)) fails :no_such_cut(Cut { left: 2, right: 4 })
}

test "a place that doesn't exist is named before an empty split or merge" {
  var pair = uneven()
  expect pair.split(:right, 2, []) fails :no_such_item(:right, 2)
  expect pair.merge(:right, Span(3, 3), "z") fails :no_such_range(:right, Span { start: 3, end: 3 })
}
