// Pairs of any size, and their blocks, for the scripts in test/ and the tests in tests/.

import linked { Link, Linked, Selection, Span }

pub fn numbers(size: Size) -> List<Int> { List.filled_by(size, at => at) }

// Each item is linked to the one at its own position.
pub fn word_for_word(size: Size) -> Linked<Int> {
  Linked.new(numbers(size), numbers(size), List.filled_by(size, at => Link(at, at)))
}

pub fn both_sides(start: Int, end: Int) -> Selection {
  Selection { left: Span(start, end), right: Span(start, end) }
}
