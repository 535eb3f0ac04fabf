// Says which of some ranges each item of a sequence is in, so that ranges can be checked against
// each other without trying every two of them.

import ./places { Span }

// For each item, the position in `spans` of the one that has it.
pub type Owners { numbers: List<Int?> }

// Two spans that share an item.
pub data Overlap { first: Int, second: Int }

pub fn Owners.new(spans: [Span], size: Size) -> Owners fails Overlap {
  var numbers = List<Int?>.filled(size, none)
  for number, span in spans {
    for at in span.start..span.end {
      if numbers[at] is some(first) { fail Overlap { first, second: number } }
      numbers[at] = number
    }
  }

  Owners { numbers }
}

// Returns the span that has this item.
pub fn Owners.of(self, at: Int) -> Int? { try @numbers.get(at) }

// Returns the span that this place is strictly inside.
pub fn Owners.around(self, place: Size) -> Int? {
  if @of(place - 1) == @of(place) { @of(place) } else { none }
}

// Returns a span that has some of these items, but not all of them.
pub fn Owners.with_edge_in(self, items: Span) -> Int? {
  for at in items.start..items.end {
    if @of(at) != @of(items.start) { return @of(items.start) else @of(at) }
  }

  none
}
