// Says which of some ranges each item of a sequence is in, so that ranges can be checked against
// each other without trying every two of them.

import ./places { Span }

// For each item, the position in `spans` of the one that has it.
pub type Owners { numbers: List<Int?> }

// Two spans that share an item.
pub data Overlap { first: Int, second: Int }

pub fn Owners.new(spans: [Span], size: Size) -> Owners fails Overlap {
  proved require every span in spans { span.fits(size) }
  claim if succeeds { result.are_of(spans) }
  claim if fails overlap {
    0 <= overlap.first < overlap.second < spans.size
      and spans[overlap.first].meets(spans[overlap.second])
  }

  var numbers = List<Int?>.filled(size, none)
  for number, span in spans {
    // Each item is marked with the earlier span that has it, so a mark that's found is an overlap.
    invariant every item in 0..size {
      every other: Int {
        (numbers[item] == other) == (0 <= other < number and spans[other].has(item))
      }
    }

    for at in span.start..span.end {
      if numbers[at] is some(first) { fail Overlap { first, second: number } }
      numbers[at] = number
    }
  }

  Owners { numbers }
}

pub spec fn Owners.are_of(self, spans: [Span]) -> Bool {
  (every number, span in spans {
    every at in span.start..span.end { 0 <= at < @numbers.size and @numbers[at] == number }
  })
    and every at, owner in @numbers {
      if owner is some(number) { 0 <= number < spans.size and spans[number].has(at) }
    }
}

// Returns the span that has this item.
pub fn Owners.of(self, at: Int) -> Int? { try @numbers.get(at) }

// Returns the span that this place is strictly inside.
pub fn Owners.around(self, place: Int) -> Int? {
  if place > 0 and @of(place - 1) == @of(place) { @of(place) } else { none }
}

// Returns a span that has some of these items, but not all of them.
pub fn Owners.with_edge_in(self, items: Span) -> Int? {
  claim if result is some(number) {
    (any at in items.start..items.end { @of(at) == number })
      and any at in items.start..items.end { @of(at) != number }
  } else {
    every at in items.start..items.end { @of(at) == @of(items.start) }
  }

  for at in items.start..items.end {
    if @of(at) != @of(items.start) { return @of(items.start) else @of(at) }
  }

  none
}
