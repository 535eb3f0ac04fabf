// Chooses where to cut a pair, so that each piece fits a limit.

import ./places { Cut, Gap, Selection, Span }

// What lies between two neighboring gaps can't be divided, and this one is over the limit.
pub data Oversized { block: Selection }

// Returns the bounds of the pieces, from the cut before everything to the cut after everything.
// `gaps` has all the cuts on offer.
pub fn bounds(gaps: [Gap], limit: Int) -> List<Cut> fails Oversized {
  end = gaps[gaps.size - 1].last
  var start = Cut(0, 0), at = 0  // The next piece starts in the gap at `at`.
  var chosen: List<Cut> = [start]
  while start != end {
    while at + 1 < gaps.size and is_in_reach(start, gaps[at + 1].first, limit) { at += 1 }

    // The limit may be the largest Int, so it's never added to a position.
    last = gaps[at].last
    furthest = Cut {
      left: start.left + min(limit, last.left - start.left),
      right: start.right + min(limit, last.right - start.right),
    }

    if furthest == start {
      next = gaps[at + 1].first
      block = Selection { left: Span(start.left, next.left), right: Span(start.right, next.right) }
      fail Oversized { block }
    }

    chosen.push(furthest)
    start = furthest
  }

  chosen
}

fn is_in_reach(start: Cut, end: Cut, limit: Int) -> Bool {
  end.left - start.left <= limit and end.right - start.right <= limit
}
