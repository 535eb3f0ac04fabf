// Chooses where to cut a pair, so that each piece fits a limit.

import ./places { Cut, Gap, Selection, Span, are_in_order, are_successive }

// Returns the bounds of the pieces, from the cut before everything to the cut after everything.
// `gaps` has all the cuts on offer. It fails with the first block that's over the limit.
pub fn bounds(gaps: [Gap], limit: Int) -> List<Cut> fails Selection {
  proved require limit >= 1, are_in_order(gaps), gaps.size > 0, gaps[0].first == Cut(0, 0)
  claim if succeeds {
    result.size > 0
      and result[0] == Cut(0, 0)
      and result[result.size - 1] == gaps[gaps.size - 1].last
      and every k in 1..result.size { is_furthest(gaps, result[k - 1], result[k], limit) }
  }

  claim if fails block {
    any at in 1..gaps.size { is_oversized_at(gaps, at, block, limit) }
  }

  end = gaps[gaps.size - 1].last
  var start = Cut(0, 0), at = 0  // The next piece starts in the gap at `at`.
  var chosen: List<Cut> = [start]
  while start != end {
    decreases (end.left - start.left) + (end.right - start.right)

    // The gaps are only passed once, since each piece starts where the last one ended.
    invariant 0 <= at < gaps.size, gaps[at].has(start)
    invariant chosen.size > 0, chosen[0] == Cut(0, 0), chosen[chosen.size - 1] == start

    while at + 1 < gaps.size and is_in_reach(start, gaps[at + 1].first, limit) {
      invariant 0 <= at < gaps.size,
        gaps[at].has(start) or is_within_limit(start, gaps[at].first, limit)

      at += 1
    }

    if at + 1 < gaps.size and oversized_before(gaps, at + 1, limit) is some(block) { fail block }

    // The limit may be the largest Int, so it's never added to a position.
    last = gaps[at].last
    furthest = Cut {
      left: start.left + min(limit, last.left - start.left),
      right: start.right + min(limit, last.right - start.right),
    }

    chosen.push(furthest)
    start = furthest
  }

  chosen
}

// Returns every block that's over the limit, in order.
pub fn oversized_blocks(gaps: [Gap], limit: Int) -> List<Selection> {
  proved require are_in_order(gaps), gaps.size > 0, gaps[0].first == Cut(0, 0)
  claim every block: Selection {
    result.has(block) == any at in 1..gaps.size { is_oversized_at(gaps, at, block, limit) }
  }

  claim are_successive(result)

  var blocks = List<Selection>()
  for at in 1..gaps.size {
    if oversized_before(gaps, at, limit) is some(block) { blocks.push(block) }
  }

  blocks
}

// What lies between two neighboring gaps is a block, which can't be divided. This returns the one
// just before the gap at `at`, if it's over the limit.
fn oversized_before(gaps: [Gap], at: Int, limit: Int) -> Selection? {
  proved require are_in_order(gaps), 0 < at < gaps.size, gaps[0].first == Cut(0, 0)

  (start, end) = (gaps[at - 1].last, gaps[at].first)
  if is_in_reach(start, end, limit) { return none }
  Selection { left: Span(start.left, end.left), right: Span(start.right, end.right) }
}

// Whether `block` is what lies just before the gap at `at`, and it's over the limit.
pub spec fn is_oversized_at(gaps: [Gap], at: Int, block: Selection, limit: Int) -> Bool {
  0 < at < gaps.size
    and block.left == Span(gaps[at - 1].last.left, gaps[at].first.left)
    and block.right == Span(gaps[at - 1].last.right, gaps[at].first.right)
    and not is_within_limit(gaps[at - 1].last, gaps[at].first, limit)
}

// Whether there's a piece from `start` to `end`, with at most `limit` items on each side.
pub spec fn is_within_limit(start: Cut, end: Cut, limit: Int) -> Bool {
  0 <= end.left - start.left <= limit and 0 <= end.right - start.right <= limit
}

// The piece fits and isn't empty, it ends at a cut on offer, and no other that fits goes further.
pub spec fn is_furthest(gaps: [Gap], start: Cut, end: Cut, limit: Int) -> Bool {
  is_within_limit(start, end, limit)
    and end != start
    and (any gap in gaps { gap.has(end) })
    and every gap in gaps {
      every cut: Cut {
        if gap.has(cut) and cut.left - start.left <= limit and cut.right - start.right <= limit {
          cut.is_at_or_before(end)
        }
      }
    }
}

fn is_in_reach(start: Cut, end: Cut, limit: Int) -> Bool {
  proved require Cut(0, 0).is_at_or_before(start), start.is_at_or_before(end)

  end.left - start.left <= limit and end.right - start.right <= limit
}
