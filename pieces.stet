// Cuts a long pair into pieces of a set size, or lists the blocks that would stop that.
//
// The claims are worded with piece_rules.stet, and their lemmas are in proofs/pieces.stet.

part of linked

// Moves everything into pieces that have at most `limit` items on each side, and returns them in
// order. Each ends at the furthest cut that fits. No link is ever broken, so the call is refused if
// a block that can't be divided is over the limit.
pub fn Linked.cut_into_pieces(edit self, limit: Int) -> List<Linked<T>> fails Problem {
  spec before = old self
  claim succeeds == (limit >= 1 and any way: List<Cut> { before.is_way_to_fit(way, limit) })
  claim if fails problem { before.is_reason_not_to_fit(problem, limit) }
  claim if fails { identical(self, before) }
  claim if succeeds { @size(:left) == 0 and @size(:right) == 0 }
  claim if succeeds {
    any way: List<Cut> {
      before.is_way_to_fit(way, limit)
        and before.is_filled_from_front(way, limit)
        and before.is_cut_into(result, way)
    }
  }

  claim if succeeds {
    every piece in result {
      piece.size(:left) <= limit
        and piece.size(:right) <= limit
        and piece.size(:left) + piece.size(:right) > 0
    }
  }

  claim if succeeds {
    every way: List<Cut> {
      if before.is_way_to_fit(way, limit) { result.size <= way.size - 1 }
    }
  }

  offered = @gaps_for_limit(limit)
  bounds = fitting.bounds(offered, limit) catch block {
    proof nothing_fits_past(self, block, limit)
    fail :block_over_limit(block, limit)
  }

  proof filling_takes_fewest(self, offered, bounds, limit)
  @cut_along(bounds)
}

// Returns every block that would stop `cut_into_pieces`, in order, each as its problem would name
// it. A limit below 1 is refused.
pub fn Linked.blocks_over_limit(self, limit: Int) -> List<Selection> fails Problem {
  claim succeeds == (limit >= 1)
  claim if fails problem { problem == :limit_below_one(limit) }
  claim if succeeds { are_successive(result) }
  claim if succeeds {
    every block: Selection { result.has(block) == @is_block_over(block, limit) }
  }

  claim if succeeds and not result.is_empty() {
    every way: List<Cut> { not @is_way_to_fit(way, limit) }
  }

  offered = @gaps_for_limit(limit)
  blocks = fitting.oversized_blocks(offered, limit)
  proof blocks_lie_between_gaps(self, offered, limit)
  proof if blocks.first() is some(block) { nothing_fits_past(self, block, limit) }
  blocks
}

// Refuses a limit below 1, and otherwise returns the cuts on offer.
fn Linked.gaps_for_limit(self, limit: Int) -> List<Gap> fails Problem {
  claim succeeds == (limit >= 1)
  claim if fails problem { problem == :limit_below_one(limit) }
  claim if succeeds {
    @offers(result)
      and result.size > 0
      and result[0].first == Cut(0, 0)
      and result[result.size - 1].last == Cut(@size(:left), @size(:right))
  }

  if limit < 1 { fail :limit_below_one(limit) }
  @cuts()
}

// Empties the pair into the pieces that lie between neighboring bounds.
fn Linked.cut_along(edit self, bounds: [Cut]) -> List<Linked<T>> fails Problem {
  spec before = old self

  // The caller always meets this, but it calls `Linked.size`, which is generic. As a
  // `proved require`, it would stop a library that cuts into pieces from being added (the require
  // rule in AGENTS.md).
  spec is_way = before.is_way_to_cut(bounds)
  claim if is_way { succeeds and before.is_cut_into(result, bounds) }
  claim if is_way { @size(:left) == 0 and @size(:right) == 0 }

  // From the back, each item moves once. The first piece is split off too, so that it doesn't
  // inherit the long pair's memory.
  var pieces = List<Linked<T>>()
  for at in reverse 0..bounds.size - 1 {
    invariant if is_way {
      @is_part_of(before, Cut(0, 0), bounds[at]) and pieces.size == bounds.size - 1 - at
    }

    invariant if is_way {
      every k, piece in pieces {
        piece.is_part_of(before, bounds[bounds.size - 2 - k], bounds[bounds.size - 1 - k])
      }
    }

    pieces.push(@split_off(bounds[at]))
  }

  pieces.reverse()
  pieces
}
