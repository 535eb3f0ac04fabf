// Lemmas for the claims about cutting into pieces.

part of linked

proof fn blocks_lie_between_gaps<T: Owned>(pair: Linked<T>, offered: [Gap], limit: Int) {
  require pair.offers(offered), limit >= 1
  claim every block: Selection {
    pair.is_block_over(block, limit)
      == any at in 1..offered.size { fitting.is_oversized_at(offered, at, block, limit) }
  } by {
    if pair.is_block_over(block, limit) { block_ends_at_gap(pair, offered, block, limit) }
  }
}

proof fn block_ends_at_gap<T: Owned>(
  pair: Linked<T>,
  offered: [Gap],
  block: Selection,
  limit: Int,
) {
  require pair.offers(offered), pair.is_block_over(block, limit), limit >= 1
  claim any at in 1..offered.size { fitting.is_oversized_at(offered, at, block, limit) }

  start = Cut(block.left.start, block.right.start)
  end = Cut(block.left.end, block.right.end)
  from = offered.find_where(gap => gap.has(start)) else never
  to = offered.find_where(gap => gap.has(end)) else never

  // Within one gap, there would be a cut after the block's first item.
  prove from != to by {
    inside = Cut(min(start.left + 1, end.left), min(start.right + 1, end.right))
    prove if from == to { offered[from].has(inside) and pair.breaks_nothing(inside) }
  }

  prove from < to
  prove pair.breaks_nothing(offered[from].last), pair.breaks_nothing(offered[from + 1].first)
  prove offered[from].last == start
  prove offered[from + 1].first == end
  prove fitting.is_oversized_at(offered, from + 1, block, limit)
}

proof fn nothing_fits_past<T: Owned>(pair: Linked<T>, block: Selection, limit: Int) {
  require pair.is_block_over(block, limit), limit >= 1
  claim every way: List<Cut> { not pair.is_way_to_fit(way, limit) } by {
    if pair.is_way_to_fit(way, limit) { stays_before(pair, block, limit, way, way.size - 1) }
  }
}

proof fn stays_before<T: Owned>(pair: Linked<T>, block: Selection, limit: Int, way: [Cut], k: Int) {
  require pair.is_block_over(block, limit), pair.is_way_to_fit(way, limit), 0 <= k < way.size
  claim way[k].is_at_or_before(Cut(block.left.start, block.right.start))

  if k > 0 { stays_before(pair, block, limit, way, k - 1) }
}

proof fn filling_takes_fewest<T: Owned>(
  pair: Linked<T>,
  offered: [Gap],
  bounds: [Cut],
  limit: Int,
) {
  require pair.offers(offered), bounds.size > 0, bounds[0] == Cut(0, 0)
  require every k in 1..bounds.size {
    fitting.is_furthest(offered, bounds[k - 1], bounds[k], limit)
  }

  claim every way: List<Cut> {
    if pair.is_way_to_fit(way, limit) { bounds.size <= way.size }
  } by {
    if pair.is_way_to_fit(way, limit) and way.size < bounds.size {
      stays_ahead(pair, offered, bounds, limit, way, way.size - 1)
    }
  }
}

// After the same number of pieces, no other way has got further.
proof fn stays_ahead<T: Owned>(
  pair: Linked<T>,
  offered: [Gap],
  bounds: [Cut],
  limit: Int,
  way: [Cut],
  k: Int,
) {
  require pair.offers(offered), pair.is_way_to_fit(way, limit), 0 <= k < min(way.size, bounds.size)
  require bounds[0] == Cut(0, 0)
  require every j in 1..bounds.size {
    fitting.is_furthest(offered, bounds[j - 1], bounds[j], limit)
  }

  claim way[k].is_at_or_before(bounds[k])

  if k > 0 { stays_ahead(pair, offered, bounds, limit, way, k - 1) }
}
