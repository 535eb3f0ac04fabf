// Cuts a long pair into pieces of a set size.

part of linked

// Moves everything into pieces that have at most `limit` items on each side, and returns them in
// order. Each ends at the furthest cut that fits. No link is ever broken, so the call is refused if
// a block that can't be divided is over the limit.
pub fn Linked.cut_into_pieces(edit self, limit: Int) -> List<Linked<T>> fails Problem {
  if limit < 1 { fail :limit_below_one(limit) }
  bounds = fitting.bounds(@cuts(), limit) catch oversized {
    fail :block_over_limit(oversized.block, limit)
  }

  // From the back, each item moves once. The first piece is split off too, so that it doesn't
  // inherit the long pair's memory.
  var pieces = List<Linked<T>>()
  for at in reverse 0..bounds.size - 1 { pieces.push(@split_off(bounds[at])) }
  pieces.reverse()
  pieces
}
