// The rules of cutting into pieces, which its claims are worded with. None of this ever runs.

part of linked

// The cuts go in order from the pair's start to its end, and none breaks a link.
pub spec fn Linked.is_way_to_cut(self, way: [Cut]) -> Bool {
  way.size > 0
    and way[0] == Cut(0, 0)
    and way[way.size - 1] == Cut(@size(:left), @size(:right))
    and (every cut in way { @breaks_nothing(cut) })
    and every k in 1..way.size { way[k - 1].is_at_or_before(way[k]) }
}

pub spec fn Linked.is_way_to_fit(self, way: [Cut], limit: Int) -> Bool {
  @is_way_to_cut(way) and every k in 1..way.size { is_within_limit(way[k - 1], way[k], limit) }
}

// No piece could have gone further on either side, and still fit.
pub spec fn Linked.is_filled_from_front(self, way: [Cut], limit: Int) -> Bool {
  every k in 1..way.size {
    every cut: Cut {
      if @breaks_nothing(cut) and is_within_limit(way[k - 1], cut, limit) {
        cut.is_at_or_before(way[k])
      }
    }
  }
}

// Each piece is what lies between two neighboring cuts.
pub spec fn Linked.is_cut_into(self, pieces: [Linked<T>], way: [Cut]) -> Bool {
  pieces.size == way.size - 1
    and every k, piece in pieces { piece.is_part_of(self, way[k], way[k + 1]) }
}

// Whether this has just the items of `whole` between two cuts, and all of their links.
pub spec fn Linked.is_part_of(self, whole: Linked<T>, start: Cut, end: Cut) -> Bool {
  has_slice(whole.items(:left), Span(start.left, end.left), @items(:left))
    and has_slice(whole.items(:right), Span(start.right, end.right), @items(:right))
    and every left: Int, right: Int {
      @joins(:left, left, right)
        == (0 <= left < @size(:left) and whole.joins(:left, start.left + left, start.right + right))
    }
}

// A limit below 1 is named. For any other, the problem also names a block that's over it.
pub spec fn Linked.is_reason_not_to_fit(self, problem: Problem, limit: Int) -> Bool {
  if limit < 1 {
    problem == :limit_below_one(limit)
  } else {
    problem is :block_over_limit(block, named) and named == limit and @is_block_over(block, limit)
  }
}

// The pair can be cut at both ends of the block and nowhere inside it, and a side is over the
// limit.
pub spec fn Linked.is_block_over(self, block: Selection, limit: Int) -> Bool {
  start = Cut(block.left.start, block.right.start)
  end = Cut(block.left.end, block.right.end)
  @breaks_nothing(start)
    and @breaks_nothing(end)
    and start.is_at_or_before(end)
    and (end.left - start.left > limit or end.right - start.right > limit)
    and every cut: Cut {
      if @breaks_nothing(cut) { cut.is_at_or_before(start) or end.is_at_or_before(cut) }
    }
}

// The gaps have just the cuts that break no link, in order.
spec fn Linked.offers(self, offered: [Gap]) -> Bool {
  are_in_order(offered) and every cut: Cut {
    @breaks_nothing(cut) == any gap in offered { gap.has(cut) }
  }
}
