// Grows a selection until it's self-contained on both sides.

part of linked

// Returns the smallest pair of ranges that contains `selection` and that no link leaves. An empty
// range holds no items, so it's returned as it was unless a link pulls something in on that side.
pub fn Linked.grow(self, selection: Selection) -> Selection fails Problem {
  claim terminates
  claim succeeds == @has_ranges(selection)
  claim if fails problem {
    problem is :no_such_range(side, span)
      and span == (if side == :left { selection.left } else { selection.right })
      and not span.fits(@size(side))
  }

  claim if succeeds { @has_ranges(result) and result.contains(selection) }
  claim if succeeds { @is_self_contained(result) }
  claim if succeeds {
    every other: Selection {
      if other.contains(selection) and @is_self_contained(other) { other.contains(result) }
    }
  }

  // Any empty range is the smallest, so the claims above would let a caret move.
  claim if succeeds and result.left.is_empty() { result.left == selection.left }
  claim if succeeds and result.right.is_empty() { result.right == selection.right }

  @check_range(:left, selection.left)
  @check_range(:right, selection.right)
  proof self_contained_is_closed(self)
  closure.grow(@left.rows, @right.rows, selection)
}

// Every link has both of its ends in the selection, or neither.
pub spec fn Linked.is_self_contained(self, selection: Selection) -> Bool {
  every link: Link {
    if @has_link(link) {
      selection.left.has(link.left) == selection.right.has(link.right)
    }
  }
}

pub spec fn Linked.has_ranges(self, selection: Selection) -> Bool {
  selection.left.fits(@size(:left)) and selection.right.fits(@size(:right))
}

proof fn self_contained_is_closed<T: Owned>(pair: Linked<T>) {
  claim every selection: Selection {
    if pair.is_self_contained(selection) {
      closure.is_closed(pair.left.rows, pair.right.rows, selection)
    }
  } by {
    links_are_rows(pair)
  }
}
