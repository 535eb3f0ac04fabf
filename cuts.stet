// Finds where both sequences can be cut without breaking a link.

part of linked

// Returns every place to cut, in order. The first has the cut before everything and the last has
// the cut after everything, and between two neighbors lies a block that can't be divided.
//
// They come as gaps and not as single cuts, since n unlinked items on each side allow n² cuts.
pub fn Linked.cuts(self) -> List<Gap> {
  claim are_in_order(result)
  claim every cut: Cut {
    @breaks_nothing(cut) == any gap in result { gap.has(cut) }
  }

  proof rows.partners_exist(@left.rows, @right.rows)
  proof links_are_rows(self)
  gaps.find(@left.rows, @size(:right))
}

// The cut is within both sequences, and every link has both of its ends on the same side of it.
pub spec fn Linked.breaks_nothing(self, cut: Cut) -> Bool {
  0 <= cut.left <= @size(:left) and 0 <= cut.right <= @size(:right) and every link: Link {
    if @has_link(link) { (link.left < cut.left) == (link.right < cut.right) }
  }
}

proof fn links_are_rows<T: Owned>(pair: Linked<T>) {
  claim every left: Int, right: Int {
    pair.has_link(Link { left, right }) == joins(pair.left.rows, left, right)
  }
}
