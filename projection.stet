// Finds what a range of one sequence is linked to in the other.

part of linked

// Returns exactly the items on the other side that are linked to one in `span`, as the fewest
// possible ranges, in order. Where links cross, there may be several.
pub fn Linked.project(self, side: Side, span: Span) -> List<Span> fails Problem {
  claim succeeds == span.fits(@size(side))
  claim if fails problem { problem == :no_such_range(side, span) }
  claim if succeeds { are_separate(result) }
  claim if succeeds {
    every far: Int {
      @reaches(side, span, far) == any run in result { run.has(far) }
    }
  }

  @check_range(side, span)
  Partners.union(@lane(side).rows[span.start..span.end]).runs()
}

// Returns the smallest single range that covers the projection, including whatever lies between
// its parts, or none if no item in `span` has a link.
pub fn Linked.cover(self, side: Side, span: Span) -> Span? fails Problem {
  claim succeeds == span.fits(@size(side))
  claim if fails problem { problem == :no_such_range(side, span) }
  claim if succeeds {
    every far: Int {
      if @reaches(side, span, far) { result is some(hull) and hull.has(far) }
    }
  }

  claim if succeeds and result is some(hull) {
    @reaches(side, span, hull.start) and @reaches(side, span, hull.end - 1)
  }

  @check_range(side, span)
  proof rows.partners_exist(@lane(side).rows, @lane(side.other()).rows)
  hull = rows.reach(@lane(side).rows, span)
  if hull.is_empty() { none } else { hull }
}

// Whether some item in `span` is linked to the one at `far` on the other side.
pub spec fn Linked.reaches(self, side: Side, span: Span, far: Int) -> Bool {
  any near in span.start..span.end { @joins(side, near, far) }
}
