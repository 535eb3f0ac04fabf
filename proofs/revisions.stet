// Lemmas for the claims about revisions.

part of linked

proof fn clashes_are_found<T: Owned>(marks: Marks, changes: [Change<T>], number: Int, size: Size) {
  require 0 <= number < changes.size

  spec one = changes[number]
  spec side = one.side()

  require are_sound(changes, side, size), marks.are_of(changes, side)

  claim if marks.clash_with(one) is some((other, clash)) {
    0 <= other < changes.size and other != number and one.runs_into(changes[other], clash)
  } else {
    every j, other in changes {
      if j != number {
        every clash: Clash { not one.runs_into(other, clash) }
      }
    }
  }
}

proof fn rank_is_the_order<T: Owned>(
  segments: [Segment],
  marks: Marks,
  changes: [Change<T>],
  side: Side,
  size: Size,
) {
  require are_sound(changes, side, size), are_compatible(changes, side), marks.are_of(changes, side)
  require every segment in segments { is_segment(segment, changes, side, size) }
  claim every a in segments {
    every b in segments {
      (a == b or rank(a, changes, marks.movers) != rank(b, changes, marks.movers))
        and (rank(a, changes, marks.movers) < rank(b, changes, marks.movers))
          == goes_before(a, b, changes, side)
    }
  } by {
    carrier_is_marked(a, marks, changes, side, size)
    carrier_is_marked(b, marks, changes, side, size)  // The order depends on both carriers.
  }
}

proof fn carrier_is_marked<T: Owned>(
  segment: Segment,
  marks: Marks,
  changes: [Change<T>],
  side: Side,
  size: Size,
) {
  require are_sound(changes, side, size), are_compatible(changes, side), marks.are_of(changes, side)
  require is_segment(segment, changes, side, size)
  claim carrier(segment, changes, side)
    == if segment.origin.is_empty() {
      marks.movers.around(segment.origin.start)
    } else {
      marks.movers.of(segment.origin.start)
    }
}

// Whether two new items stand for old ones that were linked.
spec fn descends(
  old_rows: [Partners],
  heirs: [Span],
  far_heirs: [Span],
  near: Int,
  far: Int,
) -> Bool {
  any was in 0..heirs.size {
    heirs[was].has(near) and any far_was in 0..far_heirs.size {
      far_heirs[far_was].has(far) and joins(old_rows, was, far_was)
    }
  }
}

proof fn inheriting_is_descent(old_rows: [Partners], own: Lineage, other: Lineage) {
  claim every near: Int, far: Int {
    descends(old_rows, own.heirs, other.heirs, near, far)
      == (0 <= near < own.origins.size
        and rows.inherits(old_rows, own.origins[near], other.heirs, far))
  }
}

proof fn heirs_are_linked<T: Owned>(before: Linked<T>, after: Linked<T>, record: Record) {
  require every near: Int, far: Int {
    joins(after.left.rows, near, far)
      == descends(before.left.rows, record.left.heirs, record.right.heirs, near, far)
  }

  claim after.has_links_revised(before, record)

  links_are_rows(before)
}

proof fn layout_is_recorded<T: Owned>(
  before: Linked<T>,
  after: Linked<T>,
  side: Side,
  changes: [Change<T>],
  record: Record,
) {
  require after.has_items_revised(before, side, changes, record),
    changes.size <= largest_size,
    record.old_size(side) == before.size(side)
  claim after.is_as_recorded(before, side, changes, record)

  prove every segments: List<Segment>, targets: List<Span> {
    if are_segments(segments, changes, side, before.size(side))
        and is_laid_out(
          after.items(side),
          before.items(side),
          segments,
          targets,
          changes,
          record.trail(side).heirs,
        ) {
      after.is_as_recorded(before, side, changes, record)
    }
  } by {
    segments_are_recorded(before, after, side, changes, record, segments, targets)
  }
}

proof fn segments_are_recorded<T: Owned>(
  before: Linked<T>,
  after: Linked<T>,
  side: Side,
  changes: [Change<T>],
  record: Record,
  segments: [Segment],
  targets: [Span],
) {
  require changes.size <= largest_size, record.old_size(side) == before.size(side)
  require every segment: Segment {
    segments.has(segment) == is_segment(segment, changes, side, before.size(side))
  }

  require is_laid_out(
    after.items(side),
    before.items(side),
    segments,
    targets,
    changes,
    record.trail(side).heirs,
  )
  claim after.is_as_recorded(before, side, changes, record)

  prove every segment in segments { is_segment(segment, changes, side, before.size(side)) }
  prove every k, segment in segments {
    every was in segment.origin.start..segment.origin.end { record.heirs(side, was) == targets[k] }
  }

  prove every number, change in changes {
    if change is :replace(own_side, origin, _) and own_side == side {
      segments.has(Segment { origin, change: number })
    }
  }

  prove every was in 0..before.size(side) {
    segments.has(Segment { origin: Span(was, was + 1), change: none })
      or any change in changes { change.replaced(side).has(was) }
  }

  prove every was in 0..before.size(side) {
    any segment in segments { segment.origin.has(was) }
  }

  prove every k, segment in segments {
    if not segment.origin.is_empty() { record.heirs(side, segment.origin.start) == targets[k] }
  }

  prove every now in 0..after.size(side) {
    any k in 0..segments.size { targets[k].has(now) }
  }
}
