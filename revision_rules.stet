// The rules of a revision, which its claims are worded with. None of this ever runs.

part of linked

// Whether the problem is a true reason to refuse these changes.
pub spec fn Linked.is_reason_not_to_revise(self, problem: Problem, changes: [Change<T>]) -> Bool {
  match problem {
    :bad_change(number, fault) =>
      0 <= number < changes.size and changes[number].has_fault(fault, @size(changes[number].side()))
    else => names_clash(problem, changes)
  }
}

// No change has a fault, and no two of them clash.
pub spec fn Linked.can_revise(self, changes: [Change<T>]) -> Bool {
  Side.all.all(side => are_sound(changes, side, @size(side)) and are_compatible(changes, side))
}

spec fn are_sound<T: Owned>(changes: [Change<T>], side: Side, size: Int) -> Bool {
  every change in changes {
    if change.is_on(side) {
      every fault: Fault { not change.has_fault(fault, size) }
    }
  }
}

spec fn are_compatible<T: Owned>(changes: [Change<T>], side: Side) -> Bool {
  every i, one in changes {
    every j, other in changes {
      if i != j and one.is_on(side) {
        every clash: Clash { not one.runs_into(other, clash) }
      }
    }
  }
}

spec fn names_clash<T: Owned>(problem: Problem, changes: [Change<T>]) -> Bool {
  problem is :changes_clash(first, second, clash)
    and 0 <= first < second < changes.size
    and (changes[first].runs_into(changes[second], clash)
      or changes[second].runs_into(changes[first], clash))
}

// A `proved require` reaches `are_sound`, and `Change.side` is ordinary and generic. Calling that
// here would stop a library that revises from being added (the require rule in AGENTS.md).
spec fn Change.is_on(self, side: Side) -> Bool {
  match self {
    :replace(own_side, _, _) | :move(own_side, _, _) => own_side == side
  }
}

spec fn Change.span(self) -> Span {
  match self {
    :replace(_, span, _) | :move(_, span, _) => span
  }
}

spec fn Change.has_fault(self, fault: Fault, size: Int) -> Bool {
  match fault {
    :no_such_range => not (0 <= @span().start <= @span().end <= size)
    :no_such_place => self is :move(_, _, place) and (place < 0 or place > size)
    :moves_nothing => self is :move(_, span, _) and span.start == span.end
    :moves_into_itself => self is :move(_, span, place) and span.surrounds(place)
  }
}

spec fn Change.runs_into(self, other: Change<T>, clash: Clash) -> Bool {
  replaced = other.replaced(@side())
  moved = other.moved(@side())
  match clash {
    :both_replace => self is :replace(_, span, _) and span.meets(replaced)
    :both_move => self is :move(_, span, _) and span.meets(moved)
    :replaces_across_moved =>
      self is :replace(_, span, _) and span.meets(moved) and not moved.contains(span)
    :inserts_in_replaced =>
      self is :replace(_, span, _) and span.start == span.end and replaced.surrounds(span.start)
    :moves_into_replaced => self is :move(_, _, place) and replaced.surrounds(place)
    :moves_into_moved => self is :move(_, _, place) and moved.surrounds(place)
  }
}

// Two items are linked just when old items that they stand for were.
pub spec fn Linked.has_links_revised(self, before: Linked<T>, record: Record) -> Bool {
  every left: Int, right: Int {
    @joins(:left, left, right) == any link: Link {
      before.has_link(link)
        and record.heirs(:left, link.left).has(left)
        and record.heirs(:right, link.right).has(right)
    }
  }
}

// Whether the record says exactly where each old item of one side went. This follows from
// `has_items_revised`, but it's what a user would see, and doesn't depend on the rules of order.
pub spec fn Linked.is_as_recorded(
  self,
  before: Linked<T>,
  side: Side,
  changes: [Change<T>],
  record: Record,
) -> Bool {
  old_size = before.size(side)

  // An item that isn't replaced went to one position, and it's there.
  are_kept = every was, item in before.items(side) {
    has_slice(@items(side), record.heirs(side, was), [item])
      or any change in changes { change.replaced(side).has(was) }
  }

  // One that's replaced went to just the items that replaced it.
  are_replaced = every change in changes {
    every was in change.replaced(side).start..change.replaced(side).end {
      has_slice(@items(side), record.heirs(side, was), change.items())
    }
  }

  // Two items only go to the same position if they're replaced together.
  are_distinct = every one in 0..old_size {
    every other in 0..one {
      if record.heirs(side, one).meets(record.heirs(side, other)) {
        any change in changes {
          change.replaced(side).has(one) and change.replaced(side).has(other)
        }
      }
    }
  }

  // There's no position that nothing went to, unless something was inserted.
  are_all = (every now in 0..@size(side) {
    any was in 0..old_size { record.heirs(side, was).has(now) }
  })
    or any change in changes {
      change is :replace(own_side, span, _) and own_side == side and span.is_empty()
    }

  are_kept and are_replaced and are_distinct and are_all
}

// Whether one side is its segments put end to end, and the record says where each of them is.
pub spec fn Linked.has_items_revised(
  self,
  before: Linked<T>,
  side: Side,
  changes: [Change<T>],
  record: Record,
) -> Bool {
  any segments: List<Segment>, targets: List<Span> {
    are_segments(segments, changes, side, before.size(side))
      and is_laid_out(
        @items(side),
        before.items(side),
        segments,
        targets,
        changes,
        record.trail(side).heirs,
      )
  }
}

// Whether `items` are the segments put end to end, and the lineage says where each of them is.
spec fn is_rebuilt<T: Owned>(
  items: [T],
  before: [T],
  segments: [Segment],
  changes: [Change<T>],
  lineage: Lineage,
) -> Bool {
  lineage.heirs.size == before.size
    and lineage.origins.size == items.size
    and any targets: List<Span> {
      is_laid_out(items, before, segments, targets, changes, lineage.heirs)
    }
}

// The segments have each of the side's replacements, and no other change.
spec fn has_replacements<T: Owned>(segments: [Segment], changes: [Change<T>], side: Side) -> Bool {
  (every segment in segments {
    if segment.change is some(number) {
      0 <= number < changes.size
        and changes[number] is :replace(own_side, _, _)
        and own_side == side
    }
  })
    and every number, change in changes {
      if change is :replace(own_side, origin, _) and own_side == side {
        segments.has(Segment { origin, change: number })
      }
    }
}

spec fn is_laid_out<T: Owned>(
  items: [T],
  before: [T],
  segments: [Segment],
  targets: [Span],
  changes: [Change<T>],
  heirs: [Span],
) -> Bool {
  targets.size == segments.size
    and are_end_to_end(targets, items.size)
    and every k, segment in segments {
      has_slice(items, targets[k], contents(segment, before, changes.map(change => change.items())))
        and every was in segment.origin.start..segment.origin.end { heirs.get(was) == targets[k] }
    }
}

// There's one segment for each replacement and one for each item that isn't replaced, and they're
// in order.
spec fn are_segments<T: Owned>(
  segments: [Segment],
  changes: [Change<T>],
  side: Side,
  size: Int,
) -> Bool {
  (every segment: Segment {
    segments.has(segment) == is_segment(segment, changes, side, size)
  })
    and every j, segment in segments {
      every i in 0..j { goes_before(segments[i], segment, changes, side) }
    }
}

spec fn is_segment<T: Owned>(
  segment: Segment,
  changes: [Change<T>],
  side: Side,
  size: Int,
) -> Bool {
  at = segment.origin.start
  if segment.change is some(number) {
    0 <= number < changes.size
      and changes[number] is :replace(own_side, span, _)
      and own_side == side
      and span == segment.origin
  } else {
    0 <= at < size
      and segment.origin.end == at + 1
      and every change in changes { not change.replaced(side).has(at) }
  }
}

// Segments that travel together keep their order, and so do those that stay. Otherwise one that
// travels is where its move arrives.
spec fn goes_before<T: Owned>(a: Segment, b: Segment, changes: [Change<T>], side: Side) -> Bool {
  if carrier(a, changes, side) == carrier(b, changes, side) {
    own_spot(a).is_before(own_spot(b))
  } else {
    final_spot(a, changes, side).is_before(final_spot(b, changes, side))
  }
}

// The move that a segment travels with.
spec fn carrier<T: Owned>(segment: Segment, changes: [Change<T>], side: Side) -> Int? {
  changes.find_where(change => {
    moved = change.moved(side)
    if segment.origin.is_empty() {
      moved.surrounds(segment.origin.start)
    } else {
      moved.contains(segment.origin)
    }
  })
}

// A change that arrives at a place, or else the old items that start there.
spec data Spot { place: Int, arrival: Int? }

spec fn Spot.is_before(self, other: Spot) -> Bool {
  if @place != other.place { return @place < other.place }
  number = @arrival else return false
  other_number = other.arrival else return true
  number < other_number
}

spec fn own_spot(segment: Segment) -> Spot {
  Spot {
    place: segment.origin.start,
    arrival: if segment.origin.is_empty() { segment.change } else { none },
  }
}

spec fn final_spot<T: Owned>(segment: Segment, changes: [Change<T>], side: Side) -> Spot {
  if carrier(segment, changes, side) is some(number) and changes[number] is :move(_, _, place) {
    Spot { place, arrival: number }
  } else {
    own_spot(segment)
  }
}

spec fn Change.items(self) -> [T] {
  if self is :replace(_, _, items) { items } else { [] }
}
