// The second step of a revision. It works out what each side will be made of, and in what order,
// without touching an item.

part of linked

// Returns the segments of one side in their new order.
fn plan<T: Owned>(
  changes: [Change<T>],
  take marks: Marks,
  side: Side,
  size: Size,
) -> List<Segment> {
  // This can't be required (core/checks.stet).
  spec is_checked = are_sound(changes, side, size)
    and are_compatible(changes, side)
    and (old marks).are_of(changes, side)
  claim if is_checked {
    are_segments(result, changes, side, size) and are_apart(result, size)
  }

  var segments = List<Segment>()
  for at in 0..size {
    invariant if is_checked {
      every segment: Segment {
        segments.has(segment)
          == (is_segment(segment, changes, side, size)
            and segment.change is none
            and segment.origin.start < at)
      }
    }

    if marks.replacers.of(at) is none {
      segments.push(Segment { origin: Span(at, at + 1), change: none })
    }
  }

  for number, change in changes {
    invariant if is_checked { are_apart(segments, size) }
    invariant if is_checked {
      every segment: Segment {
        segments.has(segment)
          == (is_segment(segment, changes, side, size) and (segment.change else -1) < number)
      }
    }

    if change is :replace(own_side, origin, _) and own_side == side {
      segments.push(Segment { origin, change: number })
    }
  }

  proof if is_checked { rank_is_the_order(segments, marks, changes, side, size) }
  segments.sorted_by(segment => rank(segment, changes, marks.movers))
}

// A place in the old sequence, and a number in the queue there. An insertion or a move has its
// position in the list of changes, and the old items that start at the place come after them all.
data Turn { place: Int, number: Int }

// A segment arrives in its own turn, or in that of the move that it travels with. Those that travel
// together keep their own order.
data Rank { arrival: Turn, own: Turn }

Turn is Ordered
Rank is Ordered

fn rank<T: Owned>(segment: Segment, changes: [Change<T>], movers: Owners) -> Rank {
  start = segment.origin.start
  (own, carrier) = if segment.origin.is_empty() and segment.change is some(number) {
    (Turn { place: start, number }, movers.around(start))
  } else {
    (Turn { place: start, number: changes.size }, movers.of(start))
  }

  if carrier is some(number) and changes.get(number) is some(:move(_, _, place)) {
    Rank { arrival: Turn { place, number }, own }
  } else {
    Rank { arrival: own, own }
  }
}
