// The second step of a revision. It works out what each side will be made of, and in what order,
// without touching an item.

part of linked

fn Linked.plan(self, changes: [Change<T>], take marks: BySide<Marks>) -> BySide<List<Segment>> {
  BySide {
    left: plan_side(changes, take marks.left, :left, @size(:left)),
    right: plan_side(changes, take marks.right, :right, @size(:right)),
  }
}

// Returns the segments of one side in their new order.
fn plan_side<T: Owned>(
  changes: [Change<T>],
  take marks: Marks,
  side: Side,
  size: Size,
) -> List<Segment> {
  // Callers always meet this, but it calls `Change.replaced`, which is generic. As a
  // `proved require`, it would stop a library that revises from being added (the require rule in
  // AGENTS.md).
  spec is_checked = are_sound(changes, side, size)
    and are_compatible(changes, side)
    and (old marks).are_of(changes, side)
  claim if is_checked {
    are_segments(result, changes, side, size) and are_apart(result, size)
  }

  var segments = List<Segment>()
  for at in 0..size {
    invariant if is_checked {
      every segment: Segment {
        segments.has(segment)
          == (is_segment(segment, changes, side, size)
            and segment.change is none
            and segment.origin.start < at)
      }
    }

    if marks.replacers.of(at) is none {
      segments.push(Segment { origin: Span(at, at + 1), change: none })
    }
  }

  for number, change in changes {
    invariant if is_checked { are_apart(segments, size) }
    invariant if is_checked {
      every segment: Segment {
        segments.has(segment)
          == (is_segment(segment, changes, side, size) and (segment.change else -1) < number)
      }
    }

    if change is :replace(own_side, origin, _) and own_side == side {
      segments.push(Segment { origin, change: number })
    }
  }

  proof if is_checked { rank_is_the_order(segments, marks, changes, side, size) }
  segments.sorted_by(segment => rank(segment, changes, marks.movers))
}

// Segments go in order of the place where they arrive, and then of their turn there. An insertion's
// or a move's turn is its position in the list, and the old items that start there come last.
// Segments that travel share their move's place and turn, so their own keep them in order.
data Rank { place: Int, turn: Int, own_place: Int, own_turn: Int }

Rank is Ordered

fn rank<T: Owned>(segment: Segment, changes: [Change<T>], movers: Owners) -> Rank {
  own_place = segment.origin.start
  (own_turn, carrier) = if segment.origin.is_empty() and segment.change is some(number) {
    (number, movers.around(own_place))
  } else {
    (changes.size, movers.of(own_place))
  }

  if carrier is some(number) and changes.get(number) is some(:move(_, _, place)) {
    Rank { place, turn: number, own_place, own_turn }
  } else {
    Rank { place: own_place, turn: own_turn, own_place, own_turn }
  }
}
