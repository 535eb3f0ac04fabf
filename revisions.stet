// Makes many changes in one go. Each side is rebuilt once, however many there are.

part of linked

pub data Revision<T: Owned> {
  removed: List<List<T>>,  // The old items that each change took out, in list order.
  record: Record,
}

// Makes all of the changes, or none of them if one is wrong or two clash.
pub fn Linked.revise(edit self, take changes: List<Change<T>>) -> ignorable Revision<T>
    fails Problem {
  for number, change in changes {
    if change.fault(@size(change.side())) is some(fault) { fail :bad_change(number, fault) }
  }

  left_pieces = plan(changes, :left, @size(:left))
  right_pieces = plan(changes, :right, @size(:right))

  // Each change's bundle starts as its new items, and ends as the old ones that it took out.
  var bundles = List<List<T>>()
  for change in take changes { bundles.push(change.into_items()) }

  left = rebuild(edit @left.items, left_pieces, edit bundles)
  right = rebuild(edit @right.items, right_pieces, edit bundles)
  @left.rows = rows.inherit(@left.rows, left.origins, right.heirs)
  @right.rows = rows.inherit(@right.rows, right.origins, left.heirs)
  Revision {
    removed: bundles,
    record: Record { left: Trail(left.heirs), right: Trail(right.heirs) },
  }
}

// Returns the pieces of one side in their new order, or fails if two changes to it clash.
fn plan<T: Owned>(changes: [Change<T>], side: Side, size: Size) -> List<Piece> fails Problem {
  marks = Marks(changes, side, size)
  var pieces = List<Piece>()
  for at in 0..size {
    if marks.replacers.of(at) is none {
      pieces.push(Piece { origin: Span(at, at + 1), change: none })
    }
  }

  for number, change in changes {
    if change is :replace(own_side, origin, _) and own_side == side {
      pieces.push(Piece { origin, change: number })
    }
  }

  pieces.sorted_by(piece => rank(piece, changes, marks.movers))
}

// Pieces go in order of place, and then of turn. Insertions and moves take their turns at a place
// in list order, and last comes the piece whose old items start there. Pieces that travel share
// their move's place and turn, so their own come next.
fn rank<T: Owned>(piece: Piece, changes: [Change<T>], movers: Owners) -> (Int, Int, Int, Int) {
  start = piece.origin.start
  (turn, carrier) = if piece.origin.is_empty() and piece.change is some(number) {
    (number, movers.around(start))
  } else {
    (changes.size, movers.of(start))
  }

  if carrier is some(number) and changes[number] is :move(_, _, place) {
    (place, number, start, turn)
  } else {
    (start, turn, 0, 0)
  }
}

fn rebuild<T: Owned>(edit items: List<T>, pieces: [Piece], edit bundles: [List<T>]) -> Lineage {
  size = items.size
  Lineage(pieces, layout.assemble(edit items, pieces, edit bundles), size)
}
