// Lemmas for the claims about revisions.

part of linked

proof fn clashes_are_found<T: Owned>(marks: Marks, changes: [Change<T>], number: Int, size: Size) {
  require 0 <= number < changes.size

  spec one = changes[number]
  spec side = one.side()

  require are_sound(changes, side, size), marks.are_of(changes, side)

  claim if marks.clash_with(one) is some((other, clash)) {
    0 <= other < changes.size and other != number and one.runs_into(changes[other], clash)
  } else {
    every j, other in changes {
      if j != number {
        every clash: Clash { not one.runs_into(other, clash) }
      }
    }
  }
}

proof fn rank_is_the_order<T: Owned>(
  pieces: [Piece],
  marks: Marks,
  changes: [Change<T>],
  side: Side,
  size: Size,
) {
  require are_sound(changes, side, size), are_compatible(changes, side), marks.are_of(changes, side)
  require every piece in pieces { is_piece(piece, changes, side, size) }
  claim every a in pieces {
    every b in pieces {
      (a == b or rank(a, changes, marks.movers) != rank(b, changes, marks.movers))
        and (rank(a, changes, marks.movers) < rank(b, changes, marks.movers))
          == goes_before(a, b, changes, side)
    }
  } by {
    carrier_is_marked(a, marks, changes, side, size)
    carrier_is_marked(b, marks, changes, side, size)
  }
}

proof fn carrier_is_marked<T: Owned>(
  piece: Piece,
  marks: Marks,
  changes: [Change<T>],
  side: Side,
  size: Size,
) {
  require are_sound(changes, side, size), are_compatible(changes, side), marks.are_of(changes, side)
  require is_piece(piece, changes, side, size)
  claim carrier(piece, changes, side)
    == if piece.origin.is_empty() {
      marks.movers.around(piece.origin.start)
    } else {
      marks.movers.of(piece.origin.start)
    }
}

// Whether two new items stand for old ones that were linked.
spec fn descends(
  old_rows: [Partners],
  heirs: [Span],
  far_heirs: [Span],
  near: Int,
  far: Int,
) -> Bool {
  any was in 0..heirs.size {
    heirs[was].has(near) and any far_was in 0..far_heirs.size {
      far_heirs[far_was].has(far) and joins(old_rows, was, far_was)
    }
  }
}

proof fn inheriting_is_descent(old_rows: [Partners], own: Lineage, other: Lineage) {
  claim every near: Int, far: Int {
    descends(old_rows, own.heirs, other.heirs, near, far)
      == (0 <= near < own.origins.size
        and rows.inherits(old_rows, own.origins[near], other.heirs, far))
  }
}

proof fn heirs_are_linked<T: Owned>(before: Linked<T>, after: Linked<T>, record: Record) {
  require every near: Int, far: Int {
    joins(after.left.rows, near, far)
      == descends(before.left.rows, record.left.heirs, record.right.heirs, near, far)
  }

  claim after.has_links_revised(before, record)

  links_are_rows(before)
}

proof fn layout_is_recorded<T: Owned>(
  before: Linked<T>,
  after: Linked<T>,
  side: Side,
  changes: [Change<T>],
  record: Record,
) {
  require after.has_items_revised(before, side, changes, record),
    changes.size <= largest_size,
    record.old_size(side) == before.size(side)
  claim after.is_as_recorded(before, side, changes, record)

  prove every pieces: List<Piece>, targets: List<Span> {
    if are_pieces(pieces, changes, side, before.size(side))
        and is_laid_out(
          after.items(side),
          before.items(side),
          pieces,
          targets,
          changes,
          record.trail(side).heirs,
        ) {
      after.is_as_recorded(before, side, changes, record)
    }
  } by {
    pieces_are_recorded(before, after, side, changes, record, pieces, targets)
  }
}

proof fn pieces_are_recorded<T: Owned>(
  before: Linked<T>,
  after: Linked<T>,
  side: Side,
  changes: [Change<T>],
  record: Record,
  pieces: [Piece],
  targets: [Span],
) {
  require changes.size <= largest_size, record.old_size(side) == before.size(side)
  require every piece: Piece {
    pieces.has(piece) == is_piece(piece, changes, side, before.size(side))
  }

  require is_laid_out(
    after.items(side),
    before.items(side),
    pieces,
    targets,
    changes,
    record.trail(side).heirs,
  )
  claim after.is_as_recorded(before, side, changes, record)

  prove every piece in pieces { is_piece(piece, changes, side, before.size(side)) }
  prove every k, piece in pieces {
    every was in piece.origin.start..piece.origin.end { record.heirs(side, was) == targets[k] }
  }

  prove every number, change in changes {
    if change is :replace(own_side, origin, _) and own_side == side {
      pieces.has(Piece { origin, change: number })
    }
  }

  prove every was in 0..before.size(side) {
    pieces.has(Piece { origin: Span(was, was + 1), change: none })
      or any change in changes { change.replaced(side).has(was) }
  }

  prove every was in 0..before.size(side) {
    any piece in pieces { piece.origin.has(was) }
  }

  prove every k, piece in pieces {
    if not piece.origin.is_empty() { record.heirs(side, piece.origin.start) == targets[k] }
  }

  prove every now in 0..after.size(side) {
    any k in 0..pieces.size { targets[k].has(now) }
  }
}
