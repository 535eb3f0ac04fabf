// The changes that a revision is made of, and what can be wrong with them.

part of linked

// Every position refers to the pair as it stood before the revision.
pub type Change<T: Owned> =
  // With an empty range this is an insertion, and with no items it's a deletion.
  | replace(Side, Span, List<T>)
  // The range's items go to a place, which counts the items before it.
  | move(Side, Span, Int)

// What's wrong with one change, whatever the others are.
pub table Fault     | wording: Str {
  no_such_range     | "has a range that doesn't exist"
  no_such_place     | "has a place that doesn't exist"
  moves_nothing     | "moves nothing"
  moves_into_itself | "has its place inside its own range"
}

// Why two changes to one side can't both be made.
pub table Clash         | wording: Str {
  both_replace          | "they replace the same item"
  both_move             | "they move the same item"
  replaces_across_moved | "one replaces items both inside and outside a range that the other moves"
  inserts_in_replaced   | "one inserts inside a range that the other replaces"
  moves_into_replaced   | "one moves items into a range that the other replaces"
  moves_into_moved      | "one moves items into a range that the other moves"
}

fn Change.side(self) -> Side {
  claim (self is :replace(side, _, _) | :move(side, _, _)) and side == result

  match self {
    :replace(side, _, _) | :move(side, _, _) => side
  }
}

// Returns the items that this replaces on one side, which may be none.
fn Change.replaced(self, side: Side) -> Span {
  claim every at: Int {
    result.has(at) == (self is :replace(_, _, _) and @side() == side and @span().has(at))
  }

  if self is :replace(own_side, span, _) and own_side == side { span } else { Span(0, 0) }
}

// Returns the items that this moves on one side, which may be none.
fn Change.moved(self, side: Side) -> Span {
  claim every at: Int {
    result.has(at) == (self is :move(_, _, _) and @side() == side and @span().has(at))
  }

  if self is :move(own_side, span, _) and own_side == side { span } else { Span(0, 0) }
}

fn Change.into_items(take self) -> List<T> {
  match take self {
    :replace(_, _, items) => items
    :move(_, _, _) => []
  }
}
