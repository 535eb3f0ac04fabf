// The changes that a revision is made of, and what can be wrong with them.

part of linked

// Every position refers to the pair as it stood before the revision.
pub type Change<T: Owned> =
  // With an empty range this is an insertion, and with no items it's a deletion.
  | replace(Side, Span, List<T>)

// What's wrong with one change, whatever the others are.
pub table Fault | wording: Str {
  no_such_range | "has a range that doesn't exist"
}

// Why two changes to one side can't both be made.
pub table Clash       | wording: Str {
  both_replace        | "they replace the same item"
  inserts_in_replaced | "one inserts inside a range that the other replaces"
}

fn Change.side(self) -> Side {
  match self {
    :replace(side, _, _) => side
  }
}

// Returns the items that this replaces on one side, which may be none.
fn Change.replaced(self, side: Side) -> Span {
  if self is :replace(own_side, span, _) and own_side == side { span } else { Span(0, 0) }
}

fn Change.into_items(take self) -> List<T> {
  match take self {
    :replace(_, _, items) => items
  }
}

fn Change.fault(self, size: Size) -> Fault? {
  match self {
    :replace(_, span, _) => if span.fits(size) { none } else { :no_such_range }
  }
}

// Which change replaces each item of one side.
type Marks { replacers: Owners }

// Fails if two changes to this side clash. None of them may have a fault of its own.
fn Marks.new<T: Owned>(changes: [Change<T>], side: Side, size: Size) -> Marks fails Problem {
  replacers = Owners(changes.map(change => change.replaced(side)), size) catch overlap {
    fail clash_of(overlap.first, overlap.second, :both_replace)
  }

  marks = Marks { replacers }
  for number, change in changes {
    if change.side() == side and marks.clash_with(change) is some((other, clash)) {
      fail clash_of(number, other, clash)
    }
  }

  marks
}

// Returns a marked change that this one runs into, and how.
fn Marks.clash_with<T: Owned>(self, change: Change<T>) -> (Int, Clash)? {
  match change {
    :replace(_, span, _) if span.is_empty() =>
      (try @replacers.around(span.start), :inserts_in_replaced)
    :replace(_, _, _) => none
  }
}

fn clash_of(one: Int, other: Int, clash: Clash) -> Problem {
  :changes_clash(min(one, other), max(one, other), clash)
}
