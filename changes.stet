// The changes that a revision is made of, and what can be wrong with them.

part of linked

// Every position refers to the pair as it stood before the revision.
pub type Change<T: Owned> =
  // With an empty range this is an insertion, and with no items it's a deletion.
  | replace(Side, Span, List<T>)
  // The range's items go to a place, which counts the items before it.
  | move(Side, Span, Int)

// What's wrong with one change, whatever the others are.
pub table Fault     | wording: Str {
  no_such_range     | "has a range that doesn't exist"
  no_such_place     | "has a place that doesn't exist"
  moves_nothing     | "moves nothing"
  moves_into_itself | "has its place inside its own range"
}

// Why two changes to one side can't both be made.
pub table Clash         | wording: Str {
  both_replace          | "they replace the same item"
  both_move             | "they move the same item"
  replaces_across_moved | "one replaces items both inside and outside a range that the other moves"
  inserts_in_replaced   | "one inserts inside a range that the other replaces"
  moves_into_replaced   | "one moves items into a range that the other replaces"
  moves_into_moved      | "one moves items into a range that the other moves"
}

fn Change.side(self) -> Side {
  claim (self is :replace(side, _, _) | :move(side, _, _)) and side == result

  match self {
    :replace(side, _, _) | :move(side, _, _) => side
  }
}

// Returns the items that this replaces on one side, which may be none.
fn Change.replaced(self, side: Side) -> Span {
  claim every at: Int {
    result.has(at) == (self is :replace(_, _, _) and @side() == side and @span().has(at))
  }

  if self is :replace(own_side, span, _) and own_side == side { span } else { Span(0, 0) }
}

// Returns the items that this moves on one side, which may be none.
fn Change.moved(self, side: Side) -> Span {
  claim every at: Int {
    result.has(at) == (self is :move(_, _, _) and @side() == side and @span().has(at))
  }

  if self is :move(own_side, span, _) and own_side == side { span } else { Span(0, 0) }
}

fn Change.into_items(take self) -> List<T> {
  match take self {
    :replace(_, _, items) => items
    :move(_, _, _) => []
  }
}

fn Change.fault(self, size: Size) -> Fault? {
  claim if result is some(fault) {
    @has_fault(fault, size)
  } else {
    every fault: Fault { not @has_fault(fault, size) }
  }

  match self {
    :replace(_, span, _) | :move(_, span, _) if not span.fits(size) => :no_such_range
    :move(_, _, place) if not (0 <= place <= size) => :no_such_place
    :move(_, span, _) if span.is_empty() => :moves_nothing
    :move(_, span, place) if span.start < place < span.end => :moves_into_itself
    else => none
  }
}

// Which change replaces each item of one side, and which moves it.
type Marks { replacers: Owners, movers: Owners }

spec fn Marks.are_of<T: Owned>(self, changes: [Change<T>], side: Side) -> Bool {
  @replacers.are_of(changes.map(change => change.replaced(side)))
    and @movers.are_of(changes.map(change => change.moved(side)))
}

// Fails if two changes to this side clash.
fn Marks.new<T: Owned>(changes: [Change<T>], side: Side, size: Size) -> Marks fails Problem {
  proved require are_sound(changes, side, size)
  claim if succeeds {
    are_compatible(changes, side) and result.are_of(changes, side)
  }

  claim if fails problem { names_clash(problem, changes) }

  replacers = Owners(changes.map(change => change.replaced(side)), size) catch overlap {
    fail clash_of(overlap.first, overlap.second, :both_replace)
  }

  movers = Owners(changes.map(change => change.moved(side)), size) catch overlap {
    fail clash_of(overlap.first, overlap.second, :both_move)
  }

  marks = Marks { replacers, movers }
  for number, change in changes {
    proof if change.side() == side { clashes_are_found(marks, changes, number, size) }
    if change.side() == side and marks.clash_with(change) is some((other, clash)) {
      fail clash_of(number, other, clash)
    }
  }

  prove every i, one in changes {
    if one.side() == side {
      every j, other in changes {
        if i != j {
          every clash: Clash { not one.runs_into(other, clash) }
        }
      }
    }
  }

  marks
}

// Returns a marked change that this one runs into, and how.
fn Marks.clash_with<T: Owned>(self, change: Change<T>) -> (Int, Clash)? {
  match change {
    :replace(_, span, _) if span.is_empty() =>
      (try @replacers.around(span.start), :inserts_in_replaced)
    :replace(_, span, _) => (try @movers.with_edge_in(span), :replaces_across_moved)
    :move(_, _, place) => {
      if @replacers.around(place) is some(other) { return (other, :moves_into_replaced) }
      (try @movers.around(place), :moves_into_moved)
    }
  }
}

fn clash_of(one: Int, other: Int, clash: Clash) -> Problem {
  :changes_clash(min(one, other), max(one, other), clash)
}
