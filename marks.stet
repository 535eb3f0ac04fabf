// The first step of a revision. It checks the changes, and finds clashes by marking each old item
// with the changes that touch it.

part of linked

// Fails if a change is wrong or two clash, and otherwise returns the marks. Nothing else refuses a
// revision.
fn Linked.check_changes(self, changes: [Change<T>]) -> BySide<Marks> fails Problem {
  claim succeeds == @can_revise(changes)
  claim if fails problem { @is_reason_not_to_revise(problem, changes) }
  claim if succeeds {
    result.left.are_of(changes, :left) and result.right.are_of(changes, :right)
  }

  for number, change in changes {
    if change.fault(@size(change.side())) is some(fault) { fail :bad_change(number, fault) }
  }

  BySide { left: Marks(changes, :left, @size(:left)), right: Marks(changes, :right, @size(:right)) }
}

fn Change.fault(self, size: Size) -> Fault? {
  claim if result is some(fault) {
    @has_fault(fault, size)
  } else {
    every fault: Fault { not @has_fault(fault, size) }
  }

  match self {
    :replace(_, span, _) | :move(_, span, _) if not span.fits(size) => :no_such_range
    :move(_, _, place) if not (0 <= place <= size) => :no_such_place
    :move(_, span, _) if span.is_empty() => :moves_nothing
    :move(_, span, place) if span.start < place < span.end => :moves_into_itself
    else => none
  }
}

// Which change replaces each item of one side, and which moves it.
type Marks { replacers: Owners, movers: Owners }

spec fn Marks.are_of<T: Owned>(self, changes: [Change<T>], side: Side) -> Bool {
  @replacers.are_of(changes.map(change => change.replaced(side)))
    and @movers.are_of(changes.map(change => change.moved(side)))
}

// Fails if two changes to this side clash.
fn Marks.new<T: Owned>(changes: [Change<T>], side: Side, size: Size) -> Marks fails Problem {
  proved require are_sound(changes, side, size)
  claim if succeeds {
    are_compatible(changes, side) and result.are_of(changes, side)
  }

  claim if fails problem { names_clash(problem, changes) }

  replacers = Owners(changes.map(change => change.replaced(side)), size) catch overlap {
    fail clash_of(overlap.first, overlap.second, :both_replace)
  }

  movers = Owners(changes.map(change => change.moved(side)), size) catch overlap {
    fail clash_of(overlap.first, overlap.second, :both_move)
  }

  marks = Marks { replacers, movers }
  for number, change in changes {
    proof if change.side() == side { clashes_are_found(marks, changes, number, size) }
    if change.side() == side and marks.clash_with(change) is some((other, clash)) {
      fail clash_of(number, other, clash)
    }
  }

  prove every i, one in changes {
    if one.is_on(side) {
      every j, other in changes {
        if i != j {
          every clash: Clash { not one.runs_into(other, clash) }
        }
      }
    }
  }

  marks
}

// Returns a marked change that this one runs into, and how.
fn Marks.clash_with<T: Owned>(self, change: Change<T>) -> (Int, Clash)? {
  match change {
    :replace(_, span, _) if span.is_empty() =>
      (try @replacers.around(span.start), :inserts_in_replaced)
    :replace(_, span, _) => (try @movers.with_edge_in(span), :replaces_across_moved)
    :move(_, _, place) => {
      if @replacers.around(place) is some(other) { return (other, :moves_into_replaced) }
      (try @movers.around(place), :moves_into_moved)
    }
  }
}

fn clash_of(one: Int, other: Int, clash: Clash) -> Problem {
  :changes_clash(min(one, other), max(one, other), clash)
}
