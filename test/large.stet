// Runs the calls on a million items a side, in the shapes that would make a slow method quadratic,
// and fails if one gives a wrong answer or takes too long.

import linked { Change, Cut, Link, Linked, Problem, Selection, Side, Span }
import tasks
import ./common/shapes { both_sides, numbers, word_for_word }

const size = 1_000_000

// A check takes well under a second, and one that's quadratic takes minutes. This is
// CPU time, so a busy machine doesn't use it up.
const time_limit = 10s

fn timed<R: Copy + Owned>(title: Str, work: concurrent fn() -> R fails Problem) -> R {
  start = Clock.monotonic()
  limits = tasks.Limits { cpu: :total(time_limit) }
  outcome = tasks.isolated(limits, work) catch tasks.StopReport(report) {
    panic("stopped: {title}: {report}")
  }

  Console.print("{title}: {Clock.monotonic() - start}")
  outcome
}

fn check(title: Str, work: concurrent fn() -> Bool fails Problem) {
  if not timed(title, work) { panic("wrong answer: {title}") }
}

// Neighbors have swapped places, so there's a cut after every second item.
fn check_swaps() {
  original = timed("build item by item", () => {
    var pair = Linked<Int>.new([], [], [])
    for at in 0..size by 2 {
      for side in Side.all { pair.insert(side, at, [at, at + 1]) }
      pair.link(Link(at, at + 1))
      pair.link(Link(at + 1, at))
    }

    pair
  })

  if original.size(:right) != size { panic("wrong answer: build item by item") }

  check("four edits at the start", () => {
    var pair = copy original
    pair.insert(:left, 0, [-1])
    pair.delete(:left, Span(0, 1))
    pair.split(:right, 0, [-1, -2])
    pair.merge(:right, Span(0, 2), 0)
    pair.has_link(Link(size - 1, size - 2))
  })

  for side in Side.all {
    check("250,000 edits at the {side} end", () => {
      var pair = copy original
      for _ in 0..50_000 {
        pair.split(side, size - 1, [-1, -2])
        pair.merge(side, Span(size - 1, size + 1), -3)
        pair.insert(side, size - 1, [-4])
        pair.delete(side, Span(size - 1, size))
        pair.replace(side, Span(size - 1, size), [size - 1])
      }

      pair == original
    })
  }

  check("read, unlink and link each item", () => {
    var pair = copy original
    for at in 0..size {
      if pair.get(:left, at) != at or pair.partners(:right, at) != [at ^ 1] { return false }
      if not pair.unlink(Link(at, at ^ 1)) or not pair.link(Link(at, at ^ 1)) { return false }
    }

    pair == original
  })

  check("project and grow each item", () => {
    for at in 0..size {
      if original.project(:right, Span(at, at + 1)) != [Span(at ^ 1, (at ^ 1) + 1)] { return false }
      if original.grow(Selection.on(:left, Span(at, at + 1))).left != Span(at, at + 1) {
        return false
      }
    }

    true
  })

  check("cover each item", () => {
    for at in 0..size {
      if original.cover(:left, Span(at, at + 1)) != Span(at ^ 1, (at ^ 1) + 1) { return false }
    }

    true
  })

  check("try cuts near the end", () => {
    for trial in 0..size {
      at = size - trial % 8
      if original.can_cut(Cut(at, at)) != (at % 2 == 0) { return false }
    }

    true
  })

  check("list the links", () => original.links().size == size)
  check("find the cuts", () => original.cuts().size == size / 2 + 1)
  check("split at every cut and rejoin", () => {
    var pair = copy original, pieces = List<Linked<Int>>()
    for gap in reverse pair.cuts() { pieces.push(pair.split_off(gap.first)) }
    while pieces.pop() is some(piece) { pair.append(piece) }
    pair == original
  })
}

// Each link leads to the next, so a selection grows by one item at a time.
fn check_chain() {
  links = List.filled_by(2 * size - 1, at => Link(at / 2, (at + 1) / 2))
  pair = timed("build a chain", () => Linked.new(numbers(size), numbers(size), links))
  all = Span(0, size)
  check("grow along a chain", () => {
    pair.grow(Selection.on(:left, Span(size / 2, size / 2 + 1)))
      == Selection { left: all, right: all }
  })

  check(
    "project everything",
    () => pair.project(:left, all) == [all] and pair.cover(:right, all) == all,
  )
}

// One item is linked to all of the other side, with the links given in the worst order.
fn check_star() {
  check("build, split and merge a star", () => {
    var pair = Linked.new([0], numbers(size), List.filled_by(size, at => Link(0, size - 1 - at)))
    pair.split(:left, 0, [1, 2])
    pair.merge(:right, Span(0, size), 0)
    pair.links() == [Link(0, 0), Link(1, 0)]
  })

  check("look up each link of a star", () => {
    links = List.filled_by(size, at => Link(0, at))
    pair = Linked.new([0], numbers(size), links)
    links.all(link => pair.has_link(link))
  })
}

fn check_unlinked() {
  pair = timed("build with no links", () => Linked.new(numbers(size), numbers(size), []))
  check("find the cuts with no links", () => pair.cuts().size == 1 and pair.can_cut(Cut(0, size)))
}

// Splits every fifth of the first `count` items on the left in two.
fn every_fifth_split(count: Size) -> List<Change<Int>> {
  List.filled_by(count / 5, k => :replace(:left, Span(5 * k, 5 * k + 1), [-1, -2]))
}

// Moves a whole side to its own end, and replaces each item with itself, in a scattered order.
fn scattered_changes(side: Side) -> List<Change<Int>> {
  var changes: List<Change<Int>> = [:move(side, Span(0, size), size)]
  for i in 0..size {
    at = i * 618_033 % size
    changes.push(:replace(side, Span(at, at + 1), [at]))
  }

  changes
}

fn check_revisions() {
  original = word_for_word(size)
  record = timed("split every fifth item and swap two halves", () => {
    var pair = copy original
    var changes: List<Change<Int>> = [:move(:right, Span(0, 500_000), 1_000_000)]
    changes.append(every_fifth_split(size))
    revision = pair.revise(changes)
    is_right = pair.size(:left) == 1_200_000
      and pair.links().size == 1_200_000
      and [0, 1].all(at => pair.partners(:left, at) == [500_000])
      and [1_199_994, 1_199_995].all(at => pair.partners(:left, at) == [499_995])
      and revision.record.locate(:left, Span(999_995, 999_996)) == [Span(1_199_994, 1_199_996)]
    if not is_right {
      panic("wrong answer: split every fifth item and swap two halves")
    }

    revision.record
  })

  check("ask the record about each item", () => {
    for at in 0..size {
      went = Span(at + (at + 4) / 5, at + 1 + (at + 5) / 5)
      if record.locate(:left, Span(at, at + 1)) != [went] { return false }
    }

    true
  })

  for count in [200_000, size] {
    check("move each of {count} items to the start, last first", () => {
      var pair = word_for_word(count)
      pair.revise(List.filled_by(count, i => :move(:left, Span(count - 1 - i, count - i), 0)))
      pair.items(:left) == pair.items(:right).reversed()
        and pair.links() == List.filled_by(count, at => Link(at, count - 1 - at))
    })
  }

  check("replace each item of a moved range, in a scattered order", () => {
    var pair = copy original
    pair.revise(scattered_changes(:left))
    pair == original
  })
}

// This is how README.md says to follow a caret.
fn check_carets() {
  count = 200_000
  check("follow a caret at each position, by the item before it", () => {
    var pair = word_for_word(count)
    record = pair.revise(every_fifth_split(count)).record
    for caret in 1..=count {
      went = record.locate(:left, Span(caret - 1, caret))
      if went.last()?.end != caret + (caret + 4) / 5 { return false }
    }

    record.locate(:left, Span(7, 8)) == [Span(9, 10)]
      and record.locate(:left, Span(0, 7)) == [Span(0, 9)]
  })
}

// The one clash comes last, so all of the list has to be read.
fn check_revision_problem() {
  pair = word_for_word(size)
  check("ask about a change to each item, in a scattered order", () => {
    var changes = scattered_changes(:right)
    if pair.revision_problem(changes) is not none { return false }
    changes.push(:replace(:right, Span(0, size), []))
    pair.revision_problem(changes) == :changes_clash(1, size + 1, :both_replace)
  })
}

// There are few links before and after, but a million times a million if the sides take turns.
fn check_revised_star() {
  original = Linked.new([0], numbers(size), List.filled_by(size, at => Link(0, at)))
  split_hub: Change<Int> = :replace(:left, Span(0, 1), numbers(size))
  check("split a star's hub and merge the rest", () => {
    var pair = copy original
    record = pair.revise([split_hub, :replace(:right, Span(0, size), [0])]).record
    pair.links() == List.filled_by(size, at => Link(at, 0))
      and numbers(size).all(_ => record.locate(:left, Span(0, 1)) == [Span(0, size)])
  })

  check("split a star's hub and delete the rest one by one", () => {
    var pair = copy original, changes = [split_hub].list()
    for at in 0..size { changes.push(:replace(:right, Span(at, at + 1), [])) }
    pair.revise(changes)
    pair == Linked.new(numbers(size), [], [])
  })
}

fn check_pieces() {
  original = word_for_word(size)
  for limit in [20, 1, size] {
    check("cut into pieces of {limit}", () => {
      var pair = copy original
      pieces = pair.cut_into_pieces(limit)
      links = List.filled_by(limit, at => Link(at, at))
      for number, piece in pieces {
        items = List.filled_by(limit, at => number * limit + at)
        if Side.all.any(side => piece.items(side) != items) or piece.links() != links {
          return false
        }
      }

      pieces.size == size / limit and pair == word_for_word(0)
    })
  }

  // All of these pieces end in the same gap.
  check("cut into pieces with no links", () => {
    var pair = Linked.new(numbers(size), [0], [])
    pieces = pair.cut_into_pieces(1)
    pieces.size == size and pieces[size - 1] == Linked.new([size - 1], [], [])
  })

  check("refuse to cut into pieces, for the last block", () => {
    var pair = copy original
    pair.link(Link(size - 2, size - 1))
    last = Span(size - 2, size)
    _ = pair.cut_into_pieces(1) catch problem {
      pair.unlink(Link(size - 2, size - 1))
      return problem == :block_over_limit(Selection { left: last, right: last }, 1)
        and pair == original
    }

    false
  })
}

// Every 100th item has a long link, which makes a block that's over the limit.
fn check_blocks() {
  check("list the blocks over the limit, unlink them and cut into pieces", () => {
    var pair = word_for_word(size)
    for at in 0..size by 100 { pair.link(Link(at, at + 25)) }
    blocks = pair.blocks_over_limit(20)
    for block in blocks { pair.unlink(Link(block.left.start, block.right.end - 1)) }
    blocks == List.filled_by(10_000, k => both_sides(100 * k, 100 * k + 26))
      and pair.cut_into_pieces(20).size == 50_000
  })
}

fn main() {
  check_swaps()
  check_chain()
  check_star()
  check_unlinked()
  check_revisions()
  check_carets()
  check_revision_problem()
  check_revised_star()
  check_pieces()
  check_blocks()
}
