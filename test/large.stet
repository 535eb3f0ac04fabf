// Runs every call on a million items a side, in the shapes that would make a slow method quadratic,
// and prints how long each took.

import linked { Cut, Link, Linked, Selection, Side, Span }

const size = 1_000_000

fn check(title: Str, holds: fn() -> Bool fails linked.Problem) {
  start = Clock.monotonic()
  if not holds() { panic("wrong answer: {title}") }
  Console.print("{title}: {Clock.monotonic() - start}")
}

fn numbers() -> List<Int> { List.filled_by(size, at => at) }

// Neighbors have swapped places, so there's a cut after every second item.
fn check_swaps() {
  var pair = Linked<Int>.new([], [], [])
  check("build item by item", () => {
    for at in 0..size by 2 {
      for side in Side.all { pair.insert(side, at, [at, at + 1]) }
      pair.link(Link(at, at + 1))
      pair.link(Link(at + 1, at))
    }

    pair.size(:right) == size
  })

  original = copy pair
  check("four edits at the start", () => {
    pair.insert(:left, 0, [-1])
    pair.delete(:left, Span(0, 1))
    pair.split(:right, 0, [-1, -2])
    pair.merge(:right, Span(0, 2), 0)
    pair.has_link(Link(size - 1, size - 2))
  })

  check("100,000 edits at the end", () => {
    for _ in 0..50_000 {
      pair.split(:left, size - 1, [-1, -2])
      pair.merge(:left, Span(size - 1, size + 1), size - 1)
    }

    pair == original
  })

  check("project and grow each item", () => {
    for at in 0..size {
      if pair.project(:right, Span(at, at + 1)) != [Span(at ^ 1, (at ^ 1) + 1)] { return false }
      if pair.grow(Selection.on(:left, Span(at, at + 1))).left != Span(at, at + 1) { return false }
    }

    true
  })

  check("list the links", () => pair.links().size == size)
  check("find the cuts", () => pair.cuts().size == size / 2 + 1)
  check("split at every cut and rejoin", () => {
    var pieces = List<Linked<Int>>()
    for gap in reverse pair.cuts() { pieces.push(pair.split_off(gap.first)) }
    while pieces.pop() is some(piece) { pair.append(piece) }
    pair == original
  })
}

// Each link leads to the next, so a selection grows by one item at a time.
fn check_chain() {
  links = List.filled_by(2 * size - 1, at => Link(at / 2, (at + 1) / 2))
  pair = Linked.new(numbers(), numbers(), links)
  all = Span(0, size)
  check("grow along a chain", () => {
    pair.grow(Selection.on(:left, Span(size / 2, size / 2 + 1)))
      == Selection { left: all, right: all }
  })

  check(
    "project everything",
    () => pair.project(:left, all) == [all] and pair.cover(:right, all) == all,
  )
}

// One item is linked to all of the other side, with the links given in the worst order.
fn check_star() {
  check("build, split and merge a star", () => {
    var pair = Linked.new([0], numbers(), List.filled_by(size, at => Link(0, size - 1 - at)))
    pair.split(:left, 0, [1, 2])
    pair.merge(:right, Span(0, size), 0)
    pair.links() == [Link(0, 0), Link(1, 0)]
  })
}

fn check_unlinked() {
  pair = Linked.new(numbers(), numbers(), [])
  check("find the cuts with no links", () => pair.cuts().size == 1 and pair.can_cut(Cut(0, size)))
}

fn main() {
  check_swaps()
  check_chain()
  check_star()
  check_unlinked()
}
