import linked { Link, Linked, Selection, Side, Span }
import ./model { Model }
import ./samples { links, pair_of, sentence, words }

test "inserted items have no links, and later links move along" {
  var pair = sentence()
  pair.insert(:left, 2, words("not yet"))
  expect pair.items(:left) == words("I have not yet read the book")
  expect pair.links() == links("0-0 1-1 4-4 5-2 6-3")
}

test "deleting items deletes their links, and leaves their partners" {
  var pair = sentence()
  expect pair.delete(:right, Span(2, 4)) == words("das Buch")
  expect pair.links() == links("0-0 1-1 2-2") and pair.size(:left) == 5
}

test "every part of a split item gets its links" {
  var pair = sentence()
  pair.split(:right, 3, words("Taschen buch"))
  expect pair.links() == links("0-0 1-1 2-5 3-2 4-3 4-4")
}

test "a merged item gets each link of its parts once" {
  var pair = Linked.new(words("a b c d"), words("x y z"), links("0-2 1-0 1-2 3-1"))
  pair.merge(:left, Span(0, 3), "abc")
  expect pair.items(:left) == words("abc d") and pair.links() == links("0-0 0-2 1-1")
}

test "an item is read from the side that's asked for" {
  pair = Linked.new(words("a b c"), words("x y"), [])
  expect pair.get(:left, 0) == "a" and pair.get(:right, 0) == "x"
  expect pair.get(:left, 2) == "c" and pair.get(:right, 2) is none
  expect pair.get(each(Side.all), each(-1, 3, Int.min_value(), Int.max_value())) is none
}

test "an item that's changed in place keeps its links" {
  var pair = sentence()
  if edit pair.get(:right, 3) is some(word) { word = "Heft" }
  expect pair.items(:right) == words("Ich habe das Heft gelesen")
  expect pair.links() == sentence().links() and pair.get(:left, 5) is none
}

test "an edit outside the sequence is refused" {
  side = each(Side.all)
  span =
    each(Span(-1, 2), Span(3, 2), Span(4, 6), Span(6, 6), Span(Int.min_value(), Int.max_value()))
  at = each(-1, 6, Int.max_value())
  var pair = sentence()
  expect pair.delete(side, span) fails :no_such_range(_, _)
  expect pair.merge(side, span, "x") fails :no_such_range(_, _)
  expect pair.replace(side, span, words("x")) fails :no_such_range(_, _)
  expect pair.insert(side, at, words("x")) fails :no_such_range(_, _)
  expect pair.split(side, at, words("x y")) fails :no_such_item(_, _)
  expect pair == sentence()
}

test "a split needs a part, and a merge needs an item" {
  var pair = sentence()
  expect pair.split(:left, 1, []) fails :no_pieces
  expect pair.merge(:left, Span(1, 1), "x") fails :nothing_to_merge
  expect pair == sentence()
}

type Count = Int where 0 <= it <= 3
type Action = link | unlink | insert | delete | split | merge | replace | change

// The positions are reduced to fit whatever sizes the sequences have by then.
type Step { action: Action, side: Side, at: u8, other: u8, count: Count }

fn take_step(edit pair: Linked<Int>, edit model: Model, step: Step) {
  side = step.side
  size = model.ids(side).size
  start = Int(step.at) % (size + 1)
  span = Span(start, min(start + Int(step.other) % 4, size))
  match step.action {
    :link | :unlink => {
      if model.left.is_empty() or model.right.is_empty() { return }
      link = Link(Int(step.at) % model.left.size, Int(step.other) % model.right.size)
      if step.action == :link {
        pair.link(link)
        model.link(link)
      } else {
        pair.unlink(link)
        model.unlink(link)
      }
    }
    :insert => {
      ids = model.fresh_ids(step.count)
      pair.insert(side, start, ids)
      model.replace(side, Span(start, start), ids)
    }
    :delete => {
      pair.delete(side, span)
      model.replace(side, span, [])
    }
    :split => if start < size {
      ids = model.fresh_ids(step.count + 1)
      pair.split(side, start, ids)
      model.replace(side, Span(start, start + 1), ids)
    }
    :merge => if span.start < span.end {
      ids = model.fresh_ids(1)
      pair.merge(side, span, ids[0])
      model.replace(side, span, ids)
    }
    :replace => {
      ids = model.fresh_ids(step.count)
      pair.replace(side, span, ids)
      model.replace(side, span, ids)
    }
    :change => if start < size {
      ids = model.fresh_ids(1)
      if edit pair.get(side, start) is some(item) { item = ids[0] }
      model.replace(side, Span(start, start + 1), ids)
    }
  }
}

test "links follow their items through any edits" (first_links: List<(u8, u8)>, steps: List<Step>) {
  var model = Model(6, 5)
  for (left, right) in first_links { model.link(Link(Int(left) % 6, Int(right) % 5)) }
  var pair = model.pair()
  for step in steps {
    take_step(edit pair, edit model, step)
    expect pair.items(:left) == model.left and pair.items(:right) == model.right
    expect pair.links() == model.links()
    expect pair == model.pair()  // This also compares the links as the right side has them.
  }
}

test "an insertion can be deleted, and a split can be merged, without a trace" {
  side = each(Side.all)
  at = each(0..5)
  var pair = sentence()
  pair.insert(side, at, words("x y"))
  pair.delete(side, Span(at, at + 2))
  expect pair == sentence()
  pair.split(side, at, words("x y z"))
  pair.merge(side, Span(at, at + 3), sentence().items(side)[at])
  expect pair == sentence()
}

test "an item that's inserted between two with the same partner stays apart from them" {
  var pair = pair_of("a b / A", "0-0 1-0")
  pair.insert(:left, 1, words("x"))
  expect pair == pair_of("a x b / A", "0-0 2-0")
  expect pair.project(:right, Span(0, 1)) == [Span(0, 1), Span(2, 3)]
  expect pair.cover(:right, Span(0, 1)) == Span(0, 3)
  expect pair.grow(Selection.on(:left, Span(1, 2)))
    == Selection { left: Span(1, 2), right: Span(0, 0) }
  expect pair.grow(Selection.on(:left, Span(0, 1)))
    == Selection { left: Span(0, 3), right: Span(0, 1) }
}
