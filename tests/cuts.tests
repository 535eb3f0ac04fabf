import linked { Cut, Gap, Link, Linked }
import /test/common/shapes { both_sides }
import ./model { Sketch, is_broken }
import ./samples { links, move, pair_of, sentence, words }

fn only(left: Int, right: Int) -> Gap { Gap { first: Cut(left, right), last: Cut(left, right) } }

test "there's no cut inside links that cross" {
  expect sentence().cuts() == [only(0, 0), only(1, 1), only(2, 2), only(5, 5)]
}

test "items without links widen a gap" {
  pair = Linked.new(words("a um er b"), words("x well y ."), links("0-0 3-2"))
  expect pair.cuts() == [
    only(0, 0),
    Gap { first: Cut(1, 1), last: Cut(3, 2) },
    Gap { first: Cut(4, 3), last: Cut(4, 4) },
  ]
}

test "sequences without links can be cut anywhere" {
  expect Linked.new(words("a b"), words("x"), []).cuts()
    == [Gap { first: Cut(0, 0), last: Cut(2, 1) }]
  expect Linked.new(words(""), words(""), []).cuts() == [only(0, 0)]
}

test "each cut that breaks no link is offered once, and no other is" (sketch: Sketch) {
  model = sketch.model()
  ties = model.links()
  safe_cuts = model.safe_cuts()
  pair = model.pair()
  gaps = pair.cuts()
  for left in -1..=model.left.size + 1 {
    for right in -1..=model.right.size + 1 {
      cut = Cut(left, right)
      is_inside = 0 <= left <= model.left.size and 0 <= right <= model.right.size
      is_safe = safe_cuts.has(cut)
      expect gaps.count(gap => gap.has(cut)) == Int(is_safe)
      expect pair.can_cut(cut) == is_safe
      if is_inside and not is_safe {
        var head = copy pair
        expect head.split_off(cut) fails :breaks_link(link)
          and ties.has(link)
          and is_broken(link, cut)
      }
    }
  }
}

test "each half keeps its own links, and the second counts from 0" {
  var head = sentence()
  tail = head.split_off(Cut(2, 2))
  expect head == Linked.new(words("I have"), words("Ich habe"), links("0-0 1-1"))
  expect tail == Linked.new(words("read the book"), words("das Buch gelesen"), links("0-2 1-0 2-1"))
}

test "a cut is refused if it's outside the sequences, or names a link that it would break" {
  var pair = sentence()
  expect pair.split_off(Cut(3, 2)) fails :breaks_link(Link { left: 2, right: 4 })
  expect pair.split_off(Cut(2, 3)) fails :breaks_link(Link { left: 3, right: 2 })
  expect pair.split_off(each(Cut(-1, 0), Cut(5, 6), Cut(Int.max_value(), 5))) fails :no_such_cut(_)
  expect pair == sentence()
}

test "an appended pair's links move by the size of each side" {
  var pair = Linked.new(words("a"), words("x y z"), links("0-1"))
  pair.append(Linked.new(words("b c"), words("w"), links("1-0")))
  expect pair == Linked.new(words("a b c"), words("x y z w"), links("0-1 2-3"))
}

test "splitting at any offered cut and rejoining gives back the same pair" (sketch: Sketch) {
  pair = sketch.model().pair()
  for gap in pair.cuts() {
    for left in gap.first.left..=gap.last.left {
      for right in gap.first.right..=gap.last.right {
        var head = copy pair
        tail = head.split_off(Cut(left, right))
        expect head.size(:left) == left and head.size(:right) == right
        expect head.links().size + tail.links().size == pair.links().size
        head.append(tail)
        expect head == pair
      }
    }
  }
}

test "halves that have swapped places have no cut between them, until one is moved back" {
  var pair = pair_of("a b c d / C D A B", "0-2 1-3 2-0 3-1")
  expect pair.cuts() == [only(0, 0), only(4, 4)]
  expect pair.split_off(Cut(2, 2)) fails problem
    and "{problem}" == "the cut would break the link from 2 to 0"
  expect pair.blocks_over_limit(3) == [both_sides(0, 4)]
  pair.revise([move(:right, 2, 4, 0)])
  expect pair == pair_of("a b c d / A B C D", "0-0 1-1 2-2 3-3")
  expect pair.cuts() == List.filled_by(5, at => only(at, at))
}
