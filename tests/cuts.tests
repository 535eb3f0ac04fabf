import linked { Cut, Gap, Link, Linked }
import ./model { Sketch }
import ./samples { links, sentence, words }

fn only(left: Int, right: Int) -> Gap { Gap { first: Cut(left, right), last: Cut(left, right) } }

test "there's no cut inside links that cross" {
  expect sentence().cuts() == [only(0, 0), only(1, 1), only(2, 2), only(5, 5)]
}

test "items without links widen a gap" {
  pair = Linked.new(words("a um er b"), words("x well y ."), links("0-0 3-2"))
  expect pair.cuts() == [
    only(0, 0),
    Gap { first: Cut(1, 1), last: Cut(3, 2) },
    Gap { first: Cut(4, 3), last: Cut(4, 4) },
  ]
}

test "sequences without links can be cut anywhere" {
  expect Linked.new(words("a b"), words("x"), []).cuts()
    == [Gap { first: Cut(0, 0), last: Cut(2, 1) }]
  expect Linked.new(words(""), words(""), []).cuts() == [only(0, 0)]
}

fn is_broken(link: Link, cut: Cut) -> Bool {
  (link.left < cut.left and link.right >= cut.right)
    or (link.left >= cut.left and link.right < cut.right)
}

test "each cut that breaks no link is offered once, and no other is" (sketch: Sketch) {
  model = sketch.model()
  ties = model.links()
  gaps = model.pair().cuts()
  for left in -1..=model.left.size + 1 {
    for right in -1..=model.right.size + 1 {
      cut = Cut(left, right)
      is_inside = 0 <= left <= model.left.size and 0 <= right <= model.right.size
      is_safe = is_inside and not ties.any(link => is_broken(link, cut))
      expect gaps.count(gap => gap.has(cut)) == Int(is_safe)
    }
  }
}
