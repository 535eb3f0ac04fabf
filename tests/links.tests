import linked { Link, Linked, Side }
import ./samples { links, sentence, words }

test "links come back in order and without repeats, and can be read from either side" {
  pair = Linked.new(words("a b c"), words("x y"), links("2-0 0-1 0-0 2-0"))
  expect pair.links() == links("0-0 0-1 2-0")
  expect pair.items(:right) == words("x y") and pair.size(:left) == 3
  expect pair.partners(:left, 0) == [0, 1] and pair.partners(:right, 0) == [0, 2]
  expect pair.partners(:left, 1).is_empty()
}

test "link and unlink say whether they changed anything" {
  var pair = sentence()
  expect pair.link(Link(1, 4))
  expect not pair.link(Link(1, 4))
  expect pair.has_link(Link(1, 4)) and pair.partners(:right, 4) == [1, 2]
  expect pair.unlink(Link(1, 4))
  expect not pair.unlink(Link(1, 4))
  expect pair == sentence()
}

test "a position that has no item is refused" {
  at = each(-1, 5, Int.min_value(), Int.max_value())
  var pair = sentence()
  expect pair.link(Link(at, 0)) fails :no_such_item(:left, _)
  expect pair.link(Link(0, at)) fails :no_such_item(:right, _)
  expect pair.unlink(Link(at, 0)) fails :no_such_item(:left, _)
  expect pair.unlink(Link(0, at)) fails :no_such_item(:right, _)
  expect pair.partners(each(Side.all), at) fails :no_such_item(_, _)
  expect not pair.has_link(Link(at, 0)) and not pair.has_link(Link(0, at))
  expect pair == sentence()
}

test "a pair can't start with a link to nothing" {
  expect Linked.new(words("a"), words(""), links("0-0")) fails :no_such_item(:right, 0)
}

test "pairs are equal only if their items and their links are" {
  pair = Linked.new(words("a b"), words("x y"), links("0-1 1-0"))
  expect pair == Linked.new(words("a b"), words("x y"), links("1-0 0-1 1-0"))
  expect pair != Linked.new(words("a c"), words("x y"), links("0-1 1-0"))
  expect pair != Linked.new(words("a b"), words("x y z"), links("0-1 1-0"))
  expect pair != Linked.new(words("a b"), words("x y"), links("0-1 1-1"))
}
