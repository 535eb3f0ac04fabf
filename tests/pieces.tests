import linked { Link, Linked, Selection, Span }
import /test/common/shapes { both_sides }
import ./samples { letters, links, pair_of, sentence }

fn empty() -> Linked<Text> { pair_of("/", "") }

fn cut(take pair: Linked<Text>, limit: Int) -> List<Linked<Text>> { pair.cut_into_pieces(limit) }

test "pieces are filled from the front, and each counts from 0" {
  expect cut(letters(), 2)
    == [pair_of("a b / A B", "0-0 1-1"), pair_of("c d / C D", "0-0 1-1"), pair_of("e / E", "0-0")]
}

test "the pair is left empty, and can be used again" {
  var pair = letters()
  _ = pair.cut_into_pieces(2)
  expect pair == empty()
  pair.append(sentence())
  expect pair.cut_into_pieces(5) == [sentence()]
}

test "a piece ends early sooner than break a link" {
  expect cut(sentence(), 4) == [
    pair_of("I have / Ich habe", "0-0 1-1"),
    pair_of("read the book / das Buch gelesen", "0-2 1-0 2-1"),
  ]
}

test "a pair that fits is one piece, however large the limit" {
  expect cut(sentence(), each(5, Int.max_value())) == [sentence()]
}

test "the right side can fill first" {
  expect cut(pair_of("a b c / A1 A2 B1 B2 C1 C2", "0-0 0-1 1-2 1-3 2-4 2-5"), 5)
    == [pair_of("a b / A1 A2 B1 B2", "0-0 0-1 1-2 1-3"), pair_of("c / C1 C2", "0-0 0-1")]
}

test "unlinked items go in the earlier piece, as far as they fit" {
  expect cut(pair_of("a x y b / A B", "0-0 3-1"), 2)
    == [pair_of("a x / A", "0-0"), pair_of("y b / B", "1-0")]
}

test "a piece may have no items on one side" {
  expect cut(pair_of("a b c d e / A", ""), 2)
    == [pair_of("a b / A", ""), pair_of("c d /", ""), pair_of("e /", "")]
  expect cut(pair_of("a / X Y A", "0-2"), 2) == [pair_of("/ X Y", ""), pair_of("a / A", "0-0")]
}

test "an empty pair gives no pieces" { expect cut(empty(), 3).is_empty() }

test "a limit below 1 is refused and named, even for an empty pair" {
  original = if each(true, false) { empty() } else { letters() }
  limit = each(0, -1, Int.min_value())
  var pair = copy original
  expect pair.cut_into_pieces(limit) fails :limit_below_one(named) and named == limit
  expect pair == original
}

test "a block that's over the limit is refused and named, though earlier pieces fit" {
  var pair = sentence()
  expect pair.cut_into_pieces(2) fails :block_over_limit(block, 2)
    and block == Selection { left: Span(2, 5), right: Span(2, 5) }
  expect pair == sentence()
}

test "the first such block is named, with the unlinked items inside it and not those around it" {
  pair = pair_of("x a y b c d / X Y A1 Z A2 W B", "1-2 1-4 3-6 5-6")
  expect cut(pair, 2) fails :block_over_limit(block, 2)
    and block == Selection { left: Span(1, 2), right: Span(2, 5) }
}

fn two_long_links() -> Linked<Text> {
  pair_of("a b c d e f g / A B C D E F G", "0-0 1-1 2-2 3-3 4-4 5-5 6-6 0-2 4-6")
}

test "every block that's over the limit is listed, and cutting names the first" {
  var pair = two_long_links()
  expect pair.blocks_over_limit(2) == [both_sides(0, 3), both_sides(4, 7)]
  expect pair == two_long_links()
  expect pair.cut_into_pieces(2) fails :block_over_limit(block, 2) and block == both_sides(0, 3)
}

test "no block is listed if all of them fit, and cutting succeeds" {
  limit = each(3, Int.max_value())
  expect two_long_links().blocks_over_limit(limit) == []
  expect cut(two_long_links(), limit).size == if limit == 3 { 3 } else { 1 }
}

test "listing refuses a limit below 1, even for an empty pair" {
  pair = if each(true, false) { empty() } else { two_long_links() }
  expect pair.blocks_over_limit(0) fails problem and "{problem}" == "the limit of 0 is below 1"
  limit = each(-1, Int.min_value())
  expect pair.blocks_over_limit(limit) fails :limit_below_one(named) and named == limit
}

test "unlinked items only count when they're inside a block" {
  expect pair_of("a x y b / A", "0-0 3-0").blocks_over_limit(3)
    == [Selection { left: Span(0, 4), right: Span(0, 1) }]
  expect pair_of("a b c d e / A", "").blocks_over_limit(1) == []
  expect empty().blocks_over_limit(1) == []
}

test "unlinking a block's longest link can leave a smaller block that's still over the limit" {
  var pair = letters()
  for link in links("0-4 1-3") { pair.link(link) }
  expect pair.blocks_over_limit(2) == [both_sides(0, 5)]
  pair.unlink(Link(0, 4))
  expect pair.blocks_over_limit(2) == [both_sides(1, 4)]
  pair.unlink(Link(1, 3))
  expect pair.blocks_over_limit(2) == []
  expect pair.cut_into_pieces(2)
    == [pair_of("a b / A B", "0-0 1-1"), pair_of("c d / C D", "0-0 1-1"), pair_of("e / E", "0-0")]
}
