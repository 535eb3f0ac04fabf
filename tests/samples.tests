// Short ways to write pairs of words and changes to them.

import linked { Change, Link, Linked, Side, Span }

pub fn words(text: Str) -> List<Text> { text.words().map(word => copy word) }

// Reads links that are written as "0-0 1-2".
pub fn links(text: Str) -> List<Link> {
  text.words().map(word => {
    [left, right] = word.split('-').filter_map(end => end.to_int()) else panic("not a link")
    Link(left, right)
  })
}

// Reads a pair whose sides are written as "a b / A B".
pub fn pair_of(sides: Str, ties: Str) -> Linked<Text> {
  (left, right) = sides.cut('/')
  Linked.new(words(left), words(right else panic("no slash")), links(ties))
}

// "read" moves to the end, so its link crosses those of "the book".
pub fn sentence() -> Linked<Text> {
  pair_of("I have read the book / Ich habe das Buch gelesen", "0-0 1-1 2-4 3-2 4-3")
}

pub fn letters() -> Linked<Text> { pair_of("a b c d e / A B C D E", "0-0 1-1 2-2 3-3 4-4") }

pub fn put(side: Side, start: Int, end: Int, text: Str) -> Change<Text> {
  :replace(side, Span(start, end), words(text))
}

pub fn move(side: Side, start: Int, end: Int, place: Int) -> Change<Text> {
  :move(side, Span(start, end), place)
}
