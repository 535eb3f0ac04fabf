import linked { Link, Linked }

pub fn words(text: Str) -> List<Text> { text.words().map(word => copy word) }

// Reads links that are written as "0-0 1-2".
pub fn links(text: Str) -> List<Link> {
  text.words().map(word => {
    [left, right] = word.split('-').filter_map(end => end.to_int()) else panic("not a link")
    Link(left, right)
  })
}

// "read" moves to the end, so its link crosses those of "the book".
pub fn sentence() -> Linked<Text> {
  left = words("I have read the book")
  right = words("Ich habe das Buch gelesen")
  Linked.new(left, right, links("0-0 1-1 2-4 3-2 4-3"))
}
