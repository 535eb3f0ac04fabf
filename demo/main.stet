// Lines up an English sentence with its German translation, and then edits, selects, cuts and
// revises them.

import linked { Link, Linked, Selection, Side, Span }

fn words(text: Str) -> List<Text> { text.words().map(word => copy word) }

fn quote(pair: Linked<Text>, side: Side, span: Span) -> Text {
  "[{pair.items(side)[span.start..span.end].join(" ")}]"
}

fn quote_both(pair: Linked<Text>, selection: Selection) -> Text {
  "{quote(pair, :left, selection.left)} = {quote(pair, :right, selection.right)}"
}

fn quote_all(pair: Linked<Text>) -> Text {
  quote_both(pair, Selection { left: Span(0, pair.size(:left)), right: Span(0, pair.size(:right)) })
}

fn print_projection(pair: Linked<Text>, span: Span) {
  parts = pair.project(:left, span).map(run => quote(pair, :right, run))
  Console.print("  {quote(pair, :left, span)} -> {parts.join(" ")}")
}

fn main() {
  english = words("I have read the book")
  german = words("Ich habe das Buch gelesen")
  var pair =
    Linked.new(english, german, [Link(0, 0), Link(1, 1), Link(2, 4), Link(3, 2), Link(4, 3)])

  Console.print("A range projects to several where links cross:")
  print_projection(pair, Span(1, 3))

  Console.print("It grows until no link leaves it:")
  Console.print("  {quote_both(pair, pair.grow(Selection.on(:left, Span(1, 3))))}")

  Console.print("Links follow their words through edits:")
  pair.split(:left, 4, words("phone book"))
  pair.replace(:right, Span(3, 4), words("Telefonbuch"))
  pair.insert(:left, 2, words("never"))
  pair.insert(:right, 2, words("nie"))
  pair.link(Link(2, 2))
  print_projection(pair, Span(2, 4))
  print_projection(pair, Span(5, 7))

  Console.print("Between the cuts lie the blocks that can't be divided:")
  gaps = pair.cuts()
  for at in 1..gaps.size {
    (start, end) = (gaps[at - 1].last, gaps[at].first)
    block = Selection { left: Span(start.left, end.left), right: Span(start.right, end.right) }
    Console.print("  {quote_both(pair, block)}")
  }

  Console.print("Split at a cut, and rejoined:")
  tail = pair.split_off(gaps[2].first)
  Console.print("  {quote_all(pair)} and {quote_all(tail)}")
  pair.append(tail)
  Console.print("  {quote_all(pair)}, with {pair.links().size} links")

  Console.print("Revised in one go, with a move:")
  revision = pair.revise([:replace(:left, Span(0, 2), words("I've")), :move(:right, Span(5, 6), 3)])
  Console.print("  {quote_all(pair)}")
  parts = revision.record.locate(:right, Span(4, 6)).map(run => quote(pair, :right, run))
  Console.print("  The last two German words went to {parts.join(" ")}")

  Console.print("Cut into pieces of at most four words a side:")
  for piece in pair.cut_into_pieces(4) { Console.print("  {quote_all(piece)}") }
}
