import linked { Change, Link, Linked, Problem, Side, Span }
import ./samples { links, sentence, words }

fn put(side: Side, start: Int, end: Int, text: Str) -> Change<Text> {
  :replace(side, Span(start, end), words(text))
}

// This compares the links as each side has them.
fn pair_of(left: Str, right: Str, ends: Str) -> Linked<Text> {
  Linked.new(words(left), words(right), links(ends))
}

const german = "Ich habe das Buch gelesen"

fn phone_book() -> List<Change<Text>> {
  [
    put(:left, 4, 5, "phone book"),
    put(:left, 2, 2, "just"),
    put(:left, 0, 2, "I've"),
    put(:right, 3, 4, "Telefon Buch"),
  ]
}

test "replacements on both sides all refer to the old positions" {
  var pair = sentence(), backwards = sentence()
  revision = pair.revise(phone_book())
  expect pair == pair_of(
    "I've just read the phone book",
    "Ich habe das Telefon Buch gelesen",
    "0-0 0-1 2-5 3-2 4-3 4-4 5-3 5-4",
  )
  expect revision.removed == [words("book"), [], words("I have"), words("Buch")]
  backwards.revise(phone_book().reversed())
  expect backwards == pair
}

test "insertions at one place come in list order, between the replacements that meet there" {
  var pair = sentence()
  pair.revise([
    put(:left, 2, 3, "D"),
    put(:left, 2, 2, "B"),
    put(:left, 2, 2, "C"),
    put(:left, 1, 2, "A"),
  ])
  expect pair == pair_of("I A B C D the book", german, "0-0 1-1 4-4 5-2 6-3")
}

unique type Token { id: Int }

test "items that can't be copied can be revised" {
  var pair = Linked.new([Token { id: 0 }, Token { id: 1 }], [Token { id: 2 }], [Link(1, 0)])
  revision = pair.revise([:replace(:left, Span(1, 2), [Token { id: 3 }, Token { id: 4 }])])
  expect pair.items(:left).map(token => token.id) == [0, 3, 4] and pair.links() == links("1-0 2-0")
  expect revision.removed[0].map(token => token.id) == [1]
}

fn refusal(changes: List<Change<Text>>) -> Problem? {
  var pair = sentence()
  pair.revise(changes) catch problem {
    expect pair == sentence()
    return problem
  }

  none
}

test "a range that doesn't exist refuses the whole revision" {
  span =
    each(Span(-1, 2), Span(3, 2), Span(4, 6), Span(6, 6), Span(Int.min_value(), Int.max_value()))
  expect refusal([put(:left, 0, 1, "We"), :replace(each(Side.all), span, [])])
    == :bad_change(1, :no_such_range)
}

test "replacements that clash refuse the whole revision" {
  expect refusal([put(:right, 0, 1, "Wir"), put(:left, 0, 2, "x"), put(:left, 1, 3, "")])
    == :changes_clash(1, 2, :both_replace)
  expect refusal([put(:left, 1, 3, ""), put(:left, 2, 2, each("x", ""))])
    == :changes_clash(0, 1, :inserts_in_replaced)
  expect refusal([put(:left, 0, 1, "We"), put(:right, 2, 2, "x"), put(:right, 1, 3, "")])
    == :changes_clash(1, 2, :inserts_in_replaced)
}
