import linked { Change, Cut, Gap, Link, Linked, Problem, Side, Span }
import ./samples { letters, links, move, pair_of, put, sentence, words }

const english = "I have read the book"
const german = "Ich habe das Buch gelesen"

fn phone_book() -> List<Change<Text>> {
  [
    put(:left, 4, 5, "phone book"),
    put(:left, 2, 2, "just"),
    put(:left, 0, 2, "I've"),
    put(:right, 3, 4, "Telefon Buch"),
  ]
}

test "replacements on both sides all refer to the old positions" {
  var pair = sentence(), backwards = sentence()
  revision = pair.revise(phone_book())
  expect pair == pair_of(
    "I've just read the phone book / Ich habe das Telefon Buch gelesen",
    "0-0 0-1 2-5 3-2 4-3 4-4 5-3 5-4",
  )
  expect revision.removed == [words("book"), [], words("I have"), words("Buch")]
  expect revision.record.locate(:left, Span(1, 3)) == [Span(0, 1), Span(2, 3)]
  expect revision.record.locate(:left, Span(4, 5)) == [Span(4, 6)]
  backwards.revise(phone_book().reversed())
  expect backwards == pair
}

test "insertions at one place come in list order, between the replacements that meet there" {
  var pair = sentence()
  pair.revise([
    put(:left, 2, 3, "D"),
    put(:left, 2, 2, "B"),
    put(:left, 2, 2, "C"),
    put(:left, 1, 2, "A"),
  ])
  expect pair == pair_of("I A B C D the book / {german}", "0-0 1-1 4-4 5-2 6-3")
}

test "moved items keep their links" {
  var pair = sentence()
  expect not pair.can_cut(Cut(3, 3))
  revision = pair.revise([move(:right, 4, 5, 2)])
  expect pair == pair_of("{english} / Ich habe gelesen das Buch", "0-0 1-1 2-2 3-3 4-4")
  expect pair.cuts().any(gap => gap.has(Cut(3, 3))) and revision.removed == [[]]
  expect revision.record.locate(:right, Span(3, 5)) == [Span(2, 3), Span(4, 5)]
  expect revision.record.locate(:left, Span(1, 3)) == [Span(1, 3)]
}

test "changes inside a moved range travel with it, and an insertion at its edge stays" {
  changes = [
    move(:left, 3, 5, 0),
    put(:left, 4, 5, "novel"),
    put(:left, 4, 4, "old"),
    put(:left, 0, 0, "which"),
    put(:left, 5, 5, "twice"),
  ]
  var pair = sentence(), backwards = sentence()
  record = pair.revise(copy changes).record
  expect pair == pair_of("the old novel which I have read twice / {german}", "0-2 2-3 4-0 5-1 6-4")
  expect record.locate(:left, Span(3, 5)) == [Span(0, 1), Span(2, 3)]
  backwards.revise(changes.reversed())
  expect backwards
    == pair_of("which the old novel I have read twice / {german}", "1-2 3-3 4-0 5-1 6-4")
}

test "two ranges change places around a deletion" {
  var pair = sentence()
  record = pair.revise([move(:left, 0, 2, 5), move(:left, 3, 5, 0), put(:left, 2, 3, "")]).record
  expect pair == pair_of("the book I have / {german}", "0-2 1-3 2-0 3-1")
  expect record.locate(:left, Span(2, 3)) == [] and record.locate(:left, Span(0, 5)) == [Span(0, 4)]
  expect record.locate(:left, Span(4, 6)) fails :no_such_range(:left, Span { start: 4, end: 6 })
}

test "no changes, or a move to its own edge, leaves the pair as it was" {
  changes: List<Change<Text>> = each([], [move(:left, 1, 3, 1)], [move(:left, 1, 3, 3)])
  var pair = sentence()
  record = pair.revise(changes).record
  expect pair == sentence()
  expect record.locate(:left, Span(0, 5)) == [Span(0, 5)] and record.locate(:left, Span(2, 2)) == []
}

test "a move to its own edge still arrives in list order" {
  var pair = sentence()
  pair.revise([put(:left, 3, 3, "x"), move(:left, 1, 3, 3)])
  expect pair == pair_of("I x have read the book / {german}", "0-0 2-1 3-4 4-2 5-3")
}

test "the record answers for the old pair, whatever is done to the new one" {
  var pair = sentence()
  record = pair.revise(phone_book()).record
  pair.delete(:left, Span(0, 3))
  pair.revise([move(:right, 0, 2, 6)])
  expect record.locate(:left, Span(4, 5)) == [Span(4, 6)]
  expect record.locate(:right, Span(0, 4)) == [Span(0, 5)]

  // The revision left six items a side, but there were five before it.
  span =
    each(Span(5, 6), Span(6, 6), Span(-1, 2), Span(3, 2), Span(Int.min_value(), Int.max_value()))
  expect record.locate(each(Side.all), span) fails :no_such_range(_, _)
}

unique type Token { id: Int }

test "items that can't be copied can be revised" {
  var pair = Linked.new([Token { id: 0 }, Token { id: 1 }], [Token { id: 2 }], [Link(1, 0)])
  revision = pair.revise([
    :replace(:left, Span(1, 2), [Token { id: 3 }, Token { id: 4 }]),
    :move(:left, Span(0, 1), 2),
  ])
  expect pair.items(:left).map(token => token.id) == [3, 4, 0] and pair.links() == links("0-0 1-0")
  expect revision.removed[0].map(token => token.id) == [1]
}

fn refusal(changes: List<Change<Text>>) -> Problem? {
  var pair = sentence()
  pair.revise(changes) catch problem {
    expect pair == sentence()
    return problem
  }

  none
}

test "a range that doesn't exist refuses the whole revision" {
  span =
    each(Span(-1, 2), Span(3, 2), Span(4, 6), Span(6, 6), Span(Int.min_value(), Int.max_value()))
  expect refusal([put(:left, 0, 1, "We"), :replace(each(Side.all), span, [])])
    == :bad_change(1, :no_such_range)
}

test "replacements that clash refuse the whole revision" {
  expect refusal([put(:right, 0, 1, "Wir"), put(:left, 0, 2, "x"), put(:left, 1, 3, "")])
    == :changes_clash(1, 2, :both_replace)
  expect refusal([put(:left, 1, 3, ""), put(:left, 2, 2, each("x", ""))])
    == :changes_clash(0, 1, :inserts_in_replaced)
  expect refusal([put(:left, 0, 1, "We"), put(:right, 2, 2, "x"), put(:right, 1, 3, "")])
    == :changes_clash(1, 2, :inserts_in_replaced)
}

test "a move that clashes refuses the whole revision" {
  expect refusal([move(:left, 0, 2, 5), put(:left, 1, 3, "x")])
    == :changes_clash(0, 1, :replaces_across_moved)
  expect refusal([put(:left, 0, 3, "x"), move(:left, 1, 2, 5)])
    == :changes_clash(0, 1, :replaces_across_moved)
  expect refusal([move(:left, 0, 1, 3), put(:left, 2, 4, "")])
    == :changes_clash(0, 1, :moves_into_replaced)
  expect refusal([move(:left, 2, 4, 5), move(:left, 0, 1, 3)])
    == :changes_clash(0, 1, :moves_into_moved)
  expect refusal([move(:left, 0, 2, 5), move(:left, 1, 3, 4)]) == :changes_clash(0, 1, :both_move)
}

test "a move that's wrong by itself refuses the whole revision" {
  expect refusal([move(:left, 1, 4, 2)]) == :bad_change(0, :moves_into_itself)
  expect refusal([move(:left, 0, 1, each(6, -1, Int.min_value(), Int.max_value()))])
    == :bad_change(0, :no_such_place)
  expect refusal([move(:left, 2, 2, 0)]) == :bad_change(0, :moves_nothing)
  expect refusal([put(:left, 0, 1, "We"), move(:right, 4, 6, 0)]) == :bad_change(1, :no_such_range)
}

test "a move that arrives at the edge of a moved range stays behind" {
  var pair = letters()
  record = pair.revise([move(:left, 0, 2, 5), move(:left, 3, 4, 2)]).record
  expect pair == pair_of("d c e a b / A B C D E", "0-3 1-2 2-4 3-0 4-1")
  expect record.locate(:left, Span(1, 4)) == [Span(0, 2), Span(4, 5)]
}

test "deleting a whole side leaves the other with no links, so it can be cut anywhere" {
  var pair = letters()
  revision = pair.revise([put(:left, 0, 5, "")])
  expect revision.removed == [words("a b c d e")] and pair == pair_of("/ A B C D E", "")
  expect revision.record.locate(:left, Span(0, 5)) == []
  expect revision.record.locate(:right, Span(0, 5)) == [Span(0, 5)]
  expect pair.cuts() == [Gap { first: Cut(0, 0), last: Cut(0, 5) }]
  expect pair.cut_into_pieces(2) == [pair_of("/ A B", ""), pair_of("/ C D", ""), pair_of("/ E", "")]
}
