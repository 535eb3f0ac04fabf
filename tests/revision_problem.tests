import linked { Change, Linked, Span }
import ./samples { letters, links, move, put }

port Drops {
  note(name: Char)
}

type DropLog { names: Text = "" }

DropLog is Drops {
  fn note(edit self, name: Char) { @names.push_char(name) }
}

with Drops = DropLog {}

// It can't be copied, and says when it's dropped.
unique type NotedToken { name: Char } cleanup Drops.note(name)

fn tokens(names: Str) -> List<NotedToken> { names.char_list().map(name => NotedToken { name }) }

fn three_tokens() -> Linked<NotedToken> {
  Linked.new(tokens("abc"), tokens("ABC"), links("0-0 1-1 2-2"))
}

fn put_tokens(start: Int, end: Int, names: Str) -> Change<NotedToken> {
  :replace(:left, Span(start, end), tokens(names))
}

fn spelled(items: [NotedToken]) -> Text { items.map(token => "{token.name}").join(" ") }

fn describe(pair: Linked<NotedToken>) -> Text {
  ties = pair.links().map(link => "{link.left}-{link.right}").join(" ")
  "{spelled(pair.items(:left))} / {spelled(pair.items(:right))}, {ties}"
}

test "asking first lets a caller correct a range and keep items that can't be copied" {
  var pair = three_tokens()
  var changes: List<Change<NotedToken>> = [put_tokens(0, 1, "x"), put_tokens(5, 6, "y")]
  expect pair.revision_problem(changes) is some(problem)
    and "{problem}" == "change 1 has a range that doesn't exist"
  expect describe(pair) == "a b c / A B C, 0-0 1-1 2-2" and Drops.names == ""

  if edit changes[1] is :replace(_, span, _) { span = Span(2, 3) }
  expect pair.revision_problem(changes) is none
  expect Drops.names == ""
  _ = pair.revise(changes)
  expect describe(pair) == "x b y / A B C, 0-0 1-1 2-2" and Drops.names == "ac"
}

test "asking names the clash that the revision does, and only the revision drops the items" {
  var pair = three_tokens()
  changes: List<Change<NotedToken>> = [put_tokens(0, 2, "x"), put_tokens(1, 3, "y")]
  asked = pair.revision_problem(changes) else panic("no problem")
  expect "{asked}" == "changes 0 and 1 clash: they replace the same item" and Drops.names == ""
  expect pair.revise(changes) fails problem and problem == asked
  expect Drops.names == "xy"
}

test "an empty list of changes has no problem" {
  expect three_tokens().revision_problem([]) is none
}

// Returns the words of the problem, which asking and revising have to agree on.
fn problem_with(changes: List<Change<Text>>) -> Text {
  var pair = letters()
  asked = pair.revision_problem(changes) else panic("no problem")
  expect pair.revise(changes) fails problem and problem == asked
  "{asked}"
}

test "each clash is put in its own words" {
  start = "changes 0 and 1 clash:"
  expect problem_with([move(:left, 0, 2, 5), move(:left, 1, 3, 4)])
    == "{start} they move the same item"
  expect problem_with([move(:left, 0, 2, 5), put(:left, 1, 3, "x")])
    == "{start} one replaces items both inside and outside a range that the other moves"
  expect problem_with([put(:left, 1, 3, ""), put(:left, 2, 2, "x")])
    == "{start} one inserts inside a range that the other replaces"
  expect problem_with([move(:left, 0, 1, 3), put(:left, 2, 4, "")])
    == "{start} one moves items into a range that the other replaces"
  expect problem_with([move(:left, 0, 1, 3), move(:left, 2, 4, 5)])
    == "{start} one moves items into a range that the other moves"
}

test "a fault is named before any clash, and a clash on the left before one on the right" {
  var changes: List<Change<Text>> = [
    put(:right, 0, 2, ""),
    put(:right, 1, 3, ""),
    put(:left, 0, 2, ""),
    put(:left, 1, 3, ""),
  ]
  expect problem_with(changes) == "changes 2 and 3 clash: they replace the same item"
  changes.push(move(:left, 4, 4, 9))
  expect problem_with(changes) == "change 4 has a place that doesn't exist"
}
