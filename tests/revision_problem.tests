import linked { Change, Linked, Span }
import ./samples { links }

port Drops {
  note(name: Char)
}

type DropLog { names: Text = "" }

DropLog is Drops {
  fn note(edit self, name: Char) { @names.push_char(name) }
}

with Drops = DropLog {}

// It can't be copied, and says when it's dropped.
unique type NotedToken { name: Char } cleanup Drops.note(name)

fn tokens(names: Str) -> List<NotedToken> { names.char_list().map(name => NotedToken { name }) }

fn three_tokens() -> Linked<NotedToken> {
  Linked.new(tokens("abc"), tokens("ABC"), links("0-0 1-1 2-2"))
}

fn put_tokens(start: Int, end: Int, names: Str) -> Change<NotedToken> {
  :replace(:left, Span(start, end), tokens(names))
}

fn spelled(items: [NotedToken]) -> Text { items.map(token => "{token.name}").join(" ") }

fn describe(pair: Linked<NotedToken>) -> Text {
  ties = pair.links().map(link => "{link.left}-{link.right}").join(" ")
  "{spelled(pair.items(:left))} / {spelled(pair.items(:right))}, {ties}"
}

test "asking first lets a caller correct a range and keep items that can't be copied" {
  var pair = three_tokens()
  var changes: List<Change<NotedToken>> = [put_tokens(0, 1, "x"), put_tokens(5, 6, "y")]
  expect pair.revision_problem(changes) is some(problem)
    and "{problem}" == "change 1 has a range that doesn't exist"
  expect describe(pair) == "a b c / A B C, 0-0 1-1 2-2" and Drops.names == ""

  if edit changes[1] is :replace(_, span, _) { span = Span(2, 3) }
  expect pair.revision_problem(changes) is none
  expect Drops.names == ""
  _ = pair.revise(changes)
  expect describe(pair) == "x b y / A B C, 0-0 1-1 2-2" and Drops.names == "ac"
}

test "asking names the clash that the revision does, and only the revision drops the items" {
  var pair = three_tokens()
  changes: List<Change<NotedToken>> = [put_tokens(0, 2, "x"), put_tokens(1, 3, "y")]
  asked = pair.revision_problem(changes) else panic("no problem")
  expect "{asked}" == "changes 0 and 1 clash: they replace the same item" and Drops.names == ""
  expect pair.revise(changes) fails problem and problem == asked
  expect Drops.names == "xy"
}

test "an empty list of changes has no problem" {
  expect three_tokens().revision_problem([]) is none
}
