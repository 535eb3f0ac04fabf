// Compares revisions with a plain model of README.md's section on them. It tries every two changes
// against each other, and then walks along the old sequence and writes out what it meets.

import linked { Change, Clash, Fault, Linked, Problem, Side, Span }
import ./model { Model, Sketch, all_spans }

// A move has a place, and a replacement has none.
data Edit { side: Side, span: Span, ids: List<Int> = [], place: Int? = none }

fn Edit.change(self) -> Change<Int> {
  if @place is some(place) { :move(@side, @span, place) } else { :replace(@side, @span, @ids) }
}

fn Edit.is_move(self) -> Bool { @place is not none }

fn Edit.is_insertion(self) -> Bool { not @is_move() and @span.start == @span.end }

fn Edit.has(self, at: Int) -> Bool { @span.start <= at < @span.end }

fn Edit.surrounds(self, place: Int) -> Bool { @span.start < place < @span.end }

fn positions(span: Span) -> List<Int> { List.filled_by(span.end - span.start, i => span.start + i) }

fn faults(one: Edit, size: Int) -> List<Fault> {
  var found = List<Fault>()
  if not (0 <= one.span.start <= one.span.end <= size) { found.push(:no_such_range) }
  place = one.place else return found
  if place < 0 or place > size { found.push(:no_such_place) }
  if one.span.start == one.span.end { found.push(:moves_nothing) }
  if one.surrounds(place) { found.push(:moves_into_itself) }
  found
}

fn clashes(one: Edit, other: Edit) -> List<Clash> {
  var found = List<Clash>()
  items = positions(one.span)
  shares = items.any(at => other.has(at))
  if shares and not one.is_move() and not other.is_move() { found.push(:both_replace) }
  if shares and one.is_move() and other.is_move() { found.push(:both_move) }
  if shares and not one.is_move() and other.is_move() and items.any(at => not other.has(at)) {
    found.push(:replaces_across_moved)
  }

  if one.is_insertion() and not other.is_move() and other.surrounds(one.span.start) {
    found.push(:inserts_in_replaced)
  }

  if one.place is some(place) and other.surrounds(place) {
    found.push(if other.is_move() { :moves_into_moved } else { :moves_into_replaced })
  }

  found
}

// Every problem that would be a true reason to refuse.
fn problems(model: Model, edits: [Edit]) -> List<Problem> {
  var found = List<Problem>()
  for i, one in edits {
    for fault in faults(one, model.ids(one.side).size) { found.push(:bad_change(i, fault)) }
    for j, other in edits {
      if i == j or one.side != other.side or one.span.start > one.span.end { continue }
      for clash in clashes(one, other) { found.push(:changes_clash(min(i, j), max(i, j), clash)) }
    }
  }

  found
}

// The ids that an old item becomes. The edits are all to its side.
fn heirs(ids: [Int], edits: [Edit], at: Int) -> List<Int> {
  replacement = edits.first_where(one => not one.is_move() and one.has(at)) else return [ids[at]]
  replacement.ids
}

// A replacement is written out at its first item.
fn written_at(ids: [Int], edits: [Edit], at: Int) -> List<Int> {
  if edits.any(one => not one.is_move() and one.surrounds(at)) { [] } else { heirs(ids, edits, at) }
}

fn carried(ids: [Int], edits: [Edit], move: Edit) -> List<Int> {
  var out = List<Int>()
  for at in positions(move.span) {
    for one in edits {
      if one.is_insertion() and one.span.start == at and move.surrounds(at) { out += one.ids }
    }

    out += written_at(ids, edits, at)
  }

  out
}

fn revised_ids(ids: [Int], edits: [Edit]) -> List<Int> {
  var out = List<Int>()
  moves = edits.filter(one => one.is_move())
  for at in 0..=ids.size {
    for one in edits {
      if one.place == at { out += carried(ids, edits, one) }
      if one.is_insertion() and one.span.start == at and not moves.any(move => move.surrounds(at)) {
        out += one.ids
      }
    }

    if at < ids.size and not moves.any(move => move.has(at)) { out += written_at(ids, edits, at) }
  }

  out
}

fn on(edits: [Edit], side: Side) -> List<Edit> { edits.filter(one => one.side == side) }

fn revised(model: Model, edits: [Edit]) -> Model {
  var ties = List<(Int, Int)>()
  for link in model.links() {
    for left in heirs(model.left, on(edits, :left), link.left) {
      for right in heirs(model.right, on(edits, :right), link.right) {
        ties.push_unique((left, right))
      }
    }
  }

  left = revised_ids(model.left, on(edits, :left))
  right = revised_ids(model.right, on(edits, :right))
  Model { ..model, left, right, ties }
}

fn compare(model: Model, edits: [Edit]) {
  var pair = model.pair()
  reasons = problems(model, edits)
  changes = edits.map(one => one.change())
  asked = pair.revision_problem(changes)
  revision = pair.revise(changes) catch problem {
    expect reasons.has(problem) and pair == model.pair()
    expect asked == problem
    return
  }

  expect reasons == [] and asked is none
  after = revised(model, edits)
  expect pair == after.pair()
  expect revision.removed == edits.map(one => {
    if one.is_move() { List<Int>() } else { copy model.ids(one.side)[one.span.start..one.span.end] }
  })

  for side in Side.all {
    for span in all_spans(model.ids(side).size) {
      ids = positions(span).flat_map(at => heirs(model.ids(side), on(edits, side), at))
      expected = positions(Span(0, pair.size(side))).filter(at => ids.has(after.ids(side)[at]))
      runs = revision.record.locate(side, span)
      expect runs.flat_map(run => positions(run)) == expected
      expect runs.size == expected.count(at => not expected.has(at - 1))
    }
  }
}

// Every move, and every replacement by no items or by two, that has its positions in a sequence.
fn all_edits(edit model: Model, side: Side) -> List<Edit> {
  var edits = List<Edit>()
  size = model.ids(side).size
  for span in all_spans(size) {
    for count in [0, 2] { edits.push(Edit { side, span, ids: model.fresh_ids(count) }) }
    for place in 0..=size { edits.push(Edit { side, span, place }) }
  }

  edits
}

test "every three changes to three items agree with the model" {
  set_time_limit(120s)
  var model = Model(3, 3)
  model.ties = [(0, 4), (1, 3), (1, 5), (2, 5)]
  side = each(Side.all)
  (firsts, seconds, thirds) =
    (all_edits(edit model, side), all_edits(edit model, side), all_edits(edit model, side))
  for first in firsts {
    for second in seconds {
      for third in thirds { compare(model, [first, second, third]) }
    }
  }
}

type Count = Int where 0 <= it <= 3

// The positions are reduced to about the size of the sequence, and may be just past its end.
type Draft { side: Side, start: u8, length: Count, count: Count, place: u8? }

type Drafts = List<Draft> where it.size <= 20

// Most long lists would be refused, so a change that's refused is left out of the next try.
test "longer revisions of both sides agree with the model" (sketch: Sketch, drafts: Drafts) {
  var model = sketch.model(), edits = List<Edit>()
  for draft in drafts {
    limit = model.ids(draft.side).size + 2
    start = Int(draft.start) % limit
    edits.push(Edit {
      side: draft.side,
      span: Span(start, start + draft.length),
      ids: model.fresh_ids(draft.count),
      place: draft.place.map(place => Int(place) % limit),
    })

    compare(model, edits)
    if not problems(model, edits).is_empty() { edits.pop() }
  }
}

test "a revision with one replacement does what `replace` does" (
  sketch: Sketch,
  side: Side,
  count: Count,
) {
  var model = sketch.model()
  for span in all_spans(model.ids(side).size) {
    var revised_pair = model.pair(), edited_pair = model.pair()
    ids = model.fresh_ids(count)
    revision = revised_pair.revise([:replace(side, span, ids)])
    expect revision.removed == [edited_pair.replace(side, span, ids)]
      and revised_pair == edited_pair
  }
}
