// Compares cutting into pieces with a slow model of README.md's section on pieces. It tries every
// cut, and shares no code with the package.

import linked { Cut, Linked, Selection, Span }
import ./model { Model, Sketch }

fn is_short_enough(start: Cut, end: Cut, limit: Int) -> Bool {
  0 <= end.left - start.left <= limit and 0 <= end.right - start.right <= limit
}

// Tries every choice of cuts, and returns none if no choice fits.
fn fewest_pieces(model: Model, limit: Int) -> Int? {
  cuts = model.safe_cuts()
  var reached: List<Cut> = [Cut(0, 0)]
  for count in 0..cuts.size {
    if reached.has(Cut(model.left.size, model.right.size)) { return count }
    reached = cuts.filter(end => reached.any(start => is_short_enough(start, end, limit)))
  }

  none
}

fn piece_between(model: Model, start: Cut, end: Cut) -> Linked<Int> {
  left = copy model.left[start.left..end.left]
  right = copy model.right[start.right..end.right]
  ties = model.ties.filter(tie => left.has(tie.0) or right.has(tie.1))
  Model { ..model, left, right, ties }.pair()
}

// Returns the pieces that can be filled from the front, and where the last one ends.
fn fill(model: Model, limit: Int) -> (List<Linked<Int>>, Cut) {
  cuts = model.safe_cuts()
  var pieces = List<Linked<Int>>(), start = Cut(0, 0)
  while cuts.filter(cut => cut != start and is_short_enough(start, cut, limit)).last()
      is some(end) {
    pieces.push(piece_between(model, start, end))
    start = end
  }

  (pieces, start)
}

// The stretches from one cut to the next that have too many items on a side.
fn blocks_over(model: Model, limit: Int) -> List<Selection> {
  cuts = model.safe_cuts()
  var blocks = List<Selection>()
  for at in 1..cuts.size {
    (start, end) = (cuts[at - 1], cuts[at])
    if end.left - start.left > limit or end.right - start.right > limit {
      blocks.push(Selection {
        left: Span(start.left, end.left),
        right: Span(start.right, end.right),
      })
    }
  }

  blocks
}

fn compare(model: Model, limit: Int) {
  var pair = model.pair()
  (expected, stop) = fill(model, limit)
  listed = pair.blocks_over_limit(limit)
  expect listed == blocks_over(model, limit)
  if fewest_pieces(model, limit) is some(count) {
    expect pair.cut_into_pieces(limit) == expected
    expect expected.size == count
    expect listed == []
    expect pair == Linked<Int>.new([], [], [])
  } else {
    next = model.safe_cuts().first_where(cut => cut.left > stop.left and cut.right > stop.right)
    expect pair.cut_into_pieces(limit) fails :block_over_limit(block, named)
      and named == limit
      and Cut(block.left.start, block.right.start) == stop
      and Cut(block.left.end, block.right.end) == next
      and listed.first() == block
    expect pair == model.pair()
  }
}

test "the pieces are the model's and the fewest, or else no choice fits" (sketch: Sketch) {
  for limit in [1, 2, 3, 4, 5, 6, 7, Int.max_value()] { compare(sketch.model(), limit) }
}

// Scattered links tie most of a pair together, so these are joined to make many blocks.
test "so are those of several pairs that were joined" (parts: [Sketch; 3]) {
  var pair = Linked<Int>.new([], [], [])
  for sketch in parts { pair.append(sketch.model().pair()) }
  var model = Model(pair.size(:left), pair.size(:right))
  for link in pair.links() { model.link(link) }
  for limit in [2, 5, 7, 9] { compare(model, limit) }
}
