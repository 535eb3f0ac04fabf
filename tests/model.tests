// A plain model, written from the spec's words. Every item is a unique id, and a link is a pair of
// ids, so links follow their items without any arithmetic on positions.

import linked { Cut, Link, Linked, Side, Span }

pub data Model { left: List<Int>, right: List<Int>, ties: List<(Int, Int)>, next_id: Int }

pub fn Model.new(left: Size, right: Size) -> Model {
  var model = Model { left: [], right: [], ties: [], next_id: 0 }
  model.left = model.fresh_ids(left)
  model.right = model.fresh_ids(right)
  model
}

pub fn Model.fresh_ids(edit self, count: Size) -> List<Int> {
  first = @next_id
  @next_id += count
  List.filled_by(count, i => first + i)
}

pub fn Model.ids(self, side: Side) -> [Int] {
  if side == :left { @left } else { @right }
}

pub fn Model.link(edit self, link: Link) {
  @ties.push_unique((@left[link.left], @right[link.right]))
}

pub fn Model.unlink(edit self, link: Link) {
  tie = (@left[link.left], @right[link.right])
  @ties.retain(other => other != tie)
}

// The heirs take the place and the links of the items in the span.
pub fn Model.replace(edit self, side: Side, span: Span, heirs: [Int]) {
  gone = copy @ids(side)[span.start..span.end]
  var ties = List<(Int, Int)>()
  for (left, right) in @ties {
    lefts = if gone.has(left) { copy heirs } else { [left] }
    rights = if gone.has(right) { copy heirs } else { [right] }
    for new_left in lefts {
      for new_right in rights { ties.push_unique((new_left, new_right)) }
    }
  }

  @ties = ties
  edit ids = if side == :left { @left } else { @right }
  ids.replace_range(span.start, span.end, copy heirs)
}

pub fn Model.links(self) -> List<Link> {
  links = @ties.map(((left, right)) => Link {
    left: @left.find(left) else panic("a tie outlived its left item"),
    right: @right.find(right) else panic("a tie outlived its right item"),
  })

  links.sorted_by(link => (link.left, link.right))
}

pub fn Model.pair(self) -> Linked<Int> { Linked.new(@left, @right, @links()) }

pub fn is_broken(link: Link, cut: Cut) -> Bool {
  (link.left < cut.left and link.right >= cut.right)
    or (link.left >= cut.left and link.right < cut.right)
}

// Every cut that breaks no link, in order of its left position and then its right.
pub fn Model.safe_cuts(self) -> List<Cut> {
  links = @links()
  var cuts = List<Cut>()
  for left in 0..=@left.size {
    for right in 0..=@right.size {
      cut = Cut(left, right)
      if not links.any(link => is_broken(link, cut)) { cuts.push(cut) }
    }
  }

  cuts
}

// Every range of a sequence, including the empty ones.
pub fn all_spans(size: Size) -> List<Span> {
  var spans = List<Span>()
  for start in 0..=size {
    for end in start..=size { spans.push(Span(start, end)) }
  }

  spans
}

type SmallSize = Int where 0 <= it <= 7
type FewLinks = List<(u8, u8)> where it.size <= 8

// A small pair for a test to generate. It has few links, so that they don't tie everything
// together.
pub type Sketch { left: SmallSize, right: SmallSize, ends: FewLinks }

pub fn Sketch.model(self) -> Model {
  var model = Model(@left, @right)
  if @left == 0 or @right == 0 { return model }
  for (left, right) in @ends { model.link(Link(Int(left) % @left, Int(right) % @right)) }
  model
}
