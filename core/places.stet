// The plain values that name places in the two sequences. Positions count from 0.
//
// A helper that both the code and its claims call has a claim of its own. Otherwise a slip in it
// would change a rule and the code together.

// No sequence is longer. If a `proved require` made this call itself, libraries that are built on
// the package couldn't be added (the require rule in AGENTS.md).
pub const largest_size = Size.largest()

pub type Side = left | right

pub fn Side.other(self) -> Side {
  claim result != self

  match self {
    :left => :right
    :right => :left
  }
}

// A link between the item at position `left` of one sequence and position `right` of the other.
pub data Link { left: Int, right: Int }

pub fn Link.new(left: Int, right: Int) -> Link {
  claim result.left == left, result.right == right

  Link { left, right }
}

// The links are in order of their left ends and then their right, and none is repeated.
pub spec fn are_ascending(links: [Link]) -> Bool {
  every j, link in links {
    every i in 0..j {
      links[i].left < link.left or (links[i].left == link.left and links[i].right < link.right)
    }
  }
}

// The items of one sequence from `start` up to but not including `end`.
pub data Span { start: Int, end: Int }

pub fn Span.new(start: Int, end: Int) -> Span {
  claim result.start == start, result.end == end

  Span { start, end }
}

pub fn Span.is_empty(self) -> Bool {
  claim result == not @has(@start)

  @start >= @end
}

pub fn Span.has(self, at: Int) -> Bool {
  claim result == any position in @start..@end { position == at }

  @start <= at < @end
}

// Whether this is a range of a sequence that has `size` items.
pub fn Span.fits(self, size: Size) -> Bool {
  claim result == (@start <= @end and @start >= 0 and @end <= size)

  0 <= @start <= @end <= size
}

// Whether every item of `inner` is in this span. An empty span is inside any other.
pub fn Span.contains(self, inner: Span) -> Bool {
  claim result == every at in inner.start..inner.end { @has(at) }

  inner.is_empty() or (@start <= inner.start and inner.end <= @end)
}

// Whether the two spans share an item.
pub spec fn Span.meets(self, other: Span) -> Bool {
  max(@start, other.start) < min(@end, other.end)
}

// Whether a place is strictly inside this span.
pub spec fn Span.surrounds(self, place: Int) -> Bool { @start < place < @end }

// Returns the smallest span that contains both.
pub fn Span.widened(self, other: Span) -> Span {
  if other.is_empty() { return self }
  if @is_empty() { return other }
  Span(min(@start, other.start), max(@end, other.end))
}

// The spans are in order, none is empty, and no two of them touch.
pub spec fn are_separate(spans: [Span]) -> Bool {
  every j, span in spans {
    span.start < span.end and every i in 0..j { spans[i].end < span.start }
  }
}

pub spec fn any_has(spans: [Span], at: Int) -> Bool {
  any span in spans { span.has(at) }
}

// Whether `span` is a range of `items` that has just these `contents`.
pub spec fn has_slice<T: Exact>(items: [T], span: Span, contents: [T]) -> Bool {
  0 <= span.start <= span.end <= items.size and identical(items[span.start..span.end], contents)
}

// Returns the items of all the spans, as the fewest possible ranges, in order.
pub fn fewest(take spans: List<Span>) -> List<Span> {
  claim are_separate(result)
  claim every at: Int { any_has(result, at) == any_has(old spans, at) }

  spans.sort_by(span => span.start)
  var runs = List<Span>()
  for done, span in spans {
    invariant every run in runs {
      every later in done..spans.size { run.start <= spans[later].start }
    }

    invariant every at: Int {
      any_has(runs, at) == any i in 0..done { spans[i].has(at) }
    }

    if span.is_empty() { continue }
    if edit runs.last() is some(run) and span.start <= run.end {
      run.end = max(run.end, span.end)
    } else {
      runs.push(span)
    }
  }

  runs
}

// A range on each side. A side that's left out has nothing selected.
pub data Selection { left: Span = Span(0, 0), right: Span = Span(0, 0) }

pub fn Selection.on(side: Side, span: Span) -> Selection {
  // 0..0 is the only range that every sequence has.
  claim result.left == if side == :left { span } else { Span(0, 0) }
  claim result.right == if side == :right { span } else { Span(0, 0) }

  match side {
    :left => Selection { left: span }
    :right => Selection { right: span }
  }
}

pub fn Selection.contains(self, inner: Selection) -> Bool {
  claim result
    == ((every at in inner.left.start..inner.left.end { @left.has(at) })
      and every at in inner.right.start..inner.right.end { @right.has(at) })

  @left.contains(inner.left) and @right.contains(inner.right)
}

// Each selection starts where the earlier ones have ended, or later, in both sequences.
pub spec fn are_successive(selections: [Selection]) -> Bool {
  every j, later in selections {
    every i in 0..j {
      selections[i].left.end <= later.left.start and selections[i].right.end <= later.right.start
    }
  }
}

// A cut through both sequences, with `left` and `right` items before it.
pub data Cut { left: Int, right: Int }

pub fn Cut.new(left: Int, right: Int) -> Cut {
  claim result.left == left, result.right == right

  Cut { left, right }
}

pub spec fn Cut.is_at_or_before(self, other: Cut) -> Bool {
  @left <= other.left and @right <= other.right
}

// A place where both sequences can be cut. Items without links can go on either side of a cut, so
// it runs from a `first` cut to a `last`, and each sequence can be cut anywhere between them.
pub data Gap { first: Cut, last: Cut }

pub fn Gap.has(self, cut: Cut) -> Bool {
  claim result
    == ((any left in @first.left..=@last.left { left == cut.left })
      and any right in @first.right..=@last.right { right == cut.right })

  @first.left <= cut.left <= @last.left and @first.right <= cut.right <= @last.right
}

// Each gap has a cut, and starts after the earlier ones have ended in both sequences.
pub spec fn are_in_order(gaps: [Gap]) -> Bool {
  every j, gap in gaps {
    gap.has(gap.first) and every i in 0..j {
      gaps[i].last.left < gap.first.left and gaps[i].last.right < gap.first.right
    }
  }
}
