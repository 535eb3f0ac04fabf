// Where the old items of one side went in a revision. Callers keep this, so it's stored as runs of
// items that fared alike, and needs memory for the changes and not for the items.

import ./places { Span }

// The runs are in order, and between them they have each of the `size` old items.
pub type Trail { pub readonly size: Size, runs: List<Run> }

type Run { items: Span, fate: Fate }

// Either each item of a run went the same distance, or they all became the same new items.
type Fate = shifted(Int) | became(Span)

// Returns where some of a run's items went.
fn Fate.apply(self, items: Span) -> Span {
  match self {
    :shifted(distance) => Span(items.start + distance, items.end + distance)
    :became(heirs) => heirs
  }
}

// `heirs` has the new items that each old one became.
pub fn Trail.new(heirs: [Span]) -> Trail {
  var runs = List<Run>()
  for at, span in heirs {
    item = Span(at, at + 1)
    if edit runs.last() is some(run) and run.fate.apply(item) == span {
      run.items.end += 1
    } else if span.end == span.start + 1 and heirs.get(at + 1) != span {
      runs.push(Run { items: item, fate: :shifted(span.start - at) })
    } else {
      runs.push(Run { items: item, fate: :became(span) })
    }
  }

  Trail { size: heirs.size, runs }
}

// Returns where the old items in `span` went, as the fewest possible ranges, in order.
pub fn Trail.locate(self, span: Span) -> List<Span> {
  if span.is_empty() { return [] }

  first = @runs.partition_point(run => run.items.end <= span.start)
  after = @runs.partition_point(run => run.items.start < span.end)
  places.fewest(@runs[first..after].map(run => {
    run.fate.apply(Span(max(run.items.start, span.start), min(run.items.end, span.end)))
  }))
}
