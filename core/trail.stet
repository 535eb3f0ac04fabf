// Where the old items of one side went in a revision. Callers keep this, so it's stored as runs of
// items that fared alike, and needs memory for the changes and not for the items.

import ./places { Span, any_has, are_separate, largest_size }

// The runs are in order, and between them they have each of the `size` old items.
pub type Trail {
  pub readonly size: Size,
  runs: List<Run>,
  pub readonly heirs: ProofOnly<List<Span>>,
}
  claim @heirs.size == @size, every span in @heirs { span.fits(largest_size) }
  claim describe(@runs, @heirs, @size)

type Run { items: Span, fate: Fate }

type Distance = Int where -largest_size <= it <= largest_size

// Either each item of a run went the same distance, or they all became the same new items.
type Fate = shifted(Distance) | became(Span)

// Whether the runs give the heirs of each of the first `count` old items.
spec fn describe(runs: [Run], heirs: [Span], count: Int) -> Bool {
  count <= heirs.size
    and (every j, run in runs {
      0 <= run.items.start < run.items.end <= count
        and every i in 0..j { runs[i].items.end <= run.items.start }
    })
    and (every at in 0..count {
      any run in runs { run.items.has(at) }
    })
    and every run in runs {
      every at in run.items.start..run.items.end { run.fate.gives(at, heirs[at]) }
    }
}

spec fn Fate.gives(self, at: Int, heirs: Span) -> Bool {
  match self {
    :shifted(distance) => heirs.start == at + distance and heirs.end == heirs.start + 1
    :became(span) => heirs == span
  }
}

// Returns where some of a run's items went. A closure calls this, so a `proved require` would stop
// some libraries from being added (the closure rule in AGENTS.md). It's inline instead, so that
// each caller proves that the sums fit.
inline fn Fate.apply(self, items: Span) -> Span {
  match self {
    :shifted(distance) => Span(items.start + distance, items.end + distance)
    :became(heirs) => heirs
  }
}

// `heirs` has the new items that each old one became.
pub fn Trail.new(heirs: [Span]) -> Trail {
  proved require every span in heirs { span.fits(largest_size) }
  claim result.heirs == heirs

  var runs = List<Run>()
  for at, span in heirs {
    // An item either fares as the last run does, and joins it, or starts a run of its own.
    invariant describe(runs, heirs, at)

    item = Span(at, at + 1)
    if edit runs.last() is some(run) and run.fate.apply(item) == span {
      run.items.end += 1
    } else if span.end == span.start + 1 and heirs.get(at + 1) != span {
      runs.push(Run { items: item, fate: :shifted(span.start - at) })
    } else {
      runs.push(Run { items: item, fate: :became(span) })
    }
  }

  Trail { size: heirs.size, runs, heirs: proof_only(heirs) }
}

// Returns where the old items in `span` went, as the fewest possible ranges, in order.
pub fn Trail.locate(self, span: Span) -> List<Span> {
  proved require span.fits(@size)
  claim are_separate(result)
  claim every now: Int {
    any_has(result, now) == any was in span.start..span.end { @heirs[was].has(now) }
  }

  if span.is_empty() { return [] }

  first = @runs.partition_point(run => run.items.end <= span.start)
  after = @runs.partition_point(run => run.items.start < span.end)
  went = @runs[first..after].map(
    run => run.fate.apply(Span(max(run.items.start, span.start), min(run.items.end, span.end)))
  )
  prove every k in first..after {
    every now in went[k - first].start..went[k - first].end {
      was = if @runs[k].fate is :shifted(distance) {
        now - distance
      } else {
        max(@runs[k].items.start, span.start)
      }

      span.has(was) and @heirs[was].has(now)
    }
  }

  places.fewest(went)
}
