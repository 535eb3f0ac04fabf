// Says where the old items went in a revision, for callers who keep positions of their own.

part of linked

// It doesn't refer to the pair, so later edits don't change its answers.
pub type Record { left: Trail, right: Trail }

// Returns where the items of an old range went, as the fewest possible ranges, in order. A replaced
// item went to all the items that replaced it, and a deleted one went nowhere.
pub fn Record.locate(self, side: Side, span: Span) -> List<Span> fails Problem {
  claim succeeds == span.fits(@old_size(side))
  claim if fails problem { problem == :no_such_range(side, span) }
  claim if succeeds { are_separate(result) }
  claim if succeeds {
    every now: Int {
      (any run in result { run.has(now) })
        == any was in span.start..span.end { @heirs(side, was).has(now) }
    }
  }

  if not span.fits(@trail(side).size) { fail :no_such_range(side, span) }
  @trail(side).locate(span)
}

pub spec fn Record.old_size(self, side: Side) -> Size { @trail(side).size }

// The new items that stand for the old one at `was`.
pub spec fn Record.heirs(self, side: Side, was: Int) -> Span {
  @trail(side).heirs.get(was) else Span(0, 0)
}

fn Record.trail(self, side: Side) -> read Trail {
  match side {
    :left => @left
    :right => @right
  }
}
