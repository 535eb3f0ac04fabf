// Says where the old items went in a revision, for callers who keep positions of their own.

part of linked

// It doesn't refer to the pair, so later edits don't change its answers.
pub type Record { left: Trail, right: Trail }

// Returns where the items of an old range went, as the fewest possible ranges, in order. A replaced
// item went to all the items that replaced it, and a deleted one went nowhere.
pub fn Record.locate(self, side: Side, span: Span) -> List<Span> fails Problem {
  if not span.fits(@trail(side).size) { fail :no_such_range(side, span) }
  @trail(side).locate(span)
}

fn Record.trail(self, side: Side) -> read Trail {
  match side {
    :left => @left
    :right => @right
  }
}
