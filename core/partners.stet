// The positions on the other side that one item is linked to.

import ./places { Span, any_has, are_separate, largest_size }
import ./room { free_spare }

pub type Partners { pub readonly positions: List<Int> = [] }
  claim is_ascending(@positions)

Partners is Equal

pub spec fn is_ascending(positions: [Int]) -> Bool {
  every j in 0..positions.size {
    every i in 0..j { positions[i] < positions[j] }
  }
}

pub fn Partners.new() -> Partners {
  claim result.positions.size == 0

  Partners {}
}

pub fn Partners.union(rows: [Partners]) -> Partners {
  claim every position: Int {
    result.includes(position) == any row in rows { row.includes(position) }
  }

  var positions = List<Int>()
  for done, row in rows {
    invariant every position: Int {
      positions.has(position) == any at in 0..done { rows[at].includes(position) }
    }

    positions.extend(row.positions)
  }

  positions.sort()
  positions.dedup()
  Partners { positions }
}

// Includes every position in the spans. One that's in many of them is still only visited once.
pub fn Partners.in_spans(take spans: List<Span>) -> Partners {
  claim every position: Int { result.includes(position) == any_has(old spans, position) }

  var positions = List<Int>()
  runs = places.fewest(spans)
  for done, run in runs {
    invariant is_ascending(positions)

    for position in run.start..run.end {
      invariant every other: Int {
        positions.has(other)
          == (run.start <= other < position or any i in 0..done { runs[i].has(other) })
      }

      positions.push(position)
    }
  }

  Partners { positions }
}

// What `has` answers, for claims.
pub spec fn Partners.includes(self, position: Int) -> Bool { @positions.has(position) }

pub fn Partners.has(self, position: Int) -> Bool {
  claim result == @includes(position)

  @positions.get(@count_below(position)) == position
}

// Returns false if the position was already there.
pub fn Partners.add(edit self, position: Int) -> Bool {
  claim result == not (old self).includes(position)
  claim every other: Int {
    @includes(other) == (other == position or (old self).includes(other))
  }

  at = @count_below(position)
  if @positions.get(at) == position { return false }
  @positions.insert(at, position)
  true
}

// Returns false if the position wasn't there.
pub fn Partners.remove(edit self, position: Int) -> Bool {
  claim result == (old self).includes(position)
  claim every other: Int {
    @includes(other) == (other != position and (old self).includes(other))
  }

  at = @count_below(position)
  if @positions.get(at) != position { return false }
  @positions.remove(at)
  true
}

// Returns the positions as runs of neighbors, in order.
pub fn Partners.runs(self) -> List<Span> {
  proved require @is_within(largest_size)
  claim are_separate(result)
  claim every position: Int {
    @includes(position) == any run in result { run.has(position) }
  }

  var runs = List<Span>()
  for done, position in @positions {
    invariant if done == 0 { runs.is_empty() } else { runs.last()?.end == @positions[done - 1] + 1 }

    if edit runs.last() is some(run) and run.end == position {
      run.end += 1
    } else {
      runs.push(Span(position, position + 1))
    }
  }

  runs
}

// Adds `distance` to every position.
pub fn Partners.shift(edit self, distance: Int) {
  proved require -largest_size <= distance <= largest_size, @is_within(largest_size)
  claim @is_shifted(old self, distance)

  for edit position in @positions { position += distance }
}

pub spec fn Partners.is_shifted(self, before: Partners, distance: Int) -> Bool {
  every position: Int { @includes(position) == before.includes(position - distance) }
}

// Follows an edit on the other side, where `count` new items have replaced those in `span`.
pub fn Partners.follow(edit self, span: Span, count: Size) {
  proved require span.fits(largest_size), @is_within(largest_size)
  claim @follows(old self, span, count)

  spec before = @positions
  first = @count_below(span.start)
  after = @count_below(span.end)
  shift = count - (span.end - span.start)
  for done in after..@positions.size {
    invariant every at, position in @positions {
      position == before[at] + if after <= at < done { shift } else { 0 }
    }

    @positions[done] += shift
  }

  if first < after {
    prove span.has(before[first]) and before.has(before[first])
    @positions.replace_range(first, after, List.filled_by(count, i => span.start + i))
    prove every position in span.start..span.start + count {
      @positions[first + position - span.start] == position
    }

    free_spare(edit @positions, after - first - count)
  }
}

pub spec fn Partners.follows(self, before: Partners, span: Span, count: Int) -> Bool {
  every position: Int {
    @includes(position)
      == if position < span.start {
        before.includes(position)
      } else if position < span.start + count {
        any replaced in span.start..span.end { before.includes(replaced) }
      } else {
        before.includes(position - count + (span.end - span.start))
      }
  }
}

// Whether every position is one that a sequence of this size has.
pub spec fn Partners.is_within(self, size: Int) -> Bool {
  every position in @positions { 0 <= position < size }
}

fn Partners.count_below(self, limit: Int) -> Int {
  claim 0 <= result <= @positions.size
  claim every at, position in @positions { (position < limit) == (at < result) }

  @positions.partition_point(position => position < limit)
}
