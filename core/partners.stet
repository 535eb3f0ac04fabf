// The positions on the other side that one item is linked to.

pub type Partners { pub readonly positions: List<Int> = [] }
  claim is_ascending(@positions)

Partners is Equal

pub spec fn is_ascending(positions: [Int]) -> Bool {
  every j in 0..positions.size {
    every i in 0..j { positions[i] < positions[j] }
  }
}

pub fn Partners.new() -> Partners {
  claim result.positions.size == 0

  Partners {}
}

pub spec fn Partners.holds(self, position: Int) -> Bool { @positions.has(position) }

pub fn Partners.has(self, position: Int) -> Bool {
  claim result == @holds(position)

  @positions.get(@count_below(position)) == position
}

// Returns false if the position was already there.
pub fn Partners.add(edit self, position: Int) -> Bool {
  claim result == not (old self).holds(position)
  claim every other: Int {
    @holds(other) == (other == position or (old self).holds(other))
  }

  at = @count_below(position)
  if @positions.get(at) == position { return false }
  @positions.insert(at, position)
  true
}

// Returns false if the position wasn't there.
pub fn Partners.remove(edit self, position: Int) -> Bool {
  claim result == (old self).holds(position)
  claim every other: Int {
    @holds(other) == (other != position and (old self).holds(other))
  }

  at = @count_below(position)
  if @positions.get(at) != position { return false }
  @positions.remove(at)
  true
}

fn Partners.count_below(self, limit: Int) -> Int {
  claim 0 <= result <= @positions.size
  claim every at, position in @positions { (position < limit) == (at < result) }

  @positions.partition_point(position => position < limit)
}
