// Each side keeps its links as rows: the Partners of each of its items, in order. So every link is
// stored twice, and either side can be read as quickly as the other.

import ./partners { Partners }
import ./places { Span, largest_size }
import ./room { free_spare }

// Whether the item at `near` is linked to the one at `far` on the other side.
pub spec fn joins(rows: [Partners], near: Int, far: Int) -> Bool {
  0 <= near < rows.size and rows[near].includes(far)
}

// Both sides have the same links. It follows that both ends of each link exist.
pub spec fn are_mirrored(rows: [Partners], far_rows: [Partners]) -> Bool {
  every near: Int, far: Int { joins(rows, near, far) == joins(far_rows, far, near) }
}

pub proof fn partners_exist(rows: [Partners], far_rows: [Partners]) {
  require are_mirrored(rows, far_rows)
  claim every row in rows { row.is_within(far_rows.size) }
}

// There's only one way to store a set of links.
pub proof fn same_joins_same_rows(a: [Partners], b: [Partners]) {
  require a.size == b.size
  require every near: Int, far: Int { joins(a, near, far) == joins(b, near, far) }
  claim a == b

  prove every near in 0..a.size { a[near] == b[near] } by {
    same_members_sorted(a[near].positions, b[near].positions, (x, y) => x < y)
  }
}

pub fn unlinked(size: Size) -> List<Partners> {
  claim result.size == size
  claim every near: Int, far: Int { not joins(result, near, far) }

  List.filled(size, Partners())
}

// Puts `count` new items in place of those in `span`, and gives each of them all their links.
pub fn splice(edit rows: List<Partners>, edit far_rows: List<Partners>, span: Span, count: Size) {
  proved require span.fits(rows.size), are_mirrored(rows, far_rows)
  claim rows.size == old rows.size + count - (span.end - span.start)
  claim far_rows.size == old far_rows.size
  claim are_mirrored(rows, far_rows)
  claim every near: Int, far: Int {
    joins(rows, near, far) == joins_after_splice(old rows, span, count, near, far)
  }

  proof partners_exist(far_rows, rows)

  // Only the partners of the items from the span on are affected, so an edit near the end is quick.
  affected = reach(rows, Span(span.start, rows.size))
  if not affected.is_empty() {
    follow(edit far_rows[affected.start..affected.end], span, count)
  }

  inherited = Partners.union(rows[span.start..span.end])
  rows.replace_range(span.start, span.end, List.filled(count, inherited))
  free_spare(edit rows, span.end - span.start - count)
}

// Follows an edit on the other side, where `count` new items have replaced those in `span`.
fn follow(edit rows: [Partners], span: Span, count: Size) {
  proved require span.fits(largest_size), every row in rows { row.is_within(largest_size) }
  claim every at, row in rows { row.follows((old rows)[at], span, count) }

  for edit row in rows { row.follow(span, count) }
}

pub spec fn joins_after_splice(
  rows: [Partners],
  span: Span,
  count: Int,
  near: Int,
  far: Int,
) -> Bool {
  if near < span.start {
    joins(rows, near, far)
  } else if near < span.start + count {
    any replaced in span.start..span.end { joins(rows, replaced, far) }
  } else {
    joins(rows, near - count + (span.end - span.start), far)
  }
}

// Returns one side's rows after a revision. Each new item stands for the old ones in its origin,
// and each old item of the other side has become those in its `far_heirs`.
pub fn inherit(rows: [Partners], origins: [Span], far_heirs: [Span]) -> List<Partners> {
  proved require every origin in origins { origin.fits(rows.size) }
  proved require every row in rows { row.is_within(far_heirs.size) }
  claim result.size == origins.size
  claim every near, row in result {
    every far: Int {
      row.includes(far) == inherits(rows, origins[near], far_heirs, far)
    }
  }

  var revised = List<Partners>()
  for near, origin in origins {
    invariant revised.size == near
    invariant every done, row in revised {
      every far: Int {
        row.includes(far) == inherits(rows, origins[done], far_heirs, far)
      }
    }

    // The items of one replacement share a row. Working it out for each would be quadratic.
    if near > 0 and origin == origins[near - 1] {
      revised.push(copy revised[near - 1])
    } else {
      partners = Partners.union(rows[origin.start..origin.end])
      revised.push(Partners.in_spans(partners.positions.map(far => far_heirs[far])))
    }
  }

  revised
}

// Whether an old item in `origin` was linked to one that the new item at `far` stands for.
pub spec fn inherits(rows: [Partners], origin: Span, far_heirs: [Span], far: Int) -> Bool {
  any was, heirs in far_heirs { heirs.has(far) and reaches(rows, origin, was) }
}

// Whether some item in `span` is linked to the one at `far`.
pub spec fn reaches(rows: [Partners], span: Span, far: Int) -> Bool {
  any near in span.start..span.end { joins(rows, near, far) }
}

// Returns the smallest span of the other side that has all the partners of the items in `span`.
// It's empty if they have none.
pub fn reach(rows: [Partners], span: Span) -> Span {
  require span.fits(rows.size)
  proved require every row in rows { row.is_within(largest_size) }
  claim every near in span.start..span.end {
    every far: Int {
      if joins(rows, near, far) { result.has(far) }
    }
  }

  claim result.is_empty()
    or (reaches(rows, span, result.start) and reaches(rows, span, result.end - 1))

  var hull = Span(0, 0)
  for near in span.start..span.end {
    positions = rows[near].positions
    if positions.is_empty() { continue }
    first = positions[0]
    last = positions[positions.size - 1]
    hull = hull.widened(Span(first, last + 1))
  }

  hull
}

// Returns the two ends of a link from `at` or later to before `far_at`, if there is one.
pub fn link_back(rows: [Partners], at: Int, far_at: Int) -> (Int, Int)? {
  proved require 0 <= at <= rows.size
  claim if result is some((near, far)) { joins(rows, near, far) and near >= at and far < far_at }
  claim if result is none {
    every near: Int, far: Int {
      if near >= at and joins(rows, near, far) { far >= far_at }
    }
  }

  for near in at..rows.size {
    if rows[near].positions.first() is some(far) and far < far_at { return (near, far) }
  }

  none
}

// Removes the rows from `at` on, and returns them with their partners counted from `far_at`.
pub fn split_off(edit rows: List<Partners>, at: Size, far_at: Size) -> List<Partners> {
  proved require at <= rows.size
  proved require every row in rows { row.is_within(largest_size) }
  claim rows.size == at, result.size == old rows.size - at
  claim every near: Int, far: Int {
    joins(rows, near, far) == (near < at and joins(old rows, near, far))
  }

  claim every near: Int, far: Int {
    joins(result, near, far) == (near >= 0 and joins(old rows, near + at, far + far_at))
  }

  var tail = rows.split_off(at)
  free_spare(edit rows, tail.size)
  shift(edit tail, -far_at)
  tail
}

// Adds the rows of `tail`, whose partners come after `far_size` other items.
pub fn append(edit rows: List<Partners>, take tail: List<Partners>, far_size: Size) {
  proved require every row in tail { row.is_within(largest_size) }
  claim rows.size == old rows.size + old tail.size
  claim every near: Int, far: Int {
    joins(rows, near, far)
      == (joins(old rows, near, far) or joins(old tail, near - old rows.size, far - far_size))
  }

  shift(edit tail, far_size)
  rows.append(tail)
}

fn shift(edit rows: [Partners], distance: Int) {
  proved require -largest_size <= distance <= largest_size
  proved require every row in rows { row.is_within(largest_size) }
  claim every at, row in rows { row.is_shifted((old rows)[at], distance) }

  for edit row in rows { row.shift(distance) }
}
