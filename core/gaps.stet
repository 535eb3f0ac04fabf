// Finds the cuts that break no link. `rows` is always the left side's.

import ./partners { Partners }
import ./places { Cut, Gap, Span, are_in_order }
import ./rows { joins, reaches }

pub spec fn is_clean(rows: [Partners], right_size: Int, cut: Cut) -> Bool {
  0 <= cut.left <= rows.size and 0 <= cut.right <= right_size and every left: Int, right: Int {
    if joins(rows, left, right) { (left < cut.left) == (right < cut.right) }
  }
}

// A cut on the right has to come after the partners of all the earlier items on the left, and
// before those of all the later ones. Those bounds only change at an item that has links, so one
// pass finds every gap.
pub fn find(rows: [Partners], right_size: Size) -> List<Gap> {
  proved require every row in rows { row.is_within(right_size) }
  claim are_in_order(result)
  claim every cut: Cut {
    is_clean(rows, right_size, cut) == any gap in result { gap.has(cut) }
  }

  limits = lowest_partners(rows, right_size)
  var gaps = List<Gap>()
  var first = Cut(0, 0)  // This is just past both ends of each link that has been seen.
  for at, row in rows {
    invariant 0 <= first.left <= at, 0 <= first.right <= right_size
    invariant every left: Int, right: Int {
      if left < at and joins(rows, left, right) { left < first.left and right < first.right }
    }

    invariant first.right == 0 or reaches(rows, Span(0, first.left), first.right - 1)

    // The next gap starts at `first`, so this keeps the gaps in order.
    invariant every gap in gaps { gap.last.left < first.left and gap.last.right < first.right }
    invariant every cut: Cut {
      (cut.left < first.left and is_clean(rows, right_size, cut))
        == any gap in gaps { gap.has(cut) }
    }

    highest = row.positions.last() else continue
    if first.right <= limits[at] { gaps.push(Gap { first, last: Cut(at, limits[at]) }) }
    first = Cut(at + 1, max(first.right, highest + 1))
  }

  gaps.push(Gap { first, last: Cut(rows.size, right_size) })
  gaps
}

// For each item, the lowest partner of it or any later one, or `right_size` if they have none.
fn lowest_partners(rows: [Partners], right_size: Size) -> List<Int> {
  proved require every row in rows { row.is_within(right_size) }
  claim result.size == rows.size
  claim every at, lowest in result { is_lowest_from(rows, right_size, at, lowest) }

  var limits = List.filled(rows.size, Int(right_size)), lowest = Int(right_size)
  for at in reverse 0..rows.size {
    invariant limits.size == rows.size, is_lowest_from(rows, right_size, at, lowest)

    if rows[at].positions.first() is some(partner) { lowest = min(lowest, partner) }

    limits[at] = lowest
  }

  limits
}

spec fn is_lowest_from(rows: [Partners], right_size: Int, at: Int, lowest: Int) -> Bool {
  0 <= lowest <= right_size
    and (lowest == right_size or reaches(rows, Span(at, rows.size), lowest))
    and every left: Int, right: Int {
      if at <= left and joins(rows, left, right) { lowest <= right }
    }
}
