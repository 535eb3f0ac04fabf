// Grows a selection until no link leaves it.

import ./partners { Partners }
import ./places { Selection, Span, largest_size }
import ./rows { are_mirrored, joins, partners_exist, reach, reaches }

// Each round follows the links of just the items that the last one added. So the time depends on
// the size of the result, however long the chain of links that leads to it.
pub fn grow(left: [Partners], right: [Partners], original: Selection) -> Selection {
  require original.left.fits(left.size), original.right.fits(right.size)
  proved require are_mirrored(left, right)
  claim result.left.fits(left.size), result.right.fits(right.size)
  claim result.contains(original), is_closed(left, right, result)
  claim is_least(left, right, original, result)
  claim result.left == original.left or not result.left.is_empty()
  claim result.right == original.right or not result.right.is_empty()

  proof partners_exist(right, left)
  var grown = original, followed = Selection {}
  while not followed.contains(grown) {
    // No link leaves the followed part, so the selection is closed once that's all of it.
    invariant leads_into(left, followed.left, grown.right),
      leads_into(right, followed.right, grown.left)

    // Nothing is ever added that a closed selection could do without.
    invariant is_least(left, right, original, grown)
    decreases left.size + right.size - item_count(followed)

    wider = Selection {
      left: pull_in(right, grown.right, followed.right, grown.left),
      right: pull_in(left, grown.left, followed.left, grown.right),
    }

    followed = grown
    grown = wider
  }

  grown
}

// Widens `target` to take in the partners of `span`. It already has those of the `followed` part.
fn pull_in(rows: [Partners], span: Span, followed: Span, target: Span) -> Span {
  require span.fits(rows.size), span.contains(followed)
  proved require every row in rows { row.is_within(largest_size) }
  proved require leads_into(rows, followed, target)
  claim result.contains(target), leads_into(rows, span, result)
  claim result == target or not result.is_empty()
  claim result == target or target.has(result.start) or reaches(rows, span, result.start)
  claim result == target or target.has(result.end - 1) or reaches(rows, span, result.end - 1)

  if followed.is_empty() { return target.widened(reach(rows, span)) }
  before = reach(rows, Span(span.start, followed.start))
  after = reach(rows, Span(followed.end, span.end))
  target.widened(before).widened(after)
}

// Every link from an item in `span` ends in `target`.
pub spec fn leads_into(rows: [Partners], span: Span, target: Span) -> Bool {
  every near: Int, far: Int {
    if span.has(near) and joins(rows, near, far) { target.has(far) }
  }
}

pub spec fn is_closed(left: [Partners], right: [Partners], selection: Selection) -> Bool {
  leads_into(left, selection.left, selection.right)
    and leads_into(right, selection.right, selection.left)
}

// No closed selection that contains `original` can do without any of `grown`.
pub spec fn is_least(
  left: [Partners],
  right: [Partners],
  original: Selection,
  grown: Selection,
) -> Bool {
  every other: Selection {
    if other.contains(original) and is_closed(left, right, other) { other.contains(grown) }
  }
}

spec fn item_count(selection: Selection) -> Int {
  selection.left.end - selection.left.start + selection.right.end - selection.right.start
}
