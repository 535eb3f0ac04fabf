// Each side keeps its links as rows: the Partners of each of its items, in order. So every link is
// stored twice, and either side can be read as quickly as the other.

import ./partners { Partners }

// Whether the item at `near` is linked to the one at `far` on the other side.
pub spec fn joins(rows: [Partners], near: Int, far: Int) -> Bool {
  0 <= near < rows.size and rows[near].holds(far)
}

// Both sides have the same links. It follows that both ends of each link exist.
pub spec fn are_mirrored(rows: [Partners], far_rows: [Partners]) -> Bool {
  every near: Int, far: Int { joins(rows, near, far) == joins(far_rows, far, near) }
}

pub fn unlinked(size: Size) -> List<Partners> {
  claim result.size == size
  claim every near: Int, far: Int { not joins(result, near, far) }

  List.filled(size, Partners())
}
