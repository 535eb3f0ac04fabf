// Makes many changes in one go. Each side is rebuilt once, however many there are.

part of linked

pub data Revision<T: Owned> {
  removed: List<List<T>>,  // The old items that each change took out, in list order.
  record: Record,
}

// What a step of a revision has worked out for each side.
data BySide<V: Owned> { left: V, right: V }

// Makes all of the changes, or none of them if one is wrong or two clash.
pub fn Linked.revise(edit self, take changes: List<Change<T>>) -> ignorable Revision<T>
    fails Problem {
  spec before = old self
  spec given = old changes
  claim succeeds == before.can_revise(given)
  claim if fails problem { before.is_reason_not_to_revise(problem, given) }
  claim if fails problem { before.revision_problem(given) == problem }
  claim if fails { identical(self, before) }
  claim if succeeds {
    every side: Side {
      result.record.old_size(side) == before.size(side)
        and @has_items_revised(before, side, given, result.record)
    }
  }

  claim if succeeds {
    result.removed.size == given.size and every number, change in given {
      if change is :replace(side, span, _) {
        has_slice(before.items(side), span, result.removed[number])
      } else {
        result.removed[number].size == 0
      }
    }
  }

  claim if succeeds {
    every side: Side { @is_as_recorded(before, side, given, result.record) }
  }

  claim if succeeds { @has_links_revised(before, result.record) }

  BySide { left: left_marks, right: right_marks } = @check_changes(changes)
  left_segments = plan(changes, left_marks, :left, @size(:left))
  right_segments = plan(changes, right_marks, :right, @size(:right))

  // Each change's bundle starts as its new items, and ends as the old ones that it took out.
  var bundles = List<List<T>>()
  for done, change in take changes {
    invariant bundles.size == done,
      every number, bundle in bundles { identical(bundle, given[number].items()) }

    bundles.push(change.into_items())
  }

  left = rebuild(edit @left.items, left_segments, edit bundles, proof_only(given))
  right = rebuild(edit @right.items, right_segments, edit bundles, proof_only(given))
  prove every number, change in given {
    if change is :replace(side, origin, _) {
      (if side == :left { left_segments } else { right_segments }).has(Segment {
        origin,
        change: number,
      })
    }
  }

  relink(edit @left.rows, edit @right.rows, left, right)
  record = Record { left: Trail(left.heirs), right: Trail(right.heirs) }
  proof heirs_are_linked(before, self, record)
  proof layout_is_recorded(before, self, :left, given, record)
  proof layout_is_recorded(before, self, :right, given, record)
  Revision { removed: bundles, record }
}

// Returns the problem that `revise` would be refused with, or none if it would succeed. It only
// reads the changes, so the caller keeps their items.
pub fn Linked.revision_problem(self, changes: [Change<T>]) -> Problem? {
  claim (result is none) == @can_revise(changes)
  claim if result is some(problem) { @is_reason_not_to_revise(problem, changes) }

  _ = @check_changes(changes) catch problem { return problem }
  none
}

fn rebuild<T: Owned>(
  edit items: List<T>,
  segments: [Segment],
  edit bundles: [List<T>],
  changes: ProofOnly<List<Change<T>>>,
) -> Lineage {
  spec before = old items
  proved require are_apart(segments, items.size), bundles.size == changes.size
  proved require every segment in segments {
    if segment.change is some(number) {
      0 <= number < bundles.size and identical(bundles[number], changes[number].items())
    }
  }

  claim result.heirs.size == before.size, result.origins.size == items.size
  claim any targets: List<Span> {
    is_laid_out(items, before, segments, targets, changes, result.heirs)
  }

  claim every segment in segments {
    if segment.change is some(number) { has_slice(before, segment.origin, bundles[number]) }
  }

  claim every number, bundle in bundles {
    identical(bundle, (old bundles)[number]) or any segment in segments { segment.change == number }
  }

  size = items.size
  targets = layout.assemble(edit items, segments, edit bundles)
  Lineage(segments, targets, size)
}

fn relink(
  edit left_rows: List<Partners>,
  edit right_rows: List<Partners>,
  left: Lineage,
  right: Lineage,
) {
  proved require are_mirrored(left_rows, right_rows)
  proved require left.heirs.size == left_rows.size, right.heirs.size == right_rows.size
  claim left_rows.size == left.origins.size, right_rows.size == right.origins.size
  claim are_mirrored(left_rows, right_rows)
  claim every near: Int, far: Int {
    joins(left_rows, near, far) == descends(old left_rows, left.heirs, right.heirs, near, far)
  }

  proof rows.partners_exist(right_rows, left_rows)
  proof inheriting_is_descent(left_rows, left, right)
  proof inheriting_is_descent(right_rows, right, left)
  left_rows = rows.inherit(left_rows, left.origins, right.heirs)
  right_rows = rows.inherit(right_rows, right.origins, left.heirs)
}
