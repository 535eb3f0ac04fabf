// Makes many changes in one go. Each side is rebuilt once, however many there are.
//
// `revise` takes five steps, and each hands on one value for each side:
// 1. `check_changes` (marks.stet) refuses a bad list, and is the only step that can fail. It leaves
//    Marks, which are two Owners: one says which change replaces each old item, and one which moves
//    it.
// 2. `plan` (plans.stet) reads the Marks, and lists the side's Segments in their new order. A
//    Segment is one kept item, or all that one replacement puts in.
// 3. `rebuild` moves the items into that order, and sets aside those that were replaced. It leaves
//    a Lineage, which says which new items stand for which old ones, in both directions.
// 4. `relink` reads both Lineages, and gives each new item the links of those that it stands for.
// 5. Each Lineage is shrunk to a Trail, which only says where the old items went. The two Trails
//    are the caller's Record (record.stet).
//
// The claims are worded with revision_rules.stet, and their lemmas are in proofs/revisions.stet.

part of linked

pub data Revision<T: Owned> {
  removed: List<List<T>>,  // The old items that each change took out, in list order.
  record: Record,
}

// What a step of a revision has worked out for each side.
data BySide<V: Owned> { left: V, right: V }

// Makes all of the changes, or none of them if one is wrong or two clash.
pub fn Linked.revise(edit self, take changes: List<Change<T>>) -> ignorable Revision<T>
    fails Problem {
  spec before = old self
  spec given = old changes
  claim succeeds == before.can_revise(given)
  claim if fails problem { before.is_reason_not_to_revise(problem, given) }
  claim if fails problem { before.revision_problem(given) == problem }
  claim if fails { identical(self, before) }
  claim if succeeds {
    every side: Side {
      result.record.old_size(side) == before.size(side)
        and @has_items_revised(before, side, given, result.record)
    }
  }

  claim if succeeds {
    result.removed.size == given.size and every number, change in given {
      if change is :replace(side, span, _) {
        has_slice(before.items(side), span, result.removed[number])
      } else {
        result.removed[number].size == 0
      }
    }
  }

  claim if succeeds {
    every side: Side { @is_as_recorded(before, side, given, result.record) }
  }

  claim if succeeds { @has_links_revised(before, result.record) }

  marks = @check_changes(changes)
  plans = @plan(changes, marks)
  Rebuilt { lineages, removed } = rebuild(edit @left.items, edit @right.items, plans, changes)
  relink(edit @left.rows, edit @right.rows, lineages.left, lineages.right)
  record = Record { left: Trail(lineages.left.heirs), right: Trail(lineages.right.heirs) }

  // These restate the steps' claims in terms of the record.
  proof heirs_are_linked(before, self, record)
  proof layout_is_recorded(before, self, :left, given, record)
  proof layout_is_recorded(before, self, :right, given, record)  // The sides are argued alike.
  Revision { removed, record }
}

// Returns the problem that `revise` would be refused with, or none if it would succeed. It only
// reads the changes, so the caller keeps their items.
pub fn Linked.revision_problem(self, changes: [Change<T>]) -> Problem? {
  claim (result is none) == @can_revise(changes)
  claim if result is some(problem) { @is_reason_not_to_revise(problem, changes) }

  _ = @check_changes(changes) catch problem { return problem }
  none
}

data Rebuilt<T: Owned> { lineages: BySide<Lineage>, removed: List<List<T>> }

// Puts each side's items in the order of its plan, with the changes' new items in place of the old.
fn rebuild<T: Owned>(
  edit left_items: List<T>,
  edit right_items: List<T>,
  plans: BySide<List<Segment>>,
  take changes: List<Change<T>>,
) -> Rebuilt<T> {
  spec given = old changes
  proved require are_apart(plans.left, left_items.size), are_apart(plans.right, right_items.size)
  proved require has_replacements(plans.left, changes, :left),
    has_replacements(plans.right, changes, :right)
  claim is_rebuilt(left_items, old left_items, plans.left, given, result.lineages.left)
  claim is_rebuilt(right_items, old right_items, plans.right, given, result.lineages.right)
  claim result.removed.size == given.size and every number, change in given {
    if change is :replace(side, span, _) {
      has_slice(
        if side == :left { old left_items } else { old right_items },
        span,
        result.removed[number],
      )
    } else {
      result.removed[number].size == 0
    }
  }

  var trades = Trades(into_new_items(changes))
  left = rebuild_side(edit left_items, plans.left, edit trades, proof_only(given))
  right = rebuild_side(edit right_items, plans.right, edit trades, proof_only(given))
  Rebuilt { lineages: BySide { left, right }, removed: trades.into_removed() }
}

fn into_new_items<T: Owned>(take changes: List<Change<T>>) -> List<List<T>> {
  spec given = old changes
  claim result.size == given.size
  claim every number, items in result { identical(items, given[number].items()) }

  var added = List<List<T>>()
  for done, change in take changes {
    invariant added.size == done,
      every number, items in added { identical(items, given[number].items()) }

    added.push(change.into_items())
  }

  added
}

fn rebuild_side<T: Owned>(
  edit items: List<T>,
  segments: [Segment],
  edit trades: Trades<T>,
  changes: ProofOnly<List<Change<T>>>,
) -> Lineage {
  spec before = old items
  proved require are_apart(segments, items.size), trades.lists.size == changes.size
  proved require every segment in segments {
    if segment.change is some(number) {
      0 <= number < changes.size and identical(trades.lists[number], changes[number].items())
    }
  }

  claim is_rebuilt(items, before, segments, changes, result)
  claim every segment in segments {
    if segment.change is some(number) { has_slice(before, segment.origin, trades.lists[number]) }
  }

  claim trades.lists.size == changes.size
  claim every number, list in trades.lists {
    identical(list, (old trades).lists[number])
      or any segment in segments { segment.change == number }
  }

  size = items.size
  targets = layout.assemble(edit items, segments, edit trades)
  Lineage(segments, targets, size)
}

// Links two new items just when old items that they stand for were linked.
fn relink(
  edit left_rows: List<Partners>,
  edit right_rows: List<Partners>,
  left: Lineage,
  right: Lineage,
) {
  proved require are_mirrored(left_rows, right_rows)
  proved require left.heirs.size == left_rows.size, right.heirs.size == right_rows.size
  claim left_rows.size == left.origins.size, right_rows.size == right.origins.size
  claim are_mirrored(left_rows, right_rows)
  claim every near: Int, far: Int {
    joins(left_rows, near, far) == descends(old left_rows, left.heirs, right.heirs, near, far)
  }

  proof rows.partners_exist(right_rows, left_rows)
  proof inheriting_is_descent(left_rows, left, right)
  proof inheriting_is_descent(right_rows, right, left)
  left_rows = rows.inherit(left_rows, left.origins, right.heirs)
  right_rows = rows.inherit(right_rows, right.origins, left.heirs)
}
