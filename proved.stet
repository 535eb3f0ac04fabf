// Laws about several calls. This file is only here for its proofs, and users can't import it.

import ./linked { Change, Cut, Link, Linked, Record, Side, Span }

// Splitting at any offered cut succeeds, and rejoining gives back every item and every link.
pub fn split_and_rejoin(edit pair: Linked<Int>, cut: Cut) {
  spec before = old pair
  claim succeeds
  claim pair == before

  if not pair.cuts().any(gap => gap.has(cut)) { return }
  tail = pair.split_off(cut)
  pair.append(tail)
  proof linked.equality_is_by_content(pair, before)
}

// Cutting into pieces never loses or adds an item or a link: rejoining them gives the same pair.
pub fn cut_and_rejoin(edit pair: Linked<Int>, limit: Int) {
  spec before = old pair
  claim pair == before

  pieces = pair.cut_into_pieces(limit)
  for done, piece in pieces {
    invariant every way: List<Cut> {
      if before.is_way_to_cut(way) and before.is_cut_into(pieces, way) {
        pair.is_part_of(before, Cut(0, 0), way[done])
      }
    }

    pair.append(copy piece)
  }

  proof linked.equality_is_by_content(pair, before)
}

// No block is listed just when cutting succeeds, and a refusal names one that's listed.
pub fn list_and_cut(edit pair: Linked<Int>, limit: Int) {
  spec before = old pair
  claim succeeds == (before.blocks_over_limit(limit) returns [])
  claim if fails :block_over_limit(block, _) {
    before.blocks_over_limit(limit) returns blocks and blocks.has(block)
  }

  _ = pair.cut_into_pieces(limit)
}

// `get` returns the item that's at that position of that side, and none if there isn't one. A
// function that lends out a place can't have claims of its own, so they're here.
pub proof fn get_reads_its_side(pair: Linked<Int>, side: Side, at: Int) {
  claim pair.get(side, at) == pair.items(side).get(at)
  claim (pair.get(side, at) is not none) == pair.has_item(side, at)
}

// A change through `get` reaches that one item, and leaves every link as it was.
pub fn change_in_place(edit pair: Linked<Int>, side: Side, at: Int, item: Int) {
  spec before = old pair
  claim if before.has_item(side, at) {
    pair.has_items_replaced(before, side, Span(at, at + 1), [item])
  } else {
    pair.has_same_items(before)
  }

  claim every link: Link { pair.has_link(link) == before.has_link(link) }

  if edit pair.get(side, at) is some(place) { place = item }
}

// The edits' own claims renumber positions much as their code does. These say what a user would
// see, with no arithmetic: which item is linked to which.
pub fn edit_and_compare(edit pair: Linked<Int>, side: Side, span: Span, items: [Int]) {
  spec before = old pair

  // An item that the edit doesn't involve neither gains nor loses a partner.
  claim if succeeds {
    every item: Int, partner: Int {
      if not items.has(item) and not before.items(side)[span.start..span.end].has(item) {
        are_linked(pair, side, item, partner) == are_linked(before, side, item, partner)
      }
    }
  }

  // Only a deletion can leave an item of the other side with no links, and no edit links one that
  // had none.
  claim if succeeds {
    every far: Int {
      if has_partner(before, side, far) {
        has_partner(pair, side, far) or items.is_empty()
      } else {
        not has_partner(pair, side, far)
      }
    }
  }

  pair.replace(side, span, copy items)
  spec shift = items.size - (span.end - span.start)
  prove every near: Int, far: Int {
    if before.joins(side, near, far) and not items.is_empty() {
      pair.joins(side, if near < span.end { min(near, span.start) } else { near + shift }, far)
    }
  }
}

spec fn are_linked(pair: Linked<Int>, side: Side, item: Int, partner: Int) -> Bool {
  any near, near_item in pair.items(side) {
    near_item == item and any far, far_item in pair.items(side.other()) {
      far_item == partner and pair.joins(side, near, far)
    }
  }
}

spec fn has_partner(pair: Linked<Int>, side: Side, far: Int) -> Bool {
  any near in 0..pair.size(side) { pair.joins(side, near, far) }
}

// Deleting what was just inserted gives back the same pair.
pub fn insert_and_delete(edit pair: Linked<Int>, side: Side, at: Int, items: [Int]) {
  spec before = old pair
  claim succeeds == (0 <= at <= before.size(side))
  claim pair == before

  pair.insert(side, at, copy items)
  pair.delete(side, Span(at, at + items.size))
  proof linked.equality_is_by_content(pair, before)
}

// Merging the parts of a split item gives back the same pair.
pub fn split_and_merge(edit pair: Linked<Int>, side: Side, at: Int, parts: [Int]) {
  spec before = old pair
  claim succeeds == not (before.has_item(side, at) and parts.is_empty())
  claim pair == before

  item = copy pair.get(side, at) else return
  pair.split(side, at, copy parts)
  pair.merge(side, Span(at, at + parts.size), item)
  proof linked.equality_is_by_content(pair, before)
}

// Moving never loses or adds an item or a link.
pub fn move_and_compare(edit pair: Linked<Int>, changes: [Change<Int>]) -> Record {
  spec before = old pair
  require changes.all(change => change is :move(_, _, _))
  claim if succeeds {
    every side: Side {
      (every was, item in before.items(side) {
        pair.items(side).get(went_to(result, side, was)) == item
      })
        and (every one in 0..before.size(side) {
          every other in 0..one { went_to(result, side, one) != went_to(result, side, other) }
        })
        and every now in 0..pair.size(side) {
          any was in 0..before.size(side) { went_to(result, side, was) == now }
        }
    }
  }

  claim if succeeds {
    every left in 0..before.size(:left) {
      every right in 0..before.size(:right) {
        pair.has_link(Link(went_to(result, :left, left), went_to(result, :right, right)))
          == before.has_link(Link(left, right))
      }
    }
  }

  pair.revise(copy changes).record
}

spec fn went_to(record: Record, side: Side, was: Int) -> Int { record.heirs(side, was).start }
