// Laws about several calls. This file is only here for its proofs, and users can't import it.

import ./linked { Cut, Link, Linked, Side, Span }

// Splitting at any offered cut succeeds, and rejoining gives back every item and every link.
pub fn split_and_rejoin(edit pair: Linked<Int>, cut: Cut) {
  spec before = old pair
  claim succeeds
  claim pair.has_same_items(before)
  claim every link: Link { pair.has_link(link) == before.has_link(link) }
  claim pair == before

  if not pair.cuts().any(gap => gap.has(cut)) { return }
  tail = pair.split_off(cut)
  pair.append(tail)
  proof linked.equality_is_by_content(pair, before)
}

// `get` returns the item that's at that position of that side, and none if there isn't one. A
// function that lends out a place can't have claims of its own, so they're here.
pub proof fn get_reads_its_side(pair: Linked<Int>, side: Side, at: Int) {
  claim pair.get(side, at) == pair.items(side).get(at)
  claim (pair.get(side, at) is not none) == pair.has_item(side, at)
}

// A change through `get` reaches that one item, and leaves every link as it was.
pub fn change_in_place(edit pair: Linked<Int>, side: Side, at: Int, item: Int) {
  spec before = old pair
  claim if before.has_item(side, at) {
    pair.has_items_replaced(before, side, Span(at, at + 1), [item])
  } else {
    pair.has_same_items(before)
  }

  claim every link: Link { pair.has_link(link) == before.has_link(link) }

  if edit pair.get(side, at) is some(place) { place = item }
}
