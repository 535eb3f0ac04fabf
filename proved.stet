// Laws about several calls. This file is only here for its proofs, and users can't import it.

import ./linked { Cut, Link, Linked }

// Splitting at any offered cut succeeds, and rejoining gives back every item and every link.
pub fn split_and_rejoin(edit pair: Linked<Int>, cut: Cut) {
  claim succeeds
  claim pair.has_same_items(old pair)
  claim every link: Link { pair.has_link(link) == (old pair).has_link(link) }

  if not pair.cuts().any(gap => gap.has(cut)) { return }
  tail = pair.split_off(cut)
  pair.append(tail)
}
