// Where each change of a revision trades its new items for the old ones that they replace.

import ./checks { impossible }

// The old items take the very list position that the new ones leave. Keeping them apart made a
// revision with a million scattered changes about a fifth slower.
pub type Trades<T: Owned> { pub readonly lists: List<List<T>> }

// `added` has the new items of each change.
pub fn Trades.new(take added: List<List<T>>) -> Trades<T> { Trades { lists: added } }

// Hands in the old items that a change takes out, and returns its new ones.
pub fn Trades.trade(edit self, change: Int, take removed: List<T>) -> List<T> {
  proved require 0 <= change < @lists.size

  edit list = @lists.get(change) else impossible("a change has nothing to trade")
  replace(edit list, removed)
}

// Returns the old items of each change, once every change that adds items has traded them.
pub fn Trades.into_removed(take self) -> List<List<T>> { take @lists }
