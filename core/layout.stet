// Builds a revised sequence from its pieces.

import ./places { Span }

// A part of a revised sequence, which stands for the old items in `origin`. It's what one change
// puts in their place, or else one item that's kept.
pub data Piece { origin: Span, change: Int? }

// Puts the pieces together in order, and returns where each one now is. A piece that has a change
// trades its old items for that change's bundle, so no item is ever copied.
pub fn assemble<T: Owned>(
  edit items: List<T>,
  pieces: [Piece],
  edit bundles: [List<T>],
) -> List<Span> {
  var slots = List<T?>()
  for item in take items.take() { slots.push(item) }

  var targets = List<Span>()
  for piece in pieces {
    var bundle = take_out(edit slots, piece.origin)
    if piece.change is some(number) { swap(edit bundle, edit bundles[number]) }
    start = items.size
    items.append(bundle)
    targets.push(Span(start, items.size))
  }

  targets
}

fn take_out<T: Owned>(edit slots: [T?], span: Span) -> List<T> {
  var taken = List<T>()
  for at in span.start..span.end {
    taken.push(slots[at].take() else panic("no item is in two pieces"))
  }

  taken
}
