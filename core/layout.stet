// Builds a revised sequence from its pieces.

import ./checks { impossible }
import ./places { Span, any_has }

// A part of a revised sequence, which stands for the old items in `origin`. It's what one change
// puts in their place, or else one item that's kept.
pub data Piece { origin: Span, change: Int? }

// The pieces are from `size` old items, and no two have an item or a change in common.
pub spec fn are_apart(pieces: [Piece], size: Int) -> Bool {
  every j, piece in pieces {
    0 <= piece.origin.start <= piece.origin.end <= size and every i in 0..j {
      not pieces[i].origin.meets(piece.origin)
        and (piece.change is none or pieces[i].change != piece.change)
    }
  }
}

// The spans are in order, and between them they have each of `size` items once.
pub spec fn are_end_to_end(spans: [Span], size: Int) -> Bool {
  (every j, span in spans {
    0 <= span.start <= span.end <= size and every i in 0..j { spans[i].end <= span.start }
  }) and every at in 0..size { any_has(spans, at) }
}

// Whether `span` is a range of `items` that has just these `contents`.
pub spec fn holds<T: Exact>(items: [T], span: Span, contents: [T]) -> Bool {
  0 <= span.start <= span.end <= items.size and identical(items[span.start..span.end], contents)
}

// What a piece is made of, given the old items and the new ones of each change.
pub spec fn contents<T: Exact>(piece: Piece, items: [T], bundles: [List<T>]) -> [T] {
  if piece.change is some(number) {
    if 0 <= number < bundles.size { bundles[number] } else { [] }
  } else if 0 <= piece.origin.start <= piece.origin.end <= items.size {
    items[piece.origin.start..piece.origin.end]
  } else {
    []
  }
}

// Puts the pieces together in order, and returns where each one now is. A piece that has a change
// trades its old items for that change's bundle, so no item is ever copied.
pub fn assemble<T: Owned>(
  edit items: List<T>,
  pieces: [Piece],
  edit bundles: [List<T>],
) -> List<Span> {
  spec before = old items
  spec given = old bundles
  proved require are_apart(pieces, items.size)
  proved require every piece in pieces {
    if piece.change is some(number) { 0 <= number < bundles.size }
  }

  claim result.size == pieces.size, are_end_to_end(result, items.size)
  claim every k, piece in pieces { holds(items, result[k], contents(piece, before, given)) }
  claim every piece in pieces {
    if piece.change is some(number) { holds(before, piece.origin, bundles[number]) }
  }

  claim every number, bundle in bundles {
    identical(bundle, given[number]) or any piece in pieces { piece.change == number }
  }

  var slots = List<T?>()
  for done, item in take items.take() {
    invariant slots.size == done,
      every at in 0..done { slots[at] is some(kept) and identical(kept, before[at]) }

    slots.push(item)
  }

  var targets = List<Span>()
  for done, piece in pieces {
    invariant slots.size == before.size, targets.size == done, are_end_to_end(targets, items.size)
    invariant every k in done..pieces.size {
      every at in pieces[k].origin.start..pieces[k].origin.end {
        slots[at] is some(kept) and identical(kept, before[at])
      }
    }

    // Each piece that's done is at its target, and its change has its old items.
    invariant every k in 0..done { holds(items, targets[k], contents(pieces[k], before, given)) }
    invariant every k in 0..done {
      if pieces[k].change is some(number) { holds(before, pieces[k].origin, bundles[number]) }
    }

    invariant every number, bundle in bundles {
      identical(bundle, given[number]) or any k in 0..done { pieces[k].change == number }
    }

    var bundle = take_out(edit slots, piece.origin)
    if piece.change is some(number) {
      edit traded = bundles.get(number) else impossible("a change has no bundle")
      swap(edit bundle, edit traded)
    }

    start = items.size
    items.append(bundle)
    targets.push(Span(start, items.size))
  }

  targets
}

fn take_out<T: Owned>(edit slots: [T?], span: Span) -> List<T> {
  proved require span.fits(slots.size), every at in span.start..span.end { slots[at] is not none }
  claim result.size == span.end - span.start
  claim every i, item in result {
    (old slots)[span.start + i] is some(kept) and identical(kept, item)
  }

  claim every at, slot in slots { span.has(at) or identical(slot, (old slots)[at]) }

  var taken = List<T>()
  for at in span.start..span.end {
    edit slot = slots.get(at) else impossible("a piece is outside the items")
    taken.push(slot.take() else impossible("an item is in two pieces"))
  }

  taken
}
