// Builds a revised sequence from its segments.

import ./checks { impossible }
import ./places { Span, any_has, has_slice }
import ./trades { Trades }

// A stretch of a revised sequence, which stands for the old items in `origin`. It's what one change
// puts in their place, or else one item that's kept.
pub data Segment { origin: Span, change: Int? }

// The segments are from `size` old items, and no two have an item or a change in common.
pub spec fn are_apart(segments: [Segment], size: Int) -> Bool {
  every j, segment in segments {
    0 <= segment.origin.start <= segment.origin.end <= size and every i in 0..j {
      not segments[i].origin.meets(segment.origin)
        and (segment.change is none or segments[i].change != segment.change)
    }
  }
}

// The spans are in order, and between them they have each of `size` items once.
pub spec fn are_end_to_end(spans: [Span], size: Int) -> Bool {
  (every j, span in spans {
    0 <= span.start <= span.end <= size and every i in 0..j { spans[i].end <= span.start }
  }) and every at in 0..size { any_has(spans, at) }
}

// What a segment is made of, given the old items and the new ones of each change.
pub spec fn contents<T: Exact>(segment: Segment, items: [T], added: [List<T>]) -> [T] {
  if segment.change is some(number) {
    if 0 <= number < added.size { added[number] } else { [] }
  } else if 0 <= segment.origin.start <= segment.origin.end <= items.size {
    items[segment.origin.start..segment.origin.end]
  } else {
    []
  }
}

// Puts the segments together in order, and returns where each one now is. Items are only moved, and
// never copied.
pub fn assemble<T: Owned>(
  edit items: List<T>,
  segments: [Segment],
  edit trades: Trades<T>,
) -> List<Span> {
  spec before = old items
  spec added = old trades.lists
  proved require are_apart(segments, items.size)
  proved require every segment in segments {
    if segment.change is some(number) { 0 <= number < trades.lists.size }
  }

  claim result.size == segments.size, are_end_to_end(result, items.size)
  claim every k, segment in segments {
    has_slice(items, result[k], contents(segment, before, added))
  }

  claim every segment in segments {
    if segment.change is some(number) { has_slice(before, segment.origin, trades.lists[number]) }
  }

  claim trades.lists.size == added.size
  claim every number, list in trades.lists {
    identical(list, added[number]) or any segment in segments { segment.change == number }
  }

  var slots = List<T?>()
  for done, item in take items.take() {
    invariant slots.size == done,
      every at in 0..done { slots[at] is some(kept) and identical(kept, before[at]) }

    slots.push(item)
  }

  var targets = List<Span>()
  for done, segment in segments {
    invariant slots.size == before.size, targets.size == done, are_end_to_end(targets, items.size)
    invariant every k in done..segments.size {
      every at in segments[k].origin.start..segments[k].origin.end {
        slots[at] is some(kept) and identical(kept, before[at])
      }
    }

    // Each segment that's done is at its target, and its change has its old items.
    invariant every k in 0..done {
      has_slice(items, targets[k], contents(segments[k], before, added))
    }

    invariant every k in 0..done {
      if segments[k].change is some(number) {
        has_slice(before, segments[k].origin, trades.lists[number])
      }
    }

    invariant every number, list in trades.lists {
      identical(list, added[number]) or any k in 0..done { segments[k].change == number }
    }

    start = items.size
    old_items = take_out(edit slots, segment.origin)
    items.append(
      if segment.change is some(number) { trades.trade(number, old_items) } else { old_items }
    )
    targets.push(Span(start, items.size))
  }

  targets
}

fn take_out<T: Owned>(edit slots: [T?], span: Span) -> List<T> {
  proved require span.fits(slots.size), every at in span.start..span.end { slots[at] is not none }
  claim result.size == span.end - span.start
  claim every i, item in result {
    (old slots)[span.start + i] is some(kept) and identical(kept, item)
  }

  claim every at, slot in slots { span.has(at) or identical(slot, (old slots)[at]) }

  var taken = List<T>()
  for at in span.start..span.end {
    edit slot = slots.get(at) else impossible("a segment is outside the items")
    taken.push(slot.take() else impossible("an item is in two segments"))
  }

  taken
}
