// Builds a revised sequence from its segments.

import ./checks { impossible }
import ./places { Span, any_has, has_slice }

// A part of a revised sequence, which stands for the old items in `origin`. It's what one change
// puts in their place, or else one item that's kept.
pub data Segment { origin: Span, change: Int? }

// The segments are from `size` old items, and no two have an item or a change in common.
pub spec fn are_apart(segments: [Segment], size: Int) -> Bool {
  every j, segment in segments {
    0 <= segment.origin.start <= segment.origin.end <= size and every i in 0..j {
      not segments[i].origin.meets(segment.origin)
        and (segment.change is none or segments[i].change != segment.change)
    }
  }
}

// The spans are in order, and between them they have each of `size` items once.
pub spec fn are_end_to_end(spans: [Span], size: Int) -> Bool {
  (every j, span in spans {
    0 <= span.start <= span.end <= size and every i in 0..j { spans[i].end <= span.start }
  }) and every at in 0..size { any_has(spans, at) }
}

// What a segment is made of, given the old items and the new ones of each change.
pub spec fn contents<T: Exact>(segment: Segment, items: [T], bundles: [List<T>]) -> [T] {
  if segment.change is some(number) {
    if 0 <= number < bundles.size { bundles[number] } else { [] }
  } else if 0 <= segment.origin.start <= segment.origin.end <= items.size {
    items[segment.origin.start..segment.origin.end]
  } else {
    []
  }
}

// Puts the segments together in order, and returns where each one now is. A segment that has a
// change trades its old items for that change's bundle, so no item is ever copied.
pub fn assemble<T: Owned>(
  edit items: List<T>,
  segments: [Segment],
  edit bundles: [List<T>],
) -> List<Span> {
  spec before = old items
  spec given = old bundles
  proved require are_apart(segments, items.size)
  proved require every segment in segments {
    if segment.change is some(number) { 0 <= number < bundles.size }
  }

  claim result.size == segments.size, are_end_to_end(result, items.size)
  claim every k, segment in segments {
    has_slice(items, result[k], contents(segment, before, given))
  }

  claim every segment in segments {
    if segment.change is some(number) { has_slice(before, segment.origin, bundles[number]) }
  }

  claim every number, bundle in bundles {
    identical(bundle, given[number]) or any segment in segments { segment.change == number }
  }

  var slots = List<T?>()
  for done, item in take items.take() {
    invariant slots.size == done,
      every at in 0..done { slots[at] is some(kept) and identical(kept, before[at]) }

    slots.push(item)
  }

  var targets = List<Span>()
  for done, segment in segments {
    invariant slots.size == before.size, targets.size == done, are_end_to_end(targets, items.size)
    invariant every k in done..segments.size {
      every at in segments[k].origin.start..segments[k].origin.end {
        slots[at] is some(kept) and identical(kept, before[at])
      }
    }

    // Each segment that's done is at its target, and its change has its old items.
    invariant every k in 0..done {
      has_slice(items, targets[k], contents(segments[k], before, given))
    }

    invariant every k in 0..done {
      if segments[k].change is some(number) {
        has_slice(before, segments[k].origin, bundles[number])
      }
    }

    invariant every number, bundle in bundles {
      identical(bundle, given[number]) or any k in 0..done { segments[k].change == number }
    }

    var bundle = take_out(edit slots, segment.origin)
    if segment.change is some(number) {
      edit traded = bundles.get(number) else impossible("a change has no bundle")
      swap(edit bundle, edit traded)
    }

    start = items.size
    items.append(bundle)
    targets.push(Span(start, items.size))
  }

  targets
}

fn take_out<T: Owned>(edit slots: [T?], span: Span) -> List<T> {
  proved require span.fits(slots.size), every at in span.start..span.end { slots[at] is not none }
  claim result.size == span.end - span.start
  claim every i, item in result {
    (old slots)[span.start + i] is some(kept) and identical(kept, item)
  }

  claim every at, slot in slots { span.has(at) or identical(slot, (old slots)[at]) }

  var taken = List<T>()
  for at in span.start..span.end {
    edit slot = slots.get(at) else impossible("a segment is outside the items")
    taken.push(slot.take() else impossible("an item is in two segments"))
  }

  taken
}
