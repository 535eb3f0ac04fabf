// Which new items stand for which old ones, on one side of a revision.

import ./layout { Segment, are_apart, are_end_to_end }
import ./places { Span, largest_size }

pub type Lineage {
  pub readonly heirs: List<Span>,    // For each old item, the new ones that stand for it.
  pub readonly origins: List<Span>,  // For each new item, the old ones that it stands for.
}
  claim agree(@heirs, @origins)

// Whether the two lists say the same.
spec fn agree(heirs: [Span], origins: [Span]) -> Bool {
  (every span in heirs { span.fits(origins.size) })
    and (every span in origins { span.fits(heirs.size) })
    and every was in 0..heirs.size {
      every now in 0..origins.size { heirs[was].has(now) == origins[now].has(was) }
    }
}

// The segments were made from `size` old items, and each is now at its target.
pub fn Lineage.new(segments: [Segment], targets: [Span], size: Size) -> Lineage {
  spec new_size = targets.last()?.end else 0
  proved require are_apart(segments, size),
    targets.size == segments.size,
    are_end_to_end(targets, new_size),
    new_size <= largest_size
  claim result.heirs.size == size, result.origins.size == new_size
  claim every k, segment in segments {
    every was in segment.origin.start..segment.origin.end { result.heirs[was] == targets[k] }
  }

  var heirs = List.filled(size, Span(0, 0)), origins = List<Span>()
  for at, segment in segments {
    invariant heirs.size == size, origins.size == if at == 0 { 0 } else { targets[at - 1].end }

    invariant every k in 0..at {
      every now in targets[k].start..targets[k].end { origins[now] == segments[k].origin }
    }

    heirs[segment.origin.start..segment.origin.end].fill(targets[at])
    origins.grow_to(targets[at].end, segment.origin)
  }

  Lineage { heirs, origins }
}
