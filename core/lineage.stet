// Which new items stand for which old ones, on one side of a revision.

import ./layout { Piece }
import ./places { Span }

pub type Lineage {
  pub readonly heirs: List<Span>,    // For each old item, the new ones that stand for it.
  pub readonly origins: List<Span>,  // For each new item, the old ones that it stands for.
}

// The pieces were made from `size` old items, and each is now at its target.
pub fn Lineage.new(pieces: [Piece], targets: [Span], size: Size) -> Lineage {
  var heirs = List.filled(size, Span(0, 0)), origins = List<Span>()
  for at, piece in pieces {
    heirs[piece.origin.start..piece.origin.end].fill(targets[at])
    origins.grow_to(targets[at].end, piece.origin)
  }

  Lineage { heirs, origins }
}
