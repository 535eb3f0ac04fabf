// Two editable sequences with many-to-many links between their items, such as a sentence and its
// translation. The links may cross.

pub module

part edits, projection, growth
part changes, revisions, marks, plans, record, revision_rules, proofs/revisions
part cuts, pieces, piece_rules, proofs/pieces

must not panic

import ./core/checks { impossible }
import ./core/closure
import ./core/fitting { is_within_limit }
import ./core/gaps
import ./core/layout { Segment, are_apart, are_end_to_end, contents }
import ./core/lineage { Lineage }
import ./core/owners { Owners }
import ./core/partners { Partners, is_ascending }
import ./core/places {
  are_ascending, are_in_order, are_separate, are_successive, has_slice, largest_size,
}
import ./core/room { free_spare }
import ./core/rows { are_mirrored, joins }
import ./core/trades { Trades }
import ./core/trail { Trail }

pub type Side = places.Side
pub type Link = places.Link
pub type Span = places.Span
pub type Selection = places.Selection
pub type Cut = places.Cut
pub type Gap = places.Gap

// Why a call was refused. A call that's refused changes nothing.
pub type Problem =
  | no_such_item(Side, Int)
  | no_such_range(Side, Span)
  | no_pieces
  | nothing_to_merge
  | no_such_cut(Cut)
  | breaks_link(Link)
  | bad_change(Int, Fault)          // A change is named by its position in the revision's list.
  | changes_clash(Int, Int, Clash)  // The earlier of the two comes first.
  | limit_below_one(Int)
  | block_over_limit(Selection, Int)  // No cut divides the block, and a side of it is too long.

Problem is Shown {
  fn text(self) -> Text {
    match self {
      :no_such_item(side, at) => "the {side} sequence has no item at position {at}"
      :no_such_range(side, span) => "the {side} sequence has no range {span.start}..{span.end}"
      :no_pieces => "an item can't be split into no pieces"
      :nothing_to_merge => "an empty range can't be merged"
      :no_such_cut(cut) => "the cut at {cut.left} and {cut.right} is outside the sequences"
      :breaks_link(link) => "the cut would break the link from {link.left} to {link.right}"
      :bad_change(number, fault) => "change {number} {fault.wording}"
      :changes_clash(first, second, clash) => "changes {first} and {second} clash: {clash.wording}"
      :limit_below_one(limit) => "the limit of {limit} is below 1"
      :block_over_limit(Selection { left, right }, limit) =>
        "the block at {left.start}..{left.end} and {right.start}..{right.end} is over the limit of "
          + "{limit}, and can't be cut without breaking a link"
    }
  }
}

// One of the two sequences, with a row of partners for each item.
type Lane<T: Owned> { items: List<T>, rows: List<Partners> }

pub type Linked<T: Owned> { left: Lane<T>, right: Lane<T> }
  claim @left.rows.size == @left.items.size, @right.rows.size == @right.items.size
  claim are_mirrored(@left.rows, @right.rows)

Lane is Equal
Linked is Equal

// Two pairs are equal just when they have the same items and links, however each was made.
pub proof fn equality_is_by_content<T: Owned + Equal>(a: Linked<T>, b: Linked<T>) {
  spec are_alike =
    a.items(:left) == b.items(:left) and a.items(:right) == b.items(:right) and a.has_same_links(b)
  claim (a == b) == are_alike

  if are_alike {
    links_are_rows(a)
    rows.same_joins_same_rows(a.left.rows, b.left.rows)
    rows.same_joins_same_rows(a.right.rows, b.right.rows)
  }
}

fn Lane.new(take items: List<T>) -> Lane<T> { Lane { rows: rows.unlinked(items.size), items } }

// The links may come in any order, and one that's repeated counts once.
pub fn Linked.new(take left: List<T>, take right: List<T>, links: [Link]) -> Linked<T>
    fails Problem {
  claim succeeds == every link in links {
    0 <= link.left < old left.size and 0 <= link.right < old right.size
  }

  claim if fails problem {
    any link in links {
      names_missing_end(problem, link, old left.size, old right.size)
    }
  }

  claim if succeeds {
    identical(result.items(:left), old left) and identical(result.items(:right), old right)
  }

  claim if succeeds {
    every link: Link { result.has_link(link) == links.has(link) }
  }

  var pair = Linked { left: Lane(left), right: Lane(right) }

  // In this order each link goes at the end of both its rows, however many links an item has.
  ordered = links.sorted_by(link => (link.left, link.right))
  for done, link in ordered {
    invariant every other: Link { pair.has_link(other) == ordered[..done].has(other) }

    pair.link(link)
  }

  pair
}

pub fn Linked.items(self, side: Side) -> [T] { @lane(side).items }

// Returns the item itself and not a copy, so it can be changed in place, which keeps its links.
pub fn Linked.get(self, side: Side, at: Int) -> edit T? {
  match side {
    :left => @left.items.get(at)
    :right => @right.items.get(at)
  }
}

pub fn Linked.size(self, side: Side) -> Size {
  claim result == @items(side).size

  @lane(side).items.size
}

pub fn Linked.has_link(self, link: Link) -> Bool {
  claim result == @joins(:left, link.left, link.right)
  claim result == @joins(:right, link.right, link.left)
  claim if result {
    @has_item(:left, link.left) and @has_item(:right, link.right)
  }

  @left.rows.get(link.left) is some(row) and row.has(link.right)
}

// Whether the item at `near` on `side` is linked to the one at `far` on the other side. This is
// `has_link`, in a form that lets one claim cover both sides.
pub spec fn Linked.joins(self, side: Side, near: Int, far: Int) -> Bool {
  joins(@lane(side).rows, near, far)
}

// Returns every link once, in order of its left end and then its right.
pub fn Linked.links(self) -> List<Link> {
  claim every link: Link { result.has(link) == @has_link(link) }
  claim are_ascending(result)

  var links = List<Link>()
  for left, row in @left.rows {
    for done, right in row.positions {
      invariant every link: Link {
        links.has(link)
          == if link.left == left {
            row.positions[..done].has(link.right)
          } else {
            link.left < left and @has_link(link)
          }
      }

      links.push(Link { left, right })
    }
  }

  links
}

// Returns the positions on the other side that an item is linked to, in ascending order.
pub fn Linked.partners(self, side: Side, at: Int) -> [Int] fails Problem {
  claim succeeds == @has_item(side, at)
  claim if fails problem { problem == :no_such_item(side, at) }
  claim if succeeds { is_ascending(result) }
  claim if succeeds {
    every far: Int { result.has(far) == @joins(side, at, far) }
  }

  @check_item(side, at)
  @lane(side).rows[at].positions
}

// Adds a link, and returns false if it was already there.
pub fn Linked.link(edit self, link: Link) -> ignorable Bool fails Problem {
  claim succeeds
    == ((old self).has_item(:left, link.left) and (old self).has_item(:right, link.right))
  claim if fails problem {
    names_missing_end(problem, link, @size(:left), @size(:right))
  }

  claim if fails { identical(self, old self) }
  claim @has_same_items(old self)
  claim if succeeds { result == not (old self).has_link(link) }
  claim if succeeds {
    every other: Link {
      @has_link(other) == (other == link or (old self).has_link(other))
    }
  }

  @check_item(:left, link.left)
  @check_item(:right, link.right)
  _ = @right.rows[link.right].add(link.left)
  @left.rows[link.left].add(link.right)
}

// Removes a link, and returns false if its two items weren't linked.
pub fn Linked.unlink(edit self, link: Link) -> ignorable Bool fails Problem {
  claim succeeds
    == ((old self).has_item(:left, link.left) and (old self).has_item(:right, link.right))
  claim if fails problem {
    names_missing_end(problem, link, @size(:left), @size(:right))
  }

  claim if fails { identical(self, old self) }
  claim @has_same_items(old self)
  claim if succeeds { result == (old self).has_link(link) }
  claim if succeeds {
    every other: Link {
      @has_link(other) == (other != link and (old self).has_link(other))
    }
  }

  @check_item(:left, link.left)
  @check_item(:right, link.right)
  _ = @right.rows[link.right].remove(link.left)
  @left.rows[link.left].remove(link.right)
}

// Whether the problem names an end of `link` that sequences of these sizes don't have.
pub spec fn names_missing_end(
  problem: Problem,
  link: Link,
  left_size: Int,
  right_size: Int,
) -> Bool {
  (problem == :no_such_item(:left, link.left) and not (0 <= link.left < left_size))
    or (problem == :no_such_item(:right, link.right) and not (0 <= link.right < right_size))
}

pub spec fn Linked.has_same_items(self, other: Linked<T>) -> Bool {
  identical(@items(:left), other.items(:left)) and identical(@items(:right), other.items(:right))
}

pub spec fn Linked.has_same_links(self, other: Linked<T>) -> Bool {
  every link: Link { @has_link(link) == other.has_link(link) }
}

pub fn Linked.has_item(self, side: Side, at: Int) -> Bool {
  claim result == (@items(side).get(at) is not none)

  0 <= at < @size(side)
}

fn Linked.check_item(self, side: Side, at: Int) fails Problem {
  if not (0 <= at < @row_count(side)) { fail :no_such_item(side, at) }
}

fn Linked.check_range(self, side: Side, span: Span) fails Problem {
  if not span.fits(@row_count(side)) { fail :no_such_range(side, span) }
}

// The side's size, for code that goes on to index its rows. The pair's claim says that the two
// sizes are equal, but a program's release won't use that here (the guard rule in AGENTS.md).
fn Linked.row_count(self, side: Side) -> Size {
  claim result == @lane(side).rows.size, result == @lane(side).items.size

  lane = @lane(side)
  if lane.rows.size != lane.items.size { impossible("an item has no row") }
  lane.rows.size
}

fn Linked.lane(self, side: Side) -> read Lane<T> {
  match side {
    :left => @left
    :right => @right
  }
}
