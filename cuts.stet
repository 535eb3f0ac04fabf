// Finds where both sequences can be cut without breaking a link, cuts them there and rejoins them.

part of linked

// Returns every place to cut, in order. The first has the cut before everything and the last has
// the cut after everything, and between two neighbors lies a block that can't be divided.
//
// They come as gaps and not as single cuts, since n unlinked items on each side allow n² cuts.
pub fn Linked.cuts(self) -> List<Gap> {
  claim are_in_order(result)
  claim every cut: Cut {
    @breaks_nothing(cut) == any gap in result { gap.has(cut) }
  }

  proof links_are_rows(self)
  gaps.find(@left.rows, @size(:right))
}

// Whether `cuts` offers this cut.
pub fn Linked.can_cut(self, cut: Cut) -> Bool {
  claim result == @breaks_nothing(cut)

  @cut_refusal(cut) is none
}

// Keeps what's before the cut, and returns the rest, whose positions start again from 0.
pub fn Linked.split_off(edit self, cut: Cut) -> Linked<T> fails Problem {
  spec before = old self
  claim succeeds == before.breaks_nothing(cut)
  claim if fails problem { before.is_reason_not_to_cut(problem, cut) }
  claim if fails { identical(self, before) }
  claim if succeeds { @size(:left) == cut.left and @size(:right) == cut.right }
  claim if succeeds { before.is_joined_from(self, result) }

  if @cut_refusal(cut) is some(problem) { fail problem }
  proof rows.partners_exist(@right.rows, @left.rows)
  Linked {
    left: @left.split_off(cut.left, cut.right),
    right: @right.split_off(cut.right, cut.left),
  }
}

// Adds the items of `tail` to the end of each sequence, along with their links.
pub fn Linked.append(edit self, take tail: Linked<T>) {
  claim @is_joined_from(old self, old tail)

  proof rows.partners_exist(tail.left.rows, tail.right.rows)
  proof rows.partners_exist(tail.right.rows, tail.left.rows)
  left_size = @size(:left)
  right_size = @size(:right)
  Linked { left, right } = take tail
  @left.append(left, right_size)
  @right.append(right, left_size)
}

// Whether this has just the items and links of `head`, followed by those of `tail`.
pub spec fn Linked.is_joined_from(self, head: Linked<T>, tail: Linked<T>) -> Bool {
  identical(@items(:left), head.items(:left) + tail.items(:left))
    and identical(@items(:right), head.items(:right) + tail.items(:right))
    and every left: Int, right: Int {
      @joins(:left, left, right)
        == (head.joins(:left, left, right)
          or tail.joins(:left, left - head.size(:left), right - head.size(:right)))
    }
}

// The cut is within both sequences, and every link has both of its ends on the same side of it.
pub spec fn Linked.breaks_nothing(self, cut: Cut) -> Bool {
  0 <= cut.left <= @size(:left) and 0 <= cut.right <= @size(:right) and every link: Link {
    if @has_link(link) { (link.left < cut.left) == (link.right < cut.right) }
  }
}

// A cut that's outside the sequences is named as it was given. For any other, the problem names a
// link that exists and has an end on each side of the cut.
pub spec fn Linked.is_reason_not_to_cut(self, problem: Problem, cut: Cut) -> Bool {
  if 0 <= cut.left <= @size(:left) and 0 <= cut.right <= @size(:right) {
    problem is :breaks_link(link)
      and @has_link(link)
      and (link.left < cut.left) != (link.right < cut.right)
  } else {
    problem == :no_such_cut(cut)
  }
}

// A broken link has one end after the cut, so this only looks there. Taking many small pairs off
// the end then costs no more than their sizes.
fn Linked.cut_refusal(self, cut: Cut) -> Problem? {
  claim (result is none) == @breaks_nothing(cut)
  claim if result is some(problem) { @is_reason_not_to_cut(problem, cut) }

  if not (0 <= cut.left <= @size(:left) and 0 <= cut.right <= @size(:right)) {
    return :no_such_cut(cut)
  }

  if rows.link_back(@left.rows, cut.left, cut.right) is some((left, right)) {
    return :breaks_link(Link { left, right })
  }

  if rows.link_back(@right.rows, cut.right, cut.left) is some((right, left)) {
    return :breaks_link(Link { left, right })
  }

  none
}

fn Lane.split_off(edit self, at: Size, far_at: Size) -> Lane<T> {
  // The items are cut here, in generic code, so a program's release needs a plain `require` for
  // them (the guard rule in AGENTS.md). It would refuse one for the rows, since only the pair's
  // claims show that those are met.
  require at <= @items.size
  proved require at <= @rows.size
  proved require every row in @rows { row.is_within(largest_size) }

  items = @items.split_off(at)
  free_spare(edit @items, items.size)
  Lane { items, rows: rows.split_off(edit @rows, at, far_at) }
}

fn Lane.append(edit self, take tail: Lane<T>, far_size: Size) {
  proved require every row in tail.rows { row.is_within(largest_size) }

  @items.append(take tail.items)
  rows.append(edit @rows, take tail.rows, far_size)
}

proof fn links_are_rows<T: Owned>(pair: Linked<T>) {
  claim every left: Int, right: Int {
    pair.has_link(Link { left, right }) == joins(pair.left.rows, left, right)
  }
}
