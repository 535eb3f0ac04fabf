// Edits to the items of either sequence. Each of them is a case of `replace`.

part of linked

// Puts `items` in place of those in `span`, and returns the old ones. Every new item gets all the
// links of the old ones.
pub fn Linked.replace(edit self, side: Side, span: Span, take items: List<T>) -> ignorable List<T>
    fails Problem {
  spec before = old self
  spec count = old items.size
  claim succeeds == span.fits(before.size(side))
  claim if fails problem { problem == :no_such_range(side, span) }
  claim if fails { identical(self, before) }
  claim if succeeds { identical(result, before.items(side)[span.start..span.end]) }
  claim if succeeds { @has_items_replaced(before, side, span, old items) }
  claim if succeeds {
    every near: Int, far: Int {
      @joins(side, near, far)
        == if near < span.start {
          before.joins(side, near, far)
        } else if near < span.start + count {
          any replaced in span.start..span.end { before.joins(side, replaced, far) }
        } else {
          before.joins(side, near - count + (span.end - span.start), far)
        }
    }
  }

  @check_range(side, span)
  match side {
    :left => @left.replace(edit @right.rows, span, items)
    :right => @right.replace(edit @left.rows, span, items)
  }
}

// Inserts items before position `at`, which may be the sequence's size. They have no links.
pub fn Linked.insert(edit self, side: Side, at: Int, take items: List<T>) fails Problem {
  spec before = old self
  spec count = old items.size
  claim succeeds == (0 <= at <= before.size(side))
  claim if fails problem { problem == :no_such_range(side, Span(at, at)) }
  claim if fails { identical(self, before) }
  claim if succeeds { @has_items_replaced(before, side, Span(at, at), old items) }
  claim if succeeds {
    every near: Int, far: Int {
      @joins(side, near, far)
        == if near < at {
          before.joins(side, near, far)
        } else {
          near >= at + count and before.joins(side, near - count, far)
        }
    }
  }

  _ = @replace(side, Span(at, at), items)
}

// Removes items along with their links, and returns them.
pub fn Linked.delete(edit self, side: Side, span: Span) -> ignorable List<T> fails Problem {
  spec before = old self
  claim succeeds == span.fits(before.size(side))
  claim if fails problem { problem == :no_such_range(side, span) }
  claim if fails { identical(self, before) }
  claim if succeeds { identical(result, before.items(side)[span.start..span.end]) }
  claim if succeeds { @has_items_replaced(before, side, span, []) }
  claim if succeeds {
    every near: Int, far: Int {
      @joins(side, near, far)
        == if near < span.start {
          before.joins(side, near, far)
        } else {
          before.joins(side, near + (span.end - span.start), far)
        }
    }
  }

  @replace(side, span, [])
}

// Replaces one item with its parts, each of which gets all of its links. The name `pieces` is
// public, here and in `:no_pieces`, and has nothing to do with `cut_into_pieces`.
pub fn Linked.split(edit self, side: Side, at: Int, take pieces: List<T>) fails Problem {
  spec before = old self
  spec count = old pieces.size
  claim succeeds == (before.has_item(side, at) and count > 0)
  claim if fails problem {
    problem == if before.has_item(side, at) { :no_pieces } else { :no_such_item(side, at) }
  }

  claim if fails { identical(self, before) }
  claim if succeeds {
    @has_items_replaced(before, side, Span(at, at + 1), old pieces)
  }

  claim if succeeds {
    every near: Int, far: Int {
      @joins(side, near, far)
        == if near < at {
          before.joins(side, near, far)
        } else if near < at + count {
          before.joins(side, at, far)
        } else {
          before.joins(side, near - count + 1, far)
        }
    }
  }

  @check_item(side, at)
  if pieces.is_empty() { fail :no_pieces }  // That would silently delete the item's links.
  _ = @replace(side, Span(at, at + 1), pieces)
}

// Replaces the items in `span` with one, which gets all of their links.
pub fn Linked.merge(edit self, side: Side, span: Span, take merged: T) fails Problem {
  spec before = old self
  claim succeeds == (span.fits(before.size(side)) and not span.is_empty())
  claim if fails problem {
    problem
      == if span.fits(before.size(side)) { :nothing_to_merge } else { :no_such_range(side, span) }
  }

  claim if fails { identical(self, before) }
  claim if succeeds { @has_items_replaced(before, side, span, [old merged]) }
  claim if succeeds {
    every near: Int, far: Int {
      @joins(side, near, far)
        == if near < span.start {
          before.joins(side, near, far)
        } else if near == span.start {
          any replaced in span.start..span.end { before.joins(side, replaced, far) }
        } else {
          before.joins(side, near - 1 + (span.end - span.start), far)
        }
    }
  }

  @check_range(side, span)
  if span.is_empty() { fail :nothing_to_merge }
  _ = @replace(side, span, [merged])
}

// Whether the items are those of `before`, with `items` in place of one span.
pub spec fn Linked.has_items_replaced(
  self,
  before: Linked<T>,
  side: Side,
  span: Span,
  items: [T],
) -> Bool {
  original = before.items(side)
  span.fits(original.size)
    and identical(@items(side), original[..span.start] + items + original[span.end..])
    and identical(@items(side.other()), before.items(side.other()))
}

fn Lane.replace(
  edit self,
  edit far_rows: List<Partners>,
  span: Span,
  take items: List<T>,
) -> List<T> {
  // The items are replaced here, in generic code, so a program's release needs a plain `require`
  // for them (the guard rule in AGENTS.md). The rows are left to code that isn't generic.
  require span.fits(@items.size)
  proved require span.fits(@rows.size), are_mirrored(@rows, far_rows)

  rows.splice(edit @rows, edit far_rows, span, items.size)
  following = @items.split_off(span.end)
  replaced = @items.split_off(span.start)
  removed = replaced.size - items.size
  @items.append(items)
  @items.append(following)
  free_spare(edit @items, removed)
  replaced
}
