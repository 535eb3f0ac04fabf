import linked { Cut, Link, Problem, Span }

fn message(problem: Problem) -> Text { "{problem}" }

test message {
  :no_such_item(:left, 7)            => "the left sequence has no item at position 7"
  :no_such_range(:right, Span(3, 2)) => "the right sequence has no range 3..2"
  :no_pieces                         => "an item can't be split into no pieces"
  :nothing_to_merge                  => "an empty range can't be merged"
  :no_such_cut(Cut(1, 9))            => "the cut at 1 and 9 is outside the sequences"
  :breaks_link(Link(2, 4))           => "the cut would break the link from 2 to 4"
}
