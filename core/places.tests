expect Side.left.other() == :right and Side.right.other() == :left
expect [0, 1, 2, 3].filter(at => Span(1, 3).has(at)) == [1, 2]
expect Span(1, 3).contains(Span(7, 7)) and not Span(1, 3).contains(Span(2, 4))
expect Span(1, 3).widened(Span(5, 6)) == Span(1, 6) and Span(0, 0).widened(Span(5, 6)) == Span(5, 6)

expect fewest([Span(7, 8), Span(1, 4), Span(5, 5), Span(2, 3), Span(6, 7), Span(1, 4)])
  == [Span(1, 4), Span(6, 8)]
