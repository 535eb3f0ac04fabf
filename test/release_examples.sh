#!/usr/bin/env bash
# Releases README.md's examples, programs that each make one call, and one with a proof of its own.

set -euo pipefail
source test/importers/release.sh

# readme_block LANGUAGE NUMBER
readme_block() {
  awk -v fence='```'"$1" -v wanted="$2" \
    '/^```/ { inside = $0 == fence && ++seen == wanted; next } inside' README.md
}

# The later examples are fragments, which use the first one's words and links.
readme_fragment() {
  readme_block stet 1 | sed '/var pair/,$d'
  readme_block stet "$1" | sed 's/^./  &/'
  echo "}"
}

# expect_example NUMBER TITLE < SOURCE
# The program has to print just what README.md shows after that example.
expect_example() {
  mapfile -t shown < <(readme_block text "$1")
  expect_release "$2" "${shown[@]}"
}

# A program that runs these lines on a small pair.
steps() {
  cat <<END
import text/linked { Cut, Link, Linked, Selection, Span }

fn show(pair: Linked<Int>) {
  links = pair.links().map(link => "{link.left}-{link.right}").join(" ")
  Console.print("{pair.items(:left)} {pair.items(:right)} {links}")
}

fn show_range(span: Span) { Console.print("{span.start}..{span.end}") }

fn main() {
  var pair = Linked<Int>.new([1, 2], [3, 4], [Link(0, 0), Link(1, 1)])
$(printf '  %s\n' "$@")
}
END
}

readme_block stet 1 | expect_example 1 "the first example"
readme_fragment 2 | expect_example 2 "the example of a revision"
readme_fragment 3 | expect_example 3 "the example of checking first"
readme_fragment 4 | expect_example 4 "the example of pieces"

steps 'pair.insert(:left, 1, [9])' 'show(pair)' |
  expect_release "insert" "[1, 9, 2] [3, 4] 0-0 2-1"

steps 'pair.delete(:left, Span(0, 1))' 'show(pair)' |
  expect_release "delete" "[2] [3, 4] 0-1"

steps 'for run in pair.project(:left, Span(0, 1)) { show_range(run) }' |
  expect_release "project" "0..1"

steps 'grown = pair.grow(Selection.on(:left, Span(0, 1)))' \
  'show_range(grown.left)' 'show_range(grown.right)' |
  expect_release "grow" "0..1" "0..1"

steps 'show(pair.split_off(Cut(1, 1)))' |
  expect_release "split at a cut" "[2] [4] 0-0"

steps 'pair.revise([:move(:left, Span(0, 1), 2)])' 'show(pair)' |
  expect_release "move" "[2, 1] [3, 4] 0-1 1-0"

steps '_ = pair.delete(:left, Span(1, 3)) catch problem { Console.print("{problem}") }' 'show(pair)' |
  expect_release "a refused call" "the left sequence has no range 1..3" "[1, 2] [3, 4] 0-0 1-1"

mapfile -t checks < <(sed -nE \
  '/^## Checking first/,/^## Pieces/s/^\| `.*` \| `(.*)` \|$/Console.print("{\1}")/p' README.md)
steps '(left, right, links, pieces) = ([1], [2], [Link(0, 1)], [5, 6])' \
  '(side, at, span) = (linked.Side.left, 2, Span(1, 1))' "${checks[@]}" |
  expect_release "the table of checks" false true false false true

expect_release "a program's own proof that it never panics" "0..1" <<'END'
must only panic explicitly

import text/linked { Cut, Link, Linked, Selection, Span }

pub fn rework(edit pair: Linked<Text>, span: Span, cut: Cut) -> Selection {
  claim never panics

  pair.replace(:left, span, ["new"])
  _ = pair.revision_problem([:move(:left, span, 0)])
  pair.revise([:move(:left, span, 0)])
  tail = pair.split_off(cut)
  pair.append(tail)
  _ = pair.blocks_over_limit(9)
  for piece in take pair.cut_into_pieces(9) { pair.append(piece) }
  pair.grow(Selection.on(:left, span))
}

fn main() {
  var pair = Linked<Text>.new(["old"], ["alt"], [Link(0, 0)])
  grown = rework(edit pair, Span(0, 1), Cut(0, 0))
  Console.print("{grown.right.start}..{grown.right.end}")
}
END
