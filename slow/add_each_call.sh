#!/usr/bin/env bash
# What `stet add` checks depends on which calls a library makes, and a small library can fail where
# a larger one passes. So this adds a library for each call by itself.
# With nothing cached it takes over a minute, so run it by hand, from the project's top.

set -euo pipefail
source test/importers/library.sh
expect_every_call "$0"

calls=(
  '_ = Linked<Int>.new([1], [2], [Link(at, at)])'
  '_ = pair.items(:left)'
  '_ = pair.size(:left)'
  '_ = pair.has_item(:left, at)'
  '_ = pair.get(:left, at)'
  '_ = pair.links()'
  '_ = pair.has_link(Link(at, at))'
  '_ = pair.partners(:left, at)'
  'pair.link(Link(at, at))'
  'pair.unlink(Link(at, at))'
  'pair.insert(:left, at, [1])'
  'pair.delete(:left, span)'
  'pair.split(:left, at, [1, 2])'
  'pair.merge(:left, span, 1)'
  'pair.replace(:left, span, [1])'
  'pair.revise(copy changes)'
  '_ = pair.revision_problem(changes)'
  '_ = record.locate(:left, span)'
  '_ = pair.project(:left, span)'
  '_ = pair.cover(:left, span)'
  '_ = pair.grow(Selection.on(:left, span))'
  '_ = pair.cuts()'
  '_ = pair.can_cut(Cut(at, at))'
  '_ = pair.split_off(Cut(at, at))'
  'pair.append(copy pair)'
  '_ = pair.cut_into_pieces(at)'
  '_ = pair.blocks_over_limit(at)'
)

for call in "${calls[@]}"; do
  echo "$call"
  expect_add fresh <<END
pub module

import text/linked { Change, Cut, Link, Linked, Problem, Record, Selection, Span }

pub fn run(edit pair: Linked<Int>, at: Int, span: Span, changes: [Change<Int>], record: Record)
    fails Problem {
  $call
}
END
done
