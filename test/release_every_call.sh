#!/usr/bin/env bash
# A release checks the package's generic code again, for just the calls and types of item that its
# program uses. So this releases a program that makes every call, with types of its own.

set -euo pipefail
source test/importers/release.sh

program=test/importers/every_call.stet

expect_every_call $program

lines=(
  "new: [1, 2] [3, 4] 0-0 1-1"
  "size: 2"
  "has_item: true false"
  "has_link: true false"
  "link: true"
  "partners: [0, 1]"
  "unlink: true"
  "get: [1, 2] [3, 5] 0-0 1-1"
  "insert: [1, 6, 2] [3, 5] 0-0 2-1"
  "delete [6]: [1, 2] [3, 5] 0-0 1-1"
  "split: [1, 2] [7, 8, 5] 0-0 0-1 1-2"
  "merge: [1, 2] [9, 5] 0-0 1-1"
  "replace [2]: [1, 10, 11] [9, 5] 0-0 1-1 2-1"
  "cuts: [(0, 0), (1, 1), (3, 2)]"
  "can_cut: true false"
  "split_off: [1] [9] 0-0 and [10, 11] [5] 0-0 1-0"
  "append: [1, 10, 11] [9, 5] 0-0 1-1 2-1"
  "revise [9]: [10, 1, 11] [12, 5] 0-1 1-0 2-1"
  "locate: 0..1 2..3"
  "change 0 has its place inside its own range"
  "revision_problem: change 0 has a range that doesn't exist"
  "project: 0..1 2..3"
  "cover: 0..3"
  "grow: 0..3 0..2"
  "blocks_over_limit: 0..3 0..2"
  "the block at 0..3 and 0..2 is over the limit of 2, and can't be cut without breaking a link"
  "cut_into_pieces: [10, 1] [12] 1-0 and [11] [5] 0-0 leave 0"
)

# Each type of item gets the same answers.
sed 's|^import linked|import text/linked|' $program |
  expect_release "every call" "${lines[@]}" "${lines[@]}" "${lines[@]}"
