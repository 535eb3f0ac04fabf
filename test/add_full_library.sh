#!/usr/bin/env bash
# Adds a library that makes every call, with types of its own, to a new program and to one that has
# already added the package.

set -euo pipefail
source test/importers/library.sh

for program in fresh direct; do
  echo "$program"
  expect_add $program < <(
    printf 'pub module\n\n'
    sed -e 's|^import linked|import text/linked|' -e '/^fn main/,$d' test/importers/every_call.stet
  )
done
