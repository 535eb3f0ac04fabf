#!/usr/bin/env bash
# Adds a library that only makes a pair and counts its links, and releases a program that uses it.

set -euo pipefail
source test/importers/library.sh

expect_add fresh <<'END'
pub module

import text/linked { Link, Linked, Problem }

pub fn count() -> Int fails Problem {
  Linked<Int>.new([1], [2], [Link(0, 0)]).links().size
}
END

expect_release "a library that counts links" "1" <<'END'
import text/lib1

fn main() { Console.print("{lib1.count()}") }
END
