# Sourced by the scripts that try the package as a user would, from a new program that adds it.

work=$(mktemp -d)
trap 'rm -rf "$work"' EXIT

# Only shows what a command prints if it fails.
quietly() { "$@" > "$work/log" 2>&1 || { cat "$work/log"; return 1; }; }

# Adding the package is slow, so each program starts as a copy of this one.
package=$PWD
start=$work/direct
(cd "$work" && quietly stet new direct tool empty)
(cd "$start" && quietly stet add "$package" text/linked)

# expect_release TITLE LINE... < SOURCE
# The program has to print just those lines, both when it's only built and when it's released.
expect_release() (
  echo "$1"
  shift
  cd "$(mktemp -d "$work/program.XXXXXX")"
  cp -R "$start/." .
  cat > src/main.stet
  printf '%s\n' "$@" > "$work/expected"

  quietly stet build
  tmp/main | diff "$work/expected" -
  quietly stet release
  out/main | diff "$work/expected" -
)

# expect_every_call FILE
# The file has to make each of the package's calls, so that a new one can't be left untried.
expect_every_call() {
  for call in $(sed -nE 's/^pub (inline )?fn ([A-Za-z]+\.)?([a-z_0-9]+).*/\3/p' \
      linked.stet $(grep -l '^part of linked' *.stet)); do
    grep -qF ".$call(" "$1" || { echo "$1 has to call $call"; return 1; }
  done
}
