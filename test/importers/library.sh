# Sourced by the scripts that try the package through a user's library that's built on it.

source test/importers/release.sh

(cd "$work" && quietly stet new fresh tool empty && quietly stet new lib1 package empty)
(cd "$work/lib1" && quietly stet add "$package" text/linked)

# expect_add PROGRAM < SOURCE
# Adding the library has to pass, with no error. PROGRAM is `fresh`, or `direct` for one that has
# already added the package. `expect_release` then starts from the program that this leaves.
expect_add() {
  cat > "$work/lib1/lib1.stet"
  start=$(mktemp -d "$work/program.XXXXXX")
  cp -R "$work/$1/." "$start"
  (cd "$start" && quietly stet add "$work/lib1" text/lib1)
  if grep -E 'error|NOT ' "$work/log"; then return 1; fi
}
