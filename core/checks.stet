// Run-time checks of facts that only the claims can prove.
//
// A program's release checks each generic function again, for its own type of item, and refuses a
// guard there that needs a type's claim or a `proved require`. It accepts one in a function that
// isn't generic, which `stet add` has proved. So generic code either leaves such a guard to a
// function that isn't generic, or tests the fact itself and calls `impossible`.
//
// `stet add` of a library that's built on this package checks it again too, for just the code that
// the library reaches. It then reports guards that need a claim as unproved, if:
// - a `proved require` there calls an ordinary function that's generic or returns a Size, even
//   through a spec function. So use constants and fields, or write `claim if` in its place.
// - a closure calls a function that has a `proved require`, and the library doesn't reach that
//   closure.
// Those rules were found by experiment, and the scripts that add libraries are what check them.

// Each caller has to prove that it never gets here.
pub fn impossible(what: Str) -> never {
  proved require false

  panic("{what}")
}
