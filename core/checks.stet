// Run-time checks of facts that only the claims can prove.
//
// A program's release checks each generic function again, for its own type of item, and refuses a
// guard there that needs a type's claim or a `proved require`. It accepts one in a function that
// isn't generic, which `stet add` has proved. So generic code either leaves such a guard to a
// function that isn't generic, or tests the fact itself and calls `impossible`.

// Each caller has to prove that it never gets here.
pub fn impossible(what: Str) -> never {
  proved require false

  panic("{what}")
}
