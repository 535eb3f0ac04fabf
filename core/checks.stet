// Lets generic code test, at run time, a fact that only the claims can prove. The guard rule in
// AGENTS.md says why it has to.

// Each caller has to prove that it never gets here.
pub fn impossible(what: Str) -> never {
  proved require false

  panic("{what}")
}
