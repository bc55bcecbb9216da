// Ends the script, and says what was expected, unless that holds.
pub fn check(holds: Bool, what: Str) {
  if not holds { panic("expected that {what}") }
}
