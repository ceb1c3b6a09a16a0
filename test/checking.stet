// What the scripts use in place of `expect`. This file has no main, so it isn't run as one.

pub fn check(holds: Bool, what: Str) {
  if not holds { panic("it's not true that {what}") }
}
