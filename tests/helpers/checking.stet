// Checks that a script can make too, since `expect` is only for tests.

pub fn insist(is_true: Bool, complaint: Str) {
  if not is_true { panic("{complaint}") }
}

// For a check against the clock, since a busy machine can slow any one call.
pub fn passes_in_three_tries<E>(passes: fn() -> Bool fails E) -> Bool {
  passes() or passes() or passes()
}
