// Checks that a script can make too, since `expect` is only for tests.

pub fn insist(is_true: Bool, complaint: Str) {
  if not is_true { panic("{complaint}") }
}
