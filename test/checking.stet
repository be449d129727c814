// Ends a script that gets a wrong answer.

pub fn check<T: Equal + Shown>(what: Str, found: T, wanted: T) {
  if found != wanted { panic("{what}: found {found}, and wanted {wanted}") }
}
