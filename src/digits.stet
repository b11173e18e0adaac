// Finds the runs of digits in names.

const decimal = ascii_set("0123456789")

pub fn trim_start(name: Str) -> Str { name.trim_start_chars(decimal) }

// Returns the end of the whole run of digits that begins at `start`, if there's one.
pub fn number_at(name: Str, start: Size) -> Size? {
  if start > 0 and name[start - 1].is_digit() { return none }
  end = name.skip(start, decimal)
  if end > start { end } else { none }
}
