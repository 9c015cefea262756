// Numbers as they were typed, which may be too long for any numeric type.

pub fn is_digits(text: Str) -> Bool {
  not text.is_empty() and text.bytes.all(byte => byte.is_digit())
}

pub fn is_above(typed: Str, limit: Int) -> Bool {
  number = typed.parse_float() catch e { return e == :too_large and not typed.starts_with("-") }
  number > F64(limit)
}

test is_above {
  "1000", 1000     => false
  "1000.01", 1000  => true
  "3.87E+17", 1000 => true
  "1e400", 1000    => true
  "-1e400", 1000   => false
  "many", 1000     => false
}
