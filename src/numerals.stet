// Numbers as they were typed, which may be too long for any numeric type.

pub fn is_digits(text: Str) -> Bool {
  not text.is_empty() and text.bytes.all(byte => byte.is_digit())
}
