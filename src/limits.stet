// The largest count and rent that can be typed. Count and Rate themselves have no limit, since
// debts and circles add counts up, and an older book may have larger numbers.
import ./loans { Count }
import ./register { Rate }

const max_count = 1_000_000
const max_rent = 1000

// The clerk gets `too_large`'s message in place of these. Without one, cli would add the rule to
// --help.
pub type RowCount = Count where it <= max_count, "is too large"
pub type NewRate = Rate where it <= max_rent, "is too large"

// The message for a column or an option that couldn't be read, if it's because of its limit. This
// goes by the text, since csv and cli take a number that's too long for its type to be no number.
pub fn too_large(field: Str, typed: Str) -> Text? {
  (limit, written) = match field {
    "count" => (max_count, max_count.with_commas())
    "--rent" => (max_rent, "{max_rent}.00")
    else => return none
  }

  if is_above(typed, limit) { "{field}: can't be more than {written}" } else { none }
}

fn is_above(typed: Str, limit: Int) -> Bool {
  number = typed.parse_float() catch e { return e == :too_large and not typed.starts_with("-") }
  number > F64(limit)
}

test is_above {
  "1000", 1000     => false
  "1000.01", 1000  => true
  "3.87E+17", 1000 => true
  "1e400", 1000    => true
  "-1e400", 1000   => false
  "many", 1000     => false
}
