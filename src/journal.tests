import unicode

// The ways that a keyboard, a paste or an export changes a number that still reads the same.
type Retyping = lower | upper | split_accents | join_accents | no_break_spaces | insert(Unseen, u8)

table Unseen         | text: Str {
  soft_hyphen        | "\u{ad}"
  zero_width_space   | "\u{200b}"
  word_joiner        | "\u{2060}"
  variation_selector | "\u{fe0f}"
  byte_order_mark    | "\u{feff}"
}

fn retyped(number: Str, retyping: Retyping) -> Text {
  match retyping {
    :lower => unicode.lower(number)
    :upper => unicode.upper(number)
    :split_accents => unicode.nfd(number)
    :join_accents => unicode.nfc(number)
    :no_break_spaces => number.replace(" ", "\u{a0}")
    :insert(unseen, at) => {
      start = number.first_bytes(Int(at) % (number.size + 1))
      "{start}{unseen.text}{number[start.size..]}"
    }
  }
}

// A character up to the end of the Cyrillic ones, which takes in Latin, Greek and the accents.
type European = u32 where it < 0x500

test "numbers that read the same are one slip" (codes: List<European>, retypings: List<Retyping>) {
  var number = ""
  for code in codes {
    number.push_char(Char.of(code) else panic("these are all characters"))
  }

  stored = slip_number(number)
  for retyping in retypings {
    number = retyped(unicode.nfd(number), retyping)
    expect slip_number(number) == stored
  }
}

test "a letter that has two capitals is stored as one of them" {
  expect slip_number("ϴ7") == slip_number("θ7")
  expect slip_number("ẞ7") == slip_number("ß7")
}

test "a stored number stands for itself" (typed: Text) {
  expect slip_number(slip_number(typed)) == slip_number(typed)
}

test "numbers that read differently are different slips" {
  numbers: [Str] = ["E7", "Ë7", "É7", "E 7", "E-7", "E07", "7", "07"]
  expect Set.of(numbers.map(number => slip_number(number))).size == numbers.size
}

test "a number is rounded if all of it has a spreadsheet's form" {
  for typed in ["8.71235E+14", "8,71235e+14", "1E+5", "012.0E+007", "8.7\u{200b}E+14"] {
    expect is_rounded(slip_number(typed))
  }

  for typed in [
    "12E4", "1.2E4", "1E-5", "1E+", "E+5", "1.E+5", ".5E+5", "1.2,3E+5", "1E+5.0", "1E+5E+5",
    "1E++5", "A1E+5", "1E+5A", "-1E+5", "1 E+5", "1.5", "١E+5", "",
  ] {
    expect not is_rounded(slip_number(typed))
  }
}

test "however a spreadsheet rounds a number, that's noticed" (
  whole: u64,
  fraction: u64?,
  power: u8,
) {
  (mark, letter) = (each(".", ","), each("E", "e"))
  decimals = fraction.map(digits => "{mark}{digits}") else ""
  expect is_rounded(slip_number("{whole}{decimals}{letter}+{power}"))
}
