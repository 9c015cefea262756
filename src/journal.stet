// The record of what happened, from which every balance is worked out.
import time { Date, DayNumber }
import unicode
import ./loans { Count }
import ./numerals { is_digits }
import ./pool { Circle }
import ./refusal { refuse }
import ./register { Euro }

pub type Movement =
  | handover(from: Text, to: Text)
  | purchase(by: Text)
  | loss(by: Text)
  | buyout(borrower: Text, lender: Text)

// What a borrower pays to buy out one item.
pub type Price = Euro where 0 <= it <= 10_000

pub data Line { kind: Text, count: Count, price: Price? = none }

pub data Slip { number: Text, date: Date, movement: Movement, lines: List<Line> }
  where not (movement is :handover(from, to) and from == to), "a handover needs two parties",
    not (movement is :buyout(borrower, lender) and borrower == lender),
    "a buyout needs two parties",
    movement is not :buyout(_, _) or lines.all(line => line.price is not none),
    "a buyout needs a price"

// The lines go in order of kind, so that a slip that's loaded again compares equal even if its rows
// were reordered.
pub fn Slip.add_line(edit self, take line: Line) {
  require @movement is not :buyout(_, _) or line.price is not none

  if @lines.any(other => other.kind == line.kind) {
    refuse("slip {@number} lists {line.kind} twice")
  }

  at = @lines.partition_point(other => other.kind < line.kind)
  @lines.insert(at, line)
}

// A slip's number as it's stored. Numbers that read the same, such as a17 and A17, are one slip.
pub fn slip_number(typed: Str) -> Text {
  if typed.is_ascii() { return typed.upper_ascii() }

  // A few letters have two capitals, which only meet in lower case.
  capitals = unicode.upper(unicode.lower(unicode.nfd(typed)))
  var visible = ""
  for c in capitals.chars {
    if unicode.is_default_ignorable(c) { continue }
    visible.push_char(if c.is_space() and not c.is_unsafe_to_print() { ' ' } else { c })
  }

  unicode.nfc(visible)
}

// Whether two slip numbers have only digits, and differ only in their leading zeros. Spreadsheets
// drop those, so nobody can tell whether 0012 and 12 are one slip.
pub spec fn are_look_alikes(one: Str, other: Str) -> Bool {
  is_zero_padded(one.bytes, other.bytes) or is_zero_padded(other.bytes, one.bytes)
}

spec fn is_zero_padded(padded: [u8], digits: [u8]) -> Bool {
  zeros = padded.size - digits.size
  zeros > 0
    and (every at in 0..zeros { padded[at] == '0' })
    and padded[zeros..] == digits
    and every digit in digits { '0' <= digit <= '9' }
}

// What a number has in common with its look-alikes, or none if it can't have any.
pub fn significant_digits(number: Str) -> Str? {
  if number.bytes.all(byte => byte.is_digit()) { number.trim_start_chars("0") } else { none }
}

pub proof fn look_alikes_share_digits(one: Str, other: Str) {
  claim if are_look_alikes(one, other) {
    significant_digits(one) is not none and significant_digits(one) == significant_digits(other)
  }
}

// Whether a stored number has the form that a spreadsheet gives a long one, such as 8.71235E+14.
// Its last digits are gone, so nobody can tell which slip it was.
pub fn is_rounded(number: Str) -> Bool {
  (mantissa, some(exponent)) = number.cut_text("E+") else return false
  with_point = mantissa.replace(",", ".")
  (whole, fraction) = with_point.cut('.')
  is_digits(whole) and is_digits(fraction else "0") and is_digits(exponent)
}

// Whether the slip can only be counted once: it has one spelling, and one line for each kind.
pub spec fn Slip.is_unambiguous(self) -> Bool {
  @number == slip_number(@number) and @lines.all_distinct(line => line.kind)
}

pub fn Slip.check(self) {
  claim succeeds == @is_unambiguous()

  if @number != slip_number(@number) { refuse("slip {@number} isn't in capitals") }
  for at, line in @lines {
    if @lines[..at].any(earlier => earlier.kind == line.kind) {
      refuse("slip {@number} lists {line.kind} twice")
    }
  }
}

pub data Cancellation { number: Int, date: Date, kind: Text, circle: Circle }

pub type Entry = slip(Slip) | cancellation(Cancellation)

pub fn Entry.date(self) -> Date {
  match self {
    :slip(slip) => slip.date
    :cancellation(canceled) => canceled.date
  }
}

pub fn Entry.day(self) -> DayNumber { @date().day_number() }

pub fn Entry.is_buyout(self) -> Bool { self is :slip(slip) and slip.movement is :buyout(_, _) }

pub type EntryId = slip(Text) | circle(Int)

pub EntryId is Shown {
  fn text(self) -> Text {
    match self {
      :slip(number) => "slip {number}"
      :circle(number) => "circle {number}"
    }
  }
}

pub fn Entry.id(self) -> EntryId {
  match self {
    :slip(slip) => :slip(slip.number)
    :cancellation(canceled) => :circle(canceled.number)
  }
}
