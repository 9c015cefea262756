// Reads the CSV file that a clerk loads. A slip has one row for each kind of equipment on it.
import csv
import time { Date }
import ./journal { Line, Movement, Price, Slip }
import ./loans { Count }
import ./names { Name }
import ./numerals { is_digits }
import ./refusal { Refusal, refuse }
import ./register { Euro, Register }

type SlipType = handover | purchase | loss | buyout

const max_count = 1_000_000

// Only a row is limited. Debts and circles add rows up, and an older book may have larger counts.
type RowCount = Count where it <= max_count, "can't be more than 1,000,000"

// The columns that every file has. Only a buyout reads `price`.
data Row {
  slip: Name,
  date: Date,
  slip_type: SlipType,
  from: Text?,
  to: Text?,
  kind: Text,
  count: RowCount,
}

Row is csv.Csv { slip_type as "type" }

// Lists every bad row, so that the clerk can mend them all in one go.
pub data Mistakes { messages: List<Text> }

pub fn parse(text: Str, register: Register) -> List<Slip> {
  var slips = Map<Text, Slip>(), messages = List<Text>()
  read_rows(text, register, edit slips, edit messages) catch e {
    reason: Text = if e.kind == :unclosed_quote { open_quote } else { "{e.kind.message()}" }
    messages.push("line {e.line}: {reason}")
  }

  if not messages.is_empty() { fail Mistakes { messages } }
  slips.values()
}

// Carries on past a row that makes no sense, but fails where the text stops being CSV.
fn read_rows(
  text: Str,
  register: Register,
  edit slips: Map<Text, Slip>,
  edit messages: List<Text>,
) {
  separator = separator_of(text)
  var headings = csv.reader(text, separator)
  if next_row(edit headings, text) and has_line_break(headings.row) {
    return messages.push("line {headings.line}: {open_quote}")
  }

  var reader = read_header(text, separator)
  missing = missing_columns(reader)
  if not missing.is_empty() {
    return messages.push("the header lacks {missing.join(", ")}")
  }

  options = csv.RecordOptions { trim_cells: true }
  while next_row(edit reader, text) {
    if has_line_break(reader.row) {
      messages.push("line {reader.line}: {open_quote}")
      continue
    }

    if reader.row.all(cell => cell.is_blank()) { continue }
    add_row(edit slips, reader.decode<Row>(options), reader.get("price"), register) catch e {
      messages.push(match e {
        Refusal(refusal) => "line {reader.line}: {refusal.reason}"
        csv.RecordError(misfit) => "line {reader.line}: {misfit.column}: {explain(misfit, reader)}"
      })
    }
  }
}

// csv takes a count that's too long for an Int to be no number at all, and wouldn't give the limit.
fn explain(misfit: csv.RecordError, reader: csv.Reader) -> Text {
  is_too_large = misfit.column == "count"
    and reader.get("count") is some(cell)
    and numerals.is_above(cell.trim(), max_count)
  if is_too_large { "can't be more than {max_count.with_commas()}" } else { "{misfit.message}" }
}

fn read_header(text: Str, separator: csv.Separator) -> csv.Reader {
  var reader = csv.named_reader(text, separator)
  reader.rename_columns(name => name.trim().lower_ascii())
  reader
}

fn missing_columns(reader: csv.Reader) -> List<Text> {
  csv.column_names<Row>().filter(column => not reader.names.has(column))
}

const separators: [csv.Separator] = [',', ';']

// A sound header settles it. A guess can be misled by the punctuation in other columns.
fn separator_of(text: Str) -> csv.Separator {
  for separator in separators {
    reader = read_header(text, separator) catch _ { continue }
    if missing_columns(reader).is_empty() { return separator }
  }

  csv.guess_separator(text)
}

// CSV takes all that's between two stray quotes, such as ditto marks, for one cell. Nobody can tell
// the rows in such a cell from a remark, so every row has to be one line.
fn has_line_break(cells: [Text]) -> Bool { cells.any(cell => cell.has('\n') or cell.has('\r')) }

const open_quote =
  "a \" isn't closed on this line: remove the stray quote, or put the cell on one line"

// A row that runs on may only stop being CSV some lines later, but the fault is where it begins.
fn next_row(edit reader: csv.Reader, text: Str) -> Bool {
  reader.next() catch e {
    (first_line, _) = text.lines()[reader.line - 1].cut('\r')
    fail if ends_in_quotes(first_line) {
      csv.ParseError { line: reader.line, kind: :unclosed_quote }
    } else {
      e
    }
  }
}

// This tries each separator, since a header with a stray quote can't settle which one it has.
fn ends_in_quotes(line: Str) -> Bool {
  for separator in separators {
    _ = csv.rows(line, separator) catch e {
      if e.kind == :unclosed_quote { return true }
    }
  }

  false
}

fn add_row(edit slips: Map<Text, Slip>, row: Row, price_cell: Str?, register: Register) {
  number = Name.of(journal.slip_number(row.slip))
    else refuse("the slip's number has an invisible character: type it again")
  movement = row.movement(register)
  kind = register.kind_name(row.kind)
  price: Price? = if row.slip_type == :buyout { read_price(price_cell) } else { none }
  edit slip = slips.get_or_insert(number, Slip { number, date: row.date, movement, lines: [] })
  if slip.date != row.date or slip.movement != movement {
    refuse("slip {number} has another date, type or party on an earlier line")
  }

  if slip.lines.any(line => line.kind == kind) { refuse("slip {number} lists {kind} twice") }
  slip.lines.push(Line { kind, count: row.count, price })

  // A slip that's loaded again has to compare equal, even if its rows were reordered.
  slip.lines.sort_by(line => line.kind[..])
}

fn read_price(cell: Str?) -> Price {
  typed = cell else refuse("price: a buyout needs this column")
  parse_price(typed.trim())
    else refuse("price: must be from 0 to 10000.00, written like 1250, 1250.50 or 1250,50")
}

// Three decimals are refused even if they're zeros, since 1.000 may mean a thousand.
fn parse_price(typed: Str) -> Price? {
  with_point = typed.replace(",", ".")
  (euros, decimals) = with_point.cut('.')
  if not is_digits(euros) { return none }
  if decimals is some(digits) and (digits.size > 2 or not is_digits(digits)) { return none }
  Price.of(try Euro.read(with_point))
}

fn Row.movement(self, register: Register) -> Movement {
  match (@slip_type, @from, @to) {
    (:handover, some(from), some(to)) => {
      (giver, taker) = (register.first_name_of(from), register.first_name_of(to))
      if giver == taker {
        refuse("{register.party(giver).present_name()} can't hand over to themselves")
      }

      :handover(giver, taker)
    }
    (:purchase, none, some(buyer)) => :purchase(register.first_name_of(buyer))
    (:loss, some(loser), none) => :loss(register.first_name_of(loser))
    (:buyout, some(from), some(to)) => {
      (borrower, lender) = (register.first_name_of(from), register.first_name_of(to))
      if borrower == lender {
        refuse("{register.party(borrower).present_name()} can't buy out from themselves")
      }

      :buyout(borrower, lender)
    }
    (:handover | :buyout, _, _) => refuse("a {@slip_type.name} needs both `from` and `to`")
    (:purchase, _, _) => refuse("a purchase needs `to`, and no `from`")
    (:loss, _, _) => refuse("a loss needs `from`, and no `to`")
  }
}
