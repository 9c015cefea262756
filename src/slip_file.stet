// Reads the CSV file that a clerk loads. A slip has one row for each kind of equipment on it.
import csv
import time { Date }
import ./journal { Line, Movement, Price, Slip }
import ./limits { RowCount }
import ./names { Name }
import ./numerals { is_digits }
import ./refusal { refuse }
import ./register { Euro, Register }
import ./sheet

type SlipType = handover | purchase | loss | buyout

// The columns that every file has. Only a buyout reads `price`.
data Row {
  slip: Name,
  date: Date,
  slip_type: SlipType,
  from: Text?,
  to: Text?,
  kind: Text,
  count: RowCount,
}

Row is csv.Csv { slip_type as "type" }

pub fn parse(text: Str, register: Register) -> List<Slip> {
  var slips = Map<Text, Slip>()
  sheet.each_row(text, csv.column_names<Row>(), reader => {
    add_row(edit slips, decode(reader), reader.get("price"), register)
  })

  slips.values()
}

fn decode(reader: csv.Reader) -> Row {
  reader.decode<Row>(csv.RecordOptions { trim_cells: true }) catch misfit {
    if reader.get(misfit.column) is some(cell)
        and limits.too_large(misfit.column, cell.trim()) is some(message) {
      refuse(message)
    }

    refuse("{misfit.column}: {misfit.message}")
  }
}

fn add_row(edit slips: Map<Text, Slip>, row: Row, price_cell: Str?, register: Register) {
  number = Name.of(journal.slip_number(row.slip))
    else refuse("the slip's number has an invisible character: type it again")
  movement = row.movement(register)
  kind = register.kind_name(row.kind)
  price: Price? = if row.slip_type == :buyout { read_price(price_cell) } else { none }
  edit slip = slips.get_or_insert(number, Slip { number, date: row.date, movement, lines: [] })
  if slip.date != row.date or slip.movement != movement {
    refuse("slip {number} has another date, type or party on an earlier line")
  }

  slip.add_line(Line { kind, count: row.count, price })
}

fn read_price(cell: Str?) -> Price {
  typed = cell else refuse("price: a buyout needs this column")
  parse_price(typed.trim())
    else refuse("price: must be from 0 to 10000.00, written like 1250, 1250.50 or 1250,50")
}

// Three decimals are refused even if they're zeros, since 1.000 may mean a thousand.
fn parse_price(typed: Str) -> Price? {
  with_point = typed.replace(",", ".")
  (euros, decimals) = with_point.cut('.')
  if not is_digits(euros) { return none }
  if decimals is some(digits) and (digits.size > 2 or not is_digits(digits)) { return none }
  Price.of(try Euro.read(with_point))
}

fn Row.movement(self, register: Register) -> Movement {
  match @slip_type {
    :handover => {
      (giver, taker) = @two_parties(register, "hand over to")
      :handover(giver, taker)
    }
    :buyout => {
      (borrower, lender) = @two_parties(register, "buy out from")
      :buyout(borrower, lender)
    }
    :purchase => {
      (none, some(buyer)) = (@from, @to) else refuse("a purchase needs `to`, and no `from`")
      :purchase(register.first_name_of(buyer))
    }
    :loss => {
      (some(loser), none) = (@from, @to) else refuse("a loss needs `from`, and no `to`")
      :loss(register.first_name_of(loser))
    }
  }
}

// The first names in `from` and `to`. `deed` is what the one can't do to themselves.
fn Row.two_parties(self, register: Register, deed: Str) -> (Text, Text) {
  (some(from), some(to)) =
    (@from, @to) else refuse("a {@slip_type.name} needs both `from` and `to`")
  (one, other) = (register.first_name_of(from), register.first_name_of(to))
  if one == other {
    refuse("{register.party(one).present_name()} can't {deed} themselves")
  }

  (one, other)
}
