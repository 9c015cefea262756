// Helpers that the tests share.
import time { Date }
import ./journal { Entry, Line, Movement, Slip }
import ./names { Naming }

pub const no_renames: Naming = Map()

// 2 March is a Monday.
pub fn march(day: Int) -> Date { Date.of(2026, 3, day) else panic("March has 31 days") }

pub fn trolleys(day: Int, count: Int, movement: Movement) -> Entry {
  lines: List<Line> = [Line { kind: "trolley", count }]
  :slip(Slip { number: "S{day}", date: march(day), movement, lines })
}

pub fn bought_out(day: Int, count: Int, borrower: Text, lender: Text) -> Entry {
  lines: List<Line> = [Line { kind: "trolley", count, price: 85 }]
  :slip(Slip { number: "B{day}", date: march(day), movement: :buyout(borrower, lender), lines })
}

// What a slip file is told about a row that runs on past its line.
pub const one_line =
  "a \" isn't closed on this line: remove the stray quote, or put the cell on one line"
