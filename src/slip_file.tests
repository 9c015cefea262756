import ./register { Kind }
import ./samples { one_line }
import ./sheet { Mistakes }

const header = "slip,date,type,from,to,kind,count\n"

fn sample_register() -> Register {
  var known = Register()
  for name in ["Roos", "Snel"] { known.set_party(name, :grower) }
  for name in ["trolley", "bucket"] { known.set_kind(Kind { name, free_days: 0, daily_rent: 1 }) }
  known
}

fn mistakes_in(rows: Str) -> List<Text> {
  _ = parse(header + rows, sample_register()) catch Mistakes(e) { return e.messages }
  []
}

test "a Dutch spreadsheet's rows are gathered into slips" {
  text = "\u{feff}Date;Slip;Type;From;To;Kind;Count;Note\r\n"
    + "2026-03-02;a1;handover; ROOS ;snel;Trolley;4;wet\r\n;;;;;;;\r\n"
    + "2026-03-02;A1;handover;Roos;Snel;bucket;90;\r\n"
  [slip] = parse(text, sample_register()) else panic("expected one slip")
  expect slip.number == "A1" and slip.movement == :handover("Roos", "Snel")
  expect slip.lines == [Line { kind: "bucket", count: 90 }, Line { kind: "trolley", count: 4 }]
}

test "commas in the remarks don't hide that a file has semicolons" {
  text = "slip;date;type;from;to;kind;count;\"notes, if any\"\n"
    + "1;2026-03-02;loss;Roos;;trolley;1;\"wet, bent, late, again\"\n"
  expect parse(text, sample_register()).size == 1
}

test "every bad row is reported" {
  rows = """
    1,2026-03-02,handover,Roos,Snel,trolley,4
    1,2026-03-02,handover,Roos,Snel,trolley,4
    1,2026-03-03,handover,Roos,Snel,bucket,4
    2,2026-03-02,handover,Roos,roos,trolley,4
    3,2026-03-02,handover,Roos,,trolley,4
    4,2026-03-02,purchase,Roos,Snel,trolley,4
    5,2026-03-02,loss,,Snel,trolley,4
    6,2026-03-02,loss,Rose,,trolley,4
    7,2026-03-02,loss,Roos,,crate,4
    8,2026-03-02,loss,Roos,,trolley,0
    9,2026-02-30,loss,Roos,,trolley,1
    10,2026-03-02,loss
    """
  expect mistakes_in(rows).join("\n") == """
    line 3: slip 1 lists trolley twice
    line 4: slip 1 has another date, type or party on an earlier line
    line 5: Roos can't hand over to themselves
    line 6: a handover needs both `from` and `to`
    line 7: a purchase needs `to`, and no `from`
    line 8: a loss needs `from`, and no `to`
    line 9: no party is called "Rose"
    line 10: no kind is called "crate"
    line 11: count: must be 1 or more
    line 12: date: must be a date, such as 2026-01-02
    line 13: a row has a different number of cells than the header
    """
}

test "a missing column is reported once" {
  expect parse("slip,date,type,from,to\n", sample_register()) fails Mistakes {
    messages: ["the header lacks kind, count"],
  }

  expect parse("", sample_register()) fails Mistakes { .. }
}

test "an invisible character can't hide a blank number, or a space at its end" {
  number = each("\u{200b}", "7 \u{200b}")
  expect mistakes_in("{number},2026-03-02,loss,Roos,,bucket,1")
    == ["line 2: the slip's number has an invisible character: type it again"]
}

test "two ditto marks don't swallow a slip" {
  text = """
    slip,date,type,from,to,kind,count,driver
    1,2026-03-02,handover,Roos,Snel,trolley,4,Jan
    2,2026-03-02,handover,Roos,Snel,trolley,5,"
    3,2026-03-02,handover,Roos,Snel,trolley,6,"
    """
  expect parse(text, sample_register()) fails Mistakes { messages: ["line 3: {one_line}"] }
}

test "a stray quote in the header doesn't swallow a slip" {
  text = "{header.trim()},\"\n1,2026-03-02,loss,Roos,,trolley,1,pots 12\"\n"
  expect parse(text, sample_register()) fails Mistakes { messages: ["line 1: {one_line}"] }
}

test "a line break in a blank row is reported, and so are the mistakes after it" {
  expect mistakes_in(",,,,,,\"\n\"\n1,2026-03-02,loss,Rose,,trolley,1\n2,\"")
    == ["line 2: {one_line}", `line 4: no party is called "Rose"`, "line 5: {one_line}"]
}

table Remark | cell: Str                                  | is_sound: Bool | runs_on: Bool {
  blank      | ""                                         | true           | false
  quoted     | "\"wet; 12\"\" pots, see the loss\""       | true           | false
  two_lines  | "\"wet,\nsee the loss\""                   | false          | true
  old_mac    | "\"wet\rlate\""                            | false          | true
  long_list  | "\"a,b,c,d,e,f,g,h,i\na;b;c;d;e;f;g;h;i\"" | false          | true
  ditto      | "\""                                       | false          | true
  unclosed   | "\"wet"                                    | false          | true
  inches     | "pots 12\""                                | false          | false
}

type Flaw = mistyped | cell_short
data Draft { remarks: [Remark; 3], flaw: Flaw? }
type Column = Int where 0 <= it <= 7

fn Draft.is_sound(self) -> Bool { @flaw is none and @remarks.all(remark => remark.is_sound) }

// A file with a slip for each draft, and three more columns at `column`.
fn file_of(heading: Remark, drafts: [Draft], column: Column, separator: Str, ending: Str) -> Text {
  var rows: List<(Text, List<Text>)> = [(header.trim(), [heading.cell, "", ""])]
  for at, draft in drafts {
    word = if draft.flaw == :mistyped { "lost" } else { "loss" }
    remarks = draft.remarks[if draft.flaw == :cell_short { 1 } else { 0 }..]
    rows.push(
      ("{at + 1},2026-03-02,{word},Roos,,trolley,{at + 1}", remarks.map(remark => copy remark.cell))
    )
  }

  var text = ""
  for (line, remarks) in rows {
    cells = line.split(',').map(cell => copy cell)
    text.add((cells[..column] + remarks + cells[column..]).join(separator) + ending)
  }

  text
}

// A file that loads has a slip for each line under the header, and a sound one does load.
fn expect_every_row(heading: Remark, drafts: [Draft], text: Str) {
  slips = parse(text, sample_register()) catch _ {
    expect not (heading.is_sound and drafts.all(draft => draft.is_sound()))
    return
  }

  expect slips.map(slip => (slip.number, Int(slip.lines[0].count)))
    == List.filled_by(drafts.size, at => ("{at + 1}", at + 1))
  expect text.replace("\r\n", "\n").replace("\r", "\n").lines().size == 1 + slips.size
}

test "whatever its remarks, a file gives all its slips or is refused" (
  heading: Remark,
  drafts: List<Draft>,
  column: Column,
) {
  text = file_of(heading, drafts, column, each(",", ";"), each("\n", "\r\n"))
  expect_every_row(heading, drafts, text)
}

test "no pattern of ditto marks hides a row, even one that has a flaw" {
  flaws: [Flaw?] = [none, :mistyped, :cell_short]
  (column, flaw) = (each(0, 7), each(flaws))
  for pattern in 0..512 {
    marks = List.filled_by(9, at => if ((pattern >> at) & 1) == 1 { Remark.ditto } else { :blank })
    drafts = List.filled_by(3, row => Draft {
      remarks: [marks[3 * row], marks[3 * row + 1], marks[3 * row + 2]],
      flaw: if row == 1 { flaw } else { none },
    })

    expect_every_row(:blank, drafts, file_of(:blank, drafts, column, ",", "\n"))
  }
}

test "a row that runs on is reported at its first line, whatever follows it" (
  later: List<Draft>,
  column: Column,
) {
  (remark, separator) = (each(Remark.all.filter(remark => remark.runs_on)), each(",", ";"))
  for (heading, drafts, line) in [
    (remark, later, 2),
    (Remark.blank, [Draft { remarks: [:quoted, remark, :blank], flaw: none }] + later, 3),
  ] {
    text = "\u{feff}\r\n" + file_of(heading, drafts, column, separator, "\r\n")
    _ = parse(text, sample_register()) catch Mistakes(e) {
      expect e.messages[0] == "line {line}: {one_line}"
      continue
    }

    panic("the file was loaded")
  }
}

test "a Dutch thousand isn't read as one" {
  expect mistakes_in("1,2026-03-02,loss,Roos,,bucket,1.000").size == 1
}

test "a damaged row never causes a panic" (position: u8, byte: u8) {
  var row = copy "1,2026-03-02,handover,Roos,Snel,trolley,4\n".bytes
  row[Int(position) % row.size] = byte
  _ = mistakes_in(row.utf8_lossy())
}

const priced_header = "slip;date;type;from;to;kind;count; Price\n"

fn price_of(cell: Str, slip_type: Str = "buyout") -> Price? {
  row = "B1;2026-03-02;{slip_type};Snel;Roos;trolley;2;{cell}\n"
  parse(priced_header + row, sample_register())[0].lines[0].price
}

test "a price has at most two decimals, after a point or a comma" {
  expect price_of(each("85", "85.0", "85,00", " 85.00 ", "085", `"85,0"`))?.units == 8500
  expect price_of(each("1,5", "1.50"))?.units == 150
  expect price_of("0,05")?.units == 5
  expect price_of("0")?.units == 0
  expect price_of(each("10000", "10000,00"))?.units == 1_000_000
}

test "a bad price refuses a buyout, and is ignored on another slip" {
  for cell in [
    "", " ", "n.v.t.", "10000.01", "99999999999999999999", "-1", "-0", "+1", "1e2", "1.e2", "1.000",
    "1,000", "1.000,00", "1,000.00", "1 000", "1_000", "1,,5", "0.005", "85.", ",5", "85,-", "€85",
  ] {
    expect price_of(cell) fails Mistakes {
      messages: [
        "line 2: price: must be from 0 to 10000.00, written like 1250, 1250.50 or 1250,50",
      ],
    }

    expect price_of(cell, "handover") is none
  }

  expect price_of("85", "handover") is none
}

test "a buyout needs two parties and a price column" {
  rows = """
    1,2026-03-02,buyout,Snel,snel,trolley,4
    2,2026-03-02,buyout,Snel,,trolley,4
    3,2026-03-02,buyout,Snel,Roos,trolley,4
    """
  expect mistakes_in(rows).join("\n") == """
    line 2: Snel can't buy out from themselves
    line 3: a buyout needs both `from` and `to`
    line 4: price: a buyout needs this column
    """
}
