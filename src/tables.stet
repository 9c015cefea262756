// Sorts rows, and lines them up under their headings.
import unicode { Align }
import ./order { Places }
import ./pool { Account }

// A column whose heading begins with > is aligned to the right.
pub fn columns(headings: [Str], take rows: List<List<Text>>) -> Text {
  alignments = headings.map(heading => if heading.starts_with(">") { Align.right } else { :left })
  rows.insert(0, headings.map(heading => copy heading.trim_prefix(">")))
  unicode.format_table(rows, alignments)
}

// A row that's about one account. Such rows sort by borrower, then by lender, and then by their
// cells.
pub type AccountRow { borrower_place: Int, lender_place: Int, cells: List<Text> }

AccountRow is Ordered

pub fn AccountRow.new(account: Account, places: Places, take cells: List<Text>) -> AccountRow {
  AccountRow {
    borrower_place: places[account.borrower],
    lender_place: places[account.lender],
    cells,
  }
}

pub fn sorted_cells(take rows: List<AccountRow>) -> List<List<Text>> {
  rows.sort()
  var cells = List<List<Text>>()
  for row in take rows { cells.push(row.cells) }
  cells
}
