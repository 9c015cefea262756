// Splits the text of a CSV file into rows, and gathers what's wrong with them.
import csv
import ./refusal { Refusal }

// Lists every bad row, so that the clerk can mend them all in one go.
pub data Mistakes { messages: List<Text> }

// Gives `read_row` each row that isn't blank, under a header that has to have these columns. It
// carries on past a row that's refused, and fails at the end.
pub fn each_row(text: Str, columns: [Text], read_row: fn(csv.Reader) fails Refusal) {
  var reader = open(text, columns), messages = List<Text>()
  loop {
    match next_row(edit reader, text) {
      :row => if not reader.row.all(cell => cell.is_blank()) {
        read_row(reader) catch refusal { messages.push(on_line(reader.line, refusal.reason)) }
      }
      :bad_row(message) => messages.push(message)
      :unreadable(message) => {
        messages.push(message)
        break
      }
      :end => break
    }
  }

  if not messages.is_empty() { fail Mistakes { messages } }
}

fn on_line(line: Int, reason: Str) -> Text { "line {line}: {reason}" }

// Reading can go on after a `bad_row`, but not once the text is `unreadable` as CSV.
type Next = row | bad_row(Text) | unreadable(Text) | end

// **Every row is one line.** CSV takes all that's between two stray quotes, such as ditto marks,
// for one cell, and nobody can tell the rows in such a cell from a remark. A row that runs on is
// reported at the line where it begins, though it may only stop being CSV some lines later.
fn next_row(edit reader: csv.Reader, text: Str) -> Next {
  runs_on = "a \" isn't closed on this line: remove the stray quote, or put the cell on one line"
  has_row = reader.next() catch e {
    if ends_in_quotes(text, reader.line) { return :unreadable(on_line(reader.line, runs_on)) }
    reason: Text = if e.kind == :unclosed_quote { runs_on } else { "{e.kind.message()}" }
    return :unreadable(on_line(e.line, reason))
  }

  if not has_row { return :end }
  has_line_break = reader.row.any(cell => cell.has('\n') or cell.has('\r'))
  if has_line_break { :bad_row(on_line(reader.line, runs_on)) } else { :row }
}

// This tries each separator, since a header with a stray quote can't settle which one it has.
fn ends_in_quotes(text: Str, line_number: Int) -> Bool {
  (line, _) = text.lines()[line_number - 1].cut('\r')
  for separator in separators {
    _ = csv.rows(line, separator) catch e {
      if e.kind == :unclosed_quote { return true }
    }
  }

  false
}

// Returns a reader that's past the header.
fn open(text: Str, columns: [Text]) -> csv.Reader {
  separator = separator_of(text, columns)

  // A reader with column names takes in its header as it's made, out of `next_row`'s sight. So a
  // plain one reads the header as a row first, to hold it to one line too.
  var plain = csv.reader(text, separator)
  if next_row(edit plain, text) is :bad_row(message) | :unreadable(message) { reject(message) }

  reader = read_header(text, separator) catch e { reject(on_line(e.line, "{e.kind.message()}")) }
  missing = missing_columns(reader, columns)
  if not missing.is_empty() { reject("the header lacks {missing.join(", ")}") }
  reader
}

fn reject(message: Text) -> never { fail Mistakes { messages: [message] } }

fn read_header(text: Str, separator: csv.Separator) -> csv.Reader {
  var reader = csv.named_reader(text, separator)
  reader.rename_columns(name => name.trim().lower_ascii())
  reader
}

fn missing_columns(reader: csv.Reader, columns: [Text]) -> List<Text> {
  columns.filter(column => not reader.names.has(column))
}

const separators: [csv.Separator] = [',', ';']

// A sound header settles it. A guess can be misled by the punctuation in other columns.
fn separator_of(text: Str, columns: [Text]) -> csv.Separator {
  for separator in separators {
    reader = read_header(text, separator) catch _ { continue }
    if missing_columns(reader, columns).is_empty() { return separator }
  }

  csv.guess_separator(text)
}
