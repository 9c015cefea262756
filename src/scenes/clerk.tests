// What a clerk does in a scene: runs commands, writes slip files, and edits the book by hand.
import server/scenarios { CommandResult, read_file, run_command, write_file }

pub const friday = "2026-03-06"
pub const next_monday = "2026-03-09"

pub fn run_on(today: Str, command: Str) -> CommandResult {
  run_command("--today {today} {command}")
}

// Runs a command that has to succeed, and returns what it printed, less the last newline.
pub fn printed(command: Str, today: Str = friday) -> Text {
  outcome = run_on(today, command)
  expect (outcome.exit_code, outcome.stderr) == (0, "")
  outcome.stdout.trim_suffix("\n")
}

pub fn failed(exit_code: u8, message: Str) -> CommandResult {
  CommandResult { exit_code, stderr: "trolleys: {message}\n" }
}

pub fn expect_refusal(command: Str, reason: Str, today: Str = friday) {
  before = book_text()
  expect run_on(today, command) == failed(1, reason)
  expect book_text() == before
}

pub fn write_slips(rows: Str, name: Str = "slips.csv") {
  write_file(name, "slip,date,type,from,to,kind,count\n{rows}\n")
}

pub fn write_priced_slips(rows: Str, name: Str = "slips.csv") {
  write_file(name, "slip;date;type;from;to;kind;count;price\n{rows}\n")
}

pub fn book_text() -> Text { read_file("trolleys.json") else panic("there's a book") }
pub fn write_book(text: Str) { write_file("trolleys.json", text) }

// Replaces `find` wherever the book's file has it.
pub fn edit_book(find: Str, replacement: Str) {
  expect book_text().contains(find)
  write_book(book_text().replace(find, replacement))
}

// Edits the saved book, and expects the commands to turn it down and leave it as it is.
pub fn expect_damage(find: Str, replacement: Str, reason: Str) {
  sound = book_text()
  edit_book(find, replacement)
  damaged = book_text()
  for command in ["stock", "statement {friday}", "load slips.csv"] {
    expect run_on(next_monday, command) == failed(2, "trolleys.json is damaged: {reason}")
  }

  expect book_text() == damaged
  write_book(sound)
}
