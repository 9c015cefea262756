// Keeps the book in one JSON file.
import io
import json
import ./book { Book, Saved }
import ./history
import ./journal { slip_number }
import ./ledger
import ./refusal { Refusal, refuse }

pub type Unreadable = missing | damaged(Text)

pub fn create(path: Path) {
  io.save_new(path, encode(Book())) catch io.Error { reason: :exists, .. } {
    refuse("{path.display()} exists already")
  }
}

pub fn load(path: Path) -> Book {
  decode(io.read(path) catch io.Error { reason: :missing, .. } { fail Unreadable.missing })
}

// Saves all of a change, or none if the journal would no longer add up. Runs that change the same
// book take turns.
pub fn change<E>(path: Path, make_change: readonly fn(edit Book) -> Text fails E) -> Text {
  claim never uses files except [io.update, make_change]
  claim io.update.calls.size <= 1

  var message = ""
  io.update(path, saved => {
    // What's saved is what main's claim on `encode_changed` is about.
    claim if succeeds { last encode_changed returned contents and contents == result }

    var book = decode(saved else fail Unreadable.missing)
    message = make_change(edit book)
    encode_changed(book)
  })

  message
}

fn encode_changed(take book: Book) -> List<u8> {
  claim if succeeds {
    last encode(encoded) returned contents and contents == result and identical(encoded, old book)
  }

  claim if succeeds {
    entries = (old book).entries
    every entry in entries { history.is_covered(entries, entry.day()) }
  }

  claim if succeeds {
    history.buyouts_fit(history.in_order((old book).entries, history.last_day))
  }

  ledger.verify(book.entries, book.register.naming())
  encode(book)
}

fn encode(take book: Book) -> List<u8> { json.encode(book.into_saved()).into_bytes() }

fn decode(contents: [u8]) -> Book {
  var saved = json.decode_saved<Saved>(contents) catch e { fail Unreadable.damaged("{e}") }
  update_slip_numbers(edit saved)
  Book.of(saved) catch Refusal(refusal) { fail Unreadable.damaged(refusal.reason) }
}

// An older book has all but the ASCII characters of a slip's number as they were typed.
fn update_slip_numbers(edit saved: Saved) {
  for edit entry in saved.entries {
    if edit entry is :slip(slip) {
      if not slip.number.is_ascii() { slip.number = slip_number(slip.number) }
    }
  }
}
