// Keeps the book in one JSON file.
import io
import json
import ./book { Book }
import ./ledger
import ./refusal { refuse }

pub type Unreadable = missing | damaged(Text)

pub fn create(path: Path) {
  io.save_new(path, json.encode(Book())) catch io.Error { reason: :exists, .. } {
    refuse("{path.display()} exists already")
  }
}

pub fn load(path: Path) -> Book {
  decode(io.read(path) catch io.Error { reason: :missing, .. } { fail Unreadable.missing })
}

// Saves all of a change, or none if the journal would no longer add up. Runs that change the same
// book take turns.
pub fn change<E>(path: Path, make_change: readonly fn(edit Book) -> Text fails E) -> Text {
  var message = ""
  io.update(path, saved => {
    var book = decode(saved else fail Unreadable.missing)
    message = make_change(edit book)
    ledger.verify(book.entries)
    json.encode(book).into_bytes()
  })

  message
}

fn decode(saved: [u8]) -> Book {
  json.decode_saved<Book>(saved) catch e { fail Unreadable.damaged("{e}") }
}
