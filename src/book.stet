// All that's saved, and the changes that a clerk can make to it.
import json { Json }
import time { Date }
import ./journal { Entry, Slip }
import ./refusal { refuse }
import ./register { Register }

pub type Book {
  pub register: Register,
  pub readonly entries: List<Entry>,  // in the order that they were recorded
}

pub Book is Json { is_saved = true }

pub fn Book.new() -> Book { Book { register: Register {}, entries: [] } }

pub data Loaded { added: Int = 0, skipped: Int = 0 }

// Adds the slips that the book doesn't have yet.
pub fn Book.load(edit self, slips: [Slip], today: Date) -> Loaded {
  var positions = Map<Text, Int>(), loaded = Loaded {}
  for at, entry in @entries {
    match entry {
      :slip(slip) => positions[slip.number] = at
    }
  }

  for slip in slips {
    if slip.date > today {
      refuse("slip {slip.number} is dated {slip.date}, which is after today")
    }

    match positions.get(slip.number) {
      none => {
        positions[slip.number] = @entries.size
        @entries.push(:slip(slip))
        loaded.added += 1
      }
      some(at) if @entries[at] == :slip(slip) => loaded.skipped += 1
      some(_) => refuse("slip {slip.number} is in the book with other details")
    }
  }

  loaded
}
