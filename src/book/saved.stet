// The book's saved form, and the checks that a file has to pass to become a book.
part of book

// A book as a file has it. Someone may have edited that, so it needn't keep the rules above.
pub data Saved {
  register: Listing,
  entries: List<Entry>,
  agreed: Set<Text> = Set(),
  last_circle_number: Int = 0,
  closings: List<Closing> = [],
}

pub Saved is Json { is_saved = true }

pub fn Book.into_saved(take self) -> Saved {
  Book { register, entries, agreed, last_circle_number, closings } = take self
  Saved { register: register.listing, entries, agreed, last_circle_number, closings }
}

// Refuses what no series of commands could have saved, if it would break a rule.
pub fn Book.of(take saved: Saved) -> Book {
  claim if succeeds { identical(result.into_saved(), old saved) }

  Saved { register: listing, entries, agreed, last_circle_number, closings } = take saved
  register = Register.of(listing)
  check_entries(entries, register, last_circle_number)
  check_agreed(agreed, register)
  check_closings(closings)
  check_terms(closings, entries)
  check_namings(closings, register)
  Book { register, entries, agreed, last_circle_number, closings }
}

fn check_entries(entries: [Entry], known: Register, last_circle_number: Int) {
  claim if succeeds { entries.all_distinct(entry => entry.id()) }
  claim if succeeds {
    every entry in entries {
      is_sound(entry, last_circle_number) and is_registered(entry, known.listing)
    }
  }

  names = known.stored_names()
  for entry in entries {
    match entry {
      :slip(slip) => check_slip(slip, names)
      :cancellation(canceled) => if canceled.number > last_circle_number {
        refuse("circle {canceled.number} is past the last circle number")
      }
    }
  }

  if first_repeat(entries, entry => entry.id()) is some(id) { refuse("it has {id} twice") }
}

fn check_slip(slip: Slip, names: StoredNames) {
  claim every known: Listing {
    if names.are_of(known) {
      succeeds == (slip.is_unambiguous() and is_registered(:slip(slip), known))
    }
  }

  slip.check()
  for line in slip.lines {
    if not names.kinds.has(line.kind) {
      refuse("slip {slip.number} names {line.kind}, which isn't in the register")
    }
  }

  match slip.movement {
    :handover(from, to) | :buyout(from, to) => {
      check_party(slip, from, names)
      check_party(slip, to, names)
    }
    :purchase(party) | :loss(party) => check_party(slip, party, names)
  }
}

fn check_party(slip: Slip, party: Text, names: StoredNames) {
  if not names.parties.has(party) {
    refuse("slip {slip.number} names {party}, who isn't in the register")
  }
}

fn check_agreed(agreed: Set<Text>, known: Register) {
  claim succeeds == every party in agreed { known.listing.has_party(party) }

  names = known.stored_names()
  for party in agreed {
    if not names.parties.has(party) { refuse("{party} has agreed, but isn't in the register") }
  }
}

fn check_closings(closings: [Closing]) {
  claim if succeeds {
    every closing in closings { closing.kinds.all_distinct(kind => kind.name) }
  }

  for at, closing in closings {
    if closings[..at].any(earlier => earlier.through >= closing.through) {
      refuse("the closing of {closing.through} is out of order")
    }

    if first_repeat(closing.kinds, kind => kind.name) is some(name) {
      refuse("the closing of {closing.through} lists {name} twice")
    }
  }
}

fn check_terms(closings: [Closing], entries: [Entry]) {
  claim if succeeds {
    every closing in closings { have_terms(entries, closing.through, closing.kinds) }
  }

  in_use_since = first_uses(entries)
  for closing in closings {
    for name, since in in_use_since {
      if since <= closing.through and not closing.kinds.any(kind => kind.name == name) {
        refuse("the closing of {closing.through} has no terms for {name}")
      }
    }
  }
}

fn check_namings(closings: [Closing], known: Register) {
  claim if succeeds {
    every closing in closings { are_own_names(closing.naming, known.listing) }
  }

  for closing in closings {
    for party, name in closing.naming { known.listing.check_name(name, party) }
  }
}

// The date of each kind's earliest slip.
fn first_uses(entries: [Entry]) -> Map<Text, Date> {
  claim every entry in entries { is_not_before(entry, result) }

  var dates = Map<Text, Date>()
  for entry in entries {
    :slip(slip) = entry else continue
    for line in slip.lines {
      edit first = dates.get_or_insert(line.kind, slip.date)
      first = min(first, slip.date)
    }
  }

  dates
}

spec fn is_not_before(entry: Entry, dates: Map<Text, Date>) -> Bool {
  :slip(slip) = entry else return true
  every line in slip.lines { dates.get(line.kind) is some(first) and first <= slip.date }
}

fn first_repeat<T, K: Key + Copy>(items: [T], key: fn(T) -> K) -> K? {
  claim (result is none) == items.all_distinct(key)

  var seen = Set<K>()
  seen.reserve(items.size)
  for item in items {
    if not seen.add(key(item)) { return key(item) }
  }

  none
}
