// Brings the slips of a file into the book, each just once.
part of book

pub data Loaded { added: Int = 0, replaced: Int = 0, skipped: Int = 0 }

// Adds the slips that the book doesn't have yet. One that differs from the book's slip of that
// number is refused, unless it may replace it. A new one is refused if its number is rounded, or
// has a look-alike.
pub fn Book.load(edit self, slips: [Slip], today: Date, may_replace: Bool) -> Loaded {
  // Each slip ends up in the book, and loading what's there already changes nothing.
  claim if succeeds and slips.all_distinct(slip => slip.number) {
    every slip in slips { @entries.has(:slip(slip)) }
  }

  claim if every slip in slips { (old @entries).has(:slip(slip)) } { @entries == old @entries }

  // Nothing else comes in, and only a slip that's replaced goes out.
  claim every entry in @entries {
    (old @entries).has(entry) or (entry is :slip(slip) and slips.has(slip))
  }

  claim every at, entry in old @entries {
    @entries.get(at) == entry
      or (may_replace and slips.any(slip => entry.id() == :slip(slip.number)))
  }

  claim if succeeds {
    every slip in slips { slip.date <= today }
  }

  names = @register.stored_names()
  var positions = slip_positions(@entries), numbers = numbers_by_digits(@entries)
  var loaded = Loaded {}
  for done, slip in slips {
    invariant is_index_of(positions, @entries)
    invariant every entry in @entries { has_digits_of(numbers, entry.id()) }
    invariant @entries.all_distinct(entry => entry.id())
    invariant if slips.all_distinct(each => each.number) {
      every each in slips[..done] { @entries.has(:slip(each)) }
    }

    invariant if every each in slips { (old @entries).has(:slip(each)) } {
      @entries == old @entries
    }

    invariant every at, entry in old @entries {
      @entries.get(at) == entry
        or (may_replace and slips.any(each => entry.id() == :slip(each.number)))
    }

    check_slip(slip, names)
    if slip.date > today {
      refuse("slip {slip.number} is dated {slip.date}, which is after today")
    }

    // A slip that the book has already is found under its number.
    prove if @entries.has(:slip(slip)) {
      positions.get(slip.number) is some(at) and @entries[at] == :slip(slip)
    }

    match positions.get(slip.number) {
      none => {
        admit_number(edit numbers, slip.number)
        @require_open(slip.date, "slip {slip.number}")
        positions[slip.number] = @entries.size
        @entries.push(:slip(slip))
        loaded.added += 1
      }
      some(at) if @entries[at] == :slip(slip) => loaded.skipped += 1
      some(at) if may_replace => {
        @require_open(@entries[at].date(), "the book's slip {slip.number}")
        @require_open(slip.date, "slip {slip.number}")
        @entries[at] = :slip(slip)
        loaded.replaced += 1
      }
      some(_) => refuse("slip {slip.number} differs from the book's: see --replace")
    }
  }

  loaded
}

spec fn is_index_of(positions: Map<Text, Int>, entries: [Entry]) -> Bool {
  (every number, at in positions { 0 <= at < entries.size and entries[at].id() == :slip(number) })
    and every entry in entries {
      if entry is :slip(slip) { positions.has(slip.number) }
    }
}

fn slip_positions(entries: [Entry]) -> Map<Text, Int> {
  claim is_index_of(result, entries)

  var positions = Map<Text, Int>()
  for at, entry in entries {
    if entry is :slip(slip) { positions[slip.number] = at }
  }

  positions
}

spec fn has_digits_of(numbers: Map<Text, Text>, id: EntryId) -> Bool {
  if id is :slip(number) and significant_digits(number) is some(digits) { numbers.has(digits) }
}

// The slip numbers that could have a look-alike, by their significant digits.
fn numbers_by_digits(entries: [Entry]) -> Map<Text, Text> {
  claim every entry in entries { has_digits_of(result, entry.id()) }

  var numbers = Map<Text, Text>()
  for entry in entries {
    :slip(slip) = entry else continue
    if significant_digits(slip.number) is some(digits) { numbers[digits] = slip.number }
  }

  numbers
}

// Refuses a new slip's number if it's rounded or has a look-alike in `numbers`, and else adds it.
fn admit_number(edit numbers: Map<Text, Text>, number: Text) {
  claim if succeeds {
    not journal.is_rounded(number) and has_digits_of(numbers, :slip(number))
  }

  claim every digits, _ in old numbers { numbers.has(digits) }
  claim if succeeds {
    every other: Text {
      if has_digits_of(old numbers, :slip(other)) { not are_look_alikes(number, other) }
    }
  } by {
    journal.look_alikes_share_digits(number, other)
  }

  if journal.is_rounded(number) {
    refuse(
      "slip {number} looks like a long number that a spreadsheet has rounded: write it out in full"
    )
  }

  digits = significant_digits(number) else return
  if numbers.get(digits) is some(other) {
    refuse("slip {number} may be the same as slip {other}: they differ only in their leading zeros")
  }

  numbers[digits] = number
}
