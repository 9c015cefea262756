// The book, the rules that it always keeps, and the changes that a clerk can make to it.
part book/loading, book/saved, book/weeks

import json { Json }
import time { Date }
import ./buyouts { Buyout }
import ./circles
import ./history { entries_through, in_order }
import ./journal { Cancellation, Entry, EntryId, Slip, are_look_alikes, significant_digits }
import ./ledger { Ledger }
import ./names { Name, Naming }
import ./order { Order }
import ./refusal { refuse }
import ./register { Kind, Listing, Register, Role, StoredNames }
import ./rent { Charge, Week }

pub type Book {
  pub readonly register: Register,
  pub readonly entries: List<Entry>,       // in the order that they were recorded
  pub readonly agreed: Set<Text> = Set(),  // the parties whose circles may be canceled
  last_circle_number: Int = 0,
  closings: List<Closing> = [],
}
  // **Counted once.** No two slips have the same number, and nor do two cancellations.
  claim @entries.all_distinct(entry => entry.id())
  claim every entry in @entries { is_sound(entry, @last_circle_number) }
  // **No look-alikes.** No change brings one in, though an older book may have some already.
  claim every method { @adds_no_look_alike_to(old self) }
  // **Not rounded.** Nor does any bring in a number that a spreadsheet has rounded.
  claim every method { @adds_no_rounded_number_to(old self) }
  // **Registered once.** As in the register, no kind is listed twice in a closed week's terms.
  claim every closing in @closings { closing.kinds.all_distinct(kind => kind.name) }
  // **One party.** On final statements too, everyone goes by a name that's theirs alone.
  claim every closing in @closings { are_own_names(closing.naming, @register.listing) }
  claim every method { @register.listing.keeps_names_of(old @register.listing) }
  // **No namesakes.** No change gives a party or a kind a name that reads as another's.
  claim every method { @register.listing.adds_no_namesake_to(old @register.listing) }
  // **Known.** Slips and agreements spell each name as the register does, and a closed week has
  // terms for every kind that was in use.
  claim every entry in @entries { is_registered(entry, @register.listing) }
  claim every party in @agreed { @register.listing.has_party(party) }
  claim every closing in @closings { have_terms(@entries, closing.through, closing.kinds) }
  // The closings are in order, so the last of them says which weeks are closed.
  claim every later in 0..@closings.size {
    every earlier in 0..later { @closings[earlier].through < @closings[later].through }
  }
  // **Agreed.** No change adds a cancellation unless all of its parties have agreed.
  claim every method { @keeps_agreement_of(old self) }
  // Only `agree` counts a party as having agreed.
  claim every method except [agree] {
    every party in @agreed { (old @agreed).has(party) }
  }
  // **Final.** No change touches a closed week's entries, terms or names, or opens it again.
  claim every method { @keeps_closed_weeks_of(old self) }

pub spec fn Book.adds_no_look_alike_to(self, was: Book) -> Bool {
  every entry in @entries {
    if has_look_alike(entry, @entries) {
      any earlier in was.entries { earlier.id() == entry.id() }
    }
  }
}

spec fn has_look_alike(entry: Entry, entries: [Entry]) -> Bool {
  :slip(slip) = entry else return false
  any each in entries {
    each is :slip(other) and are_look_alikes(slip.number, other.number)
  }
}

pub spec fn Book.adds_no_rounded_number_to(self, was: Book) -> Bool {
  every entry in @entries {
    if entry is :slip(slip) and journal.is_rounded(slip.number) {
      any earlier in was.entries { earlier.id() == entry.id() }
    }
  }
}

pub spec fn Book.keeps_agreement_of(self, was: Book) -> Bool {
  every entry in @entries { is_agreed(entry, was.agreed) or was.entries.has(entry) }
}

pub spec fn Book.keeps_closed_weeks_of(self, was: Book) -> Bool {
  was.closings.is_prefix_of(@closings)
    and if was.closings.last() is some(closing) {
      entries_through(@entries, closing.through) == entries_through(was.entries, closing.through)
    }
}

// Whether nothing has changed that any balance, charge or agreement is worked out from.
pub spec fn Book.is_same_but_for_names(self, was: Book) -> Bool {
  @register.listing.is_same_but_for_names(was.register.listing)
    and identical(@entries, was.entries)
    and identical(@agreed, was.agreed)
    and identical(@closings, was.closings)
    and @last_circle_number == was.last_circle_number
}

spec fn is_sound(entry: Entry, last_circle_number: Int) -> Bool {
  match entry {
    :slip(slip) => slip.is_unambiguous()
    :cancellation(canceled) => canceled.number <= last_circle_number
  }
}

spec fn is_registered(entry: Entry, known: Listing) -> Bool {
  :slip(slip) = entry else return true
  (every line in slip.lines { known.has_kind(line.kind) }) and match slip.movement {
    :handover(from, to) | :buyout(from, to) => known.has_party(from) and known.has_party(to)
    :purchase(party) | :loss(party) => known.has_party(party)
  }
}

// Whether `kinds` has each kind that's on a slip up to that day.
pub spec fn have_terms(entries: [Entry], through: Date, kinds: [Kind]) -> Bool {
  every entry in entries {
    if entry is :slip(slip) and slip.date <= through {
      every line in slip.lines {
        any kind in kinds { kind.name == line.kind }
      }
    }
  }
}

spec fn are_own_names(naming: Naming, known: Listing) -> Bool {
  every party, name in naming { known.stands_for(name, party) }
}

spec fn is_agreed(entry: Entry, agreed: Set<Text>) -> Bool {
  :cancellation(canceled) = entry else return true
  every party in canceled.circle.parties { agreed.has(party) }
}

pub fn Book.new() -> Book { Book { register: Register(), entries: [] } }

pub fn Book.set_party(edit self, name: Name, role: Role) { @register.set_party(name, role) }

pub fn Book.set_kind(edit self, kind: Kind) { @register.set_kind(kind) }

// Returns the name that the party had until now.
pub fn Book.rename_party(edit self, typed: Str, new_name: Name) -> Name {
  claim @is_same_but_for_names(old self)
  claim if fails { identical(self, old self) }

  @register.rename_party(typed, new_name)
}

// The balances at the end of a day, with the parties' present names.
pub fn Book.balances(self, date: Date) -> Ledger { Ledger.on(@entries, date, @register.naming()) }

// Takes entries out of the book, as if they had never been recorded.
pub fn Book.strike(edit self, ids: [EntryId]) {
  claim if succeeds {
    @entries == (old @entries).filter(entry => not ids.has(entry.id()))
  }

  struck = Set.of(ids)
  var found = Set<EntryId>()
  for entry in @entries {
    if not struck.has(entry.id()) { continue }
    @require_open(entry.date(), "{entry.id()}")
    _ = found.add(entry.id())
  }

  if ids.first_where(id => not found.has(id)) is some(absent) { refuse("there's no {absent}") }
  @entries.retain(entry => not struck.has(entry.id()))
}

pub fn Book.agree(edit self, typed: Str) {
  claim every party: Text {
    @agreed.has(party) == ((old @agreed).has(party) or @register.listing.finds(typed, party))
  }

  _ = @agreed.add(@register.first_name_of(typed))
}

// The circles that have been canceled already stay so.
pub fn Book.withdraw(edit self, typed: Str) {
  // They don't go on agreeing under another name, and nobody else is withdrawn.
  claim every party: Text {
    @agreed.has(party) == ((old @agreed).has(party) and not @register.listing.finds(typed, party))
  }

  _ = @agreed.swap_remove(@register.first_name_of(typed))
}

// Cancels every circle whose parties have all agreed.
pub fn Book.cancel_circles(edit self, today: Date) -> List<Cancellation> {
  claim if succeeds {
    @entries == old @entries + result.map(canceled => Entry.cancellation(canceled))
  }

  // None is backdated, which would change the rent for days gone by.
  claim if succeeds {
    every canceled in result { canceled.date == today }
  }

  if @entries.any(entry => entry.date() > today) {
    refuse("the book goes on past {today}, and a cancellation can't be backdated")
  }

  @require_open(today, "the cancellation")
  balances = @balances(today)
  var made = List<Cancellation>()
  for kind in balances.pools.keys().sorted() {
    for circle in circles.find(balances.pools[kind], @agreed, balances.naming) {
      if not circle.parties.all(party => @agreed.has(party)) {
        panic("the search involved a party who hasn't agreed")
      }

      @last_circle_number =
        @last_circle_number.checked_add(1) else refuse("the circle numbers have run out")
      canceled = Cancellation { number: @last_circle_number, date: today, kind, circle }
      @entries.push(:cancellation(canceled))
      made.push(canceled)
    }
  }

  made
}
