// The register as the book's file has it, and the terms in which claims speak of its names.
part of register

// Each map is keyed by a name's key. Someone may have edited the file, so `Register.of` checks it.
pub data Listing {
  parties: Map<Text, Party> = Map(),
  kinds: Map<Text, Kind> = Map(),
  later_names: Map<Text, Text> = Map(),  // the party's key, for each other name that they've had
}

// Builds from before `rename` can go on opening a book until someone is renamed or a week is
// closed.
pub Listing is Json { omits_defaults = true }

// A name has only one key, so a register that keeps to this lists nothing twice.
pub spec fn Listing.is_keyed_by_name(self) -> Bool {
  (every key, party in @parties { key == unicode.name_key(party.first_name) })
    and every key, kind in @kinds { key == unicode.name_key(kind.name) }
}

fn Listing.check_keys(self) {
  claim succeeds == @is_keyed_by_name()

  for key, party in @parties { check_key(key, party.first_name) }
  for key, kind in @kinds { check_key(key, kind.name) }
}

fn check_key(key: Text, name: Str) {
  if key != unicode.name_key(name) { refuse("{name} is registered under \"{key}\"") }
}

pub spec fn have_same_key(one: Str, other: Str) -> Bool {
  unicode.name_key(one) == unicode.name_key(other)
}

// Whether a party is registered with just this spelling.
pub spec fn Listing.has_party(self, name: Text) -> Bool {
  any _, party in @parties { party.first_name == name }
}

pub spec fn Listing.has_kind(self, name: Text) -> Bool {
  any _, kind in @kinds { kind.name == name }
}

// Whether this name is, or once was, that of the party who's registered as `party`.
pub spec fn Listing.stands_for(self, name: Str, party: Text) -> Bool {
  @has_party(party)
    and (have_same_key(party, name)
      or @later_names.get(unicode.name_key(name)) == unicode.name_key(party))
}

// Whether each later name belongs to just one party, and everyone goes by a name of their own.
pub spec fn Listing.has_clear_names(self) -> Bool {
  (every later, key in @later_names { not @parties.has(later) and @parties.has(key) })
    and every _, party in @parties { @stands_for(party.present_name(), party.first_name) }
}

fn Listing.check_names(self) {
  proved require @is_keyed_by_name()

  claim succeeds == @has_clear_names()

  for later, key in @later_names {
    if @parties.has(later) { refuse("\"{later}\" is registered twice") }
    if not @parties.has(key) {
      refuse("\"{later}\" stands for \"{key}\", who isn't in the register")
    }
  }

  for _, party in @parties { @check_name(party.present_name(), party.first_name) }
}

pub fn Listing.check_name(self, name: Str, party: Text) {
  if @parties.get(@exact_key(name))?.first_name != party {
    refuse("{party} goes by {name}, which isn't registered as their name")
  }
}

// **One party.** A name never stands for two parties, in any case.
pub proof fn no_name_is_shared(known: Listing, name: Str, again: Str, one: Text, other: Text) {
  require known.is_keyed_by_name(), known.has_clear_names(), have_same_key(name, again)

  claim if known.stands_for(name, one) and known.stands_for(again, other) { one == other }
}

// Where the party who has or had just this spelling, in any case, is listed, or else a free key.
fn Listing.exact_key(self, name: Str) -> Text {
  key = unicode.name_key(name)
  @later_names.get(key) else key
}

fn Listing.give_name(edit self, key: Text, name: Name) {
  proved require @is_keyed_by_name() and @has_clear_names() and @parties.has(key)
  proved require @exact_key(name) == key or not @parties.has(@exact_key(name))

  claim @is_keyed_by_name() and @has_clear_names()
  claim @is_same_but_for_names(old self) and @keeps_names_of(old self)
  claim @parties[key].present_name() == name
  claim every other: Text {
    other == key or @parties.get(other) == (old @parties).get(other)
  }

  claim every read_as: Text {
    every each: Text {
      @fits_party(read_as, each)
        == ((old self).fits_party(read_as, each) or (read_as == reading(name) and each == key))
    }
  }

  new_key = @exact_key(name)
  if new_key != key { @later_names[new_key] = key }
  edit party = @parties[key]
  party.new_name = if name == party.first_name { none } else { name }
}

// Whether every name still stands for the party that it did.
pub spec fn Listing.keeps_names_of(self, was: Listing) -> Bool {
  every name: Text {
    every party: Text {
      if was.stands_for(name, party) { @stands_for(name, party) }
    }
  }
}

// Whether the party who's listed under `key` has or had a name with this reading.
pub spec fn Listing.fits_party(self, read_as: Text, key: Text) -> Bool {
  opaque

  (@parties.has(key) and reading_of_key(key) == read_as)
    or any later, holder in @later_names { holder == key and reading_of_key(later) == read_as }
}

pub spec fn Listing.fits_kind(self, read_as: Text, key: Text) -> Bool {
  @kinds.has(key) and reading_of_key(key) == read_as
}

// Whether a name fits nobody, apart from the party who's listed under `key`.
spec fn Listing.is_free_for(self, key: Text, name: Str) -> Bool {
  every other: Text { other == key or not @fits_party(reading(name), other) }
}

// Whether typing this finds the party who's registered as `party`: it's one of their names, or it
// reads like one of theirs and like nobody else's.
pub spec fn Listing.finds(self, typed: Str, party: Text) -> Bool {
  @stands_for(typed, party)
    or (@has_party(party) and every key: Text {
      @fits_party(reading(typed), key) == (key == unicode.name_key(party))
    })
}

// Whether any two parties or kinds whose names read the same were like that already, and no party
// has been given such a name since, not even an earlier one of their own.
pub spec fn Listing.adds_no_namesake_to(self, was: Listing) -> Bool {
  every read_as: Text {
    every key: Text {
      every other: Text {
        (if key != other and @fits_party(read_as, key) and @fits_party(read_as, other) {
          was.fits_party(read_as, key) and not @was_given(read_as, key, was)
        })
          and if key != other and @fits_kind(read_as, key) and @fits_kind(read_as, other) {
            was.fits_kind(read_as, key)
          }
      }
    }
  }
}

spec fn Listing.was_given(self, read_as: Text, key: Text, was: Listing) -> Bool {
  @parties.get(key) is some(party)
    and reading(party.present_name()) == read_as
    and was.parties.get(key)?.present_name() != party.present_name()
}

// Whether it has the same kinds, and the same parties in the same roles, whatever they go by.
pub spec fn Listing.is_same_but_for_names(self, was: Listing) -> Bool {
  identical(@kinds, was.kinds) and every key: Text {
    @parties.get(key)?.first_name == was.parties.get(key)?.first_name
      and @parties.get(key)?.role == was.parties.get(key)?.role
  }
}
