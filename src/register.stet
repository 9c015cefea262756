// The parties and the kinds of equipment that a slip may name. They're registered beforehand so
// that a misspelled name is refused, and doesn't open a new account. names.stet explains the words
// for names.
part register/listing

import json { Json }
import unicode
import ./names { Index, Name, Naming, name_in, reading, reading_of_key, require_visible }
import ./refusal { refuse }

pub type Role = grower | hauler | buyer | auction

// `new_name` is the present name, if that isn't the first.
pub data Party { first_name: Name, role: Role, new_name: Name? = none }
pub Party is Json { first_name as "name" }

pub fn Party.present_name(self) -> Name { @new_name else @first_name }

pub type Euro = Decimal(2)
pub type Rate = Euro where it >= 0, "can't be negative"
pub type FreeDays = Int where it >= 0, "can't be negative"
pub data Kind { name: Name, free_days: FreeDays, daily_rent: Rate }

// Only the listing is saved. The readings are worked out from it, and kept in step with it.
pub type Register { pub readonly listing: Listing, readings: Readings }
  // **Registered once.** No party or kind is listed twice.
  claim @listing.is_keyed_by_name()
  // **One party.** Everyone goes by a name that's theirs alone.
  claim @listing.has_clear_names()
  claim @readings.are_of(@listing)

pub fn Register.new() -> Register { Register { listing: Listing {}, readings: Readings {} } }

pub fn Register.of(take listing: Listing) -> Register {
  claim succeeds == ((old listing).is_keyed_by_name() and (old listing).has_clear_names())
  claim if succeeds { identical(result.listing, old listing) }

  listing.check_keys()
  listing.check_names()
  readings = listing.readings()
  Register { listing, readings }
}

// Finds the parties and the kinds by how their names read.
data Readings { parties: Index = Index(), kinds: Index = Index() }

spec fn Readings.are_of(self, known: Listing) -> Bool {
  every read_as: Text {
    every key: Text {
      @parties.fitting(read_as).has(key) == known.fits_party(read_as, key)
        and @kinds.fitting(read_as).has(key) == known.fits_kind(read_as, key)
    }
  }
}

fn Listing.readings(self) -> Readings {
  claim result.are_of(self)

  var parties = Index.of(@parties)
  for later, holder in @later_names {
    invariant every read_as: Text {
      every key: Text {
        parties.fitting(read_as).has(key)
          == ((@parties.has(key) and reading_of_key(key) == read_as)
            or any done, each in @later_names {
              not _rest.has(done) and each == key and reading_of_key(done) == read_as
            })
      }
    }

    parties.add(reading_of_key(later), holder)
  }

  Readings { parties, kinds: Index.of(@kinds) }
}

pub fn Register.naming(self) -> Naming {
  claim every _, party in @listing.parties {
    name_in(result, party.first_name) == party.present_name()
  }

  claim every registered, name in result {
    any _, party in @listing.parties { party.first_name == registered and party.new_name == name }
  }

  var naming = Map<Text, Name>()
  for _, party in @listing.parties {
    if party.new_name is some(new_name) { naming[party.first_name] = new_name }
  }

  naming
}

// The parties' first names and the kinds' names, for checking many slips against.
pub data StoredNames { parties: Set<Text> = Set(), kinds: Set<Text> = Set() }

pub spec fn StoredNames.are_of(self, known: Listing) -> Bool {
  every name: Text {
    @parties.has(name) == known.has_party(name) and @kinds.has(name) == known.has_kind(name)
  }
}

pub fn Register.stored_names(self) -> StoredNames {
  claim result.are_of(@listing)

  var names = StoredNames {}
  for _, party in @listing.parties { _ = names.parties.add(party.first_name) }
  for _, kind in @listing.kinds { _ = names.kinds.add(kind.name) }
  names
}

// Adds a party, or changes the role of the one who has or had this name.
pub fn Register.set_party(edit self, name: Name, role: Role) {
  claim @listing.keeps_names_of(old @listing) and @listing.adds_no_namesake_to(old @listing)
  claim identical(@listing.kinds, old @listing.kinds)

  key = @party_key(name)
  if edit @listing.parties.get(key) is some(party) {
    party.role = role
    return
  }

  require_visible(name)
  prove key == unicode.name_key(name) and not @listing.later_names.has(key)
  @listing.parties[key] = Party { first_name: name, role }
  @readings.parties.add(reading(name), key)
  prove every read_as: Text {
    every each: Text {
      @listing.fits_party(read_as, each)
        == ((old @listing).fits_party(read_as, each) or (read_as == reading(name) and each == key))
    }
  }
}

// Returns the name that the party had until now.
pub fn Register.rename_party(edit self, typed: Str, new_name: Name) -> Name {
  claim @listing.is_same_but_for_names(old @listing) and @listing.keeps_names_of(old @listing)
  claim @listing.adds_no_namesake_to(old @listing)
  claim if fails { identical(self, old self) }

  // It's only refused if the one name finds nobody, or the other is invisible or fits someone else.
  claim every key, party in old @listing.parties {
    if (old @listing).finds(typed, party.first_name) and (old @listing).is_free_for(key, new_name) {
      succeeds or reading(new_name) == ""
    }
  }

  claim if succeeds {
    any party: Text { (old @listing).finds(typed, party) }
  }

  // That party goes by the new name, and the others stay as they were.
  claim if succeeds {
    every key, party in old @listing.parties {
      if (old @listing).finds(typed, party.first_name) {
        result == party.present_name() and @listing.parties[key].present_name() == new_name
      } else {
        @listing.parties[key] == party
      }
    }
  }

  require_visible(new_name)
  key = @party_key(typed)
  was = @listing.parties.get(key)?.present_name() else refuse(no_party(typed))
  if new_name == was { return was }

  @require_free(new_name, key)
  @listing.give_name(key, new_name)
  @readings.parties.add(reading(new_name), key)
  was
}

// Refuses a name that fits anyone but the party under `key`. Whoever spells it that way is named.
fn Register.require_free(self, name: Str, key: Text) {
  claim succeeds == @listing.is_free_for(key, name)
  claim if succeeds {
    @listing.exact_key(name) == key or not @listing.parties.has(@listing.exact_key(name))
  }

  (exact, fitting) = (@listing.exact_key(name), @readings.parties.fitting(reading(name)))
  prove every other: Text {
    fitting.has(other) == @listing.fits_party(reading(name), other)
  }

  prove if @listing.parties.has(exact) { @listing.fits_party(reading(name), exact) }
  prove every other in fitting { @listing.parties.has(other) }
  holders = [exact] + fitting
  for done, holder in holders {
    invariant every other in holders[..done] { other == key or not @listing.parties.has(other) }

    if holder != key and @listing.parties.get(holder) is some(other) {
      refuse("\"{name}\" already stands for another party, {other.present_name()}")
    }
  }
}

// Adds a kind, or changes its terms. Its name keeps its first spelling, since slips store that.
pub fn Register.set_kind(edit self, kind: Kind) {
  claim @listing.adds_no_namesake_to(old @listing)
  claim identical(@listing.parties, old @listing.parties)
    and identical(@listing.later_names, old @listing.later_names)
  claim every key, kind_was in old @listing.kinds { @listing.kinds.get(key)?.name == kind_was.name }

  key = @kind_key(kind.name)
  if not @listing.kinds.has(key) {
    require_visible(kind.name)
    @readings.kinds.add(reading(kind.name), key)
  }

  edit known = @listing.kinds.get_or_insert(key, kind)
  known = Kind { ..kind, name: known.name }
}

// Where the party whom this name finds is listed, or where a new one would be.
fn Register.party_key(self, typed: Str) -> Text {
  claim every party: Text {
    @listing.finds(typed, party) == (succeeds and @listing.parties.get(result)?.first_name == party)
  }

  key = @listing.exact_key(typed)
  prove if not @listing.parties.has(key) {
    every party: Text { not @listing.stands_for(typed, party) }
  }

  prove every other: Text {
    @readings.parties.fitting(reading(typed)).has(other)
      == @listing.fits_party(reading(typed), other)
  }

  if @listing.parties.has(key) { key } else { @readings.parties.only_fit(typed, "party") else key }
}

fn Register.kind_key(self, typed: Str) -> Text {
  key = unicode.name_key(typed)
  if @listing.kinds.has(key) { key } else { @readings.kinds.only_fit(typed, "kind") else key }
}

fn no_party(typed: Str) -> Text { "no party is called \"{typed}\"" }

pub fn Register.first_name_of(self, typed: Str) -> Text {
  claim every party: Text {
    @listing.finds(typed, party) == (succeeds and result == party)
  }

  @listing.parties.get(@party_key(typed))?.first_name else refuse(no_party(typed))
}

pub fn Register.first_names(self) -> List<Text> {
  @listing.parties.values().map(party => party.first_name)
}

pub fn Register.party(self, first_name: Str) -> read Party {
  @listing.parties[unicode.name_key(first_name)]
}

pub fn Register.kind_name(self, typed: Str) -> Text {
  @listing.kinds.get(@kind_key(typed))?.name else refuse("no kind is called \"{typed}\"")
}

pub fn Register.sorted_kinds(self) -> List<Kind> {
  claim result.all_distinct(kind => kind.name)
  claim is_permutation(result, @listing.kinds.values())

  @listing.kinds.values().sorted_by(kind => kind.name[..])
}
