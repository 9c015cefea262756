// The parties and the kinds of equipment that a slip may name. They're registered beforehand so
// that a misspelled name is refused, and doesn't open a new account. names.stet explains the words
// for names.
import json { Json }
import unicode
import ./names { Index, Name, Naming, name_in, reading, reading_of_key, require_visible }
import ./refusal { refuse }

pub spec fn have_same_key(one: Str, other: Str) -> Bool {
  unicode.name_key(one) == unicode.name_key(other)
}

pub type Role = grower | hauler | buyer | auction

// `new_name` is the present name, if that isn't the first.
pub data Party { first_name: Name, role: Role, new_name: Name? = none }
pub Party is Json { first_name as "name" }

pub fn Party.present_name(self) -> Name { @new_name else @first_name }

pub type Euro = Decimal(2)
pub type Rate = Euro where it >= 0, "can't be negative"
pub type FreeDays = Int where it >= 0, "can't be negative"
pub data Kind { name: Name, free_days: FreeDays, daily_rent: Rate }

// All are keyed by `unicode.name_key`, so a name can be typed in any case. Other spellings are
// found through `Readings`, since an older book may have two parties or kinds that read the same.
pub data Register {
  parties: Map<Text, Party> = Map(),
  kinds: Map<Text, Kind> = Map(),
  later_names: Map<Text, Text> = Map(),  // the party's key, for each other name that they've had
}

// Builds from before `rename` can go on opening a book until someone is renamed or a week is
// closed.
pub Register is Json { omits_defaults = true }

// A name has only one key, so a register that keeps to this lists nothing twice.
pub spec fn Register.is_keyed_by_name(self) -> Bool {
  (every key, party in @parties { key == unicode.name_key(party.first_name) })
    and every key, kind in @kinds { key == unicode.name_key(kind.name) }
}

pub fn Register.check_keys(self) {
  claim succeeds == @is_keyed_by_name()

  for key, party in @parties { check_key(key, party.first_name) }
  for key, kind in @kinds { check_key(key, kind.name) }
}

fn check_key(key: Text, name: Str) {
  if key != unicode.name_key(name) { refuse("{name} is registered under \"{key}\"") }
}

// Whether this name is, or once was, that of the party who's registered as `party`.
pub spec fn Register.stands_for(self, name: Str, party: Text) -> Bool {
  @has_party(party)
    and (have_same_key(party, name)
      or @later_names.get(unicode.name_key(name)) == unicode.name_key(party))
}

// Whether each later name belongs to just one party, and everyone goes by a name of their own.
pub spec fn Register.has_clear_names(self) -> Bool {
  (every later, key in @later_names { not @parties.has(later) and @parties.has(key) })
    and every _, party in @parties { @stands_for(party.present_name(), party.first_name) }
}

// **One party.** A name never stands for two parties, in any case.
pub proof fn no_name_is_shared(known: Register, name: Str, again: Str, one: Text, other: Text) {
  require known.is_keyed_by_name(), known.has_clear_names(), have_same_key(name, again)

  claim if known.stands_for(name, one) and known.stands_for(again, other) { one == other }
}

// Whether every name still stands for the party that it did.
pub spec fn Register.keeps_names_of(self, was: Register) -> Bool {
  every name: Text {
    every party: Text {
      if was.stands_for(name, party) { @stands_for(name, party) }
    }
  }
}

// Whether the party who's listed under `key` has or had a name with this reading.
pub spec fn Register.fits_party(self, read_as: Text, key: Text) -> Bool {
  opaque

  (@parties.has(key) and reading_of_key(key) == read_as)
    or any later, holder in @later_names { holder == key and reading_of_key(later) == read_as }
}

pub spec fn Register.fits_kind(self, read_as: Text, key: Text) -> Bool {
  @kinds.has(key) and reading_of_key(key) == read_as
}

// Whether typing this finds the party who's registered as `party`: it's one of their names, or it
// reads like one of theirs and like nobody else's.
pub spec fn Register.finds(self, typed: Str, party: Text) -> Bool {
  @stands_for(typed, party)
    or (@has_party(party) and every key: Text {
      @fits_party(reading(typed), key) == (key == unicode.name_key(party))
    })
}

// Whether any two parties or kinds whose names read the same were like that already, and no party
// has been given such a name since, not even an earlier one of their own.
pub spec fn Register.adds_no_namesake_to(self, was: Register) -> Bool {
  every read_as: Text {
    every key: Text {
      every other: Text {
        (if key != other and @fits_party(read_as, key) and @fits_party(read_as, other) {
          was.fits_party(read_as, key) and not @was_given(read_as, key, was)
        })
          and if key != other and @fits_kind(read_as, key) and @fits_kind(read_as, other) {
            was.fits_kind(read_as, key)
          }
      }
    }
  }
}

spec fn Register.was_given(self, read_as: Text, key: Text, was: Register) -> Bool {
  @parties.get(key) is some(party)
    and reading(party.present_name()) == read_as
    and was.parties.get(key)?.present_name() != party.present_name()
}

// Whether it has the same kinds, and the same parties in the same roles, whatever they go by.
pub spec fn Register.is_same_but_for_names(self, was: Register) -> Bool {
  identical(@kinds, was.kinds) and every key: Text {
    @parties.get(key)?.first_name == was.parties.get(key)?.first_name
      and @parties.get(key)?.role == was.parties.get(key)?.role
  }
}

pub fn Register.check_names(self) {
  proved require @is_keyed_by_name()

  claim succeeds == @has_clear_names()

  for later, key in @later_names {
    if @parties.has(later) { refuse("\"{later}\" is registered twice") }
    if not @parties.has(key) {
      refuse("\"{later}\" stands for \"{key}\", who isn't in the register")
    }
  }

  for _, party in @parties { @check_name(party.present_name(), party.first_name) }
}

pub fn Register.check_name(self, name: Str, party: Text) {
  if @parties.get(@exact_key(name))?.first_name != party {
    refuse("{party} goes by {name}, which isn't registered as their name")
  }
}

// Whether a party is registered with just this spelling.
pub spec fn Register.has_party(self, name: Text) -> Bool {
  any _, party in @parties { party.first_name == name }
}

pub spec fn Register.has_kind(self, name: Text) -> Bool {
  any _, kind in @kinds { kind.name == name }
}

pub fn Register.naming(self) -> Naming {
  claim if @is_keyed_by_name() {
    every _, party in @parties { name_in(result, party.first_name) == party.present_name() }
  }

  claim every registered, name in result {
    any _, party in @parties { party.first_name == registered and party.new_name == name }
  }

  var naming = Map<Text, Name>()
  for _, party in @parties {
    if party.new_name is some(new_name) { naming[party.first_name] = new_name }
  }

  naming
}

// The parties' first names and the kinds' names, for checking many slips against.
pub data StoredNames { parties: Set<Text> = Set(), kinds: Set<Text> = Set() }

pub spec fn StoredNames.are_of(self, known: Register) -> Bool {
  every name: Text {
    @parties.has(name) == known.has_party(name) and @kinds.has(name) == known.has_kind(name)
  }
}

pub fn Register.stored_names(self) -> StoredNames {
  claim result.are_of(self)

  var names = StoredNames {}
  for _, party in @parties { _ = names.parties.add(party.first_name) }
  for _, kind in @kinds { _ = names.kinds.add(kind.name) }
  names
}

// Finds the parties and the kinds by how their names read. It isn't saved.
pub data Readings { parties: Index = Index(), kinds: Index = Index() }

pub spec fn Readings.are_of(self, known: Register) -> Bool {
  every read_as: Text {
    every key: Text {
      @parties.fitting(read_as).has(key) == known.fits_party(read_as, key)
        and @kinds.fitting(read_as).has(key) == known.fits_kind(read_as, key)
    }
  }
}

pub fn Register.readings(self) -> Readings {
  claim result.are_of(self)

  var parties = Index.of(@parties)
  for later, holder in @later_names {
    invariant every read_as: Text {
      every key: Text {
        parties.fitting(read_as).has(key)
          == ((@parties.has(key) and reading_of_key(key) == read_as)
            or any done, each in @later_names {
              not _rest.has(done) and each == key and reading_of_key(done) == read_as
            })
      }
    }

    parties.add(reading_of_key(later), holder)
  }

  Readings { parties, kinds: Index.of(@kinds) }
}

// Adds a party, or changes the role of the one who has or had this name.
pub fn Register.set_party(edit self, name: Name, role: Role, edit readings: Readings) {
  proved require @is_keyed_by_name() and @has_clear_names() and readings.are_of(self)

  claim @is_keyed_by_name() and @has_clear_names() and readings.are_of(self)
  claim @keeps_names_of(old self) and @adds_no_namesake_to(old self)
  claim identical(@kinds, old @kinds)

  key = @party_key(name, readings)
  if edit @parties.get(key) is some(party) {
    party.role = role
    return
  }

  require_visible(name)
  prove key == unicode.name_key(name) and not @later_names.has(key)
  @parties[key] = Party { first_name: name, role }
  readings.parties.add(reading(name), key)
  prove every read_as: Text {
    every each: Text {
      @fits_party(read_as, each)
        == ((old self).fits_party(read_as, each) or (read_as == reading(name) and each == key))
    }
  }
}

// Returns the name that the party had until now.
pub fn Register.rename_party(
  edit self,
  typed: Str,
  new_name: Name,
  edit readings: Readings,
) -> Name {
  proved require @is_keyed_by_name() and @has_clear_names() and readings.are_of(self)

  claim @is_keyed_by_name() and @has_clear_names() and readings.are_of(self)
  claim @is_same_but_for_names(old self) and @keeps_names_of(old self)
  claim @adds_no_namesake_to(old self)
  claim if fails {
    identical(self, old self) and identical(readings, old readings)
  }

  // It's only refused if the one name finds nobody, or the other is invisible or fits someone else.
  claim every key, party in old @parties {
    if (old self).finds(typed, party.first_name) and (old self).is_free_for(key, new_name) {
      succeeds or reading(new_name) == ""
    }
  }

  claim if succeeds {
    any party: Text { (old self).finds(typed, party) }
  }

  // That party goes by the new name, and the others stay as they were.
  claim if succeeds {
    every key, party in old @parties {
      if (old self).finds(typed, party.first_name) {
        result == party.present_name() and @parties[key].present_name() == new_name
      } else {
        @parties[key] == party
      }
    }
  }

  require_visible(new_name)
  key = @party_key(typed, readings)
  was = @parties.get(key)?.present_name() else refuse(no_party(typed))
  if new_name == was { return was }

  @require_free(new_name, key, readings)
  @give_name(key, new_name)
  readings.parties.add(reading(new_name), key)
  was
}

fn Register.give_name(edit self, key: Text, name: Name) {
  proved require @is_keyed_by_name() and @has_clear_names() and @parties.has(key)
  proved require @exact_key(name) == key or not @parties.has(@exact_key(name))

  claim @is_keyed_by_name() and @has_clear_names()
  claim @is_same_but_for_names(old self) and @keeps_names_of(old self)
  claim @parties[key].present_name() == name
  claim every other: Text {
    other == key or @parties.get(other) == (old @parties).get(other)
  }

  claim every read_as: Text {
    every each: Text {
      @fits_party(read_as, each)
        == ((old self).fits_party(read_as, each) or (read_as == reading(name) and each == key))
    }
  }

  new_key = @exact_key(name)
  if new_key != key { @later_names[new_key] = key }
  edit party = @parties[key]
  party.new_name = if name == party.first_name { none } else { name }
}

// Whether a name fits nobody, apart from the party who's listed under `key`.
spec fn Register.is_free_for(self, key: Text, name: Str) -> Bool {
  every other: Text { other == key or not @fits_party(reading(name), other) }
}

// Refuses a name that fits anyone but the party under `key`. Whoever spells it that way is named.
fn Register.require_free(self, name: Str, key: Text, readings: Readings) {
  proved require @has_clear_names() and readings.are_of(self)

  claim succeeds == @is_free_for(key, name)
  claim if succeeds {
    @exact_key(name) == key or not @parties.has(@exact_key(name))
  }

  (exact, fitting) = (@exact_key(name), readings.parties.fitting(reading(name)))
  prove every other: Text { fitting.has(other) == @fits_party(reading(name), other) }
  prove if @parties.has(exact) { @fits_party(reading(name), exact) }
  prove every other in fitting { @parties.has(other) }
  holders = [exact] + fitting
  for done, holder in holders {
    invariant every other in holders[..done] { other == key or not @parties.has(other) }

    if holder != key and @parties.get(holder) is some(other) {
      refuse("\"{name}\" already stands for another party, {other.present_name()}")
    }
  }
}

// Adds a kind, or changes its terms. Its name keeps its first spelling, since slips store that.
pub fn Register.set_kind(edit self, kind: Kind, edit readings: Readings) {
  proved require @is_keyed_by_name() and readings.are_of(self)

  claim @is_keyed_by_name() and readings.are_of(self) and @adds_no_namesake_to(old self)
  claim identical(@parties, old @parties) and identical(@later_names, old @later_names)
  claim every key, kind_was in old @kinds { @kinds.get(key)?.name == kind_was.name }

  key = @kind_key(kind.name, readings)
  if not @kinds.has(key) {
    require_visible(kind.name)
    readings.kinds.add(reading(kind.name), key)
  }

  edit known = @kinds.get_or_insert(key, kind)
  known = Kind { ..kind, name: known.name }
}

// Where the party who has or had just this spelling, in any case, is listed, or else a free key.
fn Register.exact_key(self, name: Str) -> Text {
  key = unicode.name_key(name)
  @later_names.get(key) else key
}

// Where the party whom this name finds is listed, or where a new one would be.
fn Register.party_key(self, typed: Str, readings: Readings) -> Text {
  claim if @is_keyed_by_name() and @has_clear_names() and readings.are_of(self) {
    every party: Text {
      @finds(typed, party) == (succeeds and @parties.get(result)?.first_name == party)
    }
  }

  key = @exact_key(typed)
  prove if @is_keyed_by_name() and not @parties.has(key) and @has_clear_names() {
    every party: Text { not @stands_for(typed, party) }
  }

  prove if readings.are_of(self) {
    every other: Text {
      readings.parties.fitting(reading(typed)).has(other) == @fits_party(reading(typed), other)
    }
  }

  if @parties.has(key) { key } else { readings.parties.only_fit(typed, "party") else key }
}

fn Register.kind_key(self, typed: Str, readings: Readings) -> Text {
  key = unicode.name_key(typed)
  if @kinds.has(key) { key } else { readings.kinds.only_fit(typed, "kind") else key }
}

fn no_party(typed: Str) -> Text { "no party is called \"{typed}\"" }

pub fn Register.first_name_of(self, typed: Str, readings: Readings) -> Text {
  claim if @is_keyed_by_name() and @has_clear_names() and readings.are_of(self) {
    every party: Text { @finds(typed, party) == (succeeds and result == party) }
  }

  @parties.get(@party_key(typed, readings))?.first_name else refuse(no_party(typed))
}

pub fn Register.first_names(self) -> List<Text> { @parties.values().map(party => party.first_name) }

pub fn Register.party(self, first_name: Str) -> read Party {
  @parties[unicode.name_key(first_name)]
}

pub fn Register.kind_name(self, typed: Str, readings: Readings) -> Text {
  @kinds.get(@kind_key(typed, readings))?.name else refuse("no kind is called \"{typed}\"")
}

pub fn Register.sorted_kinds(self) -> List<Kind> {
  claim if @is_keyed_by_name() { result.all_distinct(kind => kind.name) }
  claim is_permutation(result, @kinds.values())

  @kinds.values().sorted_by(kind => kind.name[..])
}
