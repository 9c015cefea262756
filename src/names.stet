// The names of parties and kinds. A party has two names that matter:
// - Their *first name* is the one that they were registered under. It never changes, so it's what
//   identifies them in slips, circles, agreements and balances. There, a Text called `party`,
//   `borrower` or `lender` holds one. A kind has only this name.
// - Their *present name* is the one that they go by, and that's printed. It's the first name until
//   they're renamed.
//
// Any name can be reduced in two steps, to find whose it is:
// - Its *key*, `unicode.name_key`, drops the case. The saved register is keyed by that, and a key
//   belongs to one party at most.
// - Its *reading* drops all else that a reader wouldn't notice. Names with one reading are what
//   README.md calls the same name. The register can't be keyed by readings, since an older book may
//   have two parties with the same one.
//
// Three tables are worked out from the register, each for a different question:
// - A `Naming` says what to print for a first name. A closed week saves its own, so that a later
//   rename doesn't show on its statements.
// - The register's `Readings` say whom a typed name fits, for when its key finds nobody, and for
//   refusing a namesake.
// - `StoredNames` say whether a slip or an agreement spells a first name exactly, without the cost
//   of a key for each.
import unicode
import ./refusal { refuse }

pub type Name = Text where is_name(it), "must be one line of text, with no space at either end"

fn is_name(text: Str) -> Bool {
  not text.is_empty()
    and text == unicode.trim(text)
    and not text.chars.any(c => c.is_unsafe_to_print() or c is '\t' | '\n')
}

// What the parties go by at some time, by their first names. Those who go by that are left out.
pub type Naming = Map<Text, Name>

pub fn name_in(naming: Naming, first_name: Str) -> Str { naming.get(first_name) else first_name }

// What two names have in common if they read the same: they differ only in case, in invisible
// characters, in the spaces between their words, or in the dot on an i.
pub fn reading(name: Str) -> Text { reading_of_key(unicode.name_key(name)) }

// The same from a name's `unicode.name_key`, which is all that's kept of an earlier name.
pub fn reading_of_key(key: Str) -> Text {
  var visible = "", letters = "", is_on_i = false
  for c in key.chars {
    if not unicode.is_default_ignorable(c) { visible.push_char(c) }
  }

  for c in unicode.nfd(visible).chars {
    if not is_accent(c) { is_on_i = c is 'i' | 'ı' }
    if is_on_i and c == dot_above { continue }
    letters.push_char(if c == 'ı' { 'i' } else { c })
  }

  unicode.words(letters).join(" ")
}

// In a key, İ is an i with this after it.
const dot_above: Char = '\u{307}'

pub fn is_accent(c: Char) -> Bool { unicode.category(c) == :nonspacing_mark }

// The failure for a new name that nobody could see.
pub data Invisible {}

pub fn require_visible(name: Str) {
  if reading(name).is_empty() { fail Invisible {} }
}

// For each reading, the register's keys of those whom it fits. Only an older book has several.
pub type Index { keys: Map<Text, List<Text>> = Map() }

pub fn Index.new() -> Index { Index {} }

pub fn Index.of<T>(listed: Map<Text, T>) -> Index {
  claim every read_as: Text {
    every key: Text {
      result.fitting(read_as).has(key) == (listed.has(key) and reading_of_key(key) == read_as)
    }
  }

  var index = Index()
  for next, _ in listed {
    invariant every read_as: Text {
      every key: Text {
        index.fitting(read_as).has(key)
          == (listed.has(key) and not _rest.has(key) and reading_of_key(key) == read_as)
      }
    }

    index.add(reading_of_key(next), next)
  }

  index
}

pub fn Index.fitting(self, read_as: Text) -> [Text] { @keys.get(read_as) else [] }

pub fn Index.add(edit self, read_as: Text, key: Text) {
  claim every any_reading: Text {
    every any_key: Text {
      @fitting(any_reading).has(any_key)
        == ((old self).fitting(any_reading).has(any_key)
          or (any_reading == read_as and any_key == key))
    }
  }

  @keys.get_or_insert(read_as, []).push_unique(key)
}

// The key of the only one whom a name fits, or none if it fits nobody.
pub fn Index.only_fit(self, typed: Str, what: Str) -> Text? {
  claim if fails {
    fits = @fitting(reading(typed))
    fits.size > 0 and any other in fits { other != fits[0] }
  }

  claim if succeeds {
    every key: Text { @fitting(reading(typed)).has(key) == (result == key) }
  }

  keys = @fitting(reading(typed))
  first = try keys.first()
  if keys.any(key => key != first) {
    refuse("\"{typed}\" fits more than one {what}: spell it just as it was registered")
  }

  first
}
