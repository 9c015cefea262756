// The order in which parties are listed, and served on a tie.
import ./names { Naming, is_accent, name_in, reading }

// `by_code` puts Zon before de Jong. It's only for statements that were made final in that order.
pub type Order = alphabetical | by_code

// Sorts first names by what those parties go by.
pub fn sorted(parties: [Text], naming: Naming, order: Order = :alphabetical) -> List<Text> {
  match order {
    :alphabetical => parties.sorted_by(party => sort_key(name_in(naming, party)))
    :by_code => parties.sorted_by(party => name_in(naming, party))
  }
}

// Names sort as they read, but without their accents. Those that tie go by their characters' codes.
fn sort_key(name: Str) -> (Text, Text) {
  var plain = ""
  for c in reading(name).chars {
    if not is_accent(c) { plain.push_char(c) }
  }

  (plain, name)
}

// Where each party comes in that order, for sorting many rows by.
pub type Places = Map<Text, Int>

pub fn places(parties: [Text], naming: Naming, order: Order = :alphabetical) -> Places {
  var found = Map<Text, Int>()
  for place, party in sorted(parties, naming, order) { found[party] = place }
  found
}
