import random

// Each row has the ways to type one letter. No two rows read the same.
const letters: List<List<Text>> = [
  ["i", "ı", "I", "İ", "I\u{307}", "i\u{307}"],
  ["í", "Í", "ı\u{301}", "İ\u{301}"],
  ["į", "Į", "İ\u{328}"],
  ["e", "E"],
  ["é", "É", "e\u{301}", "E\u{200b}\u{301}"],
  ["ė", "E\u{307}"],
  ["ệ", "e\u{302}\u{34f}\u{323}"],
  ["-"],
  ["\u{2011}"],
]

const spaces: [Str] = [" ", "  ", "\u{a0}", "\u{202f} ", "\u{3000}", " \u{200b} "]
const unseen: [Str] = ["", "", "\u{ad}", "\u{200b}", "\u{2060}", "\u{fe0f}", "\u{feff}"]

type Letter = Int where 0 <= it < letters.size
type Word = List<Letter> where 1 <= it.size <= 3

// Types the words in one of their many ways.
fn typed(words: [Word], seed: u64) -> Text {
  var rng = random.new(seed), name = ""
  for at, word in words {
    if at > 0 { name.add(spaces[rng.below(spaces.size)]) }
    for letter in word {
      name.add(letters[letter][rng.below(letters[letter].size)])
      name.add(unseen[rng.below(unseen.size)])
    }
  }

  name
}

test "a name reads the same however it's typed" (words: List<Word>, seed: u64, again: u64) {
  expect reading(typed(words, seed)) == reading(typed(words, again))
}

test "names with other letters, accents or words read differently" (
  one: List<Word>,
  other: List<Word>,
  seed: u64,
) {
  expect (reading(typed(one, seed)) == reading(typed(other, seed))) == (one == other)
}

test "a space between two words counts, and one at the end doesn't" {
  expect reading("De Vlugt") != reading(each("DeVlugt", "De\u{200b}Vlugt", "De-Vlugt"))
  expect reading("De Vlugt") == reading(each("De Vlugt \u{200b}", "\u{feff} De Vlugt"))
}
