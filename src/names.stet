// Names of parties and kinds, as people read them.
import unicode

// What two names have in common if they read the same: they differ only in case, in invisible
// characters, in the spaces between their words, or in the dot on an i.
pub fn reading(name: Str) -> Text { reading_of_key(unicode.name_key(name)) }

// The same from a name's `unicode.name_key`, which is all that's kept of an earlier name.
pub fn reading_of_key(key: Str) -> Text {
  var visible = "", letters = "", is_on_i = false
  for c in key.chars {
    if not unicode.is_default_ignorable(c) { visible.push_char(c) }
  }

  for c in unicode.nfd(visible).chars {
    if not is_accent(c) { is_on_i = c is 'i' | 'ı' }
    if is_on_i and c == dot_above { continue }
    letters.push_char(if c == 'ı' { 'i' } else { c })
  }

  unicode.words(letters).join(" ")
}

// In a key, İ is an i with this after it.
const dot_above: Char = '\u{307}'

fn is_accent(c: Char) -> Bool { unicode.category(c) == :nonspacing_mark }
