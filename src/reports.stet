// Lays out what the commands print.
import unicode { Align }
import ./book { Book, Loaded }

// A column whose heading begins with > is aligned to the right.
fn columns(headings: [Str], rows: [List<Text>]) -> Text {
  alignments = headings.map(heading => if heading.starts_with(">") { Align.right } else { :left })
  header = headings.map(heading => copy heading.trim_prefix(">"))
  unicode.format_table([header] + rows, alignments)
}

pub fn register(book: Book) -> Text {
  var parties = List<List<Text>>(), kinds = List<List<Text>>()
  for party in book.register.sorted_parties() { parties.push([party.name, party.role.name]) }
  for kind in book.register.sorted_kinds() {
    kinds.push([kind.name, "{kind.free_days}", "{kind.daily_rent}"])
  }

  columns(["Party", "Role"], parties) + "\n" + columns(["Kind", ">Free days", ">EUR a day"], kinds)
}

pub fn loaded(counts: Loaded) -> Text {
  var text = "Loaded {counts.added.with_noun("new slip", "new slips")}."
  if counts.skipped > 0 {
    text.add(" Skipped {counts.skipped} that the book had already.")
  }

  text + "\n"
}
