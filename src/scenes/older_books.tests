// The books that scenes begin with, as earlier versions saved them. Their JSON is written out here,
// and not by the program, so that a change to the saved types can't change them too.
import unicode
import server/scenarios { write_file }
import ../main { with_no_book }
import ./clerk { printed, write_book, write_slips }

pub data OlderBook {
  parties: List<(Text, Text)>,  // names and roles
  kinds: List<Terms> = [trolley],
  entries: List<Text>,
  agreed: List<Text> = [],
  closed_through: Text? = none,
  closed_at: List<Terms> = [trolley],
}

pub data Terms { name: Text, free_days: Int, daily_rent: Text }

const trolley = Terms { name: "trolley", free_days: 3, daily_rent: "0.75" }

fn quoted(text: Str) -> Text { "\"{text}\"" }
fn array(items: [Text]) -> Text { "[{items.join(",")}]" }

fn object(members: [(Text, Text)]) -> Text {
  "\{{members.map(((key, value)) => "{quoted(key)}:{value}").join(",")}}"
}

fn Terms.json(self) -> Text {
  object([("name", quoted(@name)), ("free_days", "{@free_days}"), ("daily_rent", @daily_rent)])
}

pub fn OlderBook.json(self) -> Text {
  parties = @parties.map(((name, role)) => {
    (unicode.lower(name), object([("name", quoted(name)), ("role", quoted(role))]))
  })

  kinds = @kinds.map(kind => (unicode.lower(kind.name), kind.json()))
  var closings = List<Text>()
  if @closed_through is some(date) {
    terms = array(@closed_at.map(kind => kind.json()))
    closings.push(object([("through", quoted(date)), ("kinds", terms)]))
  }

  object([
    ("register", object([("parties", object(parties)), ("kinds", object(kinds))])),
    ("entries", array(@entries)),
    ("agreed", array(@agreed.map(name => quoted(name)))),
    ("last_circle_number", "0"),
    ("closings", array(closings)),
  ])
}

// One slip of trolleys, as the book's file has it. 3 March 2025 is a Monday.
pub fn saved_slip(
  number: Str,
  movement: Str,
  count: Int,
  date: Str = "2025-03-03",
  price: Str? = none,
) -> Text {
  var line: List<(Text, Text)> = [("kind", quoted("trolley")), ("count", "{count}")]
  if price is some(euros) { line.push(("price", euros)) }
  slip = object([
    ("number", quoted(number)),
    ("date", quoted(date)),
    ("movement", movement),
    ("lines", array([object(line)])),
  ])
  object([("slip", slip)])
}

pub const roos_buys = `{"purchase":"Roos"}`
pub const roos_to_snel = `{"handover":["Roos","Snel"]}`

pub fn with_older_book(saved: OlderBook, scene: fn()) {
  with_no_book(() => {
    write_book(saved.json())
    scene()
  })
}

// Runs a scene on a book in which Roos bought 20 trolleys on slip 0011, and lent 8 to Snel on slip
// 0012.
pub fn with_saved_book(more_entries: [Text], scene: fn()) {
  entries: List<Text> = [saved_slip("0011", roos_buys, 20), saved_slip("0012", roos_to_snel, 8)]
  saved = OlderBook {
    parties: [("Roos", "grower"), ("Snel", "hauler")],
    entries: entries + more_entries,
  }

  with_older_book(saved, scene)
}

// A book that was saved before parties could be renamed. Bloem has too few trolleys left for two
// lenders of the same day, and Snel has agreed.
pub const book_before_renames = OlderBook {
  parties: [("Roos", "grower"), ("Snel", "hauler"), ("Bloem", "buyer")],
  entries: [
    saved_slip("1", roos_buys, 20),
    saved_slip("2", roos_to_snel, 8),
    saved_slip("3", `{"handover":["Roos","Bloem"]}`, 3),
    saved_slip("4", `{"handover":["Snel","Bloem"]}`, 3),
    saved_slip("5", `{"loss":"Bloem"}`, 2, date: "2025-03-04"),
    saved_slip("B1", `{"buyout":["Snel","Roos"]}`, 1, date: "2025-03-07", price: "80.00"),
  ],
  agreed: ["Snel"],
}

// Runs a scene on that book, once Snel is De Vlugt and two more slips have come in.
pub fn with_rename(scene: fn()) {
  with_older_book(book_before_renames, () => {
    expect printed("rename snel 'De Vlugt'") == "Renamed Snel to De Vlugt."
    write_slips("""
      6,2025-03-05,handover,Roos,SNEL,trolley,2
      7,2025-03-06,handover,de vlugt,Roos,trolley,1
      """)
    expect printed("load slips.csv") == "Loaded 2 new slips."
    scene()
  })
}

// Runs a scene on a book with two parties and two kinds that read the same. Roos lent 3 trolleys to
// the plain De Vlugt, and 4 to the other.
pub fn with_namesakes(scene: fn()) {
  saved = OlderBook {
    parties: [("Roos", "grower"), ("De Vlugt", "hauler"), ("De\u{a0}Vlugt", "hauler")],
    kinds: [
      trolley,
      Terms { name: "CC kar", free_days: 1, daily_rent: "1" },
      Terms { name: "CC\u{a0}kar", free_days: 2, daily_rent: "2" },
    ],
    entries: [
      saved_slip("1", roos_buys, 10),
      saved_slip("2", `{"handover":["Roos","De Vlugt"]}`, 3),
      saved_slip("3", `{"handover":["Roos","De~Vlugt"]}`.replace("~", "\u{a0}"), 4),
    ],
  }

  with_older_book(saved, scene)
}

// Runs a scene on a book whose first week an earlier version closed. Zon, de Jong and Élan all lent
// to Snel on its first day.
pub fn with_tied_lenders(scene: fn()) {
  saved = OlderBook {
    parties: [
      ("Roos", "grower"),
      ("Zon", "grower"),
      ("de Jong", "grower"),
      ("Élan", "grower"),
      ("Snel", "hauler"),
      ("Yılmaz", "buyer"),
    ],
    entries: [
      saved_slip("P1", `{"purchase":"Zon"}`, 5),
      saved_slip("P2", `{"purchase":"de Jong"}`, 5),
      saved_slip("P3", `{"purchase":"Élan"}`, 2),
      saved_slip("871234567890123", `{"handover":["Zon","Snel"]}`, 5),
      saved_slip("H2", `{"handover":["de Jong","Snel"]}`, 5),
      saved_slip("H3", `{"handover":["Élan","Snel"]}`, 2),
    ],
    closed_through: "2025-03-09",
  }

  with_older_book(saved, () => {
    write_file(
      "sound.csv",
      """
        slip,date,type,from,to,kind,count,note
        12E4,2025-03-10,purchase,,YILMAZ,trolley,3,"roses, tulips, ""cherry"" blossom"
        5,2025-03-10,handover,yilmaz,DE\u{a0}JONG,trolley,3,
        6,2025-03-10,loss,Snel,,trol\u{200b}ley,6,
        """,
    )
    expect printed("load sound.csv") == "Loaded 3 new slips."
    scene()
  })
}

// Runs a scene on a book in which trolleys have gone round from Roos to Snel to de Jong to Roos.
// All but de Jong have agreed.
pub fn with_waiting_circle(scene: fn()) {
  saved = OlderBook {
    parties: [("Roos", "grower"), ("Snel", "hauler"), ("de Jong", "buyer")],
    entries: [
      saved_slip("1", roos_buys, 20),
      saved_slip("2", roos_to_snel, 10),
      saved_slip("3", `{"handover":["Snel","de Jong"]}`, 8, date: "2025-03-04"),
      saved_slip("4", roos_to_snel, 5, date: "2025-03-05"),
      saved_slip("5", `{"handover":["de Jong","Roos"]}`, 6, date: "2025-03-07"),
    ],
    agreed: ["Roos", "Snel"],
  }

  with_older_book(saved, scene)
}
