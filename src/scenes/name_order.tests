// The order in which parties are listed, and served on a tie.
import server/scenarios
import ./books { with_book }
import ./clerk { printed, write_slips }
import ./older_books { with_tied_lenders }

test "a small letter or an accent doesn't lose a tie" with scenarios {
  with_tied_lenders(() => {
    expect printed("pickups 2025-03-11", today: "2025-03-10") == """
      Pickups for de Jong on 2025-03-11
      From  Kind     Owed since  Due  Collect
      Snel  trolley  2025-03-03    5        5

      Pickups for Élan on 2025-03-11
      From  Kind     Owed since  Due  Collect
      Snel  trolley  2025-03-03    2        1

      Pickups for Zon on 2025-03-11
      From  Kind     Owed since  Due  Collect
      Snel  trolley  2025-03-03    5        0
      """
    expect printed("shortfalls") == """
      Borrower  Lender   Kind     Since       Short
      Snel      de Jong  trolley  2025-03-03      5
      Snel      Élan     trolley  2025-03-03      1
      """
  })
}

// The parties whose statements these are.
fn addressees(statements: Str) -> List<Text> {
  statements.lines().filter_map(line => copy (try line.strip_prefix("Rent for ")).cut(',').0)
}

test "a statement that was final already keeps its order, and later ones don't" with scenarios {
  with_tied_lenders(() => {
    draft = printed("statement 2025-03-16")
    expect addressees(draft) == ["de Jong", "Élan", "Snel", "Yılmaz", "Zon"]
    _ = printed("close 2025-03-16")
    expect printed("statement 2025-03-16") == draft.replace("draft, through 2025-03-16", "final")

    expect addressees(printed("statement 2025-03-09")) == ["Snel", "Zon", "de Jong", "Élan"]
    expect printed("statement 2025-03-09 --party Snel") == """
      Rent for Snel, 2025-03-03 to 2025-03-09 (final)
      Rent        Kind     Mon  Tue  Wed  Thu  Fri  Sat  Sun  Rate    EUR
      to Zon      trolley    -    -    -    5    5    5    5  0.75  15.00
      to de Jong  trolley    -    -    -    5    5    5    5  0.75  15.00
      to Élan     trolley    -    -    -    2    2    2    2  0.75   6.00
      To pay: EUR 36.00. To receive: EUR 0.00. On balance, Snel pays EUR 36.00.
      """
  })
}

// Names in alphabetical order. Those that tie go by their characters' codes.
const alphabetical: [Str] = [
  "\u{200b}Aker",
  "de\u{a0} Jong",
  "de Wit",
  "De-Bruin",
  "Dekker",
  "Elan",
  "élan",
  "Elan BV",
  "ılgaz",
  "İnce",
  "Ivo",
  "van Dam",
  "Zon",
]

type Pick = Int where 0 <= it < alphabetical.size

// Which of `names` each line begins with after `prefix`, without repeats.
fn listed(report: Str, prefix: Str, names: [Str]) -> List<Str> {
  var found = List<Str>()
  for line in report.lines() {
    rest = line.strip_prefix(prefix) else continue
    name = names.filter(each => rest.starts_with(each)).max_by(each => each.size) else continue
    found.push_unique(name)
  }

  found
}

test "every report lists the parties in alphabetical order" (picks: List<Pick>) with scenarios {
  set_time_limit(120s)
  drawn = Set.of(picks + [0, 1, 12]).keys()
  expected = drawn.sorted().map(pick => alphabetical[pick])
  with_book(() => {
    var rows = "P,2026-03-02,purchase,,Roos,trolley,99\n"
    for pick in drawn {
      name = alphabetical[pick]
      _ = printed("party buyer '{name}'")
      rows.add("A{pick},2026-03-02,handover,Roos,{name},trolley,2\n")
      rows.add("B{pick},2026-03-02,handover,{name},Snel,trolley,1\n")
      rows.add("C{pick},2026-03-02,handover,Snel,Roos,trolley,1\n")
    }

    write_slips(rows)
    _ = printed("load slips.csv")
    for (command, prefix) in [
      ("register", ""),
      ("debts", ""),
      ("stock", ""),
      ("pickups", "Pickups for "),
      ("pickups --party Roos", ""),
      ("statement", "Rent for "),
      ("statement --party Snel", "to "),
      ("statement --party Roos", "from "),
    ] {
      expect listed(printed(command), prefix, expected) == expected
    }

    // A circle begins with the first of its parties.
    early = expected.filter(name => name != "van Dam" and name != "Zon")
    expect listed(printed("circles"), "1 trolley: ", expected) == early
  })
}
