// Renaming a party, and which name each report then shows.
import server/scenarios { run_command }
import ./books { with_slips }
import ./clerk {
  book_text, edit_book, expect_refusal, printed, write_book, write_priced_slips, write_slips,
}
import ./older_books { OlderBook, Terms, book_before_renames, with_older_book, with_rename }

test "the register lists a party once, under their present name" with scenarios {
  with_rename(() => {
    expect printed("register") == """
      Party     Role    Agrees to cancel
      Bloem     buyer   no
      De Vlugt  hauler  yes
      Roos      grower  no

      Kind     Free days  EUR a day
      trolley          3       0.75
      """
    expect run_command("--help").stdout.contains("  rename OLD NEW ")
  })
}

test "every name that a party has had finds them, in any case" with scenarios {
  name = each("SNEL", "de vlugt", "vlugt bv")
  with_rename(() => {
    expect printed("rename Snel 'Vlugt BV'") == "Renamed De Vlugt to Vlugt BV."
    expect printed("party auction '{name}'") == "Registered as auction: {name}."
    _ = printed("withdraw '{name}'")
    expect printed("register").contains("grower   no\nVlugt BV  auction  no\n\n")
    expect printed("register").lines().size == 7
    _ = printed("agree '{name}'")
    expect printed("register").contains("Vlugt BV  auction  yes")

    write_slips("2,2025-03-03,handover,Roos,{name},trolley,8")
    expect printed("load slips.csv") == "Loaded 0 new slips. Skipped 1 that the book had already."
    expect printed("stock --party '{name}'").ends_with(" 6        3     8            1")
  })
}

test "a party can take an earlier name back, or change its capitals" with scenarios {
  with_rename(() => {
    expect printed("rename Snel SNEL") == "Renamed De Vlugt to SNEL."
    expect printed("rename snel 'de Vlugt'") == "Renamed SNEL to de Vlugt."
    expect printed("rename 'De Vlugt' Snel") == "Renamed de Vlugt to Snel."
    expect printed("rename 'De Vlugt' Snel") == "Renamed Snel to Snel."
  })
}

test "a rename to the present name changes nothing" with scenarios {
  with_rename(() => {
    before = book_text()
    expect printed("rename Snel 'De Vlugt'") == "Renamed De Vlugt to De Vlugt."
    expect book_text() == before

    write_book(book_before_renames.json())
    expect printed("rename roos Roos") == "Renamed Roos to Roos."
    expect book_text() == book_before_renames.json()
  })
}

test "a rename is refused for a stranger, or to a name that another party has had" with scenarios {
  with_rename(() => {
    _ = printed("rename Snel Één")
    for name in ["SNEL", "de vlugt", "E\u{301}ÉN"] {
      expect_refusal("rename Bloem '{name}'", "\"{name}\" already stands for another party, Één")
    }

    expect_refusal("rename Snel roos", `"roos" already stands for another party, Roos`)
    expect_refusal("rename tULP Roos", `no party is called "tULP"`)
    expect_refusal("rename trolley cart", `no party is called "trolley"`)
  })
}

test "a new name that `party` wouldn't take is a wrong command line" with scenarios {
  with_rename(() => {
    before = book_text()
    for rest in ["''", "' Tulp'", "'Tulp '", "'a\nb'", "'a\tb'", "", "De Tulp"] {
      expect run_command("rename Roos {rest}").exit_code == 2
    }

    expect book_text() == before
  })
}

test "two clerks can't give one name to two parties" with scenarios {
  other =
    each("rename Bloem TULP", "party buyer tulp", "party buyer Tu\u{ad}lp", "rename Roos Lelie")
  with_rename(() => scenarios.check_concurrent("rename Roos Tulp", other))
}

test "debts shows the present name, also for what was recorded earlier" with scenarios {
  with_rename(() => {
    expect_refusal("rename Bloem SNEL", `"SNEL" already stands for another party, De Vlugt`)
    expect printed("rename Snel SNEL") == "Renamed De Vlugt to SNEL."
    expect printed("debts --party 'De Vlugt'", today: "2025-03-09") == """
      Borrower  Lender  Kind     Since       Count
      Bloem     SNEL    trolley  2025-03-03      3
      SNEL      Roos    trolley  2025-03-03      6
      SNEL      Roos    trolley  2025-03-05      2
      """
  })
}

test "pickups and shortfalls break a tie by the present names" with scenarios {
  with_rename(() => {
    expect printed("pickups 2025-03-08") == """
      Pickups for De Vlugt on 2025-03-08
      From   Kind     Owed since  Due  Collect
      Bloem  trolley  2025-03-03    3        3

      Pickups for Roos on 2025-03-08
      From      Kind     Owed since  Due  Collect
      Bloem     trolley  2025-03-03    3        1
      De Vlugt  trolley  2025-03-03    8        6
      """
    expect printed("shortfalls") == """
      Borrower  Lender    Kind     Since       Short
      Bloem     De Vlugt  trolley  2025-03-03      2
      """
  })
}

test "the journal shows the present names on every type of slip" with scenarios {
  with_rename(() => {
    _ = printed("rename Roos Lelie")
    _ = printed("rename Bloem Tulp")
    expect printed("journal 2025-03-03").starts_with("""
      slip 1, 20 trolley: purchased by Lelie
      slip 2, 8 trolley: from Lelie to De Vlugt
      """)
    expect printed("journal 2025-03-04") == "slip 5, 2 trolley: lost by Tulp"
    expect printed("journal 2025-03-07")
      == "slip B1, 1 trolley at 80.00: bought out by De Vlugt from Lelie"
  })
}

test "a circle is found by the present names, and keeps its order once canceled" with scenarios {
  with_slips(() => {
    _ = printed("agree Snel")
    _ = printed("rename Snel Anker")
    _ = printed("rename Roos Lelie")
    circle = "6 trolley: Anker owes Lelie owes Bloem owes Anker"
    expect printed("circles") == "{circle} (waiting for Lelie, Bloem)"
    _ = printed("agree Roos Bloem")
    expect printed("circles --party Snel") == "{circle} (ready)"
    expect printed("cancel") == "Canceled circle 1, {circle}"

    _ = printed("rename Anker Zwaan")
    expect printed("journal").ends_with("circle 1, {circle.replace("Anker", "Zwaan")}")
  })
}

test "a draft statement has the present names" with scenarios {
  with_rename(() => {
    expect printed("statement --party Snel", today: "2025-03-09") == """
      Rent for De Vlugt, 2025-03-03 to 2025-03-09 (draft, through 2025-03-09)
      Rent        Kind     Mon  Tue  Wed  Thu  Fri  Sat  Sun  Rate    EUR
      to Roos     trolley    -    -    -    7    6    8    8  0.75  21.75
      from Bloem  trolley    -    -    -    3    3    3    3  0.75   9.00
      Buyout   Kind     Date        Slip  Count  Price    EUR
      to Roos  trolley  2025-03-07  B1        1  80.00  80.00
      To pay: EUR 101.75. To receive: EUR 9.00. On balance, De Vlugt pays EUR 92.75.
      """
  })
}

test "a final statement keeps the names that it was closed with" with scenarios {
  with_rename(() => {
    draft = printed("statement 2025-03-09")
    _ = printed("close 2025-03-09")
    sent = printed("statement 2025-03-09")
    expect sent == draft.replace("draft, through 2025-03-09", "final")

    _ = printed("rename Snel Zwaan")
    _ = printed("rename Roos Anker")
    _ = printed("close 2025-03-16")
    _ = printed("rename Roos Lelie")
    expect printed("statement 2025-03-09") == sent
    expect printed("statement 2025-03-09 --party Zwaan").starts_with("Rent for De Vlugt, ")
    expect printed("statement 2025-03-16").starts_with("Rent for Anker, ")
    expect printed("statement 2025-03-23 --party Roos").starts_with("Rent for Lelie, ")
    expect printed("journal 2025-03-07").ends_with("bought out by Zwaan from Lelie")
  })
}

test "a week that an earlier version closed keeps its names too" with scenarios {
  closed_at: List<Terms> = [Terms { name: "trolley", free_days: 3, daily_rent: "1" }]
  saved = OlderBook { ..book_before_renames, closed_through: "2025-03-09", closed_at }
  with_older_book(saved, () => {
    sent = printed("statement 2025-03-09")
    expect sent.contains("Rent for Snel, 2025-03-03 to 2025-03-09 (final)")
    _ = printed("rename Snel Anker")
    expect printed("statement 2025-03-09") == sent
  })
}

test "a rename takes turns with closing a week" with scenarios {
  with_rename(() => scenarios.check_concurrent("rename Roos Tulp", "close 2025-03-09"))
}

test "a refusal gives the present names" with scenarios {
  with_rename(() => {
    _ = printed("rename Roos Lelie")
    too_large = "slip B1, of 2025-03-07, would buy out 1 trolley when De Vlugt owes Lelie 0"
    expect_refusal(
      "void 2 6",
      "De Vlugt would end 2025-03-03 with -3 trolley on hand, and {too_large}",
    )

    write_priced_slips("""
      8;2025-03-07;handover;Snel;De Vlugt;trolley;1;
      9;2025-03-07;buyout;Roos;Lelie;trolley;1;85
      """)
    expect_refusal(
      "load slips.csv",
      """
        line 2: De Vlugt can't hand over to themselves
        trolleys: line 3: Lelie can't buy out from themselves
        trolleys: nothing was loaded
        """,
    )

    edit_book(`"count":20`, `"count":10`)
    for command in ["stock", "pickups", "statement", "cancel"] {
      expect_refusal(command, "Lelie would end 2025-03-03 with -1 trolley on hand")
    }
  })
}
