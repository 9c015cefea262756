// Registering parties and kinds, and finding them by a name that reads the same.
import server/scenarios { run_command }
import ./books { with_book, with_slips }
import ./clerk { book_text, edit_book, expect_refusal, failed, printed, write_slips }
import ./older_books { with_namesakes, with_saved_book }

test "bad names and terms are rejected" with scenarios {
  with_book(() => {
    for command in [
      "party buyer ''",
      "party buyer ' Roos'",
      "party buyer 'a\nb'",
      "party florist Tulp",
      "kind crate --free-days -1 --rent 1",
      "kind crate --free-days 1 --rent -1",
      "kind crate --free-days 1 --rent 0.005",
    ] {
      expect run_command(command).exit_code == 2
    }
  })
}

test "a new name with nothing visible is a wrong command line" with scenarios {
  name = each("\u{200b}", "\u{2060} \u{feff}", "\u{3164}")
  with_book(() => {
    before = book_text()
    for command in [
      "party buyer Tulp '{name}'",
      "rename Roos '{name}'",
      "kind '{name}' --free-days 1 --rent 1",
    ] {
      expect run_command(command) == failed(2, "a new name needs something visible (see --help)")
    }

    expect book_text() == before
  })
}

test "names match in any case, and keep their first spelling" with scenarios {
  with_book(() => {
    expect printed("party auction BLOEM") == "Registered as auction: BLOEM."
    expect printed("kind Bucket --free-days 1 --rent 0.1")
      == "Bucket: 1 free day, then EUR 0.10 a day."
    expect printed("register") == """
      Party    Role     Agrees to cancel
      Bloem    auction  no
      De Vaas  buyer    no
      Roos     grower   no
      Snel     hauler   no

      Kind     Free days  EUR a day
      bucket           1       0.10
      trolley          3       0.75
      """
  })
}

test "a name that reads the same is the same party, in every command" with scenarios {
  (name, typed) = each(
    ("De Vlugt", "De\u{a0}Vlugt"),
    ("De Vlugt", "de  Vlugt\u{200b}"),
    ("De\u{2009}Vl\u{ad}ugt", "De Vlugt"),
    ("Yılmaz", "YILMAZ"),
    ("Çiçek", "ÇİÇEK"),
  )
  with_slips(() => {
    _ = printed("rename Snel '{name}'")
    before = (printed("register"), printed("debts --party Snel"))
    expect printed("party hauler '{typed}'") == "Registered as hauler: {typed}."
    expect (printed("register"), printed("debts --party '{typed}'")) == before
    expect_refusal("rename Roos '{typed}'", "\"{typed}\" already stands for another party, {name}")

    write_slips("H2,2026-03-03,handover,{typed},Bloem,trolley,8")
    expect printed("load slips.csv") == "Loaded 0 new slips. Skipped 1 that the book had already."
    _ = printed("agree '{typed}'")
    expect printed("register").contains("hauler  yes")
    _ = printed("withdraw '{typed}'")
    expect printed("register") == before.0
    expect printed("rename '{typed}' '{typed}'") == "Renamed {name} to {typed}."
  })
}

test "a name that reads the same is the same kind" with scenarios {
  with_book(() => {
    _ = printed("kind 'mini kar' --free-days 1 --rent 1")
    _ = printed("kind 'MİNİ\u{a0} kar' --free-days 2 --rent 2")
    expect printed("register")
      .ends_with("0.02\nmini kar          2       2.00\ntrolley           3       0.75")
    write_slips("1,2026-03-06,purchase,,Roos,mını k\u{200b}ar,6")
    _ = printed("load slips.csv")
    expect printed("journal") == "slip 1, 6 mini kar: purchased by Roos"
  })
}

test "a book keeps its namesakes, and each is found by their own spelling" with scenarios {
  (typed, name, count) = each(("DE VLUGT", "De Vlugt", 3), ("de\u{a0}vlugt", "De\u{a0}Vlugt", 4))
  with_namesakes(() => {
    expect printed("debts --party '{typed}'") == """
      Borrower  Lender  Kind     Since       Count
      {name}  Roos    trolley  2025-03-03      {count}
      """
    _ = printed("party buyer '{typed}'")
    _ = printed("agree '{typed}'")
    expect printed("register").contains("{name}  buyer   yes")
    expect printed("register").contains("hauler  no")

    kind = name.replace("De", "CC").replace("Vlugt", "kar")
    _ = printed("kind '{kind.lower_ascii()}' --free-days 9 --rent 9")
    expect printed("register").contains("{kind}           9       9.00")
    write_slips("4,2026-03-06,purchase,,{typed},{kind.upper_ascii()},1")
    _ = printed("load slips.csv")
    expect printed("journal") == "slip 4, 1 {kind}: purchased by {name}"
  })
}

fn fits_several(typed: Str, what: Str) -> Text {
  "\"{typed}\" fits more than one {what}: spell it just as it was registered"
}

test "another spelling that fits two namesakes is refused" with scenarios {
  with_namesakes(() => {
    (party, kind) = ("De  Vlugt", "CC  kar")
    for command in ["debts --party", "party buyer", "agree", "withdraw"] {
      expect_refusal("{command} '{party}'", fits_several(party, "party"))
    }

    expect_refusal("rename '{party}' Tulp", fits_several(party, "party"))
    expect_refusal("kind '{kind}' --free-days 1 --rent 1", fits_several(kind, "kind"))
    write_slips("4,2026-03-06,loss,{party},,trolley,1\n5,2026-03-06,purchase,,Roos,{kind},1")
    expect_refusal(
      "load slips.csv",
      """
        line 2: {fits_several(party, "party")}
        trolleys: line 3: {fits_several(kind, "kind")}
        trolleys: nothing was loaded
        """,
    )
  })
}

test "a namesake can be renamed, but nobody is given the shared name again" with scenarios {
  with_namesakes(() => {
    expect printed("rename 'de vlugt' 'De Vlugt'") == "Renamed De Vlugt to De Vlugt."
    expect printed("rename 'De\u{a0}Vlugt' Tulp") == "Renamed De\u{a0}Vlugt to Tulp."
    expect printed("debts --party 'De\u{a0}Vlugt'") == printed("debts --party Tulp")
    expect_refusal("debts --party 'De  Vlugt'", fits_several("De  Vlugt", "party"))
    for (party, name, holder) in [
      ("Tulp", "De\u{a0}Vlugt", "De Vlugt"),
      ("De Vlugt", "DE VLUGT", "Tulp"),
      ("Roos", "De\u{a0}Vlugt", "Tulp"),
      ("Roos", "De  Vlugt", "De Vlugt"),
    ] {
      expect_refusal(
        "rename '{party}' '{name}'",
        "\"{name}\" already stands for another party, {holder}",
      )
    }
  })
}

test "an invisible name that a book has already can still be used" with scenarios {
  with_saved_book([], () => {
    for name in ["Snel", "snel"] { edit_book(name, "\u{200b}") }
    edit_book("trolley", "\u{2060}")
    _ = printed("kind \u{2060} --free-days 0 --rent 1")
    _ = printed("party buyer \u{200b}")
    _ = printed("rename \u{200b} Snel")
    expect printed("statement --party Snel").ends_with("Snel pays EUR 40.00.")
  })
}
