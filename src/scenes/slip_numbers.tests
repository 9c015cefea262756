// A slip counts once, however its number is typed, padded or rounded.
import server/scenarios
import ./books { with_book, with_slips }
import ./clerk {
  edit_book, expect_damage, expect_refusal, printed, write_priced_slips, write_slips,
}
import ./older_books { roos_to_snel, saved_slip, with_saved_book }

test "a slip counts once, though its number was typed another way" with scenarios {
  again = each("E\u{308} 7", "ë 7", "Ë\u{a0}7", "Ë 7\u{200b}", "\u{feff}Ë 7")
  with_book(() => {
    write_slips("Ë 7,2026-03-02,purchase,,Roos,trolley,20")
    _ = printed("load slips.csv")
    write_slips("{again},2026-03-02,purchase,,Roos,trolley,20")
    expect printed("load slips.csv") == "Loaded 0 new slips. Skipped 1 that the book had already."
    expect printed("void '{again}'") == "Struck from the book: slip Ë 7."
  })
}

test "an older book's slip numbers are matched as they read" with scenarios {
  with_slips(() => {
    expect_damage(`"H2"`, "\"H3\u{200b}\"", "it has slip H3 twice")

    edit_book(`"L1"`, `"ë1"`)
    write_slips("ë1,2026-03-06,loss,Snel,,bucket,15")
    expect printed("load slips.csv") == "Loaded 0 new slips. Skipped 1 that the book had already."
  })
}

fn looks_like(number: Str, other: Str) -> Text {
  "slip {number} may be the same as slip {other}: they differ only in their leading zeros"
}

test "a look-alike of a slip in the book keeps the whole file out" with scenarios {
  command = each("load slips.csv", "load --replace slips.csv")
  details = each("2025-03-03,handover,Roos,Snel,trolley,8", "2025-03-04,loss,Roos,,trolley,1")
  with_saved_book([], () => {
    for (typed, number) in [("12", "12"), ("00012", "00012"), ("0\u{200b}12", "012")] {
      write_slips("13,2025-03-04,handover,Roos,Snel,trolley,1\n{typed},{details}")
      expect_refusal(command, looks_like(number, "0012"))
    }
  })
}

test "a file with two look-alikes is refused" with scenarios {
  command = each("load slips.csv", "load --replace slips.csv")
  with_saved_book([], () => {
    for (first, second) in [
      ("7", "007"),
      ("000", "0"),
      ("038712345678901234567890", "38712345678901234567890"),
    ] {
      write_slips("""
        {first},2025-03-04,handover,Roos,Snel,trolley,1
        {second},2025-03-04,handover,Roos,Snel,trolley,2
        """)
      expect_refusal(command, looks_like(second, first))
    }
  })
}

test "a book that has look-alikes already keeps each under its own number" with scenarios {
  (number, other) = each(("12", "0012"), ("0012", "12"))
  with_saved_book([saved_slip("12", roos_to_snel, 8)], () => {
    expect printed("debts").ends_with("Snel      Roos    trolley  2025-03-03     16")
    write_slips("""
      A012,2025-03-04,handover,Roos,Snel,trolley,1
      A12,2025-03-04,handover,Roos,Snel,trolley,1
      120,2025-03-04,handover,Roos,Snel,trolley,1
      P1,2025-03-04,purchase,,Roos,trolley,1000000
      """)
    expect printed("load slips.csv") == "Loaded 4 new slips."

    write_slips("{number},2025-03-03,handover,Roos,Snel,trolley,8")
    expect printed("load slips.csv") == "Loaded 0 new slips. Skipped 1 that the book had already."
    write_slips("{number},2025-03-03,handover,Roos,Snel,trolley,1")
    expect printed("load --replace slips.csv") == "Loaded 0 new slips. Replaced 1."
    expect printed("void {number}") == "Struck from the book: slip {number}."
    expect printed("journal 2025-03-03") == """
      slip 0011, 20 trolley: purchased by Roos
      slip {other}, 8 trolley: from Roos to Snel
      """

    expect_refusal("load slips.csv", looks_like(number, other))
    expect_refusal("void {number}", "there's no slip {number}")
  })
}

test "two clerks can't each load one of two look-alikes" with scenarios {
  with_saved_book([], () => {
    write_slips("7,2025-03-04,loss,Roos,,trolley,1", "a.csv")
    write_slips("07,2025-03-04,loss,Roos,,trolley,1", "b.csv")
    scenarios.check_concurrent("load a.csv", "load b.csv")
  })
}

fn looks_rounded(number: Str) -> Text {
  "slip {number} looks like a long number that a spreadsheet has rounded: write it out in full"
}

test "a long number doesn't count again once a spreadsheet has rounded it" with scenarios {
  command = each("load slips.csv", "load --replace slips.csv")
  number = each("8.71235E+14", "8,71235E+14")
  with_saved_book([saved_slip("871234567890123", roos_to_snel, 5)], () => {
    write_priced_slips("""
      13;2025-03-03;handover;Roos;Snel;trolley;1;
      {number};2025-03-03;handover;Roos;Snel;trolley;5;
      """)
    expect_refusal(command, looks_rounded(number))
  })
}

test "a rounded number that's in the book can be loaded again, replaced or voided" with scenarios {
  with_saved_book([saved_slip("8.71235E+14", roos_to_snel, 5)], () => {
    write_slips("8.71235e+14,2025-03-03,handover,Roos,Snel,trolley,5")
    expect printed("load slips.csv") == "Loaded 0 new slips. Skipped 1 that the book had already."
    write_slips("8.71235E+14,2025-03-03,handover,Roos,Snel,trolley,4")
    expect printed("load --replace slips.csv") == "Loaded 0 new slips. Replaced 1."
    expect printed("void 8.71235e+14") == "Struck from the book: slip 8.71235E+14."
    expect_refusal("load slips.csv", looks_rounded("8.71235E+14"))
  })
}
