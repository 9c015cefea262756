// Buying out a debt, and what the reports show of that.
import server/scenarios
import ./books { cancel_the_circle, with_buyouts, with_slips }
import ./clerk { expect_refusal, friday, next_monday, printed, write_priced_slips, write_slips }

test "a buyout changes debts and net holdings, and nothing on hand" with scenarios {
  with_buyouts(() => {
    expect printed("stock", today: "2025-03-09") == """
      bucket: 100 purchased, 0 lost, 100 in use
      Party  On hand  Is owed  Owes  Net holding
      Roos        90        0     0           90
      Tulp        10        0     0           10

      trolley: 20 purchased, 4 lost, 16 in use
      Party  On hand  Is owed  Owes  Net holding
      Bloem        2        0     4           -2
      Roos         6       12     0           18
      Snel         7        3    11           -1
      Tulp         1        0     0            1
      """
  })
}

test "the journal lists a day's buyouts last, with their prices" with scenarios {
  with_buyouts(() => {
    expect printed("journal 2025-03-08") == """
      slip 7, 10 bucket, 1 trolley: from Roos to Tulp
      slip B2, 10 bucket at 1.50, 1 trolley at 90.00: bought out by Tulp from Roos
      """
  })
}

test "changing a price takes --replace, but writing it another way doesn't" with scenarios {
  with_buyouts(() => {
    write_priced_slips("B1;2025-03-07;buyout;Bloem;Snel;trolley;2;85")
    expect printed("load slips.csv") == "Loaded 0 new slips. Skipped 1 that the book had already."
    write_priced_slips("B1;2025-03-07;buyout;Bloem;Snel;trolley;2;85,01")
    expect_refusal("load slips.csv", "slip B1 differs from the book's: see --replace")
    expect printed("load --replace slips.csv") == "Loaded 0 new slips. Replaced 1."
    expect printed("journal 2025-03-07") == """
      slip B1, 2 trolley at 85.01: bought out by Bloem from Snel
      slip B3, 1 trolley at 80.00: bought out by Snel from Roos
      """
  })
}

test "no load or void leaves a buyout too large" with scenarios {
  with_buyouts(() => {
    write_priced_slips("B4;2025-03-07;buyout;Bloem;Snel;trolley;4;85")
    expect_refusal(
      "load slips.csv",
      "slip B4, of 2025-03-07, would buy out 4 trolley when Bloem owes Snel 3",
    )
    write_slips(
      "8,2025-03-06,purchase,,Bloem,trolley,2\n9,2025-03-07,handover,Bloem,Snel,trolley,4"
    )
    expect_refusal(
      "load slips.csv",
      "slip B1, of 2025-03-07, would buy out 2 trolley when Bloem owes Snel 1",
    )
    expect_refusal(
      "void 7",
      "slip B2, of 2025-03-08, would buy out 10 bucket when Tulp owes Roos 0",
    )
    expect printed("void 7 B2") == "Struck from the book: slip 7, slip B2."
  })
}

test "a buyout without a price keeps the file out" with scenarios {
  with_buyouts(() => {
    write_slips("B4,2025-03-09,buyout,Bloem,Roos,trolley,1")
    expect_refusal(
      "load slips.csv",
      "line 2: price: a buyout needs this column\ntrolleys: nothing was loaded",
    )
  })
}

test "a buyout that's too large is named, though something else goes wrong first" with scenarios {
  with_slips(() => {
    cancel_the_circle()
    write_priced_slips("B1;2026-03-07;buyout;Snel;Roos;bucket;15;2")
    _ = printed("load slips.csv", next_monday)
    too_large = "slip B1, of 2026-03-07, would buy out 15 bucket when Snel owes Roos 0"
    expect_refusal("void H1", "Snel would end 2026-03-03 with -8 trolley on hand, and {too_large}")

    write_slips(
      "R1,2026-03-06,handover,Snel,Roos,bucket,200\nH4,2026-03-06,handover,Bloem,Roos,trolley,1"
    )
    expect_refusal(
      "load --replace slips.csv",
      "circle 1, of 2026-03-06, would cancel more than was owed, and {too_large}",
    )

    // A buyout that still fits isn't blamed.
    expect_refusal("void H4", "circle 1, of 2026-03-06, would cancel more than was owed")
  })
}

test "cancel only cancels what that day's buyouts leave" with scenarios {
  with_slips(() => {
    write_priced_slips("B1;2026-03-06;buyout;Bloem;Snel;trolley;5;85")
    _ = printed("load slips.csv")
    _ = printed("agree Roos Snel Bloem")
    expect printed("cancel") == "Canceled circle 1, 3 trolley: Bloem owes Snel owes Roos owes Bloem"
    expect printed("journal").ends_with("bought out by Bloem from Snel")
  })
}

test "a cancellation that a buyout rests on can't be undone" with scenarios {
  with_slips(() => {
    cancel_the_circle()
    write_priced_slips("""
      H5;2026-03-06;handover;Roos;Bloem;trolley;2;
      B1;2026-03-06;buyout;Bloem;Roos;trolley;2;85
      """)
    _ = printed("load slips.csv")
    expect_refusal(
      "uncancel 1",
      "slip B1, of 2026-03-06, would buy out 2 trolley when Bloem owes Roos 0",
    )
  })
}

test "a buyout takes turns with another, or with a cancellation" with scenarios {
  other = each("load b.csv", "cancel")
  with_slips(() => {
    _ = printed("agree Roos Snel Bloem")
    write_priced_slips("A;2026-03-06;buyout;Bloem;Snel;trolley;5;85", "a.csv")
    write_priced_slips("B;2026-03-06;buyout;Bloem;Snel;trolley;5;85", "b.csv")
    scenarios.check_concurrent("--today {friday} load a.csv", "--today {friday} {other}")
  })
}

test "both parties' statements have a buyout, under the rent" with scenarios {
  with_buyouts(() => {
    expect printed("statement", today: "2025-03-09") == """
      Rent for Bloem, 2025-03-03 to 2025-03-09 (draft, through 2025-03-09)
      Rent     Kind     Mon  Tue  Wed  Thu  Fri  Sat  Sun  Rate   EUR
      to Roos  trolley    -    -    -    1    1    1    1  0.75  3.00
      to Snel  trolley    -    -    -    -    3    3    3  0.75  6.75
      Buyout   Kind     Date        Slip  Count  Price     EUR
      to Snel  trolley  2025-03-07  B1        2  85.00  170.00
      To pay: EUR 179.75. To receive: EUR 0.00. On balance, Bloem pays EUR 179.75.

      Rent for Roos, 2025-03-03 to 2025-03-09 (draft, through 2025-03-09)
      Rent        Kind     Mon  Tue  Wed  Thu  Fri  Sat  Sun  Rate    EUR
      from Bloem  trolley    -    -    -    1    1    1    1  0.75   3.00
      from Snel   trolley    -    -    -    8    7   11   11  0.75  27.75
      Buyout     Kind     Date        Slip  Count  Price    EUR
      from Snel  trolley  2025-03-07  B3        1  80.00  80.00
      from Tulp  bucket   2025-03-08  B2       10   1.50  15.00
      from Tulp  trolley  2025-03-08  B2        1  90.00  90.00
      To pay: EUR 0.00. To receive: EUR 215.75. On balance, Roos receives EUR 215.75.

      Rent for Snel, 2025-03-03 to 2025-03-09 (draft, through 2025-03-09)
      Rent        Kind     Mon  Tue  Wed  Thu  Fri  Sat  Sun  Rate    EUR
      to Roos     trolley    -    -    -    8    7   11   11  0.75  27.75
      from Bloem  trolley    -    -    -    -    3    3    3  0.75   6.75
      Buyout      Kind     Date        Slip  Count  Price     EUR
      to Roos     trolley  2025-03-07  B3        1  80.00   80.00
      from Bloem  trolley  2025-03-07  B1        2  85.00  170.00
      To pay: EUR 107.75. To receive: EUR 176.75. On balance, Snel receives EUR 69.00.

      Rent for Tulp, 2025-03-03 to 2025-03-09 (draft, through 2025-03-09)
      Buyout   Kind     Date        Slip  Count  Price    EUR
      to Roos  bucket   2025-03-08  B2       10   1.50  15.00
      to Roos  trolley  2025-03-08  B2        1  90.00  90.00
      To pay: EUR 105.00. To receive: EUR 0.00. On balance, Tulp pays EUR 105.00.
      """
  })
}

test "a draft has the buyouts through its last day, even those at 0.00" with scenarios {
  with_buyouts(() => {
    write_priced_slips("""
      8;2025-03-11;handover;Roos;Tulp;bucket;3;
      B9;2025-03-11;buyout;Tulp;Roos;bucket;1;0
      B10;2025-03-11;buyout;Tulp;Roos;bucket;1;0
      A1;2025-03-12;buyout;Tulp;Roos;bucket;1;2
      """)
    _ = printed("load slips.csv")
    expect printed("statement --party Tulp", today: "2025-03-10").starts_with("No rent for")
    expect printed("statement --party Tulp", today: "2025-03-11") == """
      Rent for Tulp, 2025-03-10 to 2025-03-16 (draft, through 2025-03-11)
      Buyout   Kind    Date        Slip  Count  Price   EUR
      to Roos  bucket  2025-03-11  B10       1   0.00  0.00
      to Roos  bucket  2025-03-11  B9        1   0.00  0.00
      To pay: EUR 0.00. To receive: EUR 0.00. On balance, Tulp pays EUR 0.00.
      """
  })
}

test "a closed week's buyouts never change" with scenarios {
  with_buyouts(() => {
    _ = printed("close 2025-03-09")
    write_priced_slips("B1;2025-03-07;buyout;Bloem;Snel;trolley;2;1", "price.csv")
    write_priced_slips("B4;2025-03-07;buyout;Bloem;Snel;trolley;1;1", "late.csv")
    for (command, what) in [
      ("load --replace price.csv", "the book's slip B1"),
      ("load late.csv", "slip B4"),
      ("void B1", "slip B1"),
    ] {
      expect_refusal(command, "{what} is dated 2025-03-07, in a week that's closed")
    }

    expect printed("statement --party Bloem", today: "2025-03-04").ends_with("pays EUR 179.75.")
  })
}
