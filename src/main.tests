// The tests in scenes/ run the real main on a simulated machine. Only this file can name it.
import server/scenarios { run_command }
import ./model { euros }
import ./scenes/books {
  cancel_the_circle, nothing_to_cancel, the_circle, with_book, with_buyouts, with_slips,
}
import ./scenes/clerk {
  book_text, edit_book, expect_refusal, failed, friday, next_monday, printed, write_slips,
}
import ./scenes/older_books { roos_buys, saved_slip, with_saved_book }
import ./trial { FewDays, Steps, busy_month, compare_with_model }

// Runs a scene on a machine that has no book yet.
pub fn with_no_book(scene: fn()) { scenarios.run(main, autostart: false, scene) }

test "debts shows each open loan with its date" with scenarios {
  with_slips(() => {
    write_slips("R1,2026-03-06,handover,Snel,Roos,trolley,3")
    _ = printed("load slips.csv")
    expect printed("debts") == """
      Borrower  Lender  Kind     Since       Count
      Bloem     Snel    trolley  2026-03-03      8
      Roos      Bloem   trolley  2026-03-06      6
      Snel      Roos    bucket   2026-03-02    200
      Snel      Roos    trolley  2026-03-02      7
      Snel      Roos    trolley  2026-03-05      5
      """
    expect printed("debts --party bloem", today: "2026-03-04") == """
      Borrower  Lender  Kind     Since       Count
      Bloem     Snel    trolley  2026-03-03      8
      """
    expect printed("debts --party 'De Vaas'") == "Nothing is owed."
    expect_refusal("debts --party Tulp", `no party is called "Tulp"`)
  })
}

test "stock accounts for every purchase and loss" with scenarios {
  with_slips(() => {
    expect printed("stock") == """
      bucket: 300 purchased, 15 lost, 285 in use
      Party  On hand  Is owed  Owes  Net holding
      Roos       100      200     0          300
      Snel       185        0   200          -15

      trolley: 20 purchased, 0 lost, 20 in use
      Party  On hand  Is owed  Owes  Net holding
      Bloem        2        6     8            0
      Roos        11       15     6           20
      Snel         7        8    15            0
      """
    expect printed("stock", today: "2026-03-01") == "There's no equipment yet."
  })
}

test "a circle is canceled only while all of its parties agree" with scenarios {
  with_slips(() => {
    _ = printed("agree roos 'De Vaas'")
    expect printed("circles") == "{the_circle} (waiting for Bloem, Snel)"
    expect printed("cancel") == nothing_to_cancel

    _ = printed("agree Bloem Snel")
    _ = printed("withdraw SNEL")
    expect printed("cancel") == nothing_to_cancel
    expect_refusal("agree Snel Tulp", `no party is called "Tulp"`)

    _ = printed("agree Snel")
    expect printed("circles") == "{the_circle} (ready)"
    expect printed("circles --party 'De Vaas'") == "There are no circles."
    expect printed("cancel") == "Canceled circle 1, {the_circle}"
    expect printed("cancel") == nothing_to_cancel

    _ = printed("withdraw Roos")
    expect printed("circles") == "There are no circles."
    expect printed("stock --party Roos").ends_with("Roos        11        9     0           20")
  })
}

test "a party is shown their circle, though another one shares a debt with it" with scenarios {
  with_slips(() => {
    write_slips("""
      P2,2026-03-06,purchase,,Bloem,trolley,8
      H5,2026-03-06,handover,Bloem,Roos,trolley,2
      H6,2026-03-06,handover,Bloem,De Vaas,trolley,8
      H7,2026-03-06,handover,De Vaas,Snel,trolley,8
      """)
    _ = printed("load slips.csv")
    _ = printed("agree Bloem Snel")
    expect printed("circles --party 'De Vaas'")
      == "8 trolley: De Vaas owes Bloem owes Snel owes De Vaas (waiting for De Vaas)"
    expect printed("circles --party Roos")
      == "8 trolley: Roos owes Bloem owes Snel owes Roos (waiting for Roos)"
  })
}

test "a late slip can't undermine a cancellation, but that day's slips follow it" with scenarios {
  with_slips(() => {
    cancel_the_circle()
    write_slips(
      "P2,2026-03-04,purchase,,Bloem,trolley,3\nR1,2026-03-04,handover,Bloem,Snel,trolley,3"
    )
    expect_refusal("load slips.csv", "circle 1, of 2026-03-06, would cancel more than was owed")

    write_slips("R2,2026-03-06,handover,Roos,Bloem,trolley,1")
    _ = printed("load slips.csv")
    expect printed("debts").contains("Bloem     Roos    trolley  2026-03-06      1")
    expect_refusal(
      "cancel",
      "the book goes on past 2026-03-05, and a cancellation can't be backdated",
      today: "2026-03-05",
    )
  })
}

test "a cancellation takes turns with a withdrawal, or with another" with scenarios {
  other = each("withdraw Snel", "cancel")
  with_slips(() => {
    _ = printed("agree Roos Snel Bloem")
    scenarios.check_concurrent("--today {friday} cancel", "--today {friday} {other}")
  })
}

test "pickup lists have what's due, as far as it's on hand" with scenarios {
  with_slips(() => {
    expect printed("pickups") == """
      Pickups for Roos on 2026-03-07
      From  Kind     Owed since  Due  Collect
      Snel  bucket   2026-03-02  200      185
      Snel  trolley  2026-03-02   10        7

      Pickups for Snel on 2026-03-07
      From   Kind     Owed since  Due  Collect
      Bloem  trolley  2026-03-03    8        2
      """
    expect printed("pickups 2026-03-04") == "Nothing is due on 2026-03-04."
    expect printed("pickups 2026-03-05").ends_with("Snel  trolley  2026-03-02   10        7")
    expect printed("pickups --party Snel").starts_with("Pickups for Snel")
  })
}

test "a statement shows each day's count, and a draft stops at today" with scenarios {
  with_slips(() => {
    expect printed("statement --party Snel") == """
      Rent for Snel, 2026-03-02 to 2026-03-08 (draft, through 2026-03-06)
      Rent        Kind     Mon  Tue  Wed  Thu  Fri  Sat  Sun  Rate    EUR
      to Roos     trolley    -    -    -   10   10    -    -  0.75  15.00
      from Bloem  trolley    -    -    -    -    8    -    -  0.75   6.00
      To pay: EUR 15.00. To receive: EUR 6.00. On balance, Snel pays EUR 9.00.
      """
    cancel_the_circle()
    expect printed("statement {friday} --party Roos", next_monday) == """
      Rent for Roos, 2026-03-02 to 2026-03-08 (draft, through 2026-03-08)
      Rent       Kind     Mon  Tue  Wed  Thu  Fri  Sat  Sun  Rate    EUR
      from Snel  bucket     -    -    -    -    -  200  200  0.02   8.00
      from Snel  trolley    -    -    -   10    4    4    9  0.75  20.25
      To pay: EUR 0.00. To receive: EUR 28.25. On balance, Roos receives EUR 28.25.
      """
    expect printed("statement --party 'De Vaas'").starts_with("No rent for 2026-03-02 to")
    expect_refusal("statement {next_monday}", "the week of 2026-03-09 hasn't begun")
  })
}

test "a closed week's statements never change" with scenarios {
  with_slips(() => {
    expect_refusal(
      "close {friday}",
      "the week that ends on 2026-03-08 isn't over yet",
      "2026-03-08",
    )
    expect printed("close {friday}", next_monday) == "The statements through 2026-03-08 are final."
    sent = printed("statement {friday}", next_monday)
    expect sent.starts_with("Rent for Bloem, 2026-03-02 to 2026-03-08 (final)")

    expect printed("load slips.csv", next_monday).starts_with("Loaded 0 new slips.")
    write_slips("R1,2026-03-08,handover,Snel,Roos,trolley,3")
    expect_refusal(
      "load slips.csv",
      "slip R1 is dated 2026-03-08, in a week that's closed",
      next_monday,
    )
    expect_refusal("cancel", "the cancellation is dated 2026-03-06, in a week that's closed")

    _ = printed("kind trolley --free-days 0 --rent 9", next_monday)
    _ = printed("close {friday}", next_monday)
    _ = printed("close {next_monday}", "2026-03-16")
    expect printed("statement {friday}") == sent
    expect printed("statement {next_monday}").contains("  9.00  ")
  })
}

test "undoing a cancellation brings back the loans with their dates" with scenarios {
  with_slips(() => {
    before = printed("debts")
    cancel_the_circle()
    expect_refusal("void H4", "circle 1, of 2026-03-06, would cancel more than was owed")
    expect printed("uncancel 1") == "Struck from the book: circle 1."
    expect printed("debts") == before

    cancel_the_circle()
    expect printed("journal") == """
      slip H4, 6 trolley: from Bloem to Roos
      slip L1, 15 bucket: lost by Snel
      circle 2, {the_circle}
      """
  })
}

test "no correction reaches into a closed week, or out of one" with scenarios {
  with_slips(() => {
    cancel_the_circle()
    write_slips("L2,2026-03-09,loss,Snel,,bucket,1")
    _ = printed("load slips.csv", next_monday)
    _ = printed("close {friday}", next_monday)

    write_slips("L1,2026-03-09,loss,Snel,,bucket,15", "out.csv")
    write_slips("L2,2026-03-06,loss,Snel,,bucket,1", "in.csv")
    for (command, what) in [
      ("load --replace out.csv", "the book's slip L1"),
      ("load --replace in.csv", "slip L2"),
      ("void L1", "slip L1"),
      ("uncancel 1", "circle 1"),
    ] {
      expect_refusal(command, "{what} is dated 2026-03-06, in a week that's closed", next_monday)
    }
  })
}

test "the register shows who has agreed, and the journal shows purchases" with scenarios {
  with_slips(() => {
    _ = printed("agree snel")
    expect printed("register").contains("Roos     grower  no\nSnel     hauler  yes\n")
    expect printed("journal 2026-03-02") == """
      slip P1, 300 bucket, 20 trolley: purchased by Roos
      slip H1, 200 bucket, 10 trolley: from Roos to Snel
      """
  })
}

test "a kind that's added later leaves a final statement and the pickups alone" with scenarios {
  with_slips(() => {
    _ = printed("close {friday}", next_monday)
    before = (printed("statement {friday}"), printed("pickups"))
    _ = printed("kind basket --free-days 0 --rent 1", next_monday)
    expect (printed("statement {friday}"), printed("pickups")) == before
  })
}

test "a cancellation is refused if there's no number left for it" with scenarios {
  with_slips(() => {
    _ = printed("agree Roos Snel Bloem")
    edit_book(`number":0`, `number":` + "{Int.max_value()}")
    expect_refusal("cancel", "the circle numbers have run out")
  })
}

const real_today = "2027-03-01"  // The simulated clock starts on this Monday.

test "nothing is loaded, canceled or closed with a --today that hasn't come" with scenarios {
  with_slips(() => {
    _ = printed("agree Roos Snel Bloem")
    write_slips("P2,2072-01-08,purchase,,Roos,trolley,1", "early.csv")
    for today in ["2072-01-08", "2027-03-02"] {
      for command in [
        "close 2072-01-03",
        "close {friday}",
        "load early.csv",
        "load slips.csv",
        "load --replace slips.csv",
        "cancel",
      ] {
        expect_refusal(command, "--today {today} hasn't come yet: it's {real_today}", today)
      }
    }
  })
}

test "the real day can be given as --today, or left out" with scenarios {
  option = each("--today {real_today}", "")
  with_slips(() => {
    _ = printed("agree Roos Snel Bloem")
    write_slips("P2,{real_today},purchase,,Roos,trolley,1")
    for command in ["load slips.csv", "cancel", "close 2027-02-28"] {
      expect run_command("{command} {option}").exit_code == 0
    }

    expect printed("journal {real_today}")
      == "slip P2, 1 trolley: purchased by Roos\ncircle 1, {the_circle}"
  })
}

test "the other commands take any --today" with scenarios {
  with_saved_book([], () => {
    expect printed("debts", today: "2972-01-08") == """
      Borrower  Lender  Kind     Since       Count
      Snel      Roos    trolley  2025-03-03      8
      """
    for command in ["journal", "stock", "circles", "pickups", "statement", "void 0012"] {
      _ = printed(command, today: "2972-01-08")
    }
  })
}

test "a book with a slip from the future opens, and can be put right" with scenarios {
  command = each("void P1", "load --replace slips.csv")
  with_saved_book([saved_slip("P1", roos_buys, 1, date: "2072-03-03")], () => {
    expect printed("journal 2072-03-03") == "slip P1, 1 trolley: purchased by Roos"
    write_slips("P1,2025-03-03,purchase,,Roos,trolley,1")
    _ = printed(command)
    expect printed("cancel") == nothing_to_cancel
  })
}

const barcode = "387123456789012345"

test "a count above a million is refused, however long it is" with scenarios {
  count = each("1000001", barcode, "00387123456789012345678")
  with_saved_book([], () => {
    write_slips("""
      P1,2025-03-04,purchase,,Roos,trolley,{count}
      P2,2025-03-04,purchase,,Roos,trolley,1000000
      H1,2025-03-04,handover,Roos,Snel,trolley, {count}
      """)
    for command in ["load slips.csv", "load --replace slips.csv"] {
      expect_refusal(command, """
        line 2: count: can't be more than 1,000,000
        trolleys: line 4: count: can't be more than 1,000,000
        trolleys: nothing was loaded
        """)
    }
  })
}

test "a rent above 1000.00 is a wrong command line, however long it is" with scenarios {
  option = each("--rent ", "--rent=")
  with_saved_book([], () => {
    before = book_text()
    for rate in ["1000.01", "90000000000000000", barcode, "1e400"] {
      expect run_command("kind trolley --free-days 3 {option}{rate}")
        == failed(2, "--rent: can't be more than 1000.00 (see --help)")
    }

    expect book_text() == before
    expect printed("kind trolley --free-days 3 {option}1000.00")
      == "trolley: 3 free days, then EUR 1000.00 a day."
  })
}

test "a rent that's wrong in another way isn't called too large" with scenarios {
  with_book(() => {
    for rate in ["-1", "0.005", "0,75", ""] {
      outcome = run_command("kind crate --free-days 2000 --rent {rate}")
      expect outcome.exit_code == 2 and not outcome.stderr.contains("1000.00")
    }
  })
}

test "a book with larger numbers opens, and they can be put right" with scenarios {
  (command, answer) = each(
    ("void P1", "Struck from the book: slip P1."),
    ("load --replace slips.csv", "Loaded 0 new slips. Replaced 1."),
  )
  with_saved_book([saved_slip("P1", roos_buys, 8712345678906)], () => {
    edit_book("0.75", "90000000000000000.00")
    expect printed("register").ends_with(" 90000000000000000.00")

    write_slips("P1,2025-03-03,purchase,,Roos,trolley,6")
    expect printed(command) == answer
    _ = printed("kind trolley --free-days 3 --rent 0.75")
    expect printed("statement 2025-03-03").ends_with("Snel pays EUR 24.00.")
  })
}

test "a debt or a circle can be larger than one row's count" with scenarios {
  with_book(() => {
    for round in 1..=2 {
      write_slips("""
        P{round},2026-03-02,purchase,,Roos,trolley,1000000
        A{round},2026-03-02,handover,Roos,Snel,trolley,1000000
        B{round},2026-03-02,handover,Snel,Bloem,trolley,1000000
        C{round},2026-03-02,handover,Bloem,Roos,trolley,1000000
        """)
      _ = printed("load slips.csv")
    }

    _ = printed("agree Roos Snel Bloem")
    expect printed("cancel").starts_with("Canceled circle 1, 2000000 trolley:")
    expect printed("debts") == "Nothing is owed."
  })
}

type Positive = Int where it >= 1

test "whatever numbers were typed, a final statement can be printed" (
  count: Positive,
  cents: Positive,
  free_days: Positive,
) with scenarios {
  set_time_limit(120s)
  with_saved_book([], () => {
    terms = run_command("kind trolley --free-days {free_days} --rent {euros(cents)}")
    write_slips("""
      P1,2025-03-03,purchase,,Roos,trolley,{count}
      H1,2025-03-03,handover,Roos,Snel,trolley,{count}
      """)
    loading = run_command("load slips.csv")

    // This week is the loans' 365th to 371st days.
    _ = printed("close {friday}", next_monday)
    statement = printed("statement {friday} --party Snel")
    expect terms.exit_code == if cents <= 100_000 { 0 } else { 2 }
    expect loading.exit_code == if count <= 1_000_000 { 0 } else { 1 }

    owed = if loading.exit_code == 0 { 8 + count } else { 8 }
    cents_each = if terms.exit_code == 0 { (371 - free_days).clamp(0, 7) * cents } else { 7 * 75 }
    expected: Text = if cents_each == 0 {
      "No rent"
    } else {
      "pays EUR {euros(owed * cents_each)}."
    }

    expect statement.contains("(final)") and statement.contains(expected)
  })
}

test "shortfalls shows what borrowers couldn't return" with scenarios {
  with_buyouts(() => {
    expect printed("shortfalls", today: "2025-03-09") == """
      Borrower  Lender  Kind     Since       Short
      Bloem     Roos    trolley  2025-03-03      1
      Bloem     Snel    trolley  2025-03-04      1
      Snel      Roos    trolley  2025-03-03      1
      """
    expect printed("shortfalls --party snel") == """
      Borrower  Lender  Kind     Since       Short
      Bloem     Snel    trolley  2025-03-04      1
      Snel      Roos    trolley  2025-03-03      1
      """
    expect printed("shortfalls --party Tulp") == "Nobody is short."
    expect printed("shortfalls", today: "2025-03-05") == "Nobody is short."
  })
}

test "a clerk's work matches the slow model" (steps: Steps, free_days: FewDays) with scenarios {
  set_time_limit(120s)
  with_no_book(() => compare_with_model(steps, free_days))
}

test "a busy month matches the slow model" (seed: u64, free_days: FewDays) with scenarios {
  set_time_limit(120s)
  with_no_book(() => compare_with_model(busy_month(seed), free_days))
}
