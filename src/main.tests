// The tests in scenes/ run the real main on a simulated machine. Only this file can name it.
import server/scenarios { run_command }
import ./model { euros }
import ./scenes/books { nothing_to_cancel, the_circle, with_book, with_slips }
import ./scenes/clerk {
  book_text, edit_book, expect_refusal, failed, friday, next_monday, printed, write_slips,
}
import ./scenes/older_books { roos_buys, saved_slip, with_saved_book }
import ./trial { FewDays, Steps, busy_month, compare_with_model }

// Runs a scene on a machine that has no book yet.
pub fn with_no_book(scene: fn()) { scenarios.run(main, autostart: false, scene) }

const real_today = "2027-03-01"  // The simulated clock starts on this Monday.

test "nothing is loaded, canceled or closed with a --today that hasn't come" with scenarios {
  with_slips(() => {
    _ = printed("agree Roos Snel Bloem")
    write_slips("P2,2072-01-08,purchase,,Roos,trolley,1", "early.csv")
    for today in ["2072-01-08", "2027-03-02"] {
      for command in [
        "close 2072-01-03",
        "close {friday}",
        "load early.csv",
        "load slips.csv",
        "load --replace slips.csv",
        "cancel",
      ] {
        expect_refusal(command, "--today {today} hasn't come yet: it's {real_today}", today)
      }
    }
  })
}

test "the real day can be given as --today, or left out" with scenarios {
  option = each("--today {real_today}", "")
  with_slips(() => {
    _ = printed("agree Roos Snel Bloem")
    write_slips("P2,{real_today},purchase,,Roos,trolley,1")
    for command in ["load slips.csv", "cancel", "close 2027-02-28"] {
      expect run_command("{command} {option}").exit_code == 0
    }

    expect printed("journal {real_today}")
      == "slip P2, 1 trolley: purchased by Roos\ncircle 1, {the_circle}"
  })
}

test "the other commands take any --today" with scenarios {
  with_saved_book([], () => {
    expect printed("debts", today: "2972-01-08") == """
      Borrower  Lender  Kind     Since       Count
      Snel      Roos    trolley  2025-03-03      8
      """
    for command in ["journal", "stock", "circles", "pickups", "statement", "void 0012"] {
      _ = printed(command, today: "2972-01-08")
    }
  })
}

test "a book with a slip from the future opens, and can be put right" with scenarios {
  command = each("void P1", "load --replace slips.csv")
  with_saved_book([saved_slip("P1", roos_buys, 1, date: "2072-03-03")], () => {
    expect printed("journal 2072-03-03") == "slip P1, 1 trolley: purchased by Roos"
    write_slips("P1,2025-03-03,purchase,,Roos,trolley,1")
    _ = printed(command)
    expect printed("cancel") == nothing_to_cancel
  })
}

const barcode = "387123456789012345"

test "a count above a million is refused, however long it is" with scenarios {
  count = each("1000001", barcode, "00387123456789012345678")
  with_saved_book([], () => {
    write_slips("""
      P1,2025-03-04,purchase,,Roos,trolley,{count}
      P2,2025-03-04,purchase,,Roos,trolley,1000000
      H1,2025-03-04,handover,Roos,Snel,trolley, {count}
      """)
    for command in ["load slips.csv", "load --replace slips.csv"] {
      expect_refusal(command, """
        line 2: count: can't be more than 1,000,000
        trolleys: line 4: count: can't be more than 1,000,000
        trolleys: nothing was loaded
        """)
    }
  })
}

test "a rent above 1000.00 is a wrong command line, however long it is" with scenarios {
  option = each("--rent ", "--rent=")
  with_saved_book([], () => {
    before = book_text()
    for rate in ["1000.01", "90000000000000000", barcode, "1e400"] {
      expect run_command("kind trolley --free-days 3 {option}{rate}")
        == failed(2, "--rent: can't be more than 1000.00 (see --help)")
    }

    expect book_text() == before
    expect printed("kind trolley --free-days 3 {option}1000.00")
      == "trolley: 3 free days, then EUR 1000.00 a day."
  })
}

test "a rent that's wrong in another way isn't called too large" with scenarios {
  with_book(() => {
    for rate in ["-1", "0.005", "0,75", ""] {
      outcome = run_command("kind crate --free-days 2000 --rent {rate}")
      expect outcome.exit_code == 2 and not outcome.stderr.contains("1000.00")
    }
  })
}

test "a book with larger numbers opens, and they can be put right" with scenarios {
  (command, answer) = each(
    ("void P1", "Struck from the book: slip P1."),
    ("load --replace slips.csv", "Loaded 0 new slips. Replaced 1."),
  )
  with_saved_book([saved_slip("P1", roos_buys, 8712345678906)], () => {
    edit_book("0.75", "90000000000000000.00")
    expect printed("register").ends_with(" 90000000000000000.00")

    write_slips("P1,2025-03-03,purchase,,Roos,trolley,6")
    expect printed(command) == answer
    _ = printed("kind trolley --free-days 3 --rent 0.75")
    expect printed("statement 2025-03-03").ends_with("Snel pays EUR 24.00.")
  })
}

test "a debt or a circle can be larger than one row's count" with scenarios {
  with_book(() => {
    for round in 1..=2 {
      write_slips("""
        P{round},2026-03-02,purchase,,Roos,trolley,1000000
        A{round},2026-03-02,handover,Roos,Snel,trolley,1000000
        B{round},2026-03-02,handover,Snel,Bloem,trolley,1000000
        C{round},2026-03-02,handover,Bloem,Roos,trolley,1000000
        """)
      _ = printed("load slips.csv")
    }

    _ = printed("agree Roos Snel Bloem")
    expect printed("cancel").starts_with("Canceled circle 1, 2000000 trolley:")
    expect printed("debts") == "Nothing is owed."
  })
}

type Positive = Int where it >= 1

test "whatever numbers were typed, a final statement can be printed" (
  count: Positive,
  cents: Positive,
  free_days: Positive,
) with scenarios {
  set_time_limit(120s)
  with_saved_book([], () => {
    terms = run_command("kind trolley --free-days {free_days} --rent {euros(cents)}")
    write_slips("""
      P1,2025-03-03,purchase,,Roos,trolley,{count}
      H1,2025-03-03,handover,Roos,Snel,trolley,{count}
      """)
    loading = run_command("load slips.csv")

    // This week is the loans' 365th to 371st days.
    _ = printed("close {friday}", next_monday)
    statement = printed("statement {friday} --party Snel")
    expect terms.exit_code == if cents <= 100_000 { 0 } else { 2 }
    expect loading.exit_code == if count <= 1_000_000 { 0 } else { 1 }

    owed = if loading.exit_code == 0 { 8 + count } else { 8 }
    cents_each = if terms.exit_code == 0 { (371 - free_days).clamp(0, 7) * cents } else { 7 * 75 }
    expected: Text = if cents_each == 0 {
      "No rent"
    } else {
      "pays EUR {euros(owed * cents_each)}."
    }

    expect statement.contains("(final)") and statement.contains(expected)
  })
}

test "a clerk's work matches the slow model" (steps: Steps, free_days: FewDays) with scenarios {
  set_time_limit(120s)
  with_no_book(() => compare_with_model(steps, free_days))
}

test "a busy month matches the slow model" (seed: u64, free_days: FewDays) with scenarios {
  set_time_limit(120s)
  with_no_book(() => compare_with_model(busy_month(seed), free_days))
}
