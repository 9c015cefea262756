// The largest count and the largest rent.
import server/scenarios { run_command }
import ../model { euros }
import ./books { with_book }
import ./clerk {
  book_text, edit_book, expect_refusal, failed, friday, next_monday, printed, write_slips,
}
import ./older_books { roos_buys, saved_slip, with_saved_book }

const barcode = "387123456789012345"

test "a count above a million is refused, however long it is" with scenarios {
  count = each("1000001", barcode, "00387123456789012345678")
  with_saved_book([], () => {
    write_slips("""
      P1,2025-03-04,purchase,,Roos,trolley,{count}
      P2,2025-03-04,purchase,,Roos,trolley,1000000
      H1,2025-03-04,handover,Roos,Snel,trolley, {count}
      """)
    for command in ["load slips.csv", "load --replace slips.csv"] {
      expect_refusal(command, """
        line 2: count: can't be more than 1,000,000
        trolleys: line 4: count: can't be more than 1,000,000
        trolleys: nothing was loaded
        """)
    }
  })
}

test "a rent above 1000.00 is a wrong command line, however long it is" with scenarios {
  option = each("--rent ", "--rent=")
  with_saved_book([], () => {
    before = book_text()
    for rate in ["1000.01", "90000000000000000", barcode, "1e400"] {
      expect run_command("kind trolley --free-days 3 {option}{rate}")
        == failed(2, "--rent: can't be more than 1000.00 (see --help)")
    }

    expect book_text() == before
    expect printed("kind trolley --free-days 3 {option}1000.00")
      == "trolley: 3 free days, then EUR 1000.00 a day."
  })
}

test "the help for --rent has only its own words" with scenarios {
  with_book(() => {
    expect printed("kind --help").contains("euros a day for each item after that (required)\n")
  })
}

test "a rent that's wrong in another way isn't called too large" with scenarios {
  with_book(() => {
    for rate in ["-1", "0.005", "0,75", ""] {
      outcome = run_command("kind crate --free-days 2000 --rent {rate}")
      expect outcome.exit_code == 2 and not outcome.stderr.contains("1000.00")
    }
  })
}

test "a book with larger numbers opens, and they can be put right" with scenarios {
  (command, answer) = each(
    ("void P1", "Struck from the book: slip P1."),
    ("load --replace slips.csv", "Loaded 0 new slips. Replaced 1."),
  )
  with_saved_book([saved_slip("P1", roos_buys, 8712345678906)], () => {
    edit_book("0.75", "90000000000000000.00")
    expect printed("register").ends_with(" 90000000000000000.00")

    write_slips("P1,2025-03-03,purchase,,Roos,trolley,6")
    expect printed(command) == answer
    _ = printed("kind trolley --free-days 3 --rent 0.75")
    expect printed("statement 2025-03-03").ends_with("Snel pays EUR 24.00.")
  })
}

test "a debt or a circle can be larger than one row's count" with scenarios {
  with_book(() => {
    for round in 1..=2 {
      write_slips("""
        P{round},2026-03-02,purchase,,Roos,trolley,1000000
        A{round},2026-03-02,handover,Roos,Snel,trolley,1000000
        B{round},2026-03-02,handover,Snel,Bloem,trolley,1000000
        C{round},2026-03-02,handover,Bloem,Roos,trolley,1000000
        """)
      _ = printed("load slips.csv")
    }

    _ = printed("agree Roos Snel Bloem")
    expect printed("cancel").starts_with("Canceled circle 1, 2000000 trolley:")
    expect printed("debts") == "Nothing is owed."
  })
}

type Positive = Int where it >= 1

test "whatever numbers were typed, a final statement can be printed" (
  count: Positive,
  cents: Positive,
  free_days: Positive,
) with scenarios {
  set_time_limit(120s)
  with_saved_book([], () => {
    terms = run_command("kind trolley --free-days {free_days} --rent {euros(cents)}")
    write_slips("""
      P1,2025-03-03,purchase,,Roos,trolley,{count}
      H1,2025-03-03,handover,Roos,Snel,trolley,{count}
      """)
    loading = run_command("load slips.csv")

    // This week is the loans' 365th to 371st days.
    _ = printed("close {friday}", next_monday)
    statement = printed("statement {friday} --party Snel")
    expect terms.exit_code == if cents <= 100_000 { 0 } else { 2 }
    expect loading.exit_code == if count <= 1_000_000 { 0 } else { 1 }

    owed = if loading.exit_code == 0 { 8 + count } else { 8 }
    cents_each = if terms.exit_code == 0 { (371 - free_days).clamp(0, 7) * cents } else { 7 * 75 }
    expected: Text = if cents_each == 0 {
      "No rent"
    } else {
      "pays EUR {euros(owed * cents_each)}."
    }

    expect statement.contains("(final)") and statement.contains(expected)
  })
}
