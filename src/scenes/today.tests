// What `--today` may be.
import server/scenarios { run_command }
import ./books { nothing_to_cancel, the_circle, with_slips }
import ./clerk { expect_refusal, friday, printed, write_slips }
import ./older_books { roos_buys, saved_slip, with_saved_book }

const real_today = "2027-03-01"  // The simulated clock starts on this Monday.

test "nothing is loaded, canceled or closed with a --today that hasn't come" with scenarios {
  with_slips(() => {
    _ = printed("agree Roos Snel Bloem")
    write_slips("P2,2072-01-08,purchase,,Roos,trolley,1", "early.csv")
    for today in ["2072-01-08", "2027-03-02"] {
      for command in [
        "close 2072-01-03",
        "close {friday}",
        "load early.csv",
        "load slips.csv",
        "load --replace slips.csv",
        "cancel",
      ] {
        expect_refusal(command, "--today {today} hasn't come yet: it's {real_today}", today)
      }
    }
  })
}

test "the real day can be given as --today, or left out" with scenarios {
  option = each("--today {real_today}", "")
  with_slips(() => {
    _ = printed("agree Roos Snel Bloem")
    write_slips("P2,{real_today},purchase,,Roos,trolley,1")
    for command in ["load slips.csv", "cancel", "close 2027-02-28"] {
      expect run_command("{command} {option}").exit_code == 0
    }

    expect printed("journal {real_today}")
      == "slip P2, 1 trolley: purchased by Roos\ncircle 1, {the_circle}"
  })
}

test "the other commands take any --today" with scenarios {
  with_saved_book([], () => {
    expect printed("debts", today: "2972-01-08") == """
      Borrower  Lender  Kind     Since       Count
      Snel      Roos    trolley  2025-03-03      8
      """
    for command in ["journal", "stock", "circles", "pickups", "statement", "void 0012"] {
      _ = printed(command, today: "2972-01-08")
    }
  })
}

test "a book with a slip from the future opens, and can be put right" with scenarios {
  command = each("void P1", "load --replace slips.csv")
  with_saved_book([saved_slip("P1", roos_buys, 1, date: "2072-03-03")], () => {
    expect printed("journal 2072-03-03") == "slip P1, 1 trolley: purchased by Roos"
    write_slips("P1,2025-03-03,purchase,,Roos,trolley,1")
    _ = printed(command)
    expect printed("cancel") == nothing_to_cancel
  })
}
