// Finding circles, agreeing to them, canceling them and undoing that.
import server/scenarios
import ./books { cancel_the_circle, nothing_to_cancel, the_circle, with_slips }
import ./clerk { edit_book, expect_refusal, friday, printed, write_slips }
import ./older_books { with_waiting_circle }

test "a circle is canceled only while all of its parties agree" with scenarios {
  with_slips(() => {
    _ = printed("agree roos 'De Vaas'")
    expect printed("circles") == "{the_circle} (waiting for Bloem, Snel)"
    expect printed("cancel") == nothing_to_cancel

    _ = printed("agree Bloem Snel")
    _ = printed("withdraw SNEL")
    expect printed("cancel") == nothing_to_cancel
    expect_refusal("agree Snel Tulp", `no party is called "Tulp"`)

    _ = printed("agree Snel")
    expect printed("circles") == "{the_circle} (ready)"
    expect printed("circles --party 'De Vaas'") == "There are no circles."
    expect printed("cancel") == "Canceled circle 1, {the_circle}"
    expect printed("cancel") == nothing_to_cancel

    _ = printed("withdraw Roos")
    expect printed("circles") == "There are no circles."
    expect printed("stock --party Roos").ends_with("Roos        11        9     0           20")
  })
}

test "a party is shown their circle, though another one shares a debt with it" with scenarios {
  with_slips(() => {
    write_slips("""
      P2,2026-03-06,purchase,,Bloem,trolley,8
      H5,2026-03-06,handover,Bloem,Roos,trolley,2
      H6,2026-03-06,handover,Bloem,De Vaas,trolley,8
      H7,2026-03-06,handover,De Vaas,Snel,trolley,8
      """)
    _ = printed("load slips.csv")
    _ = printed("agree Bloem Snel")
    expect printed("circles --party 'De Vaas'")
      == "8 trolley: De Vaas owes Bloem owes Snel owes De Vaas (waiting for De Vaas)"
    expect printed("circles --party Roos")
      == "8 trolley: Roos owes Bloem owes Snel owes Roos (waiting for Roos)"
  })
}

test "a late slip can't undermine a cancellation, but that day's slips follow it" with scenarios {
  with_slips(() => {
    cancel_the_circle()
    write_slips(
      "P2,2026-03-04,purchase,,Bloem,trolley,3\nR1,2026-03-04,handover,Bloem,Snel,trolley,3"
    )
    expect_refusal("load slips.csv", "circle 1, of 2026-03-06, would cancel more than was owed")

    write_slips("R2,2026-03-06,handover,Roos,Bloem,trolley,1")
    _ = printed("load slips.csv")
    expect printed("debts").contains("Bloem     Roos    trolley  2026-03-06      1")
    expect_refusal(
      "cancel",
      "the book goes on past 2026-03-05, and a cancellation can't be backdated",
      today: "2026-03-05",
    )
  })
}

test "undoing a cancellation brings back the loans with their dates" with scenarios {
  with_slips(() => {
    before = printed("debts")
    cancel_the_circle()
    expect_refusal("void H4", "circle 1, of 2026-03-06, would cancel more than was owed")
    expect printed("uncancel 1") == "Struck from the book: circle 1."
    expect printed("debts") == before

    cancel_the_circle()
    expect printed("journal") == """
      slip H4, 6 trolley: from Bloem to Roos
      slip L1, 15 bucket: lost by Snel
      circle 2, {the_circle}
      """
  })
}

test "a cancellation is refused if there's no number left for it" with scenarios {
  with_slips(() => {
    _ = printed("agree Roos Snel Bloem")
    edit_book(`number":0`, `number":` + "{Int.max_value()}")
    expect_refusal("cancel", "the circle numbers have run out")
  })
}

test "a cancellation takes turns with a withdrawal, or with another" with scenarios {
  other = each("withdraw Snel", "cancel")
  with_slips(() => {
    _ = printed("agree Roos Snel Bloem")
    scenarios.check_concurrent("--today {friday} cancel", "--today {friday} {other}")
  })
}

test "a circle waits, is canceled, blocks a correction, and ends up on a statement" with scenarios {
  with_waiting_circle(() => {
    circle = "6 trolley: de Jong owes Snel owes Roos owes de Jong"
    expect printed("circles", today: "2025-03-07") == "{circle} (waiting for de Jong)"
    expect printed("agree 'DE JONG'") == "Agreed to cancel circles: DE JONG."
    expect printed("cancel", today: "2025-03-07") == "Canceled circle 1, {circle}"

    write_slips("5,2025-03-07,handover,de Jong,Roos,trolley,5")
    expect_refusal(
      "load --replace slips.csv",
      "circle 1, of 2025-03-07, would cancel more than was owed",
    )

    expect printed("close 2025-03-05") == "The statements through 2025-03-09 are final."
    expect printed("rename Snel Anker") == "Renamed Snel to Anker."
    expect printed("statement 2025-03-09 --party anker") == """
      Rent for Snel, 2025-03-03 to 2025-03-09 (final)
      Rent          Kind     Mon  Tue  Wed  Thu  Fri  Sat  Sun  Rate    EUR
      to Roos       trolley    -    -    -   10    4    9    9  0.75  24.00
      from de Jong  trolley    -    -    -    -    2    2    2  0.75   4.50
      To pay: EUR 24.00. To receive: EUR 4.50. On balance, Snel pays EUR 19.50.
      """
  })
}
