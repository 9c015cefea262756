// Weekly statements, and closing a week.
import server/scenarios
import ./books { cancel_the_circle, with_slips }
import ./clerk { expect_refusal, friday, next_monday, printed, write_slips }

test "a statement shows each day's count, and a draft stops at today" with scenarios {
  with_slips(() => {
    expect printed("statement --party Snel") == """
      Rent for Snel, 2026-03-02 to 2026-03-08 (draft, through 2026-03-06)
      Rent        Kind     Mon  Tue  Wed  Thu  Fri  Sat  Sun  Rate    EUR
      to Roos     trolley    -    -    -   10   10    -    -  0.75  15.00
      from Bloem  trolley    -    -    -    -    8    -    -  0.75   6.00
      To pay: EUR 15.00. To receive: EUR 6.00. On balance, Snel pays EUR 9.00.
      """
    cancel_the_circle()
    expect printed("statement {friday} --party Roos", next_monday) == """
      Rent for Roos, 2026-03-02 to 2026-03-08 (draft, through 2026-03-08)
      Rent       Kind     Mon  Tue  Wed  Thu  Fri  Sat  Sun  Rate    EUR
      from Snel  bucket     -    -    -    -    -  200  200  0.02   8.00
      from Snel  trolley    -    -    -   10    4    4    9  0.75  20.25
      To pay: EUR 0.00. To receive: EUR 28.25. On balance, Roos receives EUR 28.25.
      """
    expect printed("statement --party 'De Vaas'").starts_with("No rent for 2026-03-02 to")
    expect_refusal("statement {next_monday}", "the week of 2026-03-09 hasn't begun")
  })
}

test "a closed week's statements never change" with scenarios {
  with_slips(() => {
    expect_refusal(
      "close {friday}",
      "the week that ends on 2026-03-08 isn't over yet",
      "2026-03-08",
    )
    expect printed("close {friday}", next_monday) == "The statements through 2026-03-08 are final."
    sent = printed("statement {friday}", next_monday)
    expect sent.starts_with("Rent for Bloem, 2026-03-02 to 2026-03-08 (final)")

    expect printed("load slips.csv", next_monday).starts_with("Loaded 0 new slips.")
    write_slips("R1,2026-03-08,handover,Snel,Roos,trolley,3")
    expect_refusal(
      "load slips.csv",
      "slip R1 is dated 2026-03-08, in a week that's closed",
      next_monday,
    )
    expect_refusal("cancel", "the cancellation is dated 2026-03-06, in a week that's closed")

    _ = printed("kind trolley --free-days 0 --rent 9", next_monday)
    _ = printed("close {friday}", next_monday)
    _ = printed("close {next_monday}", "2026-03-16")
    expect printed("statement {friday}") == sent
    expect printed("statement {next_monday}").contains("  9.00  ")
  })
}

test "a kind that's added later leaves a final statement and the pickups alone" with scenarios {
  with_slips(() => {
    _ = printed("close {friday}", next_monday)
    before = (printed("statement {friday}"), printed("pickups"))
    _ = printed("kind basket --free-days 0 --rent 1", next_monday)
    expect (printed("statement {friday}"), printed("pickups")) == before
  })
}

test "no correction reaches into a closed week, or out of one" with scenarios {
  with_slips(() => {
    cancel_the_circle()
    write_slips("L2,2026-03-09,loss,Snel,,bucket,1")
    _ = printed("load slips.csv", next_monday)
    _ = printed("close {friday}", next_monday)

    write_slips("L1,2026-03-09,loss,Snel,,bucket,15", "out.csv")
    write_slips("L2,2026-03-06,loss,Snel,,bucket,1", "in.csv")
    for (command, what) in [
      ("load --replace out.csv", "the book's slip L1"),
      ("load --replace in.csv", "slip L2"),
      ("void L1", "slip L1"),
      ("uncancel 1", "circle 1"),
    ] {
      expect_refusal(command, "{what} is dated 2026-03-06, in a week that's closed", next_monday)
    }
  })
}
