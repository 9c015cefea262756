// The reports other than statements.
import server/scenarios
import ./books { with_buyouts, with_slips }
import ./clerk { expect_refusal, printed, write_slips }

test "debts shows each open loan with its date" with scenarios {
  with_slips(() => {
    write_slips("R1,2026-03-06,handover,Snel,Roos,trolley,3")
    _ = printed("load slips.csv")
    expect printed("debts") == """
      Borrower  Lender  Kind     Since       Count
      Bloem     Snel    trolley  2026-03-03      8
      Roos      Bloem   trolley  2026-03-06      6
      Snel      Roos    bucket   2026-03-02    200
      Snel      Roos    trolley  2026-03-02      7
      Snel      Roos    trolley  2026-03-05      5
      """
    expect printed("debts --party bloem", today: "2026-03-04") == """
      Borrower  Lender  Kind     Since       Count
      Bloem     Snel    trolley  2026-03-03      8
      """
    expect printed("debts --party 'De Vaas'") == "Nothing is owed."
    expect_refusal("debts --party Tulp", `no party is called "Tulp"`)
  })
}

test "stock accounts for every purchase and loss" with scenarios {
  with_slips(() => {
    expect printed("stock") == """
      bucket: 300 purchased, 15 lost, 285 in use
      Party  On hand  Is owed  Owes  Net holding
      Roos       100      200     0          300
      Snel       185        0   200          -15

      trolley: 20 purchased, 0 lost, 20 in use
      Party  On hand  Is owed  Owes  Net holding
      Bloem        2        6     8            0
      Roos        11       15     6           20
      Snel         7        8    15            0
      """
    expect printed("stock", today: "2026-03-01") == "There's no equipment yet."
  })
}

test "pickup lists have what's due, as far as it's on hand" with scenarios {
  with_slips(() => {
    expect printed("pickups") == """
      Pickups for Roos on 2026-03-07
      From  Kind     Owed since  Due  Collect
      Snel  bucket   2026-03-02  200      185
      Snel  trolley  2026-03-02   10        7

      Pickups for Snel on 2026-03-07
      From   Kind     Owed since  Due  Collect
      Bloem  trolley  2026-03-03    8        2
      """
    expect printed("pickups 2026-03-04") == "Nothing is due on 2026-03-04."
    expect printed("pickups 2026-03-05").ends_with("Snel  trolley  2026-03-02   10        7")
    expect printed("pickups --party Snel").starts_with("Pickups for Snel")
  })
}

test "shortfalls shows what borrowers couldn't return" with scenarios {
  with_buyouts(() => {
    expect printed("shortfalls", today: "2025-03-09") == """
      Borrower  Lender  Kind     Since       Short
      Bloem     Roos    trolley  2025-03-03      1
      Bloem     Snel    trolley  2025-03-04      1
      Snel      Roos    trolley  2025-03-03      1
      """
    expect printed("shortfalls --party snel") == """
      Borrower  Lender  Kind     Since       Short
      Bloem     Snel    trolley  2025-03-04      1
      Snel      Roos    trolley  2025-03-03      1
      """
    expect printed("shortfalls --party Tulp") == "Nobody is short."
    expect printed("shortfalls", today: "2025-03-05") == "Nobody is short."
  })
}

test "the register shows who has agreed, and the journal shows purchases" with scenarios {
  with_slips(() => {
    _ = printed("agree snel")
    expect printed("register").contains("Roos     grower  no\nSnel     hauler  yes\n")
    expect printed("journal 2026-03-02") == """
      slip P1, 300 bucket, 20 trolley: purchased by Roos
      slip H1, 200 bucket, 10 trolley: from Roos to Snel
      """
  })
}
