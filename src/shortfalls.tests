import ./samples { no_renames }

test "a shortfall falls on the oldest loans, and on a tie the lender whose name sorts first" {
  var equipment = Pool()
  for lender in ["A", "B", "C"] { equipment.purchase(lender, 10) }
  equipment.hand_over(1, "B", "X", 1)
  for lender in ["C", "B", "A"] { equipment.hand_over(2, lender, "X", 3) }
  equipment.hand_over(3, "X", "Y", 4)
  expect find(equipment, no_renames).is_empty()

  equipment.lose("X", 5)
  expect find(equipment, no_renames) == Map.of_pairs([
    (Account { borrower: "X", lender: "A" }, Shortfall { oldest: 2, count: 3 }),
    (Account { borrower: "X", lender: "B" }, Shortfall { oldest: 1, count: 2 }),
  ])
}
