import ./samples { no_renames }

test "a borrower who is short serves the oldest loans, whoever lent them" {
  var equipment = Pool()
  equipment.hand_over(1, "B", "X", 2)
  equipment.hand_over(2, "A", "X", 4)
  equipment.hand_over(3, "B", "X", 4)
  equipment.hand_over(9, "X", "Y", 5)
  expect plan(equipment, 9, free_days: 3, naming: no_renames) == Map.of_pairs([
    (Account { borrower: "X", lender: "B" }, Pickup { oldest: 1, due: 6, collect: 2 }),
    (Account { borrower: "X", lender: "A" }, Pickup { oldest: 2, due: 4, collect: 3 }),
  ])
}
