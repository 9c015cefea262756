fn debt_of(loans: [(DayNumber, Count)]) -> Debt {
  var debt = Debt()
  for (since, count) in loans { debt.lend(since, count) }
  debt
}

test "a return settles the oldest loans, and the rest keep their dates" {
  var debt = debt_of([(1, 4), (3, 5), (8, 2)])
  debt.settle(6)
  expect debt == debt_of([(3, 3), (8, 2)])

  debt.settle(5)
  expect debt == Debt()
}

test "one day's loans are kept as one" {
  expect debt_of([(1, 4), (1, 5)]).loans == [Loan { since: 1, count: 9 }]
}

type Few = Int where 1 <= it <= 5
type Step = lend(Few) | settle(Few) | next_day

test "a debt agrees with a queue of single trolleys" (steps: List<Step>) {
  var debt = Debt(), queue = List<DayNumber>(), today: DayNumber = 0
  for step in steps {
    match step {
      :lend(count) => {
        debt.lend(today, count)
        queue.grow_by(count, today)
      }
      :settle(count) => if count <= queue.size {
        debt.settle(count)
        queue.remove_range(0, count)
      }
      :next_day => today += 1
    }

    expect debt.total == queue.size
    expect debt.loans.flat_map(loan => List.filled(loan.count, loan.since)) == queue
  }
}
