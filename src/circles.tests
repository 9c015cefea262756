import graph
import ./samples { no_renames }

// Each debt is a borrower, a lender and a count.
fn pool_with(debts: [(Str, Str, Int)]) -> Pool {
  var equipment = Pool()
  for (borrower, lender, count) in debts {
    if borrower != lender { equipment.hand_over(0, lender, borrower, count) }
  }

  equipment
}

test "two circles share a debt, and those who have agreed get it first" {
  equipment = pool_with([("A", "B", 5), ("B", "C", 4), ("C", "A", 4), ("B", "D", 3), ("D", "A", 9)])
  expect prospects(equipment, Set.of(["A", "B", "D"]), no_renames) == Prospects {
    ready: [Circle { parties: ["A", "B", "D"], count: 3 }],
    waiting: [Circle { parties: ["A", "B", "C"], count: 2 }],
  }
}

test "a chain with a shortcut isn't a circle" {
  equipment = pool_with([("A", "B", 5), ("B", "C", 4), ("A", "C", 4)])
  expect find(equipment, Set.of(["A", "B", "C"]), no_renames) == []
}

type Who = a | b | c | d | e | f
type Few = Int where 1 <= it <= 5

// The fewest debts that lead from a party back to them, through those who have agreed.
fn shortest_way_round(equipment: Pool, party: Text, agreed: Set<Text>) -> Int? {
  var reached = Set.of([party])
  for steps in 1..=Who.all.size {
    followed = equipment.debts.filter((account, debt) => {
      debt.total > 0 and reached.has(account.borrower) and agreed.has(account.lender)
    })

    reached = Set.of(followed.keys().map(account => account.lender))
    if reached.has(party) { return steps }
  }

  none
}

test "every circle found is owed, agreed and as short as it can be, and none is left" (
  debts: List<(Who, Who, Few)>,
  holdout: Who?,
) {
  var equipment =
    pool_with(debts.map(((borrower, lender, count)) => (borrower.name, lender.name, Int(count))))
  agreed = Set.of(Who.all.filter(who => who != holdout).map(who => copy who.name))
  for circle in find(equipment, agreed, no_renames) {
    expect circle.parties.all(party => agreed.has(party))
    expect shortest_way_round(equipment, circle.parties[0], agreed) == circle.parties.size
    expect equipment.cancel(circle)
  }

  var left = List<(Text, Text)>()
  for account, debt in equipment.debts {
    if debt.total > 0 and agreed.has(account.borrower) and agreed.has(account.lender) {
      left.push((account.borrower, account.lender))
    }
  }

  expect graph.dependency_order(agreed.keys(), left) is :sorted(_)
}
