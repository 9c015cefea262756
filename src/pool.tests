fn Pool.loans_to(self, borrower: Str, lender: Str) -> List<(DayNumber, Count)> {
  debt = @debts.get(Account { borrower, lender }) else return []
  debt.loans.map(loan => (loan.since, loan.count))
}

test "a handover beyond what's owed becomes a loan the other way" {
  var pool = Pool()
  pool.purchase("A", 10)
  pool.purchase("B", 10)
  pool.hand_over(1, "A", "B", 4)
  pool.hand_over(2, "B", "A", 7)
  expect pool.loans_to("B", "A") == []
  expect pool.loans_to("A", "B") == [(2, 3)]
  expect (pool.on_hand("A"), pool.on_hand("B")) == (13, 7)
}

test "what's passed along or lost is still owed" {
  var pool = Pool()
  pool.purchase("A", 10)
  pool.hand_over(1, "A", "B", 6)
  pool.hand_over(2, "B", "C", 4)
  pool.lose("B", 2)
  expect pool.loans_to("B", "A") == [(1, 6)]
  expect pool.loans_to("C", "B") == [(2, 4)]
  expect (pool.on_hand("B"), pool.purchased, pool.lost) == (0, 10, 2)
}

type Few = Int where 1 <= it <= 5
type Trip = out(Few) | back(Few)

fn Pool.make_trips(edit self, day: DayNumber, trips: [Trip]) {
  for trip in trips {
    match trip {
      :out(count) => @hand_over(day, "A", "B", count)
      :back(count) => @hand_over(day, "B", "A", count)
    }
  }
}

test "the order of a day's slips doesn't matter" (days: List<List<Trip>>) {
  var forward = Pool(), backward = Pool()
  for day, trips in days {
    forward.make_trips(day, trips)
    backward.make_trips(day, trips.reversed())
    expect forward.loans_to("A", "B") == backward.loans_to("A", "B")
    expect forward.loans_to("B", "A") == backward.loans_to("B", "A")
  }
}

fn round_trip() -> Pool {
  var pool = Pool()
  pool.purchase("A", 10)
  pool.hand_over(1, "A", "B", 2)
  pool.hand_over(2, "A", "B", 5)
  pool.hand_over(3, "B", "C", 6)
  pool.hand_over(4, "C", "A", 4)
  pool
}

test "canceling a circle settles each party's oldest loans" {
  var pool = round_trip()
  expect pool.cancel(Circle { parties: ["A", "C", "B"], count: 4 })
  expect pool.loans_to("A", "C") == []
  expect pool.loans_to("C", "B") == [(3, 2)]
  expect pool.loans_to("B", "A") == [(2, 3)]
}

test "a circle that's too large or runs the wrong way isn't canceled" {
  var pool = round_trip()
  expect not pool.cancel(Circle { parties: ["C", "B", "A"], count: 5 })
  expect not pool.cancel(Circle { parties: ["A", "B", "C"], count: 1 })
  expect pool == round_trip()
}

test "a buyout settles the oldest loans, and moves nothing" {
  var pool = round_trip()
  expect pool.buy_out(Account { borrower: "B", lender: "A" }, 3)
  expect pool.loans_to("B", "A") == [(2, 4)]
  expect pool.stock == round_trip().stock
}

test "a buyout that's too large or runs the wrong way changes nothing" {
  var pool = round_trip()
  expect not pool.buy_out(Account { borrower: "B", lender: "A" }, 8)
  expect not pool.buy_out(Account { borrower: "A", lender: "B" }, 1)
  expect pool == round_trip()
}
