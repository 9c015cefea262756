import ./refusal { Refusal }
import ./samples { march, no_renames, trolleys }

fn first_week(entries: [Entry], free_days: FreeDays) -> List<Charge> {
  kind = Kind { name: "trolley", free_days, daily_rent: 0.75 }
  charges(entries, [kind], Week.of(march(2)), march(31), no_renames)
}

test "rent begins after the free days, and the day of the return is free" {
  entries = [
    trolleys(2, 5, :purchase("A")),
    trolleys(2, 5, :handover("A", "B")),
    trolleys(5, 1, :handover("B", "A")),
    trolleys(7, 4, :handover("B", "A")),
  ]
  [charge] = first_week(entries, free_days: 3) else panic("expected one charge")
  expect charge.account == Account { borrower: "B", lender: "A" }
  expect charge.counts == [0, 0, 0, 4, 4, 0, 0] and charge.amount == 6
  expect first_week(entries, free_days: Int.max_value()) == []
}

test "a trolley that's returned and borrowed again on one day is charged once" {
  entries = [
    trolleys(1, 1, :purchase("A")),
    trolleys(1, 1, :handover("A", "B")),
    trolleys(4, 1, :handover("B", "A")),
    trolleys(4, 1, :handover("A", "B")),
  ]
  expect first_week(entries, free_days: 0).map(charge => charge.counts) == [[1; 7]]
}

// Slips have no serial numbers, so rent goes by the trolleys that are owed.
test "a trolley that laps a circle is owed twice and lent once, which nets to one rent" {
  var entries: List<Entry> = [trolleys(8, 1, :purchase("A"))]
  for (from, to) in [("A", "B"), ("B", "C"), ("C", "A"), ("A", "B")] {
    entries.push(trolleys(8, 1, :handover(from, to)))
  }

  all = first_week(entries, free_days: 0)
  expect total(all.filter(charge => charge.account.borrower == "B")) == 1.50
  expect total(all.filter(charge => charge.account.lender == "B")) == 0.75
}

test "rent that would overflow is refused" {
  entries = [trolleys(2, 1 << 59, :purchase("A")), trolleys(2, 1 << 59, :handover("A", "B"))]
  expect first_week(entries, free_days: 0) fails Refusal {
    reason: "the rent is too large to add up",
  }
}

test "a week's count, or a party's total, that would overflow is refused" {
  expect price([1 << 62; 7], 0) fails Refusal { reason: "the rent is too large to add up" }

  entries = [trolleys(8, 1 << 56, :purchase("A")), trolleys(8, 1 << 56, :handover("A", "B"))]
  large = first_week(entries, free_days: 0)
  expect total(large).units == 75 << 56
  expect total(large + large) fails Refusal { reason: "the rent is too large to add up" }
}

test "a week runs from Monday to Sunday" {
  week = Week.of(march(each(2..=8)))
  expect (week.monday, week.sunday) == (march(2), march(8))
  expect Week.of(Date { year: 9999, month: 12, day: 31 }) fails Refusal { .. }
}
