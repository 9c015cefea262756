// Works out a week's rent. A day is charged for what's overdue when it ends, so a trolley that's
// returned and borrowed again on one day isn't charged for both loans.
import time { Date, DayNumber }
import ./journal { Entry }
import ./ledger { Ledger }
import ./pool { Account, Pool }
import ./refusal { refuse }
import ./register { Euro, FreeDays, Kind, Rate }
import ./loans

pub type Week { pub readonly monday: Date, pub readonly sunday: Date }

pub fn Week.of(date: Date) -> Week {
  (some(monday), some(sunday)) = (
    date.plus_days(1 - date.weekday()),
    date.plus_days(7 - date.weekday()),
  ) else refuse("the week of {date} runs off the calendar")
  Week { monday, sunday }
}

// How many items are charged on each day, from Monday.
pub type DailyCounts = [Int; 7]
type Weekday = Int where 0 <= it < 7

pub data Charge { account: Account, kind: Kind, counts: DailyCounts, amount: Euro }

// The charges for the days of `week` up to `through`, one for each account and kind.
pub fn charges(entries: [Entry], kinds: [Kind], week: Week, through: Date) -> List<Charge> {
  var balances = Ledger(), tallies = List.filled(kinds.size, Map<Account, DailyCounts>())
  for weekday, date in week.monday.through(week.sunday) {
    if date > through { break }
    balances.advance(entries, date)
    for at, kind in kinds {
      equipment = balances.pools.get(kind.name) else continue
      tally_day(edit tallies[at], weekday, equipment, date.day_number(), kind.free_days)
    }
  }

  var all = List<Charge>()
  for at, kind in kinds {
    for account, counts in tallies[at] {
      all.push(Charge { account, kind, counts, amount: price(counts, kind.daily_rent) })
    }
  }

  all
}

spec fn charged(tally: Map<Account, DailyCounts>, account: Account, weekday: Weekday) -> Int {
  if tally.get(account) is some(counts) { counts[weekday] } else { 0 }
}

fn tally_day(
  edit tally: Map<Account, DailyCounts>,
  weekday: Weekday,
  equipment: Pool,
  day: DayNumber,
  free_days: FreeDays,
) {
  // **Free days.** A day's charge is for exactly those items whose free days are over.
  claim every account, debt in equipment.debts {
    charged(tally, account, weekday) == loans.lent_by(debt.loans, day - free_days)
  }

  // **Never twice.** It's never for more items than are owed, whatever was tallied before.
  claim every account, debt in equipment.debts { charged(tally, account, weekday) <= debt.total }

  // No other day or account is charged.
  claim every account: Account {
    every other in 0..7 {
      (other == weekday and equipment.debts.has(account))
        or charged(tally, account, other) == charged(old tally, account, other)
    }
  }

  for account, debt in equipment.debts {
    overdue = debt.overdue(day, free_days)
    if overdue > 0 or tally.has(account) { tally.get_or_insert(account, [0; 7])[weekday] = overdue }
  }
}

fn price(counts: DailyCounts, rate: Rate) -> Euro {
  claim if succeeds { result.units == counts.sum() * rate.units }

  var item_days = 0
  for count in counts {
    item_days = item_days.checked_add(count) else refuse(too_large)
  }

  Euro.units(item_days.checked_mul(rate.units) else refuse(too_large))
}

pub fn total(listed: [Charge]) -> Euro {
  var sum: Euro = 0
  for charge in listed { sum = sum.checked_add(charge.amount) else refuse(too_large) }
  sum
}

const too_large = "the rent is too large to add up"
