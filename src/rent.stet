// Works out a week's rent. A day is charged for what's overdue when it ends, so a trolley that's
// returned and borrowed again on one day isn't charged for both loans.
import time { Date, DayNumber }
import ./history { in_order, last_day }
import ./journal { Entry }
import ./ledger { Ledger }
import ./names { Naming }
import ./pool { Account, Pool }
import ./refusal { refuse }
import ./register { Euro, FreeDays, Kind, Rate }
import ./loans

pub type Week { pub readonly monday: Date, pub readonly sunday: Date }
  claim @monday.weekday() == 1 and @sunday.day_number() == @monday.day_number() + 6

// No day is on the statements of two weeks.
pub proof fn weeks_never_overlap(one: Week, other: Week) {
  claim one == other or one.sunday < other.monday or other.sunday < one.monday
}

pub fn Week.of(date: Date) -> Week {
  claim if succeeds { result.monday <= date <= result.sunday }

  (some(monday), some(sunday)) = (
    date.plus_days(1 - date.weekday()),
    date.plus_days(7 - date.weekday()),
  ) else refuse("the week of {date} runs off the calendar")
  Week { monday, sunday }
}

// How many items are charged on each day, from Monday.
pub type DailyCounts = [Int; 7]
type Weekday = Int where 0 <= it < 7

pub data Charge { account: Account, kind: Kind, counts: DailyCounts, amount: Euro }

// How many items on an account are past their free days when this day ends, by the journal.
pub spec fn overdue(entries: [Entry], kind: Kind, account: Account, day: Int) -> Int {
  history.owed(in_order(entries, day), kind.name, account, day - kind.free_days)
}

// **Bought out.** A day's rent is for no more than was owed at any earlier point, plus what the
// lender has handed over since, less all that's been bought out since, even on that day itself.
pub proof fn no_rent_once_bought_out(
  entries: [Entry],
  kind: Kind,
  account: Account,
  day: DayNumber,
  start: Int,
) {
  require history.buyouts_fit(in_order(entries, last_day))
  require 0 <= start <= in_order(entries, day).size

  claim overdue(entries, kind, account, day)
    <= history.owed(in_order(entries, day)[..start], kind.name, account, last_day)
      + in_order(entries, day)[start..].sum(
        entry => history.handed_out(entry, kind.name, account)
          - history.bought_out(entry, kind.name, account)
      )

  played = in_order(entries, day)
  history.earlier_buyouts_fit(entries, day, last_day)
  history.bought_out_stays_settled(played, start, kind.name, account)
  history.part_is_within_whole(played, kind.name, account, day - kind.free_days)
}

// Whether these are an account's counts for the days from `monday` up to `last`.
pub spec fn are_counts(
  counts: DailyCounts,
  entries: [Entry],
  kind: Kind,
  account: Account,
  monday: Int,
  last: Int,
) -> Bool {
  every weekday in 0..7 {
    day = monday + weekday
    counts[weekday] == if day <= last { overdue(entries, kind, account, day) } else { 0 }
  }
}

// Whether a charge belongs on the statement for the days of `week` up to `through`.
pub spec fn Charge.is_due(
  self,
  entries: [Entry],
  kinds: [Kind],
  week: Week,
  through: Date,
) -> Bool {
  last = min(through, week.sunday).day_number()
  kinds.has(@kind)
    and are_counts(@counts, entries, @kind, @account, week.monday.day_number(), last)
    and (any weekday in 0..7 { @counts[weekday] > 0 })
    and @amount.units == @counts.sum() * @kind.daily_rent.units
}

// The charges for the days of `week` up to `through`.
pub fn charges(
  entries: [Entry],
  kinds: [Kind],
  week: Week,
  through: Date,
  naming: Naming,
) -> List<Charge> {
  proved require kinds.all_distinct(kind => kind.name)

  // **Exact.** All that's due is charged, and nothing else.
  claim if succeeds {
    every charge: Charge {
      result.has(charge) == charge.is_due(entries, kinds, week, through)
    }
  }

  // **Never twice.** A debt has one charge, and that's never for more items than were owed.
  claim if succeeds {
    result.all_distinct(charge => (charge.account, charge.kind.name))
  }

  claim if succeeds {
    every charge in result {
      every weekday in 0..7 {
        played = in_order(entries, week.monday.day_number() + weekday)
        charge.counts[weekday] <= history.owed(played, charge.kind.name, charge.account, last_day)
      }
    }
  } by {
    day = week.monday.day_number() + weekday
    history.part_is_within_whole(
      in_order(entries, day),
      charge.kind.name,
      charge.account,
      day - charge.kind.free_days,
    )
  }

  price_all(kinds, tally_days(entries, kinds, week.monday, min(through, week.sunday), naming))
}

// Each account that has something to pay for one kind of equipment.
type Tally = Map<Account, DailyCounts>

spec fn is_tally(tally: Tally, entries: [Entry], kind: Kind, monday: Int, last: Int) -> Bool {
  every account: Account {
    are_counts(tally.get(account) else [0; 7], entries, kind, account, monday, last)
      and tally.has(account) == any weekday in 0..7 { charged(tally, account, weekday) > 0 }
  }
}

// Returns a tally for each kind.
fn tally_days(
  entries: [Entry],
  kinds: [Kind],
  monday: Date,
  last: Date,
  naming: Naming,
) -> List<Tally> {
  proved require last.day_number() < monday.day_number() + 7

  claim if succeeds {
    result.size == kinds.size and every at, kind in kinds {
      is_tally(result[at], entries, kind, monday.day_number(), last.day_number())
    }
  }

  var balances = Ledger(naming), tallies = List.filled(kinds.size, Map<Account, DailyCounts>())
  for weekday, date in monday.through(last) {
    invariant balances.shows(in_order(entries, balances.played_through))
    invariant balances.played_through < monday.day_number() + weekday
    invariant tallies.size == kinds.size
    invariant every at, kind in kinds {
      is_tally(tallies[at], entries, kind, monday.day_number(), monday.day_number() + weekday - 1)
    }

    day = date.day_number()
    balances.advance(entries, date)
    for at, kind in kinds {
      invariant tallies.size == kinds.size
      invariant every other, each in kinds {
        done = if other < at { Int(day) } else { day - 1 }
        is_tally(tallies[other], entries, each, monday.day_number(), done)
      }

      prove every account: Account {
        balances.pool(kind.name).owed_from(account, day - kind.free_days)
          == overdue(entries, kind, account, day)
      }

      equipment = balances.pools.get(kind.name) else continue
      spec before = tallies[at]
      tally_day(edit tallies[at], weekday, equipment, day, kind.free_days)
      prove every account: Account { charged(before, account, weekday) == 0 }
      prove every account: Account {
        charged(tallies[at], account, weekday) == overdue(entries, kind, account, day)
      }

      prove is_tally(tallies[at], entries, kind, monday.day_number(), day)
    }
  }

  tallies
}

fn price_all(kinds: [Kind], tallies: [Tally]) -> List<Charge> {
  proved require tallies.size == kinds.size and kinds.all_distinct(kind => kind.name)

  claim if succeeds {
    result.all_distinct(charge => (charge.account, charge.kind.name))
  }

  claim if succeeds {
    every charge: Charge {
      result.has(charge) == any at in 0..kinds.size { charge.is_from(kinds[at], tallies[at]) }
    }
  }

  var all = List<Charge>()
  for at, kind in kinds {
    // No debt has been listed twice, and the kinds so far are complete.
    invariant all.all_distinct(charge => (charge.account, charge.kind.name))
    invariant every charge: Charge {
      all.has(charge) == any done in 0..at { charge.is_from(kinds[done], tallies[done]) }
    }

    tally = tallies[at]
    for account, counts in tally {
      invariant all.all_distinct(charge => (charge.account, charge.kind.name))
      invariant every charge: Charge {
        all.has(charge)
          == ((any done in 0..at { charge.is_from(kinds[done], tallies[done]) })
            or (charge.is_from(kind, tallies[at]) and not _rest.has(charge.account)))
      }

      all.push(Charge { account, kind, counts, amount: price(counts, kind.daily_rent) })
    }
  }

  all
}

spec fn Charge.is_from(self, kind: Kind, tally: Tally) -> Bool {
  @kind == kind
    and tally.get(@account) == @counts
    and @amount.units == @counts.sum() * kind.daily_rent.units
}

spec fn charged(tally: Tally, account: Account, weekday: Weekday) -> Int {
  if tally.get(account) is some(counts) { counts[weekday] } else { 0 }
}

fn tally_day(
  edit tally: Tally,
  weekday: Weekday,
  equipment: Pool,
  day: DayNumber,
  free_days: FreeDays,
) {
  // **Free days.** A day's charge is for exactly those items whose free days are over.
  claim every account, debt in equipment.debts {
    charged(tally, account, weekday) == loans.lent_by(debt.loans, day - free_days)
  }

  // **Never twice.** It's never for more items than are owed, whatever was tallied before.
  claim every account, debt in equipment.debts { charged(tally, account, weekday) <= debt.total }

  // No other day or account is charged.
  claim every account: Account {
    every other in 0..7 {
      (other == weekday and equipment.debts.has(account))
        or charged(tally, account, other) == charged(old tally, account, other)
    }
  }

  // An account only enters the tally when it has something to pay.
  claim every account: Account {
    tally.has(account) == ((old tally).has(account) or charged(tally, account, weekday) > 0)
  }

  for account, debt in equipment.debts {
    // The accounts that are still to come are as they were.
    invariant every other: Account {
      not _rest.has(other) or tally.get(other) == (old tally).get(other)
    }

    invariant every other: Account {
      tally.has(other) == ((old tally).has(other) or charged(tally, other, weekday) > 0)
    }

    count = debt.overdue(day, free_days)
    if count > 0 or tally.has(account) { tally.get_or_insert(account, [0; 7])[weekday] = count }
  }
}

fn price(counts: DailyCounts, rate: Rate) -> Euro {
  claim if succeeds { result.units == counts.sum() * rate.units }

  var item_days = 0
  for count in counts {
    item_days = item_days.checked_add(count) else refuse(too_large)
  }

  Euro.units(item_days.checked_mul(rate.units) else refuse(too_large))
}

pub fn total(listed: [Charge]) -> Euro {
  claim if succeeds { result.units == listed.sum(charge => charge.amount.units) }

  var sum: Euro = 0
  for charge in listed { sum = sum.checked_add(charge.amount) else refuse(too_large) }
  sum
}

const too_large = "the rent is too large to add up"
