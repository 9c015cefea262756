// What one party owes another of one kind of equipment, and since when.
import time { DayNumber }

pub type Count = Int where it >= 1, "must be 1 or more"
pub data Loan { since: DayNumber, count: Count }

// Whether the free days are over. The day of the loan is the first of them.
pub fn Loan.is_due(self, day: DayNumber, free_days: Int) -> Bool { day - @since >= free_days }

pub type Debt { pub readonly loans: List<Loan>, pub readonly total: Int }
  claim @total == @loans.sum(loan => loan.count)
  // The oldest loan comes first, and each day has at most one.
  claim every later in 0..@loans.size {
    every earlier in 0..later { @loans[earlier].since < @loans[later].since }
  }

pub fn Debt.new() -> Debt { Debt { loans: [], total: 0 } }

// How many items of these loans were lent on or before `day`.
pub spec fn lent_by(loans: [Loan], day: Int) -> Int {
  loans.sum(loan => if loan.since <= day { loan.count } else { 0 })
}

pub fn Debt.lend(edit self, since: DayNumber, count: Count) {
  require @loans.is_empty() or @loans[@loans.size - 1].since <= since

  claim @total == old @total + count

  // The new items date from `since`, and the others keep their dates.
  claim every day: Int {
    lent_by(@loans, day) == lent_by(old @loans, day) + (if since <= day { count } else { 0 })
  }

  @total += count
  if @loans.last() is some(newest) and newest.since == since {
    @loans[@loans.size - 1].count += count
  } else {
    @loans.push(Loan { since, count })
  }
}

pub fn Debt.settle(edit self, count: Int) {
  require 0 <= count <= @total

  claim @total == old @total - count

  // **Oldest first.** Whichever day you pick, a return uses up all that was lent by that day before
  // it touches anything that was lent later.
  claim every day: Int {
    lent_by(@loans, day) == max(0, lent_by(old @loans, day) - count)
  }

  var open = List<Loan>(), left = count
  for at, loan in @loans {
    invariant left == max(0, count - @loans[..at].sum(done => done.count))
    invariant open.sum(kept => kept.count) == @loans[..at].sum(done => done.count) - count + left
    invariant every kept in open { at > 0 and kept.since <= @loans[at - 1].since }

    // Oldest first holds of the loans that have been visited.
    invariant every day: Int {
      lent_by(open, day) == max(0, lent_by(@loans[..at], day) - count)
    }

    if loan.count > left {
      open.push(Loan { since: loan.since, count: loan.count - left })
    }

    left -= min(left, loan.count)
  }

  @loans = open
  @total -= count
}

// How many of the items are past their free days.
pub fn Debt.overdue(self, day: DayNumber, free_days: Int) -> Int {
  claim result == lent_by(@loans, day - free_days)
  claim 0 <= result <= @total

  @loans.sum(loan => if loan.is_due(day, free_days) { loan.count } else { 0 })
}
