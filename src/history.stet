// What a journal says the balances are. Only claims use this, so it's written to be plainly right
// however slow that would be, and the ledger is proved to agree with it.
import time { Date }
import ./journal { Entry, Line, Movement, Slip }
import ./pool { Account }

// The ends of the calendar, as day numbers.
pub const first_day = -719_528
pub const last_day = 2_932_896

// The entries up to the end of a day, in the order that they take effect: by date, and within a day
// as they were recorded, but with the buyouts last.
pub spec fn in_order(entries: [Entry], day: Int) -> [Entry] {
  decreases day + 1 - first_day

  if day < first_day { return [] }
  in_order(entries, day - 1) + buyouts_last(entries.filter(entry => entry.day() == day))
}

pub spec fn buyouts_last(entries: [Entry]) -> [Entry] {
  entries.filter(entry => not entry.is_buyout()) + entries.filter(entry => entry.is_buyout())
}

pub spec fn entries_through(entries: [Entry], last: Date) -> [Entry] {
  entries.filter(entry => entry.date() <= last)
}

pub spec fn count_in(lines: [Line], kind: Text) -> Int {
  claim result >= 0

  lines.sum(line => if line.kind == kind { line.count } else { 0 })
}

// One of the numbers that are kept for each kind of equipment.
pub type Figure = purchased | lost | on_hand(Text) | net_holding(Text)

// What a movement of `count` items adds to a figure.
pub spec fn effect(movement: Movement, figure: Figure, count: Int) -> Int {
  match (movement, figure) {
    (:purchase(_), :purchased) | (:loss(_), :lost) => count
    (:purchase(buyer), :on_hand(party) | :net_holding(party)) if party == buyer => count
    (:loss(loser), :on_hand(party) | :net_holding(party)) if party == loser => -count
    (:handover(from, _), :on_hand(party)) if party == from => -count
    (:handover(_, to), :on_hand(party)) if party == to => count
    (:buyout(borrower, _), :net_holding(party)) if party == borrower => count
    (:buyout(_, lender), :net_holding(party)) if party == lender => -count
    else => 0
  }
}

// A cancellation adds nothing to any figure.
pub spec fn change(entry: Entry, kind: Text, figure: Figure) -> Int {
  :slip(slip) = entry else return 0
  effect(slip.movement, figure, count_in(slip.lines, kind))
}

// A figure at the end of a day. Each entry up to that day counts exactly once.
pub spec fn total(entries: [Entry], day: Int, kind: Text, figure: Figure) -> Int {
  entries.sum(entry => if entry.day() <= day { change(entry, kind, figure) } else { 0 })
}

// Whether nobody ends this day with less than nothing.
pub spec fn is_covered(entries: [Entry], day: Int) -> Bool {
  every kind: Text {
    every party: Text { total(entries, day, kind, :on_hand(party)) >= 0 }
  }
}

// After these entries, how much is owed on an account that was lent on or before the day `since`.
pub spec fn owed(played: [Entry], kind: Text, account: Account, since: Int) -> Int {
  claim result >= 0
  claim since >= first_day or result == 0

  last = played.last() else return 0
  earlier = played[..played.size - 1]
  was = owed(earlier, kind, account, since)
  match last {
    :slip(slip) => {
      owed_back = owed(earlier, kind, reversed(account), last_day)
      owed_after(slip, count_in(slip.lines, kind), account, since, was, owed_back)
    }
    :cancellation(canceled) => {
      is_canceled = canceled.kind == kind and canceled.circle.includes(account)
      if is_canceled { max(0, was - canceled.circle.count) } else { was }
    }
  }
}

// What the borrower hands to the lender, or buys out, settles the oldest loans. What the lender
// hands to the borrower is a loan of that day, as far as it's more than the lender owed back.
pub spec fn owed_after(
  slip: Slip,
  count: Int,
  account: Account,
  since: Int,
  was: Int,
  owed_back: Int,
) -> Int {
  if slip.movement == :buyout(account.borrower, account.lender) { return max(0, was - count) }
  :handover(from, to) = slip.movement else return was
  if account == Account { borrower: from, lender: to } { return max(0, was - count) }
  if account == Account { borrower: to, lender: from } and slip.date.day_number() <= since {
    return was + max(0, count - owed_back)
  }

  was
}

pub spec fn reversed(account: Account) -> Account {
  Account { borrower: account.lender, lender: account.borrower }
}

// How many items an entry buys out on an account.
pub spec fn bought_out(entry: Entry, kind: Text, account: Account) -> Int {
  count_of(entry, kind, :buyout(account.borrower, account.lender))
}

// How many items an entry hands from an account's lender to its borrower.
pub spec fn handed_out(entry: Entry, kind: Text, account: Account) -> Int {
  count_of(entry, kind, :handover(account.lender, account.borrower))
}

spec fn count_of(entry: Entry, kind: Text, movement: Movement) -> Int {
  if entry is :slip(slip) and slip.movement == movement { count_in(slip.lines, kind) } else { 0 }
}

// Whether no buyout is for more than is owed when its turn comes.
pub spec fn buyouts_fit(played: [Entry]) -> Bool {
  last = played.last() else return true
  earlier = played[..played.size - 1]
  buyouts_fit(earlier) and every kind: Text {
    every account: Account {
      bought_out(last, kind, account) <= owed(earlier, kind, account, last_day)
    }
  }
}

pub proof fn earlier_buyouts_fit(entries: [Entry], day: Int, last: Int) {
  require day <= last, buyouts_fit(in_order(entries, last))

  claim buyouts_fit(in_order(entries, day))

  decreases last - day

  if day < last and last >= first_day {
    first_buyouts_fit(
      in_order(entries, last - 1),
      buyouts_last(entries.filter(entry => entry.day() == last)),
    )
    earlier_buyouts_fit(entries, day, last - 1)
  }
}

proof fn first_buyouts_fit(first: [Entry], rest: [Entry]) {
  require buyouts_fit(first + rest)

  claim buyouts_fit(first)

  if rest.size > 0 { first_buyouts_fit(first, rest[..rest.size - 1]) }
}

// From any point on, a debt falls by all that's bought out, and only the lender can add to it.
pub proof fn bought_out_stays_settled(played: [Entry], start: Int, kind: Text, account: Account) {
  require 0 <= start <= played.size, buyouts_fit(played)

  claim owed(played, kind, account, last_day)
    <= owed(played[..start], kind, account, last_day) + played[start..].sum(
      entry => handed_out(entry, kind, account) - bought_out(entry, kind, account)
    )

  if start < played.size {
    bought_out_stays_settled(played[..played.size - 1], start, kind, account)
  }
}

pub proof fn order_keeps_total(entries: [Entry], day: Int, kind: Text, figure: Figure) {
  claim in_order(entries, day).sum(entry => change(entry, kind, figure))
    == total(entries, day, kind, figure)

  decreases day + 1 - first_day

  if day >= first_day {
    order_keeps_total(entries, day - 1, kind, figure)
    buyouts_last_keeps_total(entries.filter(entry => entry.day() == day), kind, figure)
  }
}

proof fn buyouts_last_keeps_total(entries: [Entry], kind: Text, figure: Figure) {
  claim buyouts_last(entries).sum(entry => change(entry, kind, figure))
    == entries.sum(entry => change(entry, kind, figure))

  if entries.size > 0 {
    buyouts_last_keeps_total(entries[..entries.size - 1], kind, figure)
  }
}

pub proof fn quiet_days_add_nothing(entries: [Entry], from: Int, to: Int) {
  require from <= to, every entry in entries { entry.day() <= from or entry.day() > to }

  claim in_order(entries, to) == in_order(entries, from)

  decreases to - from

  if from < to { quiet_days_add_nothing(entries, from, to - 1) }
}

pub proof fn part_is_within_whole(played: [Entry], kind: Text, account: Account, since: Int) {
  claim owed(played, kind, account, since) <= owed(played, kind, account, last_day)

  if played.size > 0 {
    part_is_within_whole(played[..played.size - 1], kind, account, since)
  }
}

pub proof fn later_entries_are_ignored(entries: [Entry], last: Date, day: Int) {
  require day <= last.day_number()

  claim in_order(entries_through(entries, last), day) == in_order(entries, day)

  decreases day + 1 - first_day

  if day >= first_day {
    later_entries_are_ignored(entries, last, day - 1)
    filter_twice(entries, entry => entry.date() <= last, entry => entry.day() == day)
  }
}

pub proof fn filter_twice(entries: [Entry], wide: fn(Entry) -> Bool, narrow: fn(Entry) -> Bool) {
  require every entry in entries { wide(entry) or not narrow(entry) }

  claim entries.filter(wide).filter(narrow) == entries.filter(narrow)

  if entries.size > 0 { filter_twice(entries[..entries.size - 1], wide, narrow) }
}
