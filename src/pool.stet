// All the equipment of one kind: who has it, and who owes it to whom.
import time { DayNumber }
import ./loans { Count, Debt }

// What `borrower` owes `lender` is kept under this key.
pub data Account { borrower: Text, lender: Text }

pub type Pool {
  // A day's slips come in no order, so a count may be below 0 until they've all been applied.
  pub readonly stock: Map<Text, Int> = Map(),
  pub readonly debts: Map<Account, Debt> = Map(),
  pub readonly purchased: Int = 0,
  pub readonly lost: Int = 0,
}
  // **Conserved.** What everyone has on hand adds up to what was purchased, less what was lost.
  claim @stock.values().sum() == @purchased - @lost

pub fn Pool.new() -> Pool { Pool {} }

pub fn Pool.on_hand(self, party: Str) -> Int { @stock.get(party) else 0 }
pub fn Pool.owed(self, account: Account) -> Int { @debts.get(account)?.total else 0 }

// What a party is owed, less what they owe.
pub spec fn net_credit(debts: Map<Account, Debt>, party: Text) -> Int {
  debts.entry_list().sum(entry => share_of(entry.key, entry.value.total, party))
}

pub spec fn share_of(account: Account, owed: Int, party: Text) -> Int {
  (if account.lender == party { owed } else { 0 })
    - (if account.borrower == party { owed } else { 0 })
}

// What a party would have if every debt were returned.
pub spec fn Pool.net_holding(self, party: Text) -> Int {
  (@stock.get(party) else 0) + net_credit(@debts, party)
}

// How much of what's owed on an account was lent on or before `day`.
pub spec fn Pool.owed_from(self, account: Account, day: Int) -> Int {
  claim 0 <= result <= @owed(account)

  if @debts.get(account) is some(debt) { loans.lent_by(debt.loans, day) } else { 0 }
}

pub data Holding { on_hand: Int = 0, lent: Int = 0, borrowed: Int = 0 }

pub fn Holding.net(self) -> Int { @on_hand - @borrowed + @lent }

pub fn Pool.holdings(self) -> Map<Text, Holding> {
  claim every party: Text {
    held = result.get(party) else Holding {}
    held.on_hand == @on_hand(party) and held.lent - held.borrowed == net_credit(@debts, party)
  }

  var by_party = Map<Text, Holding>()
  for party, count in @stock {
    invariant every other: Text {
      held = by_party.get(other) else Holding {}
      held == Holding { on_hand: if _rest.has(other) { 0 } else { @on_hand(other) } }
    }

    by_party[party] = Holding { on_hand: count }
  }

  for account, debt in @debts {
    invariant every party: Text {
      held = by_party.get(party) else Holding {}
      held.on_hand == @on_hand(party)
        and held.lent - held.borrowed
          == net_credit(@debts, party)
            - _rest.entry_list().sum(entry => share_of(entry.key, entry.value.total, party))
    }

    by_party.get_or_insert(account.lender, Holding {}).lent += debt.total
    by_party.get_or_insert(account.borrower, Holding {}).borrowed += debt.total
  }

  by_party
}

pub fn Pool.purchase(edit self, buyer: Text, count: Count) {
  claim @purchased == old @purchased + count and @lost == old @lost
  claim every party: Text {
    @on_hand(party) == (old self).on_hand(party) + (if party == buyer { count } else { 0 })
  }

  claim identical(@debts, old @debts)

  @purchased += count
  @stock.get_or_insert(buyer, 0) += count
}

// A loss doesn't lessen what the loser owes.
pub fn Pool.lose(edit self, loser: Text, count: Count) {
  claim @lost == old @lost + count and @purchased == old @purchased
  claim every party: Text {
    @on_hand(party) == (old self).on_hand(party) - (if party == loser { count } else { 0 })
  }

  claim identical(@debts, old @debts)

  @lost += count
  @stock.get_or_insert(loser, 0) -= count
}

// A handover is a return as far as the giver owes the taker, and a new loan beyond that.
pub fn Pool.hand_over(edit self, day: DayNumber, from: Text, to: Text, count: Count) {
  require from != to

  claim @purchased == old @purchased and @lost == old @lost
  claim @on_hand(from) == (old self).on_hand(from) - count
  claim @on_hand(to) == (old self).on_hand(to) + count

  // Lending and returning make nobody richer or poorer.
  claim every party: Text { @net_holding(party) == (old self).net_holding(party) }

  // **Oldest first.** It settles what the giver owed the taker, beginning with the oldest loan.
  claim every since: Int {
    @owed_from(Account { borrower: from, lender: to }, since)
      == max(0, (old self).owed_from(Account { borrower: from, lender: to }, since) - count)
  }

  // **Since when.** The rest is a loan that dates from this day, and earlier ones keep their dates.
  claim every since: Int {
    lent = max(0, count - (old self).owed(Account { borrower: from, lender: to }))
    @owed_from(Account { borrower: to, lender: from }, since)
      == (old self).owed_from(Account { borrower: to, lender: from }, since)
        + (if day <= since { lent } else { 0 })
  }

  // Nobody else's stock or debts change.
  claim every party: Text {
    party == from or party == to or @on_hand(party) == (old self).on_hand(party)
  }

  claim every account: Account {
    account == Account { borrower: from, lender: to }
      or account == Account { borrower: to, lender: from }
      or @debts.get(account) == (old @debts).get(account)
  }

  owing = Account { borrower: from, lender: to }
  returned = min(count, @owed(owing))
  if edit @debts.get(owing) is some(debt) { debt.settle(returned) }
  if returned < count {
    @debts.get_or_insert(Account { borrower: to, lender: from }, Debt()).lend(day, count - returned)
  }

  @stock.get_or_insert(from, 0) -= count
  @stock.get_or_insert(to, 0) += count
}

// Returns false, and changes nothing, if less than `count` is owed.
pub fn Pool.buy_out(edit self, account: Account, count: Count) -> Bool {
  // **Never too many.**
  claim result == (count <= (old self).owed(account))
  claim result or identical(self, old self)

  // **Oldest first.**
  claim if result {
    every since: Int {
      @owed_from(account, since) == max(0, (old self).owed_from(account, since) - count)
    }
  }

  // The borrower's net holding rises by the count, and the lender's falls by it.
  claim if result {
    every party: Text {
      @net_holding(party) == (old self).net_holding(party) - share_of(account, count, party)
    }
  }

  // No equipment moves, and no other debt changes.
  claim identical(self, Pool { ..old self, debts: @debts })
  claim every other: Account {
    other == account or @debts.get(other) == (old @debts).get(other)
  }

  if @owed(account) < count { return false }
  settle(edit @debts, account, count)
  true
}

// Each party owes the next at least `count`, and the last owes the first.
pub data Circle { parties: List<Text>, count: Count }
  where parties.size >= 2 and every later in 0..parties.size {
    every earlier in 0..later { parties[earlier] != parties[later] }
  }

// The debt of the party at this position to the next one.
pub fn Circle.leg(self, at: Int) -> Account {
  require 0 <= at < @parties.size

  claim result.borrower == @parties[at] and result.lender == @parties[(at + 1) % @parties.size]

  Account {
    borrower: @parties[at],
    lender: @parties[if at + 1 < @parties.size { at + 1 } else { 0 }],
  }
}

// Whether this is one of the debts that make up the circle.
pub spec fn Circle.includes(self, account: Account) -> Bool {
  any at in 0..@parties.size { @leg(at) == account }
}

// Returns false, and changes nothing, if someone in the circle owes less than its count.
pub fn Pool.cancel(edit self, circle: Circle) -> Bool {
  claim result
    == every at in 0..circle.parties.size { (old self).owed(circle.leg(at)) >= circle.count }
  claim result or identical(self, old self)

  // Each debt in the circle falls by its count.
  claim if result {
    every at in 0..circle.parties.size {
      @owed(circle.leg(at)) == (old self).owed(circle.leg(at)) - circle.count
    }
  }

  // **Oldest first.** Those debts lose their oldest loans, and no other debt changes.
  claim if result {
    every account: Account {
      every since: Int {
        was = (old self).owed_from(account, since)
        @owed_from(account, since)
          == if circle.includes(account) { max(0, was - circle.count) } else { was }
      }
    }
  }

  // **Net holdings.** Canceling a circle changes nobody's net holding, and moves no equipment.
  claim every party: Text { @net_holding(party) == (old self).net_holding(party) }
  claim identical(self, Pool { ..old self, debts: @debts })

  // **Outsiders.** It doesn't touch what anyone outside the circle owes or is owed.
  claim every account: Account {
    (circle.parties.has(account.borrower) and circle.parties.has(account.lender))
      or @debts.get(account) == (old @debts).get(account)
  }

  for at in 0..circle.parties.size {
    if @owed(circle.leg(at)) < circle.count { return false }
  }

  for at in 0..circle.parties.size {
    invariant every other in 0..circle.parties.size {
      @owed(circle.leg(other))
        == (old self).owed(circle.leg(other)) - (if other < at { circle.count } else { 0 })
    }

    invariant every account: Account {
      every since: Int {
        was = (old self).owed_from(account, since)
        is_settled = any other in 0..at { circle.leg(other) == account }
        @owed_from(account, since) == if is_settled { max(0, was - circle.count) } else { was }
      }
    }

    // The legs so far add up to one return, from the first party to the one that's been reached.
    invariant every party: Text {
      net_credit(@debts, party)
        == net_credit(old @debts, party)
          + (if party == circle.parties[0] { circle.count } else { 0 })
          - (if party == circle.parties[if at < circle.parties.size { at } else { 0 }] {
            circle.count
          } else {
            0
          })
    }

    settle(edit @debts, circle.leg(at), circle.count)
  }

  true
}

fn settle(edit debts: Map<Account, Debt>, account: Account, count: Count) {
  claim every party: Text {
    net_credit(debts, party) == net_credit(old debts, party) - share_of(account, count, party)
  }

  debts[account].settle(count)
}
