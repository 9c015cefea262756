// Finds what borrowers couldn't return, even if they got back all that they're owed.
import time { DayNumber }
import ./names { Naming }
import ./pickups
import ./pool { Account, Pool }

pub data Shortfall { oldest: DayNumber, count: Int = 0 }

// Spreads each net holding that's below zero over that party's loans.
pub fn find(equipment: Pool, naming: Naming) -> Map<Account, Shortfall> {
  holdings = equipment.holdings()
  var found = Map<Account, Shortfall>()
  for borrower, demands in pickups.demands_by_borrower(equipment, naming, _ => true) {
    net = holdings[borrower].net()
    if net >= 0 { continue }
    for at, share in pickups.share_out(-net, demands) {
      if share == 0 { continue }
      account = Account { borrower, lender: demands[at].lender }
      found.get_or_insert(account, Shortfall { oldest: demands[at].loan.since }).count += share
    }
  }

  found
}
