// Decides what each lender can fetch from each borrower.
import time { DayNumber }
import ./loans { Loan }
import ./names { Naming }
import ./order
import ./pool { Account, Pool }
import ./register { FreeDays }

// `collect` is less than `due` if the borrower doesn't have enough on hand for every lender.
pub data Pickup { oldest: DayNumber, due: Int = 0, collect: Int = 0 }

pub data Demand { lender: Text, loan: Loan }

// Each borrower's loans, oldest first, and on a tie by the name that the lender goes by.
pub fn demands_by_borrower(
  equipment: Pool,
  naming: Naming,
  is_wanted: fn(Loan) -> Bool,
) -> Map<Text, List<Demand>> {
  var by_borrower = Map<Text, List<Demand>>()
  for account, debt in equipment.debts {
    for loan in debt.loans {
      if not is_wanted(loan) { continue }
      by_borrower.get_or_insert(account.borrower, []).push(Demand { lender: account.lender, loan })
    }
  }

  places = order.places(equipment.stock.keys(), naming)
  for _, edit demands in by_borrower {
    demands.sort_by(demand => (demand.loan.since, places[demand.lender]))
  }

  by_borrower
}

pub fn plan(
  equipment: Pool,
  day: DayNumber,
  free_days: FreeDays,
  naming: Naming,
) -> Map<Account, Pickup> {
  var pickups = Map<Account, Pickup>()
  due = demands_by_borrower(equipment, naming, loan => loan.is_due(day, free_days))
  for borrower, demands in due {
    shares = share_out(equipment.on_hand(borrower), demands)
    for at, demand in demands {
      account = Account { borrower, lender: demand.lender }
      edit pickup = pickups.get_or_insert(account, Pickup { oldest: demand.loan.since })
      pickup.due += demand.loan.count
      pickup.collect += shares[at]
    }
  }

  pickups
}

// Serves the demands in order.
pub fn share_out(count: Int, demands: [Demand]) -> List<Int> {
  require count >= 0

  // Two trucks aren't sent for the same trolley, and none that's wanted is left standing.
  claim result.sum() == min(count, demands.sum(demand => demand.loan.count))
  claim result.size == demands.size
  claim every at, share in result { 0 <= share <= demands[at].loan.count }

  var shares = List<Int>(), left = count
  for demand in demands {
    invariant shares.sum() + left == count

    share = min(left, demand.loan.count)
    shares.push(share)
    left -= share
  }

  shares
}
