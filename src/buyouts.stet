// Works out what borrowers pay for the equipment that they buy out.
import time { Date }
import ./journal { Entry, Price }
import ./loans { Count }
import ./pool { Account }
import ./refusal { refuse }
import ./register { Euro }

// The charge for one line of a buyout slip.
pub data Buyout { account: Account, kind: Text, date: Date, slip: Text, count: Count, price: Price }

// The charges for the days from `first` to `last`.
pub fn charges(entries: [Entry], first: Date, last: Date) -> List<Buyout> {
  var all = List<Buyout>()
  for entry in entries {
    :slip(slip) = entry else continue
    :buyout(borrower, lender) = slip.movement else continue
    if slip.date < first or slip.date > last { continue }
    for line in slip.lines {
      all.push(Buyout {
        account: Account { borrower, lender },
        kind: line.kind,
        date: slip.date,
        slip: slip.number,
        count: line.count,
        price: line.price else panic("a buyout's lines have prices"),
      })
    }
  }

  all
}

pub fn Buyout.amount(self) -> Euro {
  claim if succeeds { result.units == @count * @price.units }

  Euro.units(@count.checked_mul(@price.units) else refuse(too_large))
}

// What these buyouts come to, together with some rent.
pub fn total(listed: [Buyout], rent: Euro) -> Euro {
  claim if succeeds {
    result.units == rent.units + listed.sum(buyout => buyout.count * buyout.price.units)
  }

  var sum = rent
  for buyout in listed {
    sum = sum.checked_add(buyout.amount()) else refuse(too_large)
  }

  sum
}

const too_large = "the buyouts are too large to add up"
