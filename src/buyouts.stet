// Works out what borrowers pay for the equipment that they buy out.
import time { Date }
import ./journal { Entry, Line, Price, Slip }
import ./loans { Count }
import ./pool { Account }
import ./refusal { refuse }
import ./register { Euro }

// The charge for one line of a buyout slip.
pub data Buyout { account: Account, kind: Text, date: Date, slip: Text, count: Count, price: Price }

// Whether the journal has this buyout.
pub spec fn Buyout.is_in(self, entries: [Entry]) -> Bool {
  any entry in entries { entry is :slip(slip) and @is_on(slip, slip.lines) }
}

pub spec fn Buyout.is_on(self, slip: Slip, lines: [Line]) -> Bool {
  slip.number == @slip
    and slip.date == @date
    and slip.movement == :buyout(@account.borrower, @account.lender)
    and lines.has(Line { kind: @kind, count: @count, price: @price })
}

// The charges for the days from `first` to `last`.
pub fn charges(entries: [Entry], first: Date, last: Date) -> List<Buyout> {
  proved require entries.all_distinct(entry => entry.id())
  proved require every entry in entries {
    if entry is :slip(slip) { slip.lines.all_distinct(line => line.kind) }
  }

  // **Exactly once.** Each buyout of those days is charged once, and nothing else is.
  claim every buyout: Buyout {
    result.has(buyout) == (first <= buyout.date <= last and buyout.is_in(entries))
  }

  claim result.all_distinct(buyout => (buyout.slip, buyout.kind))

  var all = List<Buyout>()
  for done, entry in entries {
    // Nothing has been charged twice, and the entries so far are complete.
    invariant all.all_distinct(buyout => (buyout.slip, buyout.kind))
    invariant every buyout: Buyout {
      all.has(buyout) == (first <= buyout.date <= last and buyout.is_in(entries[..done]))
    }

    :slip(slip) = entry else continue
    :buyout(borrower, lender) = slip.movement else continue
    if slip.date < first or slip.date > last { continue }
    for at, line in slip.lines {
      invariant all.all_distinct(buyout => (buyout.slip, buyout.kind))
      invariant every buyout: Buyout {
        all.has(buyout)
          == ((first <= buyout.date <= last and buyout.is_in(entries[..done]))
            or buyout.is_on(slip, slip.lines[..at]))
      }

      all.push(Buyout {
        account: Account { borrower, lender },
        kind: line.kind,
        date: slip.date,
        slip: slip.number,
        count: line.count,
        price: line.price else panic("a buyout's lines have prices"),
      })
    }
  }

  all
}

pub fn Buyout.amount(self) -> Euro {
  claim if succeeds { result.units == @count * @price.units }

  Euro.units(@count.checked_mul(@price.units) else refuse(too_large))
}

// What these buyouts come to, together with some rent.
pub fn total(listed: [Buyout], rent: Euro) -> Euro {
  claim if succeeds {
    result.units == rent.units + listed.sum(buyout => buyout.count * buyout.price.units)
  }

  var sum = rent
  for buyout in listed {
    sum = sum.checked_add(buyout.amount()) else refuse(too_large)
  }

  sum
}

const too_large = "the buyouts are too large to add up"
