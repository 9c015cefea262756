// Works out the balances by playing the journal in order of date.
import time { Date }
import ./journal { Cancellation, Entry, Line, Slip }
import ./pool { Pool }
import ./refusal { refuse }

pub type Ledger {
  pub readonly pools: Map<Text, Pool> = Map(),  // by kind
  played_through: Date? = none,
  // The sum of all the slips' counts. While it fits in an Int, so does every balance.
  turnover: Int = 0,
}

pub fn Ledger.new() -> Ledger { Ledger {} }

// The balances at the end of a day.
pub fn Ledger.on(entries: [Entry], date: Date) -> Ledger {
  var ledger = Ledger()
  ledger.advance(entries, date)
  ledger
}

// Refuses a journal that can't have happened.
pub fn verify(entries: [Entry]) {
  if entries.max_by(entry => entry.date()) is some(last) { _ = Ledger.on(entries, last.date()) }
}

// Plays the days up to `through` that haven't been played yet.
pub fn Ledger.advance(edit self, entries: [Entry], through: Date) {
  var days = Map<Date, List<Int>>()
  for at, entry in entries {
    date = entry.date()
    if @played_through is some(played) and date <= played { continue }
    if date <= through { days.get_or_insert(date, []).push(at) }
  }

  for date in days.keys().sorted() {
    for at in days[date] {
      match entries[at] {
        :slip(slip) => for line in slip.lines { @apply_line(slip, line) }
        :cancellation(canceled) => @apply_cancellation(canceled)
      }
    }

    @check_stock(date)
    @played_through = date
  }
}

// How many items of a kind all the parties have on hand.
spec fn Ledger.in_circulation(self, kind: Text) -> Int {
  if @pools.get(kind) is some(found) { found.stock.values().sum() } else { 0 }
}

fn Ledger.apply_line(edit self, slip: Slip, line: Line) {
  // **Conserved.** Only a purchase or a loss changes how many there are, and only of its own kind.
  claim if succeeds {
    @in_circulation(line.kind) - (old self).in_circulation(line.kind) == match slip.movement {
      :handover(_, _) => 0
      :purchase(_) => line.count
      :loss(_) => -line.count
    }
  }

  claim every kind: Text {
    kind == line.kind or @in_circulation(kind) == (old self).in_circulation(kind)
  }

  @turnover = @turnover.checked_add(line.count)
    else refuse("with slip {slip.number}, the counts are too large to add up")
  edit equipment = @pools.get_or_insert(line.kind, Pool())
  match slip.movement {
    :handover(from, to) => equipment.hand_over(slip.date.day_number(), from, to, line.count)
    :purchase(buyer) => equipment.purchase(buyer, line.count)
    :loss(loser) => equipment.lose(loser, line.count)
  }
}

fn Ledger.apply_cancellation(edit self, canceled: Cancellation) {
  claim every kind: Text { @in_circulation(kind) == (old self).in_circulation(kind) }

  if edit @pools.get(canceled.kind) is some(equipment) {
    if equipment.cancel(canceled.circle) { return }
  }

  refuse("circle {canceled.number}, of {canceled.date}, would cancel more than was owed")
}

fn Ledger.check_stock(self, date: Date) {
  for kind, equipment in @pools {
    for party, count in equipment.stock {
      if count < 0 {
        refuse("{party} would end {date} with {count} {kind} on hand")
      }
    }
  }
}
