// Works out the balances by playing the journal in order of date.
import time { Date, DayNumber }
import ./history { Figure, first_day, in_order, last_day }
import ./journal { Cancellation, Entry, Line, Slip }
import ./names { Naming, name_in }
import ./pool { Account, Pool }
import ./refusal { Refusal, refuse }

pub type Ledger {
  pub readonly pools: Map<Text, Pool> = Map(),  // by kind
  pub readonly played_through: Int = first_day - 1,  // a day number
  pub readonly naming: Naming,  // what its reports and refusals call the parties
  // The sum of all the slips' counts. While it fits in an Int, so does every balance.
  turnover: Int = 0,
}

pub fn Ledger.new(naming: Naming) -> Ledger { Ledger { naming } }

pub fn Ledger.present_name(self, party: Str) -> Str { name_in(@naming, party) }

pub spec fn Ledger.pool(self, kind: Text) -> Pool { @pools.get(kind) else Pool() }

pub spec fn Ledger.figure(self, kind: Text, figure: Figure) -> Int {
  match figure {
    :purchased => @pool(kind).purchased
    :lost => @pool(kind).lost
    :on_hand(party) => @pool(kind).on_hand(party)
    :net_holding(party) => @pool(kind).net_holding(party)
  }
}

// Whether the balances are what these entries make them, if they're played in this order, with no
// buyout too large.
pub spec fn Ledger.shows(self, played: [Entry]) -> Bool {
  @shows_figures(played) and @shows_debts(played) and history.buyouts_fit(played)
}

pub spec fn Ledger.shows_debts(self, played: [Entry]) -> Bool {
  every kind: Text {
    every account: Account {
      every since: Int {
        @pool(kind).owed_from(account, since) == history.owed(played, kind, account, since)
      }
    }
  }
}

spec fn Ledger.shows_figures(self, played: [Entry]) -> Bool {
  every kind: Text {
    every figure: Figure {
      @figure(kind, figure) == played.sum(entry => history.change(entry, kind, figure))
    }
  }
}

// The balances at the end of a day.
pub fn Ledger.on(entries: [Entry], date: Date, naming: Naming) -> Ledger {
  // **Conserved.** What everyone has on hand is the journal's purchases less its losses.
  claim if succeeds {
    every kind: Text {
      result.in_circulation(kind)
        == history.total(entries, date.day_number(), kind, :purchased)
          - history.total(entries, date.day_number(), kind, :lost)
    }
  }

  // **Net holdings.** Each party has what their slips add up to. Their net holding is what they
  // purchased or bought out, less what they lost or was bought out from them, whatever was lent,
  // returned or canceled.
  claim if succeeds {
    every kind: Text {
      every figure: Figure {
        result.figure(kind, figure) == history.total(entries, date.day_number(), kind, figure)
      }
    }
  }

  // **Since when.** The debts, and the dates of their loans, are those that the journal gives.
  claim if succeeds { result.shows_debts(in_order(entries, date.day_number())) }

  claim if succeeds { history.buyouts_fit(in_order(entries, date.day_number())) }

  var ledger = Ledger(naming)
  ledger.advance(entries, date)
  prove every kind: Text {
    every figure: Figure {
      ledger.figure(kind, figure) == history.total(entries, date.day_number(), kind, figure)
    }
  } by {
    history.order_keeps_total(entries, date.day_number(), kind, figure)
  }

  ledger
}

// Refuses a journal that can't have happened.
pub fn verify(entries: [Entry], naming: Naming) {
  claim if succeeds {
    every entry in entries { history.is_covered(entries, entry.day()) }
  }

  // **Never too many.** No buyout is for more than was then owed.
  claim if succeeds { history.buyouts_fit(in_order(entries, last_day)) }

  last = entries.max_by(entry => entry.date()) else {
    proof history.quiet_days_add_nothing(entries, first_day - 1, last_day)
    return
  }

  proof history.quiet_days_add_nothing(entries, last.day(), last_day)
  var ledger = Ledger(naming)
  ledger.advance(entries, last.date(), seeks_buyout: entries.any(entry => entry.is_buyout()))
}

// Plays the days up to `through` that haven't been played yet. It fails if anything is refused, but
// with `seeks_buyout` it first plays on, to name the first buyout that doesn't fit as well.
pub fn Ledger.advance(edit self, entries: [Entry], through: Date, seeks_buyout: Bool = false) {
  proved require @shows(in_order(entries, @played_through))

  // **Played once.** No entry is skipped, played twice or played out of turn.
  claim if succeeds { @shows(in_order(entries, @played_through)) }
  claim if succeeds {
    @played_through == max(old @played_through, through.day_number())
  }

  claim if succeeds {
    every entry in entries {
      if old @played_through < entry.day() <= @played_through {
        history.is_covered(entries, entry.day())
      }
    }
  }

  last = through.day_number()
  if last <= @played_through { return }
  positions = positions_by_day(entries, @played_through, last)
  days = positions.keys().sorted()
  var trouble = Trouble { seeks_buyout }
  for done, day in days {
    invariant @played_through == if done == 0 { old @played_through } else { days[done - 1] }
    invariant if trouble.first is none { @shows(in_order(entries, @played_through)) }
    invariant if trouble.first is none {
      every checked in days[..done] { history.is_covered(entries, checked) }
    }

    prove @played_through < day
    prove every other in days { other <= @played_through or other >= day }
    proof history.quiet_days_add_nothing(entries, @played_through, day - 1)
    spec var played = in_order(entries, day - 1)
    spec was_sound = trouble.first is none
    turns = in_turn(entries, positions[day])
    for step, at in turns {
      invariant played == in_order(entries, day - 1) + turns[..step].map(each => entries[each])
      invariant if trouble.first is none { was_sound and @shows(played) }

      @apply(entries[at], proof_only(played)) catch refusal {
        trouble.note(refusal, entries[at].is_buyout())
      }

      spec played = played + [entries[at]]
    }

    if trouble.first is none {
      @check_stock(Date.from_day_number(day)) catch refusal {
        trouble.note(refusal, is_buyout: false)
      }
    }

    prove every kind: Text {
      every party: Text {
        if trouble.first is none { history.total(entries, day, kind, :on_hand(party)) >= 0 }
      }
    } by {
      history.order_keeps_total(entries, day, kind, :on_hand(party))
    }

    @played_through = day
  }

  if trouble.first is some(refusal) { fail refusal }
  prove every other in days { other <= @played_through }
  proof history.quiet_days_add_nothing(entries, @played_through, last)
  @played_through = last
}

// The first refusal, held back while the play goes on in search of a buyout that doesn't fit.
// Voiding a loan that was lost and bought out goes wrong at the loss, and the clerk needs to hear
// of the buyout too.
//
// The balances still serve for that search, since a buyout only depends on the debts. Those don't
// depend on what anyone has on hand, and a refused cancellation changes nothing, so it counts as
// undone. Only counts that are too large to add up leave out a slip's lines.
type Trouble { seeks_buyout: Bool, first: Refusal? = none }

// Fails if the play should end here.
fn Trouble.note(edit self, refusal: Refusal, is_buyout: Bool) {
  if @first is some(first) {
    if is_buyout { refuse("{first.reason}, and {refusal.reason}") }
  } else {
    if is_buyout or not @seeks_buyout { fail refusal }
    @first = refusal
  }
}

// Where the entries are for each day that's later than `after`, up to `last`.
fn positions_by_day(entries: [Entry], after: Int, last: Int) -> Map<DayNumber, List<Int>> {
  claim every entry in entries {
    if after < entry.day() <= last { result.has(entry.day()) }
  }

  claim every day, positions in result {
    after < day <= last
      and (every at in positions { 0 <= at < entries.size })
      and positions.map(at => entries[at]) == entries.filter(entry => entry.day() == day)
  }

  var days = Map<DayNumber, List<Int>>()
  for at, entry in entries {
    invariant every done in entries[..at] {
      if after < done.day() <= last { days.has(done.day()) }
    }

    invariant every day, positions in days {
      after < day <= last
        and (every each in positions { 0 <= each < entries.size })
        and positions.map(each => entries[each]) == entries[..at].filter(done => done.day() == day)
    }

    if after < entry.day() <= last { days.get_or_insert(entry.day(), []).push(at) }
  }

  days
}

// Puts a day's positions in the order that their entries take effect.
fn in_turn(entries: [Entry], positions: [Int]) -> List<Int> {
  proved require every at in positions { 0 <= at < entries.size }

  claim every at in result { 0 <= at < entries.size }
  claim result.map(at => entries[at]) == history.buyouts_last(positions.map(at => entries[at]))

  var others = List<Int>(), buyouts = List<Int>()
  for done, at in positions {
    invariant every each in buyouts { 0 <= each < entries.size }
    invariant others.map(each => entries[each])
      == positions[..done].map(each => entries[each]).filter(entry => not entry.is_buyout())
    invariant buyouts.map(each => entries[each])
      == positions[..done].map(each => entries[each]).filter(entry => entry.is_buyout())

    if entries[at].is_buyout() { buyouts.push(at) } else { others.push(at) }
  }

  others + buyouts
}

fn Ledger.apply(edit self, entry: Entry, played: ProofOnly<List<Entry>>) {
  claim if succeeds and (old self).shows(played) { @shows(played + [entry]) }
  claim @played_through == old @played_through

  match entry {
    :slip(slip) => @apply_slip(slip)
    :cancellation(canceled) => @apply_cancellation(canceled)
  }
}

// Whether the balances are those of `was`, after these lines of the slip.
spec fn Ledger.follows(self, was: Ledger, slip: Slip, lines: [Line]) -> Bool {
  every kind: Text {
    count = history.count_in(lines, kind)
    (every figure: Figure {
      @figure(kind, figure)
        == was.figure(kind, figure) + history.effect(slip.movement, figure, count)
    })
      and (if slip.movement is :buyout(borrower, lender) {
        count <= was.pool(kind).owed_from(Account { borrower, lender }, last_day)
      })
      and every account: Account {
        every since: Int {
          owed = was.pool(kind).owed_from(account, since)
          owed_back = was.pool(kind).owed_from(history.reversed(account), last_day)
          @pool(kind).owed_from(account, since)
            == history.owed_after(slip, count, account, since, owed, owed_back)
        }
      }
  }
}

fn Ledger.apply_slip(edit self, slip: Slip) {
  claim if succeeds { @follows(old self, slip, slip.lines) }

  for done, line in slip.lines {
    invariant @follows(old self, slip, slip.lines[..done])

    @apply_line(slip, line)
  }
}

// How many items of a kind all the parties have on hand.
pub spec fn Ledger.in_circulation(self, kind: Text) -> Int {
  if @pools.get(kind) is some(found) { found.stock.values().sum() } else { 0 }
}

fn Ledger.apply_line(edit self, slip: Slip, line: Line) {
  // **Conserved.** Only a purchase or a loss changes how many there are, and only of its own kind.
  claim if succeeds {
    @in_circulation(line.kind) - (old self).in_circulation(line.kind) == match slip.movement {
      :handover(_, _) | :buyout(_, _) => 0
      :purchase(_) => line.count
      :loss(_) => -line.count
    }
  }

  claim every kind: Text {
    kind == line.kind or @in_circulation(kind) == (old self).in_circulation(kind)
  }

  claim if succeeds { @follows(old self, slip, [line]) }

  @turnover = @turnover.checked_add(line.count)
    else refuse("with slip {slip.number}, the counts are too large to add up")
  edit equipment = @pools.get_or_insert(line.kind, Pool())
  match slip.movement {
    :handover(from, to) => equipment.hand_over(slip.date.day_number(), from, to, line.count)
    :purchase(buyer) => equipment.purchase(buyer, line.count)
    :loss(loser) => equipment.lose(loser, line.count)
    :buyout(borrower, lender) => {
      account = Account { borrower, lender }
      if not equipment.buy_out(account, line.count) {
        owed = equipment.owed(account)
        refuse(
          "slip {slip.number}, of {slip.date}, would buy out {line.count} {line.kind} "
            + "when {@present_name(borrower)} owes {@present_name(lender)} {owed}"
        )
      }
    }
  }
}

fn Ledger.apply_cancellation(edit self, canceled: Cancellation) {
  claim every kind: Text { @in_circulation(kind) == (old self).in_circulation(kind) }
  claim every kind: Text {
    every figure: Figure { @figure(kind, figure) == (old self).figure(kind, figure) }
  }

  claim if succeeds {
    every kind: Text {
      every account: Account {
        every since: Int {
          was = (old self).pool(kind).owed_from(account, since)
          is_canceled = canceled.kind == kind and canceled.circle.includes(account)
          @pool(kind).owed_from(account, since)
            == if is_canceled { max(0, was - canceled.circle.count) } else { was }
        }
      }
    }
  }

  if edit @pools.get(canceled.kind) is some(equipment) {
    if equipment.cancel(canceled.circle) { return }
  }

  refuse("circle {canceled.number}, of {canceled.date}, would cancel more than was owed")
}

fn Ledger.check_stock(self, date: Date) {
  claim if succeeds {
    every kind: Text {
      every party: Text { @figure(kind, :on_hand(party)) >= 0 }
    }
  }

  for kind, equipment in @pools {
    for party, count in equipment.stock {
      if count < 0 {
        refuse("{@present_name(party)} would end {date} with {count} {kind} on hand")
      }
    }
  }
}
