// Compares long runs of one kind of equipment with a note for each trolley that's owed. The model
// in model.tests covers every command, in shorter runs.
import ./journal { Line, Movement }
import ./samples { march, no_renames }

type Who = a | b | c | d
type Few = Int where 1 <= it <= 4
type FewDays = Int where 0 <= it <= 3

type Step =
  | purchase(Who, Few)
  | lose(Who, Few)
  | hand_over(Who, Who, Few)
  | send_round(Who, Who, Who, Few)  // This makes circles far likelier.
  | change_mind(Who)
  | cancel
  | wait(Few)

data Note { borrower: Text, lender: Text, since: Int }

type Model {
  notes: List<Note> = [],  // oldest first
  on_hand: Map<Text, Int> = Map(),
  owned: Map<Text, Int> = Map(),  // purchases less losses
  unwilling: Set<Text> = Set(),
  charged: List<(Int, Text, Text)> = [],  // a day, a borrower and a lender for each trolley
}

fn Model.tear_up_oldest(edit self, borrower: Text, lender: Text) -> Bool {
  at = @notes.find_where(note => note.borrower == borrower and note.lender == lender)
    else return false
  _ = @notes.remove(at)
  true
}

// The book and the model, side by side. Days are those of March, whose 2nd is a Monday.
type Trial { book: Book, model: Model = Model {}, free_days: Int, day: Int = 2 }

const last_day = 29

fn Trial.record(edit self, movement: Movement, count: Int) {
  lines: List<Line> = [Line { kind: "trolley", count }]
  slip = Slip { number: "{@book.entries.size}", date: march(@day), movement, lines }
  for _ in 0..2 { _ = @book.load([slip], march(@day), may_replace: false) }
}

fn Trial.gain(edit self, party: Text, change: Int) {
  if (@model.on_hand.get(party) else 0) + change < 0 { return }
  @record(if change > 0 { :purchase(party) } else { :loss(party) }, change.abs())
  @model.on_hand.get_or_insert(party, 0) += change
  @model.owned.get_or_insert(party, 0) += change
}

fn Trial.hand_over(edit self, from: Text, to: Text, count: Int) {
  if from == to or @model.on_hand[from] < count { return }
  @record(:handover(from, to), count)
  for _ in 0..count {
    @model.on_hand[from] -= 1
    @model.on_hand[to] += 1
    if not @model.tear_up_oldest(from, to) {
      @model.notes.push(Note { borrower: to, lender: from, since: @day })
    }
  }
}

fn Trial.cancel(edit self) {
  for canceled in @book.cancel_circles(march(@day)) {
    parties = canceled.circle.parties
    for at, party in parties {
      expect not @model.unwilling.has(party)
      for _ in 0..canceled.circle.count {
        expect @model.tear_up_oldest(party, parties[(at + 1) % parties.size])
      }
    }
  }
}

fn Trial.end_day(edit self) {
  for note in @model.notes {
    days_out = @day - note.since + 1
    if days_out > @free_days { @model.charged.push((@day, note.borrower, note.lender)) }
  }

  @day += 1
}

fn Trial.take_step(edit self, step: Step) {
  match step {
    :purchase(who, count) => @gain(who.name, count)
    :lose(who, count) => @gain(who.name, -count)
    :hand_over(from, to, count) => @hand_over(from.name, to.name, count)
    :send_round(first, second, third, count) => {
      for (from, to) in [(first, second), (second, third), (third, first)] {
        @hand_over(from.name, to.name, count)
      }
    }
    :change_mind(who) => if @model.unwilling.add(who.name) {
      @book.withdraw(who.name)
    } else {
      _ = @model.unwilling.swap_remove(who.name)
      @book.agree(who.name)
    }
    :cancel => @cancel()
    :wait(days) => for _ in 0..min(days, last_day - @day) { @end_day() }
  }
}

fn Trial.compare_balances(self) {
  equipment = Ledger.on(@book.entries, march(@day), no_renames).pools["trolley"]
  for party, held in equipment.holdings() {
    expect (held.on_hand, held.net()) == (@model.on_hand[party], @model.owned[party])
  }

  var owed = List<(Date, Text, Text)>()
  for account, debt in equipment.debts {
    for loan in debt.loans {
      owed.grow_by(loan.count, (Date.from_day_number(loan.since), account.borrower, account.lender))
    }
  }

  expect owed.sorted()
    == @model.notes.map(note => (march(note.since), note.borrower, note.lender)).sorted()
}

fn Trial.compare_rent(self) {
  kind = Kind { name: "trolley", free_days: @free_days, daily_rent: 0.75 }
  var charged = List<(Int, Text, Text)>(), cents = 0
  for monday in 2..last_day by 7 {
    week = Week.of(march(monday))
    for charge in rent.charges(@book.entries, [kind], week, march(last_day), no_renames) {
      cents += charge.amount.units
      for weekday, count in charge.counts {
        charged.grow_by(count, (monday + weekday, charge.account.borrower, charge.account.lender))
      }
    }
  }

  expect charged.sorted() == @model.charged.sorted()
  expect cents == 75 * @model.charged.size
}

test "four weeks of balances and rent match the model" (steps: List<Step>, free_days: FewDays) {
  var trial = Trial { book: Book(), free_days }
  trial.book.set_kind(Kind { name: "trolley", free_days, daily_rent: 0.75 })
  for who in Who.all {
    trial.book.set_party(who.name, :buyer)
    trial.gain(who.name, 5)
    trial.book.agree(who.name)
  }

  for step in steps { trial.take_step(step) }
  while trial.day <= last_day { trial.end_day() }
  trial.compare_balances()
  trial.compare_rent()
}
