// Takes a clerk's steps on the real command and on the slow model, and compares the two. It runs
// inside a scene.
import server/scenarios { CommandResult, read_file, run_command, write_file }
import ./model { Circle, Model, Record, Slip, Terms, date, euros, first_monday }

pub type Who = a | b | c | d
pub type What = bucket | trolley
pub type Few = Int where 1 <= it <= 4
pub type FewDays = Int where 0 <= it <= 3
pub type Cargo = only(What, Few) | both(Few, Few)

pub type Movement = purchase(Who) | loss(Who) | handover(Who, Who)

pub type Step =
  | load(Movement, Cargo)
  | send_round(Who, Who, Who, Cargo)  // This makes circles far likelier.
  | change_mind(Who)
  | cancel
  | wait(Few)

pub type Steps = List<Step> where it.size <= 40

const last_day = 29  // the last Sunday in March

type Trial { model: Model, today: Int = first_monday, last_slip: Int = 0 }

fn Trial.run(self, command: Str) -> CommandResult {
  run_command("--today {date(@today)} {command}")
}

// Runs a command that has to succeed, and returns its lines with one space between their words.
fn Trial.lines(self, command: Str) -> List<Text> {
  outcome = @run(command)
  expect (outcome.exit_code, outcome.stderr) == (0, "")
  lines = outcome.stdout.lines().filter(line => not line.is_blank())
  lines.map(line => line.words().list().join(" "))
}

// Runs a command that should leave the book with these records, unless they can't have happened.
fn Trial.attempt(edit self, command: Str, records: List<Record>) {
  changed = Model { ..@model, records }
  if changed.is_possible() {
    _ = @lines(command)
    @model = changed
  } else {
    @expect_refusal(command)
  }
}

fn Trial.expect_refusal(self, command: Str) {
  before = read_file("trolleys.json")
  expect @run(command).exit_code == 1
  expect read_file("trolleys.json") == before
}

fn slip_of(movement: Movement, cargo: Cargo) -> Slip {
  lines: List<(Text, Int)> = match cargo {
    :only(what, count) => [(what.name, count)]
    :both(trolleys, buckets) => [("trolley", trolleys), ("bucket", buckets)]
  }

  match movement {
    :purchase(who) => Slip { from: none, to: who.name, lines }
    :loss(who) => Slip { from: who.name, to: none, lines }
    :handover(from, to) => Slip { from: from.name, to: to.name, lines }
  }
}

fn write_slip(number: Int, day: Int, slip: Slip) {
  word = if slip.from is none { "purchase" } else if slip.to is none { "loss" } else { "handover" }
  var text = "slip,date,type,from,to,kind,count\n"
  for (kind, count) in slip.lines {
    text.add("s{number},{date(day)},{word},{slip.from else ""},{slip.to else ""},{kind},{count}\n")
  }

  write_file("slips.csv", text)
}

fn Trial.load(edit self, slip: Slip, day: Int) {
  @last_slip += 1
  write_slip(@last_slip, day, slip)
  if slip.from == slip.to { return @expect_refusal("load slips.csv") }
  record = Record { number: @last_slip, day, deed: :slip(slip) }
  @attempt("load slips.csv", @model.records + [record])
}

// The model doesn't choose the circles. It takes those that are printed, and checks them.
fn Trial.cancel(edit self) {
  for line in @lines("cancel") {
    report = line.strip_prefix("Canceled circle ") else continue
    words = report.replace(",", "").replace(":", "").replace(" owes", "")
    [number, count, kind, ..] = words.words().list() else panic("a circle has a count and a kind")
    parties = words.words().list()[4..].map(party => copy party)
    expect parties.all(party => @model.agreed.has(party))

    circle = Circle { kind, parties, count: count.to_int() else panic("a count is a number") }
    @model.records.push(Record {
      number: number.to_int() else panic("a circle has a number"),
      day: @today,
      deed: :circle(circle),
    })
  }

  expect @model.is_possible() and not @model.has_circle(@today)
}

fn Trial.set_terms(edit self, kind: Text, terms: Terms) {
  _ = @lines("kind {kind} --free-days {terms.free_days} --rent {euros(terms.cents)}")
  @model.terms[kind] = terms
}

fn Trial.change_mind(edit self, party: Text) {
  if @model.agreed.add(party) {
    _ = @lines("agree {party}")
  } else {
    _ = @model.agreed.swap_remove(party)
    _ = @lines("withdraw {party}")
  }
}

fn Trial.take_step(edit self, step: Step) {
  match step {
    :load(movement, cargo) => @load(slip_of(movement, cargo), @today)
    :send_round(first, second, third, cargo) => {
      for (from, to) in [(first, second), (second, third), (third, first)] {
        @load(slip_of(:handover(from, to), cargo), @today)
      }
    }
    :change_mind(who) => @change_mind(who.name)
    :cancel => @cancel()
    :wait(days) => @today = min(@today + days, last_day)
  }
}

fn Trial.compare_reports(self) {
  expect @lines("debts") == @model.debts(@today)
  expect @lines("stock") == @model.stock(@today)
  for monday in first_monday..=@today by 7 {
    expect @lines("statement {date(monday)}") == @model.statements(monday, @today)
  }
}

pub fn compare_with_model(steps: [Step], free_days: FewDays) {
  var trial = Trial { model: Model { terms: Map() } }
  _ = trial.lines("init")
  _ = trial.lines("party buyer a b c d")
  trial.set_terms("trolley", Terms { free_days, cents: 75 })
  trial.set_terms("bucket", Terms { free_days: 2, cents: 2 })
  for who in Who.all {
    trial.load(slip_of(:purchase(who), :both(4, 4)), first_monday)
    trial.change_mind(who.name)
  }

  for step in steps { trial.take_step(step) }
  trial.compare_reports()
  trial.today = last_day
  trial.compare_reports()
}
