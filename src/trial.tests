// Takes a clerk's steps on the real command and on the slow model, and compares the two. It runs
// inside a scene.
import random
import server/scenarios { CommandResult, read_file, run_command, write_file }
import ./model {
  Circle, Deed, Model, Prefix, Record, Slip, Terms, date, euros, first_monday, monday_of,
}

pub type Who = a | b | c | d

pub table Letter | small: Str | capital: Str {
  a              | "a"        | "A"
  b              | "b"        | "B"
  c              | "c"        | "C"
  d              | "d"        | "D"
  e              | "e"        | "E"
  e_acute        | "é"        | "É"
  i              | "i"        | "İ"
  dotless_i      | "ı"        | "I"
}

pub data Spelling { letter: Letter, is_capital: Bool, is_padded: Bool }
pub type What = bucket | trolley
pub type Few = Int where 1 <= it <= 4
pub type FewDays = Int where 0 <= it <= 3
pub type Cargo = only(What, Few) | both(Few, Few)

pub type Movement = purchase(Who) | loss(Who) | handover(Who, Who) | buyout(Who, Who, cents: u8)

// A u8 picks one of the slips or cancellations so far, counting back from the latest.
pub type Step =
  | load(Movement, Cargo)
  | load_late(Movement, Cargo, days_ago: Few)
  | load_again(u8)
  | reuse_number(u8, Prefix, may_replace: Bool)
  | replace(u8, Movement, Cargo, days_ago: FewDays)
  | void(u8)
  | send_round(Who, Who, Who, Cargo)                      // This makes circles far likelier.
  | buy_out(item: u8, Few, cents: u8, days_ago: FewDays)  // This picks something that's owed.
  | change_mind(Who)
  | rename(Spelling, Spelling)
  | cancel
  | uncancel(u8)
  | set_terms(What, free_days: FewDays, cents: u8)
  | close(days_ago: FewDays)
  | look
  | wait(Few)

pub type Steps = List<Step> where it.size <= 40

const last_day = 29  // the last Sunday in March

type Trial {
  model: Model,
  today: Int = first_monday,
  last_slip: Int = 0,
  last_circle: Int = 0,
  sent: Map<Int, Text> = Map(),  // the statements as they were when each week was closed
}

fn Trial.days_ago(self, days: Int) -> Int { max(first_monday, @today - days) }

fn Trial.pick(self, choice: u8, is_wanted: fn(Record) -> Bool) -> Int? {
  places = List.filled_by(@model.records.size, at => at).filter(at => is_wanted(@model.records[at]))
  if places.is_empty() { none } else { places.reversed()[Int(choice) % places.size] }
}

fn Trial.run(self, command: Str) -> CommandResult {
  run_command("--today {date(@today)} {command}")
}

// Runs a command that has to succeed, and returns its lines with one space between their words.
fn Trial.lines(self, command: Str) -> List<Text> {
  outcome = @run(command)
  expect (outcome.exit_code, outcome.stderr) == (0, "")
  lines = outcome.stdout.lines().filter(line => not line.is_blank())
  lines.map(line => line.words().list().join(" "))
}

// Runs a command that should leave the book with these records. It has to be refused if they can't
// have happened, if two of their numbers look alike, or if a day that it touches is closed.
fn Trial.attempt(edit self, command: Str, records: List<Record>, touched: [Int]) {
  changed = Model { ..@model, records }
  is_open = not touched.any(day => @model.is_closed(day))
  if changed.is_possible() and not changed.has_look_alikes() and is_open {
    _ = @lines(command)
    @model = changed
  } else {
    @expect_refusal(command)
  }
}

fn Trial.expect_refusal(self, command: Str) {
  before = read_file("trolleys.json")
  expect @run(command).exit_code == 1
  expect read_file("trolleys.json") == before
}

fn Trial.present_name(self, typed: Str) -> Text {
  @model.find(typed) else panic("every name goes on finding its party")
}

fn Trial.as_recorded(self, typed: Slip) -> Deed {
  :slip(typed.with_names(name => @present_name(name)))
}

fn slip_of(movement: Movement, cargo: Cargo) -> Slip {
  lines: List<(Text, Int)> = match cargo {
    :only(what, count) => [(what.name, count)]
    :both(trolleys, buckets) => [("trolley", trolleys), ("bucket", buckets)]
  }

  match movement {
    :purchase(who) => Slip { from: none, to: who.name, lines }
    :loss(who) => Slip { from: who.name, to: none, lines }
    :handover(from, to) => Slip { from: from.name, to: to.name, lines }
    :buyout(from, to, cents) => Slip { from: from.name, to: to.name, lines, price: Int(cents) }
  }
}

fn write_slip(number: Str, day: Int, slip: Slip) {
  word = match (slip.from, slip.to, slip.price) {
    (none, _, _) => "purchase"
    (_, none, _) => "loss"
    (_, _, none) => "handover"
    else => "buyout"
  }

  parties = "{slip.from else ""},{slip.to else ""}"
  price = slip.price.map(cents => euros(cents)) else ""
  var text = "slip,date,type,from,to,kind,count,price\n"
  for (kind, count) in slip.lines {
    text.add("{number},{date(day)},{word},{parties},{kind},{count},{price}\n")
  }

  write_file("slips.csv", text)
}

fn Trial.load(edit self, slip: Slip, day: Int) {
  @last_slip += 1
  sound = Prefix.all.filter(each => each != :rounded)
  prefix = sound[@last_slip % sound.size]
  record = Record { number: @last_slip, day, deed: @as_recorded(slip), prefix }
  write_slip(record.written_number(), day, slip)
  if slip.from == slip.to { return @expect_refusal("load slips.csv") }
  @attempt("load slips.csv", @model.records + [record], [day])
}

fn Trial.buy_out(edit self, item: u8, count: Int, cents: Int, day: Int) {
  owed = @model.owed_items(day)
  if owed.is_empty() { return }
  (kind, from, to) = owed[Int(item) % owed.size]
  @load(Slip { from, to, lines: [(kind, count)], price: cents }, day)
}

fn Trial.load_again(self, record: Record) {
  :slip(slip) = record.deed else panic("only a slip is loaded")
  write_slip(record.written_number(), record.day, Slip { ..slip, lines: slip.lines.reversed() })
  expect @lines("load slips.csv") == ["Loaded 0 new slips. Skipped 1 that the book had already."]
}

// Loads a purchase under an earlier slip's number with another prefix. That slip may be gone.
fn Trial.reuse_number(edit self, choice: u8, prefix: Prefix, may_replace: Bool) {
  number = @last_slip - Int(choice) % @last_slip
  is_taken = @model.records.any(record => {
    record.deed is :slip(_) and record.number == number and record.prefix == prefix
  })

  if is_taken { return }
  slip = slip_of(:purchase(:a), :only(:trolley, 1))
  record = Record { number, day: @today, deed: @as_recorded(slip), prefix }
  write_slip(record.written_number(), @today, slip)
  command = if may_replace { "load --replace slips.csv" } else { "load slips.csv" }
  if prefix == :rounded { return @expect_refusal(command) }
  @attempt(command, @model.records + [record], [@today])
}

fn Trial.replace(edit self, at: Int, slip: Slip, day: Int) {
  was = @model.records[at]
  record = Record { ..was, day, deed: @as_recorded(slip) }
  if record == was { return @load_again(record) }
  write_slip(record.written_number(), day, slip)
  @expect_refusal("load slips.csv")
  if slip.from == slip.to { return @expect_refusal("load --replace slips.csv") }

  var records = copy @model.records
  records[at] = record
  @attempt("load --replace slips.csv", records, [was.day, day])
}

fn Trial.strike(edit self, at: Int) {
  var records = copy @model.records
  was = records.remove(at)
  command = if was.deed is :slip(_) { "void" } else { "uncancel" }
  @attempt("{command} {was.written_number()}", records, [was.day])
}

// The model doesn't choose the circles. It takes those that are printed, and checks them.
fn Trial.cancel(edit self) {
  for line in @lines("cancel") {
    report = line.strip_prefix("Canceled circle ") else continue
    words = report.replace(":", "").replace(" owes", "").words().map(word => copy word)
    [number, count, kind, ..] = words else panic("a circle has a count and a kind")
    parties = copy words[4..]
    @last_circle += 1
    expect number == "{@last_circle},"
    expect parties.all(party => @model.agreed.has(party))

    circle = Circle { kind, parties, count: count.to_int() else panic("a count is a number") }
    @model.records.push(Record { number: @last_circle, day: @today, deed: :circle(circle) })
  }

  expect @model.is_possible() and not @model.has_circle(@today)
}

fn Trial.set_terms(edit self, kind: Text, terms: Terms) {
  _ = @lines("kind {kind} --free-days {terms.free_days} --rent {euros(terms.cents)}")
  @model.terms[kind] = terms
}

fn Trial.close(edit self, day: Int) {
  if monday_of(day) == monday_of(@today) { return @expect_refusal("close {date(day)}") }
  _ = @lines("close {date(day)}")
  @model.close(day)
  for monday in first_monday..=day by 7 {
    if not @sent.has(monday) { @sent[monday] = @run("statement {date(monday)}").stdout }
  }
}

fn Trial.change_mind(edit self, typed: Text) {
  party = @present_name(typed)
  if @model.agreed.add(party) {
    _ = @lines("agree {typed}")
  } else {
    _ = @model.agreed.swap_remove(party)
    _ = @lines("withdraw {typed}")
  }
}

fn Spelling.written(self) -> Text {
  padding = if @is_padded { "\u{200b}" } else { "" }
  padding + if @is_capital { @letter.capital } else { @letter.small }
}

fn Trial.rename(edit self, typed: Text, new_name: Text) {
  command = "rename {typed} {new_name}"
  was = @model.find(typed) else return @expect_refusal(command)
  if not @model.rename(typed, new_name) { return @expect_refusal(command) }
  expect @lines(command) == ["Renamed {was} to {new_name}."]
}

fn Trial.take_step(edit self, step: Step) {
  match step {
    :load(movement, cargo) => @load(slip_of(movement, cargo), @today)
    :load_late(movement, cargo, days) => @load(slip_of(movement, cargo), @days_ago(days))
    :load_again(choice) => if @pick(choice, record => record.deed is :slip(_)) is some(at) {
      @load_again(@model.records[at])
    }
    :reuse_number(choice, prefix, may_replace) => @reuse_number(choice, prefix, may_replace)
    :replace(choice, movement, cargo, days) => {
      at = @pick(choice, record => record.deed is :slip(_)) else return
      @replace(at, slip_of(movement, cargo), @days_ago(days))
    }
    :void(choice) => @strike(@pick(choice, record => record.deed is :slip(_)) else return)
    :send_round(first, second, third, cargo) => {
      for (from, to) in [(first, second), (second, third), (third, first)] {
        @load(slip_of(:handover(from, to), cargo), @today)
      }
    }
    :buy_out(item, count, cents, days) => @buy_out(item, count, cents, @days_ago(days))
    :change_mind(who) => @change_mind(who.name)
    :rename(typed, new_name) => @rename(typed.written(), new_name.written())
    :cancel => @cancel()
    :uncancel(choice) => @strike(@pick(choice, record => record.deed is :circle(_)) else return)
    :set_terms(what, free_days, cents) => @set_terms(what.name, Terms { free_days, cents })
    :close(days) => @close(@days_ago(3 * days))
    :look => @compare_reports()
    :wait(days) => @today = min(@today + days, last_day)
  }
}

fn Trial.compare_reports(self) {
  expect @lines("debts") == @model.debts(@today)
  expect @lines("stock") == @model.stock(@today)
  expect @lines("shortfalls") == @model.shortfalls(@today)
  for monday in first_monday..=@today by 7 {
    expect @lines("statement {date(monday)}") == @model.statements(monday, @today)
  }

  expect @lines("pickups") == @model.pickups(@today + 1)
  for monday, statements in @sent { expect @run("statement {date(monday)}").stdout == statements }
}

pub fn compare_with_model(steps: [Step], free_days: FewDays) {
  var trial = Trial { model: Model { terms: Map() } }
  _ = trial.lines("init")
  _ = trial.lines("party buyer a b c d")
  trial.set_terms("trolley", Terms { free_days, cents: 75 })
  trial.set_terms("bucket", Terms { free_days: 2, cents: 2 })
  for who in Who.all {
    trial.model.called[who.name] = who.name
    trial.load(slip_of(:purchase(who), :both(4, 4)), first_monday)
    trial.change_mind(who.name)
  }

  for step in steps { trial.take_step(step) }
  trial.compare_reports()
  trial.today = last_day
  trial.compare_reports()
}

// Generated lists are mostly short, or repeat one step. This is a month with every kind of step.
pub fn busy_month(seed: u64) -> List<Step> {
  var rng = random.new(seed), steps = List<Step>()
  for _ in 0..100 {
    (first, second, third) = (Who.all[rng.below(4)], Who.all[rng.below(4)], Who.all[rng.below(4)])
    (what, few, days) = (What.all[rng.below(2)], 1 + rng.below(4), rng.below(4))
    choice = u8(rng.below(6))
    cargo: Cargo = if rng.below(2) == 0 { :only(what, few) } else { :both(few, 1 + rng.below(4)) }
    movement: Movement = match rng.below(7) {
      0 => :purchase(first)
      1 => :loss(first)
      2 => :buyout(first, second, choice)
      else => :handover(first, second)
    }

    steps.push(match rng.below(27) {
      0 | 1 => :load(movement, cargo)
      2 | 3 => :load_late(movement, cargo, 1 + days)
      4 => :load_again(choice)
      5 | 6 => :replace(choice, movement, cargo, days)
      7 => :void(choice)
      8..=10 => :send_round(first, second, third, cargo)
      11 => if days == 0 { :change_mind(first) } else { :look }
      12 | 13 => :cancel
      14 => :uncancel(choice)
      15 => :set_terms(what, days, u8(rng.below(200)))
      16 => :close(days)
      17 => :reuse_number(choice, Prefix.all[rng.below(Prefix.all.size)], rng.below(2) == 0)
      18..=20 => :buy_out(u8(rng.below(256)), few, u8(rng.below(200)), days)
      21..=23 => :rename(any_spelling(edit rng), any_spelling(edit rng))
      else => :wait(few)
    })
  }

  steps
}

fn any_spelling(edit rng: random.Rng) -> Spelling {
  Spelling {
    letter: Letter.all[rng.below(Letter.all.size)],
    is_capital: rng.below(2) == 0,
    is_padded: rng.below(3) == 0,
  }
}
