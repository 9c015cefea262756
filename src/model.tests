// A slow model of the book, which keeps one note for each item that's owed. It's written from
// SPEC.md and NOTES.md, and shares no code with the program. Days are those of March 2026, whose
// 2nd is a Monday.

pub const first_monday = 2

// A slip with no giver is a purchase, and one with no taker is a loss. One with a price, in cents,
// is a buyout.
pub data Slip { from: Text?, to: Text?, lines: List<(Text, Int)>, price: Int? = none }
pub data Circle { kind: Text, parties: List<Text>, count: Int }
pub type Deed = slip(Slip) | circle(Circle)
pub data Record { number: Int, day: Int, deed: Deed, prefix: Prefix = :bare }

// What's written in front of a slip's number.
pub table Prefix  | written: Str {
  bare            | ""
  zero            | "0"
  two_zeros       | "00"
  letter          | "s"
  letter_and_zero | "s0"
  rounded         | "8.7e+"
}

pub fn Record.written_number(self) -> Text { "{@prefix.written}{@number}" }

fn Record.is_buyout(self) -> Bool { @deed is :slip(slip) and slip.price is not none }

pub data Terms { free_days: Int, cents: Int }

pub data Model {
  terms: Map<Text, Terms>,     // by kind
  records: List<Record> = [],  // in the order that they were made
  agreed: Set<Text> = Set(),
  final_terms: Map<Int, Map<Text, Terms>> = Map(),  // for each closed week, by its Monday
  final_records: Map<Int, List<Record>> = Map(),  // as they read when that week was closed
  called: Map<Text, Text> = Map(),  // the present name, for every name so far as it reads
}

// This only knows the characters that the trials use.
fn as_read(name: Str) -> Text {
  name.lower_ascii().replace("\u{200b}", "").replace("É", "é").replace("İ", "i").replace("ı", "i")
}

pub fn Model.find(self, name: Str) -> Text? { @called.get(as_read(name)) }

pub fn Slip.with_names(self, name_for: fn(Text) -> Text) -> Slip {
  Slip { ..self, from: @from.map(name_for), to: @to.map(name_for) }
}

// Writes the new name over the old one everywhere. Returns false if that's refused.
pub fn Model.rename(edit self, typed: Str, new_name: Text) -> Bool {
  was = @find(typed) else return false
  if @find(new_name) is some(holder) and holder != was { return false }

  @called[as_read(new_name)] = was
  for _, edit name in @called { name = swapped(name, was, new_name) }
  @agreed = Set.of(@agreed.keys().map(name => swapped(name, was, new_name)))
  for edit record in @records {
    match edit record.deed {
      :slip(slip) => slip = slip.with_names(name => swapped(name, was, new_name))
      :circle(circle) => circle.parties = circle.parties.map(name => swapped(name, was, new_name))
    }
  }

  true
}

fn swapped(name: Text, was: Text, now: Text) -> Text {
  if name == was { now } else { name }
}

pub fn monday_of(day: Int) -> Int { day - (day - first_monday) % 7 }

pub fn Model.is_closed(self, day: Int) -> Bool { @final_terms.has(monday_of(day)) }

pub fn Model.close(edit self, day: Int) {
  for monday in first_monday..=day by 7 {
    if @final_terms.has(monday) { continue }
    @final_terms[monday] = @terms
    @final_records[monday] = @records
  }
}

data Note { kind: Text, borrower: Text, lender: Text, since: Int }

// One item that was bought out.
data Sale { kind: Text, borrower: Text, lender: Text, day: Int, slip: Text, cents: Int }

// How things stand at the end of a day. The maps are keyed by kind and party.
type Evening {
  notes: List<Note> = [],  // oldest first
  on_hand: Map<(Text, Text), Int> = Map(),
  purchased: Map<(Text, Text), Int> = Map(),
  lost: Map<(Text, Text), Int> = Map(),
  taken_over: Map<(Text, Text), Int> = Map(),  // bought out by the party, less from them
  sales: List<Sale> = [],
}

fn Evening.tear_up_oldest(edit self, kind: Text, borrower: Text, lender: Text) -> Bool {
  at = @notes.find_where(note => {
    note.kind == kind and note.borrower == borrower and note.lender == lender
  }) else return false

  _ = @notes.remove(at)
  true
}

fn Evening.move_one(edit self, day: Int, kind: Text, slip: Slip) {
  if slip.from is some(from) { @on_hand.get_or_insert((kind, from), 0) -= 1 }
  if slip.to is some(to) { @on_hand.get_or_insert((kind, to), 0) += 1 }
  match (slip.from, slip.to) {
    (some(from), some(to)) => if not @tear_up_oldest(kind, from, to) {
      @notes.push(Note { kind, borrower: to, lender: from, since: day })
    }
    (none, some(buyer)) => @purchased.get_or_insert((kind, buyer), 0) += 1
    (some(loser), none) => @lost.get_or_insert((kind, loser), 0) += 1
    (none, none) => panic("a slip names a party")
  }
}

fn Evening.buy_out_one(edit self, record: Record, kind: Text, slip: Slip) -> Bool {
  (some(borrower), some(lender), some(cents)) =
    (slip.from, slip.to, slip.price) else panic("a buyout has two parties and a price")
  number = record.written_number().upper_ascii()
  @sales.push(Sale { kind, borrower, lender, day: record.day, slip: number, cents })
  @taken_over.get_or_insert((kind, borrower), 0) += 1
  @taken_over.get_or_insert((kind, lender), 0) -= 1
  @tear_up_oldest(kind, borrower, lender)
}

// Returns none if the records up to that day can't have happened.
fn Model.evening(self, last_day: Int) -> Evening? {
  var evening = Evening {}
  for day in first_monday..=last_day {
    for record in @records {
      if record.day != day or record.is_buyout() { continue }
      match record.deed {
        :slip(slip) => for (kind, count) in slip.lines {
          for _ in 0..count { evening.move_one(day, kind, slip) }
        }
        :circle(circle) => for at, party in circle.parties {
          next = circle.parties[(at + 1) % circle.parties.size]
          for _ in 0..circle.count {
            if not evening.tear_up_oldest(circle.kind, party, next) { return none }
          }
        }
      }
    }

    for record in @records {
      if record.day != day or not record.is_buyout() { continue }
      :slip(slip) = record.deed else panic("a buyout is a slip")
      for (kind, count) in slip.lines {
        for _ in 0..count {
          if not evening.buy_out_one(record, kind, slip) { return none }
        }
      }
    }

    if evening.on_hand.any((_, count) => count < 0) { return none }
  }

  evening
}

pub fn Model.is_possible(self) -> Bool { @evening(31) is not none }

pub fn Model.has_look_alikes(self) -> Bool {
  only_digits = @records.filter(record => {
    record.deed is :slip(_) and record.prefix is :bare | :zero | :two_zeros
  })

  Set.of(only_digits.map(record => record.number)).size < only_digits.size
}

fn Model.on(self, day: Int) -> Evening { @evening(day) else panic("the records are possible") }

// The kind, the borrower and the lender of each item that's owed.
pub fn Model.owed_items(self, day: Int) -> List<(Text, Text, Text)> {
  @on(day).notes.map(note => (note.kind, note.borrower, note.lender))
}

// Whether those who have agreed still owe each other in a circle.
pub fn Model.has_circle(self, day: Int) -> Bool {
  var left = @on(day).notes.filter(note => @agreed.has(note.borrower) and @agreed.has(note.lender))
  for _ in 0..@agreed.size {
    left = left.filter(note => {
      left.any(next => next.kind == note.kind and next.borrower == note.lender)
    })
  }

  not left.is_empty()
}

// The reports follow, as lines with one space between their words.

pub fn date(day: Int) -> Text { "2026-03-{day.zero_pad(2)}" }
pub fn euros(cents: Int) -> Text { "{cents / 100}.{(cents % 100).zero_pad(2)}" }

fn alphabetical(word: Str) -> (Text, Text) { (as_read(word).replace("é", "e"), word) }

// Every name is one word. Kinds and slip numbers are each in one case, so they can sort as names
// do.
fn each_once(texts: [Text]) -> List<Text> {
  Set.of(texts).keys().sorted_by(text => text.words().map(alphabetical))
}

pub fn Model.debts(self, day: Int) -> List<Text> {
  notes = @on(day).notes
  if notes.is_empty() { return ["Nothing is owed."] }
  rows = notes.map(note => {
    count = notes.count(other => other == note)
    "{note.borrower} {note.lender} {note.kind} {date(note.since)} {count}"
  })

  ["Borrower Lender Kind Since Count"] + each_once(rows)
}

fn Evening.net_holding(self, key: (Text, Text)) -> Int {
  (@purchased.get(key) else 0) - (@lost.get(key) else 0) + (@taken_over.get(key) else 0)
}

pub fn Model.shortfalls(self, day: Int) -> List<Text> {
  evening = @on(day)
  var short = List<Note>()
  for note in evening.notes.sorted_by(note => (note.since, alphabetical(note.lender))) {
    so_far = short.count(other => other.kind == note.kind and other.borrower == note.borrower)
    if evening.net_holding((note.kind, note.borrower)) + so_far < 0 { short.push(note) }
  }

  if short.is_empty() { return ["Nobody is short."] }
  ["Borrower Lender Kind Since Short"] + each_once(short.map(note => {
    oldest = evening.notes.filter(other => other.is_like(note))[0]
    count = short.count(other => other.is_like(note))
    "{note.borrower} {note.lender} {note.kind} {date(oldest.since)} {count}"
  }))
}

pub fn Model.stock(self, day: Int) -> List<Text> {
  evening = @on(day)
  var lines = List<Text>()
  for kind in each_once(evening.on_hand.keys().map(key => key.0)) {
    var rows = List<Text>(), purchased = 0, lost = 0
    for key, on_hand in evening.on_hand {
      if key.0 != kind { continue }
      lent = evening.notes.count(note => (note.kind, note.lender) == key)
      borrowed = evening.notes.count(note => (note.kind, note.borrower) == key)
      (gains, losses) = (evening.purchased.get(key) else 0, evening.lost.get(key) else 0)
      rows.push("{key.1} {on_hand} {lent} {borrowed} {evening.net_holding(key)}")
      purchased += gains
      lost += losses
    }

    lines.push("{kind}: {purchased} purchased, {lost} lost, {purchased - lost} in use")
    lines.push("Party On hand Is owed Owes Net holding")
    lines += each_once(rows)
  }

  if lines.is_empty() { ["There's no equipment yet."] } else { lines }
}

fn Note.is_overdue(self, day: Int, terms: Map<Text, Terms>) -> Bool {
  days_out = day - @since + 1
  days_out > terms[@kind].free_days
}

pub fn Model.pickups(self, day: Int) -> List<Text> {
  var evening = @on(day), fetched = List<Note>(), lines = List<Text>()
  due = evening.notes.filter(note => note.is_overdue(day, @terms))
  for note in due.sorted_by(note => (note.since, alphabetical(note.lender))) {
    edit left = evening.on_hand[(note.kind, note.borrower)]
    if left > 0 {
      left -= 1
      fetched.push(note)
    }
  }

  for lender in each_once(due.map(note => note.lender)) {
    lines.push("Pickups for {lender} on {date(day)}")
    lines.push("From Kind Owed since Due Collect")
    lines += each_once(due.filter(note => note.lender == lender).map(note => {
      same = due.filter(other => other.is_like(note))
      collect = fetched.count(other => other.is_like(note))
      "{note.borrower} {note.kind} {date(same[0].since)} {same.size} {collect}"
    }))
  }

  if lines.is_empty() { ["Nothing is due on {date(day)}."] } else { lines }
}

fn Note.is_like(self, other: Note) -> Bool { self == Note { ..other, since: @since } }

// One item's rent for one day.
data Fee { note: Note, day: Int, cents: Int }

fn fee_rows(fees: [Fee], monday: Int, label: fn(Note) -> Text) -> List<Text> {
  each_once(fees.map(fee => {
    same = fees.filter(other => {
      other.note.kind == fee.note.kind and label(other.note) == label(fee.note)
    })

    counts = List.filled_by(7, weekday => same.count(other => other.day == monday + weekday))
    cells = counts.map(count => if count == 0 { "-" } else { "{count}" }).join(" ")
    "{label(fee.note)} {fee.note.kind} {cells} {euros(fee.cents)} {euros(same.size * fee.cents)}"
  }))
}

fn sale_rows(sales: [Sale], label: fn(Sale) -> Text) -> List<Text> {
  each_once(sales.map(sale => {
    count = sales.count(other => other == sale)
    amounts = "{count} {euros(sale.cents)} {euros(count * sale.cents)}"
    "{label(sale)} {sale.kind} {date(sale.day)} {sale.slip} {amounts}"
  }))
}

fn headed(heading: Text, rows: List<Text>) -> List<Text> {
  if rows.is_empty() { [] } else { [heading] + rows }
}

pub fn Model.statements(self, monday: Int, today: Int) -> List<Text> {
  through = min(today, monday + 6)
  status = if @is_closed(monday) { "final" } else { "draft, through {date(through)}" }
  period = "{date(monday)} to {date(monday + 6)} ({status})"
  terms = @final_terms.get(monday) else @terms
  source = Model { terms, records: @final_records.get(monday) else @records }
  var fees = List<Fee>(), lines = List<Text>()
  for day in monday..=through {
    for note in source.on(day).notes {
      if note.is_overdue(day, terms) { fees.push(Fee { note, day, cents: terms[note.kind].cents }) }
    }
  }

  sales = source.on(through).sales.filter(sale => sale.day >= monday)
  parties = fees.flat_map(fee => [fee.note.borrower, fee.note.lender])
    + sales.flat_map(sale => [sale.borrower, sale.lender])
  for party in each_once(parties) {
    paid = fees.filter(fee => fee.note.borrower == party)
    received = fees.filter(fee => fee.note.lender == party)
    bought = sales.filter(sale => sale.borrower == party)
    sold = sales.filter(sale => sale.lender == party)
    pays = paid.sum(fee => fee.cents) + bought.sum(sale => sale.cents)
    receives = received.sum(fee => fee.cents) + sold.sum(sale => sale.cents)
    verb = if pays >= receives { "pays" } else { "receives" }
    lines.push("Rent for {party}, {period}")
    lines += headed(
      "Rent Kind Mon Tue Wed Thu Fri Sat Sun Rate EUR",
      fee_rows(paid, monday, note => "to {note.lender}")
        + fee_rows(received, monday, note => "from {note.borrower}"),
    )
    lines += headed(
      "Buyout Kind Date Slip Count Price EUR",
      sale_rows(bought, sale => "to {sale.lender}")
        + sale_rows(sold, sale => "from {sale.borrower}"),
    )
    lines.push(
      "To pay: EUR {euros(pays)}. To receive: EUR {euros(receives)}. "
        + "On balance, {party} {verb} EUR {euros((pays - receives).abs())}."
    )
  }

  if lines.is_empty() { ["No rent for {period}."] } else { lines }
}
