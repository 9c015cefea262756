// Lays out what the commands print.
import time { Date, DayNumber }
import ./book { Book, Loaded }
import ./buyouts { Buyout }
import ./circles { prospects }
import ./journal { Cancellation, Entry, Line, Slip }
import ./ledger { Ledger }
import ./names { Naming, name_in }
import ./order { Places }
import ./pickups
import ./pool { Account, Circle }
import ./refusal { refuse }
import ./rent { Charge, Week }
import ./shortfalls
import ./tables { AccountRow, columns, sorted_cells }

// Whether a report that may be for `only` one party shows something that concerns these parties.
fn shows(only: Text?, parties: [Text]) -> Bool { parties.has(only else return true) }

fn places_in(balances: Ledger) -> Places {
  var parties = Set<Text>()
  for _, equipment in balances.pools { parties.extend(equipment.stock.keys()) }
  order.places(parties.keys(), balances.naming)
}

pub fn register(book: Book) -> Text {
  var parties = List<List<Text>>(), kinds = List<List<Text>>()
  for first_name in order.sorted(book.register.first_names(), book.register.naming()) {
    party = book.register.party(first_name)
    has_agreed = book.agreed.has(first_name)
    parties.push([party.present_name(), party.role.name, if has_agreed { "yes" } else { "no" }])
  }

  for kind in book.register.sorted_kinds() {
    kinds.push([kind.name, "{kind.free_days}", "{kind.daily_rent}"])
  }

  columns(["Party", "Role", "Agrees to cancel"], parties)
    + "\n"
    + columns(["Kind", ">Free days", ">EUR a day"], kinds)
}

pub fn loaded(counts: Loaded) -> Text {
  var text = "Loaded {counts.added.with_noun("new slip", "new slips")}."
  if counts.replaced > 0 { text.add(" Replaced {counts.replaced}.") }
  if counts.skipped > 0 {
    text.add(" Skipped {counts.skipped} that the book had already.")
  }

  text + "\n"
}

// A list of counts on accounts, each with the day since when it's been owed.
type OwedList { balances: read Ledger, only: Text?, places: Places, rows: List<AccountRow> = [] }

fn OwedList.new(balances: Ledger, only: Text?) -> OwedList {
  OwedList { balances, only, places: places_in(balances) }
}

fn OwedList.add(edit self, account: Account, kind: Text, since: DayNumber, count: Int) {
  if not shows(@only, [account.borrower, account.lender]) { return }
  borrower = @balances.present_name(account.borrower)
  lender = @balances.present_name(account.lender)
  cells: List<Text> = [borrower, lender, kind, "{Date.from_day_number(since)}", "{count}"]
  @rows.push(AccountRow(account, @places, cells))
}

fn OwedList.into_text(take self, count_heading: Str, if_empty: Text) -> Text {
  if @rows.is_empty() { return if_empty }
  columns(["Borrower", "Lender", "Kind", "Since", count_heading], sorted_cells(take @rows))
}

pub fn debts(balances: Ledger, only: Text?) -> Text {
  var list = OwedList(balances, only)
  for kind, equipment in balances.pools {
    for account, debt in equipment.debts {
      for loan in debt.loans { list.add(account, kind, loan.since, loan.count) }
    }
  }

  list.into_text(">Count", if_empty: "Nothing is owed.\n")
}

pub fn shortfall_list(balances: Ledger, only: Text?) -> Text {
  var list = OwedList(balances, only)
  for kind, equipment in balances.pools {
    for account, shortfall in shortfalls.find(equipment, balances.naming) {
      list.add(account, kind, shortfall.oldest, shortfall.count)
    }
  }

  list.into_text(">Short", if_empty: "Nobody is short.\n")
}

pub fn stock(balances: Ledger, only: Text?) -> Text {
  if balances.pools.is_empty() { return "There's no equipment yet.\n" }
  var sections = List<Text>()
  for kind in balances.pools.keys().sorted() {
    equipment = balances.pools[kind]
    var rows = List<List<Text>>()
    holdings = equipment.holdings()
    for party in order.sorted(holdings.keys(), balances.naming) {
      if not shows(only, [party]) { continue }
      (name, held) = (balances.present_name(party), holdings[party])
      rows.push([name, "{held.on_hand}", "{held.lent}", "{held.borrowed}", "{held.net()}"])
    }

    in_use = equipment.stock.values().sum()
    title = "{kind}: {equipment.purchased} purchased, {equipment.lost} lost, {in_use} in use\n"
    headings = ["Party", ">On hand", ">Is owed", ">Owes", ">Net holding"]
    sections.push(title + columns(headings, rows))
  }

  sections.join("\n")
}

fn describe_circle(kind: Str, circle: Circle, naming: Naming) -> Text {
  names = circle.parties.map(party => name_in(naming, party))
  "{circle.count} {kind}: {names.join(" owes ")} owes {names[0]}"
}

pub fn open_circles(balances: Ledger, agreed: Set<Text>, only: Text?) -> Text {
  var text = ""
  for kind in balances.pools.keys().sorted() {
    found = prospects(balances.pools[kind], agreed, balances.naming, first: only)
    for circle in found.ready + found.waiting {
      if not shows(only, circle.parties) { continue }
      holdouts = circle.parties
        .filter(party => not agreed.has(party))
        .map(party => balances.present_name(party))
      status = if holdouts.is_empty() { "ready" } else { "waiting for {holdouts.join(", ")}" }
      text.add("{describe_circle(kind, circle, balances.naming)} ({status})\n")
    }
  }

  if text.is_empty() { "There are no circles.\n" } else { text }
}

pub fn cancellations(made: [Cancellation], naming: Naming) -> Text {
  if made.is_empty() {
    return "There are no circles among the parties who have agreed.\n"
  }

  var text = ""
  for canceled in made {
    details = describe_circle(canceled.kind, canceled.circle, naming)
    text.add("Canceled circle {canceled.number}, {details}\n")
  }

  text
}

// What was recorded for a day, in the order that it's applied.
pub fn day_journal(book: Book, date: Date) -> Text {
  naming = book.register.naming()
  entries = book.entries.filter(each => each.date() == date)
  var text = ""
  for entry in entries.sorted_by(each => each.is_buyout()) {
    details = match entry {
      :slip(slip) => describe_slip(slip, naming)
      :cancellation(canceled) => describe_circle(canceled.kind, canceled.circle, naming)
    }

    text.add("{entry.id()}, {details}\n")
  }

  if text.is_empty() { "Nothing is recorded for {date}.\n" } else { text }
}

fn describe_slip(slip: Slip, naming: Naming) -> Text {
  items = slip.lines.map(describe_line).join(", ")
  match slip.movement {
    :handover(from, to) => "{items}: from {name_in(naming, from)} to {name_in(naming, to)}"
    :purchase(buyer) => "{items}: purchased by {name_in(naming, buyer)}"
    :loss(loser) => "{items}: lost by {name_in(naming, loser)}"
    :buyout(borrower, lender) =>
      "{items}: bought out by {name_in(naming, borrower)} from {name_in(naming, lender)}"
  }
}

fn describe_line(line: Line) -> Text {
  price = line.price else return "{line.count} {line.kind}"
  "{line.count} {line.kind} at {price}"
}

// One list for each lender.
pub fn pickup_lists(book: Book, date: Date, only: Text?) -> Text {
  balances = book.balances(date)
  places = places_in(balances)
  var by_lender = Map<Text, List<AccountRow>>()
  for _, kind in book.register.listing.kinds {
    equipment = balances.pools.get(kind.name) else continue
    planned = pickups.plan(equipment, date.day_number(), kind.free_days, balances.naming)
    for account, pickup in planned {
      if not shows(only, [account.lender]) { continue }
      since = Date.from_day_number(pickup.oldest)
      borrower = balances.present_name(account.borrower)
      cells: List<Text> = [borrower, kind.name, "{since}", "{pickup.due}", "{pickup.collect}"]
      by_lender.get_or_insert(account.lender, []).push(AccountRow(account, places, cells))
    }
  }

  if by_lender.is_empty() { return "Nothing is due on {date}.\n" }
  headings = ["From", "Kind", "Owed since", ">Due", ">Collect"]
  lists = by_lender.keys().sorted_by(lender => places[lender]).map(lender => {
    title = "Pickups for {balances.present_name(lender)} on {date}\n"
    title + columns(headings, sorted_cells(by_lender[lender]))
  })

  lists.join("\n")
}

// One statement for each party who has rent or a buyout.
pub fn statements(book: Book, week: Week, today: Date, only: Text?) -> Text {
  // Each page is laid out from the book's charges for that week and that party.
  claim before statement(party, listed, _, _, _) {
    last Book.charges(source, asked, as_of) returned charges
      and identical(source, book)
      and asked == week
      and as_of == today
      and listed.paid == charges.filter(charge => charge.account.borrower == party)
      and listed.received == charges.filter(charge => charge.account.lender == party)
  }

  claim before statement(party, _, listed, _, _) {
    last Book.buyouts_in(source, asked, as_of) returned charges
      and identical(source, book)
      and asked == week
      and as_of == today
      and listed.paid == charges.filter(charge => charge.account.borrower == party)
      and listed.received == charges.filter(charge => charge.account.lender == party)
  }

  claim before statement(_, _, _, naming, _) { naming == book.naming_in(week) }

  through = book.charged_through(week, today)
  if through < week.monday { refuse("the week of {week.monday} hasn't begun") }
  status = if book.is_closed(week.sunday) { "final" } else { "draft, through {through}" }
  period = "{week.monday} to {week.sunday} ({status})"

  rents = gather(book.charges(week, today), charge => charge.account, only)
  sales = gather(book.buyouts_in(week, today), buyout => buyout.account, only)
  parties = Set.of(rents.keys() + sales.keys())
  if parties.is_empty() { return "No rent for {period}.\n" }
  naming = book.naming_in(week)
  places = order.places(book.register.first_names(), naming, book.order_in(week))
  var pages = List<Text>()
  for party in parties.keys().sorted_by(each => places[each]) {
    page = statement(
      party,
      rents.get(party) else Sides {},
      sales.get(party) else Sides {},
      naming,
      places,
    )
    pages.push("Rent for {name_in(naming, party)}, {period}\n" + page)
  }

  pages.join("\n")
}

// The charges that one party pays, and those that they receive.
data Sides<T> { paid: List<T> = [], received: List<T> = [] }

fn gather<T: Equal + Copy>(
  charges: [T],
  account: fn(T) -> Account,
  only: Text?,
) -> Map<Text, Sides<T>> {
  // **Never twice.** A charge is on its borrower's statement once, and on its lender's once.
  claim every party: Text {
    listed = result.get(party) else Sides {}
    if only is none or only == party {
      listed.paid == charges.filter(charge => account(charge).borrower == party)
        and listed.received == charges.filter(charge => account(charge).lender == party)
    } else {
      not result.has(party)
    }
  }

  var by_party = Map<Text, Sides<T>>()
  for done, charge in charges {
    invariant every party: Text {
      listed = by_party.get(party) else Sides {}
      if only is none or only == party {
        listed.paid == charges[..done].filter(each => account(each).borrower == party)
          and listed.received == charges[..done].filter(each => account(each).lender == party)
      } else {
        not by_party.has(party)
      }
    }

    Account { borrower, lender } = account(charge)
    if shows(only, [borrower]) { by_party.get_or_insert(borrower, Sides {}).paid.push(charge) }

    if shows(only, [lender]) {
      by_party.get_or_insert(lender, Sides {}).received.push(charge)
    }
  }

  by_party
}

const rent_headings: [Str] = [
  "Rent", "Kind", ">Mon", ">Tue", ">Wed", ">Thu", ">Fri", ">Sat", ">Sun", ">Rate", ">EUR",
]

const buyout_headings: [Str] = ["Buyout", "Kind", "Date", "Slip", ">Count", ">Price", ">EUR"]

fn statement(
  party: Text,
  rents: Sides<Charge>,
  sales: Sides<Buyout>,
  naming: Naming,
  places: Places,
) -> Text {
  rent_rows = rows_of(rents, charge => charge.account, charge_row, naming, places)
  buyout_rows = rows_of(sales, buyout => buyout.account, buyout_row, naming, places)
  pays = buyouts.total(sales.paid, rent.total(rents.paid))
  receives = buyouts.total(sales.received, rent.total(rents.received))
  balance = if pays >= receives {
    "pays EUR {pays - receives}"
  } else {
    "receives EUR {receives - pays}"
  }

  var text = ""
  if not rent_rows.is_empty() { text.add(columns(rent_headings, rent_rows)) }
  if not buyout_rows.is_empty() { text.add(columns(buyout_headings, buyout_rows)) }
  name = name_in(naming, party)
  text + "To pay: EUR {pays}. To receive: EUR {receives}. On balance, {name} {balance}.\n"
}

// What's paid and then what's received, each in the order of the other parties.
fn rows_of<T, E>(
  sides: Sides<T>,
  account: fn(T) -> Account,
  row: fn(Text, T) -> List<Text> fails E,
  naming: Naming,
  places: Places,
) -> List<List<Text>> {
  paid = sides.paid.map(each => {
    owing = account(each)
    AccountRow(owing, places, row("to {name_in(naming, owing.lender)}", each))
  })

  received = sides.received.map(each => {
    owing = account(each)
    AccountRow(owing, places, row("from {name_in(naming, owing.borrower)}", each))
  })

  sorted_cells(paid) + sorted_cells(received)
}

fn charge_row(label: Text, charge: Charge) -> List<Text> {
  var row: List<Text> = [label, charge.kind.name]
  for count in charge.counts {
    row.push(if count == 0 { "-" } else { "{count}" })
  }

  row + ["{charge.kind.daily_rent}", "{charge.amount}"]
}

fn buyout_row(label: Text, buyout: Buyout) -> List<Text> {
  Buyout { kind, date, slip, count, price, .. } = buyout
  [label, kind, "{date}", slip, "{count}", "{price}", "{buyout.amount()}"]
}
