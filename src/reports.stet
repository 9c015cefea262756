// Lays out what the commands print.
import time { Date }
import unicode { Align }
import ./book { Book, Loaded }
import ./circles { prospects }
import ./journal { Cancellation }
import ./ledger { Ledger }
import ./pickups
import ./pool { Circle }

// A column whose heading begins with > is aligned to the right.
fn columns(headings: [Str], rows: [List<Text>]) -> Text {
  alignments = headings.map(heading => if heading.starts_with(">") { Align.right } else { :left })
  header = headings.map(heading => copy heading.trim_prefix(">"))
  unicode.format_table([header] + rows, alignments)
}

// Whether a report that may be for `only` one party shows something that concerns these parties.
fn shows(only: Text?, parties: [Text]) -> Bool { parties.has(only else return true) }

pub fn register(book: Book) -> Text {
  var parties = List<List<Text>>(), kinds = List<List<Text>>()
  for party in book.register.sorted_parties() {
    has_agreed = book.agreed.has(party.name)
    parties.push([party.name, party.role.name, if has_agreed { "yes" } else { "no" }])
  }

  for kind in book.register.sorted_kinds() {
    kinds.push([kind.name, "{kind.free_days}", "{kind.daily_rent}"])
  }

  columns(["Party", "Role", "Agrees to cancel"], parties)
    + "\n"
    + columns(["Kind", ">Free days", ">EUR a day"], kinds)
}

pub fn loaded(counts: Loaded) -> Text {
  var text = "Loaded {counts.added.with_noun("new slip", "new slips")}."
  if counts.skipped > 0 {
    text.add(" Skipped {counts.skipped} that the book had already.")
  }

  text + "\n"
}

pub fn debts(balances: Ledger, only: Text?) -> Text {
  var rows = List<List<Text>>()
  for kind, equipment in balances.pools {
    for account, debt in equipment.debts {
      if not shows(only, [account.borrower, account.lender]) { continue }
      for loan in debt.loans {
        since = Date.from_day_number(loan.since)
        rows.push([account.borrower, account.lender, kind, "{since}", "{loan.count}"])
      }
    }
  }

  if rows.is_empty() { return "Nothing is owed.\n" }
  rows.sort()
  columns(["Borrower", "Lender", "Kind", "Since", ">Count"], rows)
}

pub fn stock(balances: Ledger, only: Text?) -> Text {
  if balances.pools.is_empty() { return "There's no equipment yet.\n" }
  var sections = List<Text>()
  for kind in balances.pools.keys().sorted() {
    equipment = balances.pools[kind]
    var rows = List<List<Text>>()
    for party, held in equipment.holdings() {
      if not shows(only, [party]) { continue }
      rows.push([party, "{held.on_hand}", "{held.lent}", "{held.borrowed}", "{held.net()}"])
    }

    in_use = equipment.stock.values().sum()
    title = "{kind}: {equipment.purchased} purchased, {equipment.lost} lost, {in_use} in use\n"
    headings = ["Party", ">On hand", ">Is owed", ">Owes", ">Net holding"]
    sections.push(title + columns(headings, rows.sorted()))
  }

  sections.join("\n")
}

fn describe_circle(kind: Str, circle: Circle) -> Text {
  "{circle.count} {kind}: {circle.parties.join(" owes ")} owes {circle.parties[0]}"
}

pub fn open_circles(balances: Ledger, agreed: Set<Text>, only: Text?) -> Text {
  var text = ""
  for kind in balances.pools.keys().sorted() {
    found = prospects(balances.pools[kind], agreed)
    for circle in found.ready + found.waiting {
      if not shows(only, circle.parties) { continue }
      holdouts = circle.parties.filter(party => not agreed.has(party))
      status = if holdouts.is_empty() { "ready" } else { "waiting for {holdouts.join(", ")}" }
      text.add("{describe_circle(kind, circle)} ({status})\n")
    }
  }

  if text.is_empty() { "There are no circles.\n" } else { text }
}

pub fn cancellations(made: [Cancellation]) -> Text {
  if made.is_empty() {
    return "There are no circles among the parties who have agreed.\n"
  }

  var text = ""
  for canceled in made {
    text.add(
      "Canceled circle {canceled.number}, {describe_circle(canceled.kind, canceled.circle)}\n"
    )
  }

  text
}

// One list for each lender.
pub fn pickup_lists(book: Book, date: Date, only: Text?) -> Text {
  balances = Ledger.on(book.entries, date)
  var by_lender = Map<Text, List<List<Text>>>()
  for _, kind in book.register.kinds {
    equipment = balances.pools.get(kind.name) else continue
    for account, pickup in pickups.plan(equipment, date.day_number(), kind.free_days) {
      if not shows(only, [account.lender]) { continue }
      since = Date.from_day_number(pickup.oldest)
      edit rows = by_lender.get_or_insert(account.lender, [])
      rows.push([account.borrower, kind.name, "{since}", "{pickup.due}", "{pickup.collect}"])
    }
  }

  if by_lender.is_empty() { return "Nothing is due on {date}.\n" }
  headings = ["From", "Kind", "Owed since", ">Due", ">Collect"]
  lists = by_lender.keys().sorted().map(lender => {
    "Pickups for {lender} on {date}\n" + columns(headings, by_lender[lender].sorted())
  })

  lists.join("\n")
}
