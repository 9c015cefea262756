import ./samples { march, no_renames, trolleys }

type Who = a | b | c | d | e | f
type Few = Int where 1 <= it <= 3

// Whether following the debts from a party can lead back to them.
fn is_in_circle(equipment: pool.Pool, party: Text) -> Bool {
  var reached = Set<Text>()
  for _ in Who.all {
    for account, debt in equipment.debts {
      if debt.total > 0 and (account.borrower == party or reached.has(account.borrower)) {
        _ = reached.add(account.lender)
      }
    }
  }

  reached.has(party)
}

test "a party is shown a waiting circle just when `cancel` would leave them in one" (
  handovers: List<(Who, Who, Few)>,
  willing: List<Who>,
) {
  var entries = Who.all.map(who => trolleys(2, 3 * handovers.size + 1, :purchase(who.name)))
  for (from, to, count) in handovers {
    if from != to {
      entries.push(trolleys(2, count, :handover(from.name, to.name)))
    }
  }

  balances = Ledger.on(entries, march(2), no_renames)
  agreed = Set.of(willing.map(who => copy who.name))
  var left = copy balances.pools["trolley"]
  ready = circles.find(left, agreed, no_renames)
  for circle in ready { expect left.cancel(circle) }

  for who in Who.all {
    shown = open_circles(balances, agreed, who.name)
    expect shown.count("(ready)") == ready.count(circle => circle.parties.has(who.name))
    expect shown.contains("(waiting for") == is_in_circle(left, who.name)
  }
}
