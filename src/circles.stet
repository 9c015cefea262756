// Searches for circles of debt. It only proposes them: `Pool.cancel` checks each one.
import ./names { Naming }
import ./order
import ./pool { Circle, Pool }

// The parties are numbered, and `owes[a][b]` is what a owes b. It's never 0.
type Web { owes: List<Map<Int, Int>> }

// Returns circles that can all be canceled, after which no circle is left among these parties.
// Where circles share a debt, those of the party `first` get it.
pub fn find(
  equipment: Pool,
  parties: Set<Text>,
  naming: Naming,
  first: Text? = none,
) -> List<Circle> {
  names = order.sorted(parties.keys(), naming).sorted_by(name => first != name)
  var web = Web.of(equipment, names), circles = List<Circle>()
  for start in 0..names.size {
    // A survey may visit every debt, so one serves for all the circles of the same size.
    loop {
      var survey = web.survey(start) else break
      while web.next_circle(edit survey) is some(members) {
        count = web.remove_circle(members)
        circles.push(Circle { parties: members.map(member => names[member]), count })
      }
    }

    // Canceling never makes a debt, so this party is in no later circle either.
    web.owes[start].clear()
  }

  circles
}

pub data Prospects { ready: List<Circle>, waiting: List<Circle> }

// The circles among those who have agreed, and the further ones if everybody did.
// The ready ones are those that a cancellation would choose, so `first` only affects the rest.
pub fn prospects(
  take equipment: Pool,
  agreed: Set<Text>,
  naming: Naming,
  first: Text? = none,
) -> Prospects {
  ready = find(equipment, agreed, naming)
  for circle in ready {
    if not equipment.cancel(circle) { panic("the search found a circle that isn't owed") }
  }

  Prospects { ready, waiting: find(equipment, Set.of(equipment.stock.keys()), naming, first) }
}

fn Web.of(equipment: Pool, names: [Text]) -> Web {
  var numbers = Map<Text, Int>(), owes = List.filled(names.size, Map<Int, Int>())
  for number, name in names { numbers[name] = number }
  for account, debt in equipment.debts {
    borrower = numbers.get(account.borrower) else continue
    lender = numbers.get(account.lender) else continue
    if debt.total > 0 { owes[borrower][lender] = debt.total }
  }

  Web { owes }
}

// The shortest circles through `start` have `size` parties. `places` says where in such a circle
// each party could come, which is their distance from `start`.
type Survey { start: Int, size: Int, places: List<Int> }

const unreached = -1
const dead_end = -2

// Searches breadth first, since a short circle is easier for its parties to check.
fn Web.survey(self, start: Int) -> Survey? {
  var places = List.filled(@owes.size, unreached), queue: List<Int> = [start], next = 0
  places[start] = 0
  while queue.get(next) is some(borrower) {
    next += 1
    place = places[borrower] + 1
    for lender, _ in @owes[borrower] {
      if places[lender] != unreached { continue }
      if @owes[lender].has(start) {
        // All who are nearer have been reached, so the rest could only come last.
        for edit each in places {
          if each == unreached { each = place }
        }

        return Survey { start, size: place + 1, places }
      }

      places[lender] = place
      queue.push(lender)
    }
  }

  none
}

// Finds a circle of the survey's size, depth first, and marks the parties that lead to none.
fn Web.next_circle(self, edit survey: Survey) -> List<Int>? {
  var path: List<Int> = [survey.start]
  while path.last() is some(borrower) {
    if path.size == survey.size {
      if @owes[borrower].has(survey.start) { return path }
    } else if @lender_at(path.size, borrower, survey) is some(lender) {
      path.push(lender)
      continue
    }

    survey.places[borrower] = dead_end
    _ = path.pop()
  }

  none
}

fn Web.lender_at(self, place: Int, borrower: Int, survey: Survey) -> Int? {
  for lender, _ in @owes[borrower] {
    if survey.places[lender] == place { return lender }
  }

  none
}

// Takes the circle's smallest debt off each of its debts, and returns that count.
fn Web.remove_circle(edit self, members: [Int]) -> Int {
  legs = List.filled_by(members.size, at => (members[at], members[(at + 1) % members.size]))
  count = legs.map(((borrower, lender)) => @owes[borrower][lender]).min()
    else panic("a circle has members")
  for (borrower, lender) in legs {
    @owes[borrower][lender] -= count
    if @owes[borrower][lender] == 0 { _ = @owes[borrower].swap_remove(lender) }
  }

  count
}
