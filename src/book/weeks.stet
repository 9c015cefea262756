// Closing a week, what a week's statements are made from, and the proofs that a final one stays so.
part of book

// The weeks up to `through` are final. `kinds` keeps the terms that they were charged at,
// `naming` the names that they were made out to, and `order` how those were sorted. An older book's
// closings have no `order`.
pub data Closing {
  through: Date,
  kinds: List<Kind>,
  naming: Naming = Map(),
  order: Order = :by_code,
}

pub Closing is Json { omits_defaults = true }

pub fn Book.is_closed(self, date: Date) -> Bool {
  @closings.last() is some(closing) and date <= closing.through
}

fn Book.require_open(self, date: Date, what: Str) {
  if @is_closed(date) { refuse("{what} is dated {date}, in a week that's closed") }
}

// Makes the statements of this week, and of all earlier ones, final.
pub fn Book.close(edit self, week: Week, today: Date) {
  claim succeeds == (today > week.sunday)
  claim if succeeds { @is_closed(week.sunday) }

  // No later day is closed with it.
  claim every date: Date {
    date <= week.sunday or @is_closed(date) == (old self).is_closed(date)
  }

  // Each week keeps the terms, the names and the order that its draft had.
  claim every each: Week { @kinds_in(each) == (old self).kinds_in(each) }
  claim every each: Week { @naming_in(each) == (old self).naming_in(each) }
  claim every each: Week { @order_in(each) == (old self).order_in(each) }

  if today <= week.sunday { refuse("the week that ends on {week.sunday} isn't over yet") }
  if @is_closed(week.sunday) { return }
  @closings.push(Closing {
    through: week.sunday,
    kinds: @register.sorted_kinds(),
    naming: @register.naming(),
    order: :alphabetical,
  })
}

// The closing that made this week final, or none while it's open.
fn Book.closing_of(self, week: Week) -> read Closing? {
  @closings.first_where(closing => week.sunday <= closing.through)
}

// The kinds of equipment, with the terms that apply in this week.
pub fn Book.kinds_in(self, week: Week) -> List<Kind> {
  claim result.all_distinct(kind => kind.name)

  // No kind goes free of rent by being left out.
  claim have_terms(@entries, week.sunday, result)

  // An open week has today's terms, and a closed one has those that were saved as it was closed.
  claim @is_closed(week.sunday) or result == @register.sorted_kinds()
  claim every at, closing in @closings {
    if week.sunday <= closing.through and (at == 0 or @closings[at - 1].through < week.sunday) {
      result == closing.kinds
    }
  }

  @closing_of(week)?.kinds else @register.sorted_kinds()
}

// What this week's statements call the parties. No later rename shows on a final one.
pub fn Book.naming_in(self, week: Week) -> Naming {
  claim @is_closed(week.sunday) or result == @register.naming()

  @closing_of(week)?.naming else @register.naming()
}

// How this week's statements sort the parties.
pub fn Book.order_in(self, week: Week) -> Order {
  claim @is_closed(week.sunday) or result == :alphabetical

  @closing_of(week)?.order else :alphabetical
}

// The last day that a week's statements cover. A draft stops at today.
pub fn Book.charged_through(self, week: Week, today: Date) -> Date {
  claim if @is_closed(week.sunday) or today >= week.sunday {
    result == week.sunday
  } else {
    result == today
  }

  if @is_closed(week.sunday) { week.sunday } else { min(today, week.sunday) }
}

pub fn Book.charges(self, week: Week, today: Date) -> List<Charge> {
  claim if succeeds {
    every charge: Charge {
      result.has(charge)
        == charge.is_due(@entries, @kinds_in(week), week, @charged_through(week, today))
    }
  }

  claim if succeeds {
    result.all_distinct(charge => (charge.account, charge.kind.name))
  }

  rent.charges(@entries, @kinds_in(week), week, @charged_through(week, today), @register.naming())
}

pub fn Book.buyouts_in(self, week: Week, today: Date) -> List<Buyout> {
  claim every buyout: Buyout {
    result.has(buyout)
      == (week.monday <= buyout.date <= @charged_through(week, today) and buyout.is_in(@entries))
  }

  claim result.all_distinct(buyout => (buyout.slip, buyout.kind))

  buyouts.charges(@entries, week.monday, @charged_through(week, today))
}

// **Final.** A closed week has the same charges after any change, whichever day they're asked for.
pub proof fn final_charges_never_change(was: Book, now: Book, week: Week, then: Date, today: Date) {
  require was.is_closed(week.sunday), now.keeps_closed_weeks_of(was)

  claim now.is_closed(week.sunday) and now.kinds_in(week) == was.kinds_in(week)
  claim if was.charges(week, then) returns sent {
    if now.charges(week, today) returns again {
      every charge: Charge { again.has(charge) == sent.has(charge) }
    }
  }

  last = was.closings[was.closings.size - 1].through
  prove every day in history.first_day..=week.sunday.day_number() {
    in_order(now.entries, day) == in_order(was.entries, day)
  } by {
    history.later_entries_are_ignored(was.entries, last, day)
    history.later_entries_are_ignored(now.entries, last, day)
  }
}

pub proof fn final_buyouts_never_change(was: Book, now: Book, week: Week, then: Date, today: Date) {
  require was.is_closed(week.sunday), now.keeps_closed_weeks_of(was)

  claim every buyout: Buyout {
    now.buyouts_in(week, today).has(buyout) == was.buyouts_in(week, then).has(buyout)
  }
}

pub proof fn final_names_never_change(was: Book, now: Book, week: Week) {
  require was.is_closed(week.sunday), now.keeps_closed_weeks_of(was)

  claim now.naming_in(week) == was.naming_in(week) and now.order_in(week) == was.order_in(week)
}

// What holds for each change holds for any number of them.
pub proof fn closed_weeks_stay_kept(first: Book, second: Book, third: Book) {
  require second.keeps_closed_weeks_of(first), third.keeps_closed_weeks_of(second)

  claim third.keeps_closed_weeks_of(first)

  if first.closings.last() is some(closing) {
    (early, late) = (closing.through, second.closings[second.closings.size - 1].through)
    history.filter_twice(
      second.entries,
      entry => entry.date() <= late,
      entry => entry.date() <= early,
    )
    history.filter_twice(
      third.entries,
      entry => entry.date() <= late,
      entry => entry.date() <= early,
    )
  }
}
