// The command line of `trolleys`.
import cli
import io
import system
import time { Date }
import zone
import ./book { Book }
import ./journal { EntryId, slip_number }
import ./limits { NewRate }
import ./names { Invisible, Name }
import ./refusal { Refusal, refuse }
import ./register { FreeDays, Kind, Role }
import ./rent { Week }
import ./reports
import ./sheet
import ./slip_file
import ./store

// Whatever a command does, the book that it saves keeps the rules against the one that it read.
claim before store.encode_changed(now) {
  last store.decode returned was
    and now.keeps_closed_weeks_of(was)
    and now.keeps_agreement_of(was)
    and now.adds_no_look_alike_to(was)
    and now.adds_no_rounded_number_to(was)
    and now.register.listing.keeps_names_of(was.register.listing)
    and now.register.listing.adds_no_namesake_to(was.register.listing)
}

// **Never ahead.** Whatever `--today` says, nothing is recorded for a day that hasn't really come,
// and no day is closed until it's really over.
claim before store.encode_changed(now) {
  last store.decode returned was and every entry in now.entries {
    was.entries.has(entry) or (last local_date returned today and entry.date() <= today)
  }
}

claim before store.encode_changed(now) {
  last store.decode returned was and every date: Date {
    if now.is_closed(date) and not was.is_closed(date) {
      last local_date returned today and date < today
    }
  }
}

// Nothing else writes over a file.
claim never uses files except [files.read, io.save_new, store.change]

// Keeps track of who owes returnable trolleys and buckets to whom.
data Options {
  book: cli.File?,  // where everything is kept (default: trolleys.json)
  today: Date?,     // act as if it were this day (load, cancel and close: not a future one)
  command: Command,
}

type Command =
  | init                             // start an empty book
  | party(role: Role, names: Names)  // add parties, or change their role
  | rename(old: Text, new: Name)     // give a party a new name
  | kind(name: Name, Terms)          // add a kind of equipment, or change its terms
  | register                         // list the parties and the kinds
  | load(file: cli.File, Load)       // record a CSV file of slips
  | void(slips: Names)               // strike slips that were loaded by mistake
  | journal(date: Date?)             // list a day's slips and cancellations (default: today)
  | debts(Filter)                    // list who owes what to whom, and since when
  | stock(Filter)                    // list what each party has on hand, and their net holding
  | shortfalls(Filter)               // list what borrowers can't return, even with all they're owed
  | circles(Filter)                  // list the circles of debt, and who has yet to agree
  | agree(names: Names)              // record that parties agree to have circles canceled
  | withdraw(names: Names)           // record that they no longer do
  | cancel                           // cancel the circles whose parties have all agreed
  | uncancel(circles: Numbers)       // undo cancellations, by their numbers
  | pickups(date: Date?, Filter)     // list what each lender can fetch (default: tomorrow)
  | statement(date: Date?, Filter)   // print the charges for DATE's week (default: this week)
  | close(date: Date)                // make DATE's week, and all earlier ones, final

type Names = List<Name> where it.size > 0
type Numbers = List<Int> where it.size > 0

data Load {
  replace: Bool,  // correct the slips that the book has with other details
}

data Terms {
  free_days: FreeDays,  // days without rent, counting the day of the loan
  rent: NewRate,        // euros a day for each item after that
}

data Filter {
  party: Text?,  // show only this party
}

fn Filter.party_in(self, book: Book) -> Text? { book.register.first_name_of(try @party) }

Options is cli.Cli {
  book as "--book FILE", today as "--today DATE", command as "COMMAND"
}

Terms is cli.Cli { rent as "--rent EUROS" }
Filter is cli.Cli { party as "--party NAME" }

// Returns what to print.
fn run(command: Command, path: Path, today: Date) -> Text {
  // Nobody comes to agree unless an `agree` command names them.
  claim before Book.agree(_, typed) {
    command is :agree(names) and any name in names { name == typed }
  }

  // **Only a name.** A rename changes nothing that anyone has, owes or pays, nor who has agreed.
  claim before store.encode_changed(now) {
    command is not :rename(_, _)
      or (last store.decode returned was and now.is_same_but_for_names(was))
  }

  match command {
    :init => {
      store.create(path)
      "Started an empty book.\n"
    }
    :party(role, names) => store.change(path, (edit book) => {
      for name in names { book.set_party(name, role) }
      "Registered as {role.name}: {names.join(", ")}.\n"
    })
    :rename(typed, new_name) => store.change(path, (edit book) => {
      "Renamed {book.rename_party(typed, new_name)} to {new_name}.\n"
    })
    :kind(name, terms) => store.change(path, (edit book) => {
      book.set_kind(Kind { name, free_days: terms.free_days, daily_rent: terms.rent })
      "{name}: {terms.free_days.with_noun("free day", "free days")}, then EUR {terms.rent} a day.\n"
    })
    :register => reports.register(store.load(path))
    :load(file, load) => {
      text = io.read_text(file.path())
      store.change(path, (edit book) => {
        reports.loaded(book.load(slip_file.parse(text, book.register), today, load.replace))
      })
    }
    :void(numbers) => strike(path, numbers.map(number => EntryId.slip(slip_number(number))))
    :journal(date) => reports.day_journal(store.load(path), date else today)
    :debts(filter) => {
      book = store.load(path)
      reports.debts(book.balances(today), filter.party_in(book))
    }
    :stock(filter) => {
      book = store.load(path)
      reports.stock(book.balances(today), filter.party_in(book))
    }
    :shortfalls(filter) => {
      book = store.load(path)
      reports.shortfall_list(book.balances(today), filter.party_in(book))
    }
    :circles(filter) => {
      book = store.load(path)
      reports.open_circles(book.balances(today), book.agreed, filter.party_in(book))
    }
    :agree(names) => store.change(path, (edit book) => {
      for name in names { book.agree(name) }
      "Agreed to cancel circles: {names.join(", ")}.\n"
    })
    :withdraw(names) => store.change(path, (edit book) => {
      for name in names { book.withdraw(name) }
      "Withdrew from canceling circles: {names.join(", ")}.\n"
    })
    :cancel => store.change(path, (edit book) => {
      reports.cancellations(book.cancel_circles(today), book.register.naming())
    })
    :uncancel(numbers) => strike(path, numbers.map(number => EntryId.circle(number)))
    :pickups(chosen, filter) => {
      date = chosen else today.plus_days(1) else refuse("the calendar ends today")
      book = store.load(path)
      reports.pickup_lists(book, date, filter.party_in(book))
    }
    :statement(date, filter) => {
      book = store.load(path)
      reports.statements(book, Week.of(date else today), today, filter.party_in(book))
    }
    :close(date) => store.change(path, (edit book) => {
      week = Week.of(date)
      book.close(week, today)
      "The statements through {week.sunday} are final.\n"
    })
  }
}

fn strike(path: Path, ids: [EntryId]) -> Text {
  store.change(path, (edit book) => {
    book.strike(ids)
    "Struck from the book: {ids.map(id => "{id}").join(", ")}.\n"
  })
}

fn local_date() -> Date { zone.local(system.time_zone()).to_local(Clock.now()).date }

// The day to act on. A report may look ahead, but a change that goes by the day may not.
fn Options.day(self) -> Date {
  chosen = @today else return local_date()
  if @command is :load(_, _) | :cancel | :close(_) {
    real = local_date()
    if chosen > real { refuse("--today {chosen} hasn't come yet: it's {real}") }
  }

  chosen
}

fn report_usage(wrong: cli.Error) -> u8 {
  option = "{wrong.name}"
  if wrong.position is some(at)
      and Env.args().get(at) is some(argument)
      and limits.too_large(option, argument.trim_prefix("{option}=")) is some(message) {
    return cli.report(cli.invalid("trolleys", system.unquoted_line(message)))
  }

  cli.report(wrong)
}

fn report_error(exit_code: u8, message: Str) -> u8 {
  io.report(exit_code, "trolleys: {system.unquoted_line(message)}")
}

fn main() -> u8 {
  options = cli.read<Options>("trolleys") catch e { return report_usage(e) }
  path: Path = options.book?.path() else "trolleys.json"
  output = run(options.command, path, options.day()) catch failure {
    return match failure {
      Refusal(refusal) => report_error(1, refusal.reason)
      Invisible(_) => cli.report(cli.invalid("trolleys", "a new name needs something visible"))
      sheet.Mistakes(mistakes) => {
        for message in mistakes.messages { _ = report_error(1, message) }
        report_error(1, "nothing was loaded")
      }
      store.Unreadable(:missing) =>
        report_error(2, "there's no book at {path.display()}: start one with `trolleys init`")
      store.Unreadable(:damaged(why)) => report_error(2, "{path.display()} is damaged: {why}")
      io.Error(e) => report_error(2, "{e}")
      zone.UnknownZone(e) => report_error(2, "{e}")
    }
  }

  io.with_stdout(print => print(output)) catch e {
    return report_error(3, "the command was carried out, but its output is incomplete: {e}")
  }

  0
}
