// The command line of `trolleys`.
import cli
import io
import system
import ./refusal { Refusal }
import ./register { FreeDays, Kind, Name, Rate, Role }
import ./reports
import ./store

// Keeps track of who owes returnable trolleys and buckets to whom.
data Options {
  book: cli.File?,  // where everything is kept (default: trolleys.json)
  command: Command,
}

type Command =
  | init                             // start an empty book
  | party(role: Role, names: Names)  // add parties, or change their role
  | kind(name: Name, Terms)          // add a kind of equipment, or change its terms
  | register                         // list the parties and the kinds

type Names = List<Name> where it.size > 0

data Terms {
  free_days: FreeDays,  // days without rent, counting the day of the loan
  rent: Rate,           // euros a day for each item after that
}

Options is cli.Cli { book as "--book FILE", command as "COMMAND" }
Terms is cli.Cli { rent as "--rent EUROS" }

// Returns what to print.
fn run(command: Command, path: Path) -> Text {
  match command {
    :init => {
      store.create(path)
      "Started an empty book.\n"
    }
    :party(role, names) => store.change(path, (edit book) => {
      for name in names { book.register.set_party(name, role) }
      "Registered as {role.name}: {names.join(", ")}.\n"
    })
    :kind(name, terms) => store.change(path, (edit book) => {
      book.register.set_kind(Kind { name, free_days: terms.free_days, daily_rent: terms.rent })
      "{name}: {terms.free_days.with_noun("free day", "free days")}, then EUR {terms.rent} a day.\n"
    })
    :register => reports.register(store.load(path))
  }
}

fn report_error(exit_code: u8, message: Str) -> u8 {
  io.report(exit_code, "trolleys: {system.unquoted_line(message)}")
}

fn main() -> u8 {
  options = cli.read<Options>("trolleys") catch e { return cli.report(e) }
  path: Path = options.book?.path() else "trolleys.json"
  output = run(options.command, path) catch failure {
    return match failure {
      Refusal(refusal) => report_error(1, refusal.reason)
      store.Unreadable(:missing) =>
        report_error(2, "there's no book at {path.display()}: start one with `trolleys init`")
      store.Unreadable(:damaged(why)) => report_error(2, "{path.display()} is damaged: {why}")
      io.Error(e) => report_error(2, "{e}")
    }
  }

  io.with_stdout(print => print(output)) catch e {
    return report_error(3, "the command was carried out, but its output is incomplete: {e}")
  }

  0
}
