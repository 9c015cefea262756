// These tests run the real main on a simulated machine.
import server/scenarios { CommandResult, read_file, run_command, write_file }

// Runs a command that has to succeed, and returns what it printed, less the last newline.
fn printed(command: Str) -> Text {
  outcome = run_command(command)
  expect (outcome.exit_code, outcome.stderr) == (0, "")
  outcome.stdout.trim_suffix("\n")
}

fn failed(exit_code: u8, message: Str) -> CommandResult {
  CommandResult { exit_code, stderr: "trolleys: {message}\n" }
}

// Runs a scene on a book that has parties and kinds, and no slips.
fn with_book(scene: fn()) {
  scenarios.run(main, autostart: false, () => {
    for command in [
      "init",
      "party grower Roos",
      "party hauler Snel",
      "party buyer Bloem 'De Vaas'",
      "kind trolley --free-days 3 --rent 0.75",
      "kind bucket --free-days 5 --rent 0.02",
    ] {
      _ = printed(command)
    }

    scene()
  })
}

test "names match in any case, and keep their first spelling" with scenarios {
  with_book(() => {
    expect printed("party auction BLOEM") == "Registered as auction: BLOEM."
    expect printed("kind Bucket --free-days 1 --rent 0.1")
      == "Bucket: 1 free day, then EUR 0.10 a day."
    expect printed("register") == """
      Party    Role
      Bloem    auction
      De Vaas  buyer
      Roos     grower
      Snel     hauler

      Kind     Free days  EUR a day
      bucket           1       0.10
      trolley          3       0.75
      """
  })
}

test "bad names and terms are rejected" with scenarios {
  with_book(() => {
    for command in [
      "party buyer ''",
      "party buyer ' Roos'",
      "party buyer 'a\nb'",
      "party florist Tulp",
      "kind crate --free-days -1 --rent 1",
      "kind crate --free-days 1 --rent -1",
      "kind crate --free-days 1 --rent 0.005",
    ] {
      expect run_command(command).exit_code == 2
    }
  })
}

test "a book is never replaced by an empty one" with scenarios {
  with_book(() => {
    expect run_command("init") == failed(1, "trolleys.json exists already")
    expect run_command("--book other party buyer Tulp")
      == failed(2, "there's no book at other: start one with `trolleys init`")

    write_file("trolleys.json", `{"register":`)
    outcome = run_command("party buyer Tulp")
    expect outcome.exit_code == 2 and outcome.stderr.contains("trolleys.json is damaged")
    expect read_file("trolleys.json") == `{"register":`
  })
}
