// Books that are missing, or that someone has edited by hand.
import server/scenarios { run_command }
import ./books { cancel_the_circle, with_book, with_buyouts, with_slips }
import ./clerk {
  book_text, edit_book, expect_damage, failed, friday, next_monday, printed, write_book,
}
import ./older_books { with_rename, with_waiting_circle }

test "a book is never replaced by an empty one" with scenarios {
  with_book(() => {
    expect run_command("init") == failed(1, "trolleys.json exists already")
    expect run_command("--book other party buyer Tulp")
      == failed(2, "there's no book at other: start one with `trolleys init`")

    write_book(`{"register":`)
    outcome = run_command("party buyer Tulp")
    expect outcome.exit_code == 2 and outcome.stderr.contains("trolleys.json is damaged")
    expect book_text() == `{"register":`
  })
}

test "a book that was edited to charge twice, or to reopen a week, is refused" with scenarios {
  with_slips(() => {
    _ = printed("close {friday}", next_monday)
    trolley = `{"name":"trolley","free_days":3,"daily_rent":0.75}`
    expect_damage(
      `"kinds":{`,
      `"kinds":{"cart":` + trolley + ",",
      `trolley is registered under "cart"`,
    )
    expect_damage(`"snel":`, `"Snel":`, `Snel is registered under "Snel"`)
    expect_damage(
      `"kinds":[`,
      `"kinds":[` + trolley + ",",
      "the closing of 2026-03-08 lists trolley twice",
    )
    expect_damage(
      `"alphabetical"}`,
      `"alphabetical"},{"through":"2026-03-01","kinds":[]}`,
      "the closing of 2026-03-01 is out of order",
    )
  })
}

test "a book that was edited to count an entry twice is refused" with scenarios {
  with_slips(() => {
    cancel_the_circle()
    loss = `{"slip":{"number":"L1","date":"2026-03-06","movement":{"loss":"Snel"},`
      + `"lines":[{"kind":"bucket","count":15}]}},`
    expect_damage(loss, loss + loss, "it has slip L1 twice")
    expect_damage(`"H2"`, `"H3"`, "it has slip H3 twice")

    // Loading the file again would add H2 beside h2.
    expect_damage(`"H2"`, `"h2"`, "slip h2 isn't in capitals")

    line = `{"kind":"bucket","count":15}`
    expect_damage(line, line + "," + line, "slip L1 lists bucket twice")

    // The next circle would be number 1 too, and `uncancel 1` would strike both.
    expect_damage(
      `"last_circle_number":1`,
      `"last_circle_number":0`,
      "circle 1 is past the last circle number",
    )
  })
}

test "an older book that has a slip's number twice is refused" with scenarios {
  with_waiting_circle(() => {
    edit_book(`"number":"4"`, `"number":"2"`)
    expect run_command("debts") == failed(2, "trolleys.json is damaged: it has slip 2 twice")
  })
}

test "a book whose register was edited away from its slips is refused" with scenarios {
  with_slips(() => {
    _ = printed("agree 'De Vaas'")
    _ = printed("close {friday}", next_monday)

    // No rent would be charged, and nothing would be picked up.
    expect_damage(
      `"name":"trolley"`,
      `"name":"Trolley"`,
      "slip P1 names trolley, which isn't in the register",
    )
    expect_damage(
      `"kinds":[{"name":"bucket"`,
      `"kinds":[{"name":"Bucket"`,
      "the closing of 2026-03-08 has no terms for bucket",
    )

    // `statement --party` would show no rent, and `withdraw` would leave the party agreeing.
    expect_damage(`"name":"Snel"`, `"name":"SNEL"`, "slip H1 names Snel, who isn't in the register")
    expect_damage(
      `"name":"De Vaas"`,
      `"name":"de Vaas"`,
      "De Vaas has agreed, but isn't in the register",
    )
  })
}

test "a book whose buyout was edited to lack a price or a party is refused" with scenarios {
  with_buyouts(() => {
    expect_damage(`,"price":85.00`, "", `"entries[6].slip": a buyout needs a price`)
    expect_damage(
      `["Tulp","Roos"]`,
      `["Tulp","Tulp"]`,
      `"entries[7].slip": a buyout needs two parties`,
    )
    expect_damage(
      `["Tulp","Roos"]`,
      `["Tulp","ROOS"]`,
      "slip B2 names ROOS, who isn't in the register",
    )
  })
}

test "a book that was edited to give a name to two parties, or to none, is refused" with scenarios {
  with_rename(() => {
    _ = printed("close 2025-03-09")
    later = `"de vlugt":"snel"`
    expect_damage(later, later + `,"roos":"snel"`, `"roos" is registered twice`)
    expect_damage(
      later,
      `"de vlugt":"tulp"`,
      `"de vlugt" stands for "tulp", who isn't in the register`,
    )
    for (find, replacement, name) in [
      (later, `"de vlugt":"roos"`, "De Vlugt"),
      (`"new_name":"De Vlugt"`, `"new_name":"Roos"`, "Roos"),
      (`"new_name":"De Vlugt"`, `"new_name":"Tulp"`, "Tulp"),
      (`"Snel":"De Vlugt"`, `"Snel":"Bloem"`, "Bloem"),
    ] {
      expect_damage(find, replacement, "Snel goes by {name}, which isn't registered as their name")
    }

    edit_book(later, `"de vlugt":"roos",` + later)
    expect run_command("register").exit_code == 2
  })
}
