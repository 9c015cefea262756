// README.md's examples, run one after another.
import server/scenarios { CommandResult, read_file, run_command, write_file }
import ../main { with_no_book }

const readme: [u8] = embed "../../README.md"
const samples = embed "../../sample/"

// Each command in a console block, with the text that's shown under it.
fn examples(page: Str) -> List<(Text, Text)> {
  var found = List<(Text, Text)>(), is_in_block = false
  for line in page.lines() {
    if line.starts_with("```") {
      is_in_block = line == "```console"
    } else if is_in_block and line.strip_prefix("$ ") is some(command) {
      found.push((command, ""))
    } else if is_in_block {
      found[found.size - 1].1.add("{line}\n")
    }
  }

  found
}

test "README.md's examples run as shown" with scenarios {
  shown = examples(readme.utf8_lossy())
  expect not shown.is_empty()
  with_no_book(() => {
    for (name, contents) in samples { write_file("sample/{name}", contents) }
    for (command, output) in shown {
      match command.cut(' ') {
        ("cat", some(path)) => expect read_file(path) == output
        ("trolleys", some(rest)) => expect run_command(rest)
          == CommandResult { exit_code: 0, stdout: output }
        else => panic("an example runs cat or trolleys")
      }
    }
  })
}
