// These tests run the real main on a simulated machine.
import server/scenarios { CommandResult, run_command }

const example: [u8] = embed "../examples/quarterfinal.heat"
const example_results: [u8] = embed "../examples/quarterfinal.out"
const readme: [u8] = embed "../README.md"

fn with_tool(scene: fn()) {
  scenarios.run(main, autostart: false, files: [("in", example.utf8_lossy())], scene)
}

// The tests of each rule use these two to try a whole heat on the command.
pub fn expect_results(file: Str, expected: Str, options: Str = "") {
  with_tool(() => {
    expect run_command(options, input: file) == CommandResult { stdout: "{expected}\n" }
  })
}

pub fn expect_refusal(file: Str, complaint: Str, options: Str = "") {
  with_tool(() => {
    expect run_command(options, input: file)
      == CommandResult { exit_code: 1, stderr: "heatscore: {complaint}\n" }
  })
}

test "the example, from a file and from standard input" with scenarios {
  expected = CommandResult { stdout: example_results.utf8_lossy() }
  with_tool(() => {
    expect run_command("in") == expected
    expect run_command("", input: example.utf8_lossy()) == expected
    expect run_command("-", input: example.utf8_lossy()) == expected
  })
}

test "--announce adds a last section, wherever the option and the file come" with scenarios {
  section = """
    What each surfer needs
    Red: in the lead.
    Blue: for 1st, needs 6.03.
    White: for 2nd (to advance), needs 8.47.
    White: for 1st, needs 8.47.
    Green: for 3rd, needs 8.50.
    Green: for 2nd (to advance), needs two waves of 6.27, or any two that bring the total to 12.53.
    Green: for 1st, needs two waves of 6.27, or any two that bring the total to 12.53.
    """
  expected = CommandResult { stdout: "{example_results.utf8_lossy()}\n{section}\n" }
  with_tool(() => {
    expect run_command("--announce in") == expected
    expect run_command("in --announce") == expected
    expect run_command("--announce", input: example.utf8_lossy()) == expected
    expect run_command("--announce -", input: example.utf8_lossy()) == expected
  })
}

test "README.md shows the example's file, and all that the command prints for it" with scenarios {
  shown = readme.utf8_lossy().replace("\n    ", "\n")
  expect shown.contains(example.utf8_lossy())
  with_tool(() => {
    for section in run_command("--announce in").stdout.split_text("\n\n") {
      expect shown.contains(section)
    }
  })
}

test "nothing is announced from a file with a mistake" with scenarios {
  input = "judges 3\nadvance 1\npenalty halve\nsurfer Red\nsurfer Blue\nwave Red 7 7 7\nwave Blue 7 7 11\n"
  expect_refusal(
    input,
    "line 7: `11` isn't a mark: write 0 to 10 in tenths, or - for a missing one",
    "--announce",
  )
}

test "a mistake gives its line, and no results" with scenarios {
  expect_refusal(
    "{example.utf8_lossy()}wave Red 7 7 7 7\n",
    "line 21: expected 5 marks, one for each judge, but found 4",
  )
}

test "a rule that was left out has no line to give, and no results" with scenarios {
  expect_refusal(
    "judges 3\nadvance 1\nsurfer Red\nwave Red 5 5 5\n",
    "the file needs the line `penalty halve` or `penalty remove`",
  )
}

test "a missing file, a wrong option and help" with scenarios {
  with_tool(() => {
    expect run_command("x")
      == CommandResult { exit_code: 2, stderr: "heatscore: \"x\": no such file or folder\n" }
    expect run_command("--announce missing.heat") == CommandResult {
      exit_code: 2,
      stderr: "heatscore: \"missing.heat\": no such file or folder\n",
    }

    expect run_command("--wrong").exit_code == 2
    expect run_command("--help").stdout.contains("penalty halve")
    expect run_command("--help").stdout.contains("limit 10")
    expect run_command("--help").stdout.contains("--announce")
  })
}

test "a damaged file gives results or a complaint, and never a panic" (
  position: u16,
  new_byte: u8?,
) {
  var input = copy example
  index = Int(position) % input.size
  if new_byte is some(byte) { input[index] = byte } else { input.truncate(index) }
  heat = heat_file.parse(input) catch mistake {
    expect not mistake.message().is_empty()
    return
  }

  expect report(heat).contains("Status")
  expect announcement(heat).lines().size > heat.surfers.size
}
