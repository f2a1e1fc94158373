// These tests run the real main on a simulated machine.
import server/scenarios { CommandResult, run_command }

const example: [u8] = embed "../examples/quarterfinal.heat"
const example_results: [u8] = embed "../examples/quarterfinal.out"

fn with_tool(scene: fn()) {
  scenarios.run(main, autostart: false, files: [("in", example.utf8_lossy())], scene)
}

// The tests of each rule use these two to try a whole heat on the command.
pub fn expect_results(file: Str, expected: Str, options: Str = "") {
  with_tool(() => {
    expect run_command(options, input: file) == CommandResult { stdout: "{expected}\n" }
  })
}

pub fn expect_refusal(file: Str, complaint: Str, options: Str = "") {
  with_tool(() => {
    expect run_command(options, input: file)
      == CommandResult { exit_code: 1, stderr: "heatscore: {complaint}\n" }
  })
}

test "the example, from a file and from standard input" with scenarios {
  expected = CommandResult { stdout: example_results.utf8_lossy() }
  with_tool(() => {
    expect run_command("in") == expected
    expect run_command("", input: example.utf8_lossy()) == expected
    expect run_command("-", input: example.utf8_lossy()) == expected
  })
}

test "--announce adds a last section, wherever the option and the file come" with scenarios {
  section = """
    What each surfer needs
    Red: in the lead.
    Blue: for 1st, needs 6.03.
    White: for 2nd (to advance), needs 8.47.
    White: for 1st, needs 8.47.
    Green: for 3rd, needs 8.50.
    Green: for 2nd (to advance), needs two waves of 6.27, or any two that bring the total to 12.53.
    Green: for 1st, needs two waves of 6.27, or any two that bring the total to 12.53.
    """
  expected = CommandResult { stdout: "{example_results.utf8_lossy()}\n{section}\n" }
  with_tool(() => {
    expect run_command("--announce in") == expected
    expect run_command("in --announce") == expected
    expect run_command("--announce", input: example.utf8_lossy()) == expected
    expect run_command("--announce -", input: example.utf8_lossy()) == expected
  })
}

test "nothing is announced from a file with a mistake" with scenarios {
  input = "judges 3\nadvance 1\npenalty halve\nsurfer Red\nsurfer Blue\nwave Red 7 7 7\nwave Blue 7 7 11\n"
  expect_refusal(
    input,
    "line 7: `11` isn't a mark: write 0 to 10 in tenths, or - for a missing one",
    "--announce",
  )
}

test "a mistake gives its line, and no results" with scenarios {
  expect_refusal(
    "{example.utf8_lossy()}wave Red 7 7 7 7\n",
    "line 21: expected 5 marks, one for each judge, but found 4",
  )
}

const england = "\u{1F3F4}\u{E0067}\u{E0062}\u{E0065}\u{E006E}\u{E0067}\u{E007F}"
const wales = "\u{1F3F4}\u{E0067}\u{E0062}\u{E0077}\u{E006C}\u{E0073}\u{E007F}"

test "a wave for the flag of Wales doesn't go to England" with scenarios {
  file = """
    judges 3
    advance 1
    penalty halve
    surfer {england} Ann
    surfer Red Bo
    wave Red 5 5 5
    wave {wales} 9 9 9
    """
  expect_refusal(file, "line 7: no earlier `surfer` line has the jersey `{wales}`")
}

test "England and Wales can be in the same heat" with scenarios {
  file = """
    judges 3
    advance 1
    penalty halve
    surfer {england} Ann
    surfer {wales} Cai
    surfer Red Bo
    wave Red\u{E0067} 5 5 5
    wave {wales}\u{200B} 9 9 9
    wave {england} 6 6 6
    """
  expected = """
    3 judges. The winner advances. Interference halves the second-best wave.

    Place  Surfer    Total  Best  Second  Status
    1      Cai ({wales})   9.00  9.00       -  advancing
    2      Ann ({england})   6.00  6.00       -  needs 3.10
    3      Bo (Red)   5.00  5.00       -  needs 4.10

    Waves, in the order ridden
    {wales}    9.00
    {england}    6.00
    Red   5.00
    """
  expect_results(file, expected)
}

test "a Turkish jersey matches its capitals" with scenarios {
  file = """
    judges 3
    advance 1
    penalty halve
    heat Yarı final
    surfer Kırmızı
    wave KIRMIZI 5 5 5
    surfer YEŞİL
    wave yeşil 4 4 4
    wave yeşil 3 3 3
    interference Yeşil
    """
  expected = """
    Yarı final
    3 judges. The winner advances. Interference halves the second-best wave.

    Place  Surfer   Total  Best  Second  Status
    1      YEŞİL     5.50  4.00    1.50  advancing
    2      Kırmızı   5.00  5.00       -  needs 0.50

    Waves, in the order ridden
    YEŞİL     4.00   3.00
    Kırmızı   5.00

    YEŞİL: interference halves the second-best wave, 3.00.
    """
  expect_results(file, expected)
}

test "a Turkish jersey in capitals isn't a second surfer" with scenarios {
  input = "judges 3\nadvance 1\npenalty halve\nsurfer Kırmızı\nsurfer KIRMIZI\n"
  expect_refusal(input, "line 5: there's already a surfer in `KIRMIZI`")
}

test "a missing file, a wrong option and help" with scenarios {
  with_tool(() => {
    expect run_command("x")
      == CommandResult { exit_code: 2, stderr: "heatscore: \"x\": no such file or folder\n" }
    expect run_command("--wrong").exit_code == 2
    expect run_command("--help").stdout.contains("penalty halve")
    expect run_command("--help").stdout.contains("limit 10")
    expect run_command("--help").stdout.contains("--announce")
  })
}

test "a damaged file gives results or a complaint, and never a panic" (
  position: u16,
  new_byte: u8?,
) {
  var input = copy example
  index = Int(position) % input.size
  if new_byte is some(byte) { input[index] = byte } else { input.truncate(index) }
  heat = heat_file.parse(input) catch mistake {
    expect not mistake.message().is_empty()
    return
  }

  expect report(heat).contains("Status")
  expect announcement(heat).lines().size > heat.surfers.size
}
