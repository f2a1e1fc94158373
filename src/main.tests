// These tests run the real main on a simulated machine.
import server/scenarios { CommandResult, run_command }

const example: [u8] = embed "../examples/quarterfinal.heat"
const example_results: [u8] = embed "../examples/quarterfinal.out"

fn with_tool(scene: fn()) {
  scenarios.run(main, autostart: false, files: [("in", example.utf8_lossy())], scene)
}

// The tests of each rule use these two to try a whole heat on the command.
pub fn expect_results(file: Str, expected: Str, options: Str = "") {
  with_tool(() => {
    expect run_command(options, input: file) == CommandResult { stdout: "{expected}\n" }
  })
}

pub fn expect_refusal(file: Str, complaint: Str, options: Str = "") {
  with_tool(() => {
    expect run_command(options, input: file)
      == CommandResult { exit_code: 1, stderr: "heatscore: {complaint}\n" }
  })
}

test "the example, from a file and from standard input" with scenarios {
  expected = CommandResult { stdout: example_results.utf8_lossy() }
  with_tool(() => {
    expect run_command("in") == expected
    expect run_command("", input: example.utf8_lossy()) == expected
    expect run_command("-", input: example.utf8_lossy()) == expected
  })
}

test "--announce adds a last section, wherever the option and the file come" with scenarios {
  section = """
    What each surfer needs
    Red: in the lead.
    Blue: for 1st, needs 6.03.
    White: for 2nd (to advance), needs 8.47.
    White: for 1st, needs 8.47.
    Green: for 3rd, needs 8.50.
    Green: for 2nd (to advance), needs two waves of 6.27, or any two that bring the total to 12.53.
    Green: for 1st, needs two waves of 6.27, or any two that bring the total to 12.53.
    """
  expected = CommandResult { stdout: "{example_results.utf8_lossy()}\n{section}\n" }
  with_tool(() => {
    expect run_command("--announce in") == expected
    expect run_command("in --announce") == expected
    expect run_command("--announce", input: example.utf8_lossy()) == expected
    expect run_command("--announce -", input: example.utf8_lossy()) == expected
  })
}

test "a heat with a limit, where even a disqualified surfer's extra wave is noted" with scenarios {
  file = """
    heat Final
    judges 3
    advance 1
    penalty remove
    limit 3
    surfer Red
    surfer Blue
    surfer White
    wave Red 7 7 7
    wave Red 6.5 6.5 6.5
    wave Red 1 1 1
    wave Red 10 10 10
    wave Blue 2 2 2
    wave White 8 8 8
    wave White 8 8 8
    wave White 8 8 8
    wave White 8 8 8
    interference White
    interference White
    """
  expected = """
    Final
    3 judges. The winner advances. Interference removes the second-best wave. Only the first 3 waves count.

    Place  Surfer  Total  Best  Second  Status
    1      Red     13.50  7.00    6.50  advancing
    2      Blue     2.00  2.00       -  no single wave is enough
    -      White       -     -       -  disqualified

    Waves, in the order ridden
    Red     7.00   6.50   1.00  10.00
    Blue    2.00
    White   8.00   8.00   8.00   8.00

    Red: wave 4 is over the limit, and doesn't count.
    White: disqualified for 2 interferences.
    White: wave 4 is over the limit, and doesn't count.

    What each surfer needs
    Red: in the lead.
    Blue: for 1st (to advance), needs two waves of 6.80, or any two that bring the total to 13.60.
    White: disqualified.
    """
  expect_results(file, expected, "--announce")
}

test "a surfer with no waves left, or only one, is told so" with scenarios {
  file = """
    judges 3
    advance 1
    penalty halve
    limit 2
    surfer Red
    surfer Blue
    surfer White
    surfer Green
    wave Red 7 7 7
    wave Red 7 7 7
    wave Blue 7 7 7
    wave Blue 6.9 6.9 6.9
    wave White 3 3 3
    """
  expected = """
    3 judges. The winner advances. Interference halves the second-best wave. Only the first 2 waves count.

    Place  Surfer  Total  Best  Second  Status
    1      Red     14.00  7.00    7.00  advancing
    2      Blue    13.90  7.00    6.90  no waves left
    3      White    3.00  3.00       -  no single wave is enough
    4      Green    0.00     -       -  no single wave is enough

    Waves, in the order ridden
    Red     7.00   7.00
    Blue    7.00   6.90
    White   3.00
    Green

    What each surfer needs
    Red: in the lead.
    Blue: for 1st (to advance), no waves left.
    White: for 2nd, one wave left, and a 10 isn't enough.
    White: for 1st (to advance), one wave left, and a 10 isn't enough.
    Green: for 3rd, needs 3.10.
    Green: for 2nd, needs two waves of 7.00, or any two that bring the total to 14.00.
    Green: for 1st (to advance), needs two waves of 7.10, or any two that bring the total to 14.10.
    """
  expect_results(file, expected, "--announce")
}

test "a tie at the cut says that there are no waves left, at the limit or past it" with scenarios {
  file = """
    judges 3
    advance 1
    penalty halve
    limit 2
    surfer Red
    surfer Blue
    surfer White
    wave Red 6 6 6
    wave Red 5 5 5
    wave Red 9 9 9
    wave Blue 5 5 5
    wave Blue 6 6 6
    interference White
    """
  expected = """
    3 judges. The winner advances. Interference halves the second-best wave. Only the first 2 waves count.

    Place    Surfer  Total  Best  Second  Status
    1 (tie)  Red     11.00  6.00    5.00  tied at the cut, no waves left
    1 (tie)  Blue    11.00  6.00    5.00  tied at the cut, no waves left
    3        White    0.00     -       -  no single wave is enough

    Waves, in the order ridden
    Red     6.00   5.00   9.00
    Blue    5.00   6.00
    White

    Red: wave 3 is over the limit, and doesn't count.
    White: interference halves the second-best wave, once there is one.

    What each surfer needs
    Red: for 1st (to advance), no waves left.
    Blue: for 1st (to advance), no waves left.
    White: for 2nd, needs two waves of 7.40, or any two that bring the total to 11.00.
    White: for 1st (to advance), needs two waves of 7.40, or any two that bring the total to 11.00.
    """
  expect_results(file, expected, "--announce")
}

test "nothing is announced from a file with a mistake" with scenarios {
  input = "judges 3\nadvance 1\npenalty halve\nsurfer Red\nsurfer Blue\nwave Red 7 7 7\nwave Blue 7 7 11\n"
  expect_refusal(
    input,
    "line 7: `11` isn't a mark: write 0 to 10 in tenths, or - for a missing one",
    "--announce",
  )
}

test "a mistake gives its line, and no results" with scenarios {
  expect_refusal(
    "{example.utf8_lossy()}wave Red 7 7 7 7\n",
    "line 21: expected 5 marks, one for each judge, but found 4",
  )
}

test "a wave that half of the judges or fewer marked gives no results" with scenarios {
  rules = "advance 1\npenalty halve\nsurfer Red\n"
  expect_refusal(
    "judges 3\n{rules}wave Red 7 - -\n",
    "line 5: with 3 judges, a wave needs at least 2 marks, but this has 1",
  )

  expect_refusal(
    "judges 4\n{rules}wave Red 7 7 - -\n",
    "line 5: with 4 judges, a wave needs at least 3 marks, but this has 2",
  )
}

test "a wrong limit, a second one, or a mistake in a wave over it gives no results" with scenarios {
  rules = "judges 3\nadvance 1\npenalty halve\n"
  expect_refusal(
    "{rules}limit 1\nsurfer Red\n",
    "line 4: expected `limit N`, where N is a whole number, 2 or more",
  )

  expect_refusal(
    "limit 10\n{rules}surfer Red\nlimit 10\n",
    "line 6: there's already a line that begins with `limit`",
  )

  waves = "wave Red 5 5 5\nwave Red 6 6 6\nwave Red 7 7 11\n"
  expect_refusal(
    "{rules}limit 2\nsurfer Red\n{waves}",
    "line 8: `11` isn't a mark: write 0 to 10 in tenths, or - for a missing one",
  )
}

test "a second heat below an untitled one gives no results" with scenarios {
  file = """
    judges 3
    advance 1
    penalty halve
    surfer Red
    surfer Blue
    wave Red 7 7 7
    wave Blue 6 6 6
    heat Heat 2
    surfer White
    surfer Green
    wave White 8 8 8
    """
  expect_refusal(file, "line 8: the title comes before the surfers, and a file holds one heat")
}

const england = "\u{1F3F4}\u{E0067}\u{E0062}\u{E0065}\u{E006E}\u{E0067}\u{E007F}"
const wales = "\u{1F3F4}\u{E0067}\u{E0062}\u{E0077}\u{E006C}\u{E0073}\u{E007F}"

test "a wave for the flag of Wales doesn't go to England" with scenarios {
  file = """
    judges 3
    advance 1
    penalty halve
    surfer {england} Ann
    surfer Red Bo
    wave Red 5 5 5
    wave {wales} 9 9 9
    """
  expect_refusal(file, "line 7: no earlier `surfer` line has the jersey `{wales}`")
}

test "England and Wales can be in the same heat" with scenarios {
  file = """
    judges 3
    advance 1
    penalty halve
    surfer {england} Ann
    surfer {wales} Cai
    surfer Red Bo
    wave Red\u{E0067} 5 5 5
    wave {wales}\u{200B} 9 9 9
    wave {england} 6 6 6
    """
  expected = """
    3 judges. The winner advances. Interference halves the second-best wave.

    Place  Surfer    Total  Best  Second  Status
    1      Cai ({wales})   9.00  9.00       -  advancing
    2      Ann ({england})   6.00  6.00       -  needs 3.10
    3      Bo (Red)   5.00  5.00       -  needs 4.10

    Waves, in the order ridden
    {wales}    9.00
    {england}    6.00
    Red   5.00
    """
  expect_results(file, expected)
}

test "a Turkish jersey matches its capitals" with scenarios {
  file = """
    judges 3
    advance 1
    penalty halve
    heat Yarı final
    surfer Kırmızı
    wave KIRMIZI 5 5 5
    surfer YEŞİL
    wave yeşil 4 4 4
    wave yeşil 3 3 3
    interference Yeşil
    """
  expected = """
    Yarı final
    3 judges. The winner advances. Interference halves the second-best wave.

    Place  Surfer   Total  Best  Second  Status
    1      YEŞİL     5.50  4.00    1.50  advancing
    2      Kırmızı   5.00  5.00       -  needs 0.50

    Waves, in the order ridden
    YEŞİL     4.00   3.00
    Kırmızı   5.00

    YEŞİL: interference halves the second-best wave, 3.00.
    """
  expect_results(file, expected)
}

test "a Turkish jersey in capitals isn't a second surfer" with scenarios {
  input = "judges 3\nadvance 1\npenalty halve\nsurfer Kırmızı\nsurfer KIRMIZI\n"
  expect_refusal(input, "line 5: there's already a surfer in `KIRMIZI`")
}

test "a direction mark that came with a pasted name is given by its code" with scenarios {
  input =
    "judges 3\nadvance 1\npenalty halve\nsurfer Red \u{5D3}\u{5E0}\u{5D9}\u{200F}\nwave Red 5 5 5\n"
  expect_refusal(input, "line 4: the character U+200F isn't allowed, and may be invisible")
}

test "a missing file, a wrong option and help" with scenarios {
  with_tool(() => {
    expect run_command("x")
      == CommandResult { exit_code: 2, stderr: "heatscore: \"x\": no such file or folder\n" }
    expect run_command("--wrong").exit_code == 2
    expect run_command("--help").stdout.contains("penalty halve")
    expect run_command("--help").stdout.contains("limit 10")
    expect run_command("--help").stdout.contains("--announce")
  })
}

test "a damaged file gives results or a complaint, and never a panic" (
  position: u16,
  new_byte: u8?,
) {
  var input = copy example
  index = Int(position) % input.size
  if new_byte is some(byte) { input[index] = byte } else { input.truncate(index) }
  heat = heat_file.parse(input) catch mistake {
    expect not mistake.message().is_empty()
    return
  }

  expect report(heat).contains("Status")
  expect announcement(heat).lines().size > heat.surfers.size
}
