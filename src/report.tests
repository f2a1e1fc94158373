import server/scenarios
import ./helpers { heat_of, report_lines, single_spaced }
import ./main { expect_results }
import ./model { Event }

test "ties, removed waves and a disqualification" {
  file = """
    judges 3
    advance 1
    penalty remove
    surfer A
    surfer B
    surfer C
    surfer D
    wave A 10 10 10
    wave B 10 10 10
    wave B 4 4 4
    wave C 9 9 9
    interference A
    interference B
    interference C
    interference C
    """
  expect report_lines(file) == [
    "3 judges. The winner advances. Interference removes the second-best wave.",
    "",
    "Place    Surfer  Total   Best  Second  Status",
    "1 (tie)  A       10.00  10.00       -  tied at the cut, no single wave is enough",
    "1 (tie)  B       10.00  10.00    0.00  tied at the cut, needs 0.10",
    "3        D        0.00      -       -  no single wave is enough",
    "-        C           -      -       -  disqualified",
    "",
    "Waves, in the order ridden",
    "A  10.00",
    "B  10.00   4.00",
    "D",
    "C   9.00",
    "",
    "A: interference removes the second-best wave, once there is one.",
    "B: interference removes the second-best wave, 4.00.",
    "C: disqualified for 2 interferences.",
  ]
}

test "before the first wave, everyone is tied" {
  expect report_lines("judges 5\nadvance 1\npenalty halve\nsurfer A\nsurfer B")[2..] == [
    "Place    Surfer  Total  Best  Second  Status",
    "1 (tie)  A        0.00     -       -  tied at the cut, needs 0.03",
    "1 (tie)  B        0.00     -       -  tied at the cut, needs 0.03",
  ]
}

// Unrounded, both totals would be 11.0666..., and A would win the countback.
test "the ranking follows the rounded scores that are shown" {
  file = """
    judges 5
    advance 2
    penalty halve
    surfer A
    surfer B
    wave A 0 7.0 7.0 7.1 10
    wave A 0 4.0 4.0 4.1 10
    wave B 0 6.0 6.1 6.1 10
    wave B 0 5.0 5.0 5.0 10
    """
  expect report_lines(file)[3..5] == [
    "1      B       11.07  6.07    5.00  advancing",
    "2      A       11.06  7.03    4.03  advancing",
  ]
}

test "an offender can win a countback on a third wave that is better than their halved one"
    with scenarios {
  file = """
    judges 3
    advance 1
    penalty halve
    surfer Blue
    surfer Red
    wave Red 8 8 8
    wave Red 6 6 6
    wave Red 4 4 4
    interference Red
    wave Blue 8 8 8
    wave Blue 3 3 3
    wave Blue 3 3 3
    """
  expected = """
    3 judges. The winner advances. Interference halves the second-best wave.

    Place  Surfer  Total  Best  Second  Status
    1      Red     11.00  8.00    3.00  advancing
    2      Blue    11.00  8.00    3.00  needs 3.10

    Waves, in the order ridden
    Red    8.00   6.00   4.00
    Blue   8.00   3.00   3.00

    Red: interference halves the second-best wave, 6.00.
    Blue: behind Red on countback.
    """
  expect_results(file, expected)
}

test "a disqualification says how many interferences there were" {
  calls = "interference A\n".repeat(3)
  expect report_lines("judges 3\nadvance 1\npenalty halve\nsurfer A\n{calls}").last()
    == "A: disqualified for 3 interferences."
}

// The fixed cases check how the columns line up.
test "every word and number that's printed matches the model" (event: Event) {
  expect single_spaced(report(heat_of(event))) == event.printed()
}
