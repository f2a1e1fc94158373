// The limit on how many of each surfer's waves count.
import server/scenarios
import ./cards { Card }
import ./helpers { announcer_lines, clean, heat_from, report_lines, to_lead, to_pass }
import ./main { expect_refusal, expect_results }
import ./model { Event }
import ./ranking { Standing }
import ./results { Outlook, tabulate }

test "a wrong limit, a second one, or a mistake in a wave over it gives no results" with scenarios {
  rules = "judges 3\nadvance 1\npenalty halve\n"
  expect_refusal(
    "{rules}limit 1\nsurfer Red\n",
    "line 4: expected `limit N`, where N is a whole number, 2 or more",
  )

  expect_refusal(
    "limit 10\n{rules}surfer Red\nlimit 10\n",
    "line 6: there's already a line that begins with `limit`",
  )

  waves = "wave Red 5 5 5\nwave Red 6 6 6\nwave Red 7 7 11\n"
  expect_refusal(
    "{rules}limit 2\nsurfer Red\n{waves}",
    "line 8: `11` isn't a mark: write 0 to 10 in tenths, or - for a missing one",
  )
}

// Which waves count

test "only the first waves count, whatever they scored" {
  expect Card.new([0.00, 8.00, 9.30, 7.00], :clean, limit: 2).waves == [8.00, 0.00]
  expect Card.new([4.00, 5.00, 6.00], :clean, limit: each(3, 4, Int.max_value())).total() == 11.00
}

test "the penalty falls on the second best of the waves that count" {
  expect Card.new([5.00, 4.50, 6.00], :penalized(:halve), limit: 2).total() == 7.25
}

test "a card takes waves up to the limit, and no more" {
  card = Card.new([1.00], :clean, limit: 2)
  expect card.with_wave(2.00).with_wave(10.00).waves == [2.00, 1.00]
}

test "the rules give the limit, and the wave that reaches it counts" {
  file = """
    judges 3
    advance 1
    penalty remove
    limit 10
    surfer Red
    surfer Blue
    wave Red 1 1 1
    wave Red 2 2 2
    wave Red 3 3 3
    wave Red 1 1 1
    wave Red 2 2 2
    wave Red 3 3 3
    wave Red 1 1 1
    wave Red 2 2 2
    wave Red 3 3 3
    wave Red 6 6 6
    wave Blue 4 4 4
    wave Blue 4.5 4.5 4.5
    """
  expect report_lines(file) == [
    "3 judges. The winner advances. Interference removes the second-best wave. Only the first 10 waves count.",
    "",
    "Place  Surfer  Total  Best  Second  Status",
    "1      Red      9.00  6.00    3.00  advancing",
    "2      Blue     8.50  4.50    4.00  needs 4.60",
    "",
    "Waves, in the order ridden",
    "Red    1.00   2.00   3.00   1.00   2.00   3.00   1.00   2.00   3.00   6.00",
    "Blue   4.00   4.50",
  ]
}

test "a wave over the limit is shown, but isn't in the total" {
  file = """
    heat Juniors 1
    judges 5
    advance 1
    penalty halve
    limit 3
    surfer Red Ana Souza
    surfer Blue Kai Mahoe
    wave Red 6 6 6 6 6
    wave Blue 5 5.5 5.5 6 6
    wave Red 2 2 2 2 2
    wave Red 5.5 5.5 5.5 5.5 5.5
    wave Red 9 9 9.5 9 8.5
    wave Blue 4 4 4 4 4
    """
  expect report_lines(file) == [
    "Juniors 1",
    "5 judges. The winner advances. Interference halves the second-best wave. Only the first 3 waves count.",
    "",
    "Place  Surfer            Total  Best  Second  Status",
    "1      Ana Souza (Red)   11.50  6.00    5.50  advancing",
    "2      Kai Mahoe (Blue)   9.67  5.67    4.00  needs 5.87",
    "",
    "Waves, in the order ridden",
    "Red    6.00   2.00   5.50   9.00",
    "Blue   5.67   4.00",
    "",
    "Red: wave 4 is over the limit, and doesn't count.",
  ]
}

test "a wave over the limit can't win a countback, even if the limit comes last" {
  file = """
    judges 3
    advance 2
    penalty halve
    surfer Red
    surfer Blue
    surfer White
    wave Red 7 7 7
    wave Red 6 6 6
    wave Red 3 3 3
    wave Red 5.5 5.5 5.5
    wave Blue 6 6 6
    wave Blue 4 4 4
    wave Blue 7 7 7
    wave White 5 5 5
    LIMIT 3
    """
  expect report_lines(file) == [
    "3 judges. The top 2 advance. Interference halves the second-best wave. Only the first 3 waves count.",
    "",
    "Place  Surfer  Total  Best  Second  Status",
    "1      Blue    13.00  7.00    6.00  advancing",
    "2      Red     13.00  7.00    6.00  advancing",
    "3      White    5.00  5.00       -  needs 8.00",
    "",
    "Waves, in the order ridden",
    "Blue    6.00   4.00   7.00",
    "Red     7.00   6.00   3.00   5.50",
    "White   5.00",
    "",
    "Red: behind Blue on countback.",
    "Red: wave 4 is over the limit, and doesn't count.",
  ]
}

test "the notes on waves over the limit come after a surfer's others" {
  file = """
    limit 2
    judges 3
    advance 2
    penalty halve
    surfer Red
    surfer Blue
    wave Red 0 0 0
    wave Red 8 8 8
    wave Red 9 - 9.5
    wave Red 7 7 7
    wave Blue 5 5 5
    wave Blue 4.5 4.5 4.5
    wave Blue 6 6 6
    interference Blue
    """
  expect report_lines(file) == [
    "3 judges. The top 2 advance. Interference halves the second-best wave. Only the first 2 waves count.",
    "",
    "Place  Surfer  Total  Best  Second  Status",
    "1      Red      8.00  8.00    0.00  advancing",
    "2      Blue     7.25  5.00    2.25  advancing",
    "",
    "Waves, in the order ridden",
    "Red    0.00   8.00   9.30   7.00",
    "Blue   5.00   4.50   6.00",
    "",
    "Red: wave 3 uses 9.3 for 1 missing mark, the average of only two judges.",
    "Red: wave 3 is over the limit, and doesn't count.",
    "Red: wave 4 is over the limit, and doesn't count.",
    "Blue: interference halves the second-best wave, 4.50.",
    "Blue: wave 3 is over the limit, and doesn't count.",
  ]
}

test "a heat with a limit, where even a disqualified surfer's extra wave is noted" with scenarios {
  file = """
    heat Final
    judges 3
    advance 1
    penalty remove
    limit 3
    surfer Red
    surfer Blue
    surfer White
    wave Red 7 7 7
    wave Red 6.5 6.5 6.5
    wave Red 1 1 1
    wave Red 10 10 10
    wave Blue 2 2 2
    wave White 8 8 8
    wave White 8 8 8
    wave White 8 8 8
    wave White 8 8 8
    interference White
    interference White
    """
  expected = """
    Final
    3 judges. The winner advances. Interference removes the second-best wave. Only the first 3 waves count.

    Place  Surfer  Total  Best  Second  Status
    1      Red     13.50  7.00    6.50  advancing
    2      Blue     2.00  2.00       -  no single wave is enough
    -      White       -     -       -  disqualified

    Waves, in the order ridden
    Red     7.00   6.50   1.00  10.00
    Blue    2.00
    White   8.00   8.00   8.00   8.00

    Red: wave 4 is over the limit, and doesn't count.
    White: disqualified for 2 interferences.
    White: wave 4 is over the limit, and doesn't count.

    What each surfer needs
    Red: in the lead.
    Blue: for 1st (to advance), needs two waves of 6.80, or any two that bring the total to 13.60.
    White: disqualified.
    """
  expect_results(file, expected, "--announce")
}

type SmallLimit = Int where 2 <= it <= 3

// What the standings say of each surfer, from first place to last.
fn verdicts(lines: [Text]) -> List<(Text, Int, Standing, Outlook)> {
  tabulate(heat_from(lines))
    .map(row => (row.surfer.jersey, row.card.total().units, row.standing, row.outlook))
}

test "even a perfect wave over the limit changes nobody's total, place or needed score" (
  any_limit: Event,
  waves: SmallLimit,
) {
  event = Event { ..any_limit, limit: model.Limit { waves, position: 0 } }
  for at in 0..event.entries.size {
    if event.waves(at).size < waves { continue }
    extra = "wave {model.jersey(at)}{" 10".repeat(event.judges)}"
    expect verdicts(event.lines() + [extra]) == verdicts(event.lines())
  }
}

// What a surfer is told about the waves that they have left

test "a surfer with no waves left isn't asked for one" {
  card = Card.new([6.00, 5.00], :clean, limit: 2)
  rival = clean([6.00, each(5.00, 5.03)])
  expect to_pass(card, rival) is none
  expect to_lead(card, rival) == :no_waves_left
}

test "a surfer with one wave left is asked for one, but never for two" {
  expect to_lead(Card.new([6.00], :clean, limit: 2), clean([8.00, 8.00])) == :one_wave(10.00)
  expect to_lead(Card.new([5.97], :clean, limit: 2), clean([8.00, 8.00])) == :last_wave_falls_short
  expect to_lead(Card.new([5.97], :clean, limit: 3), clean([8.00, 8.00])) == :two_waves(8.00, 16.00)
}

test "two waves are said not to be enough only to a surfer who may ride them" {
  perfect = clean([10.00, 10.00])
  expect to_lead(Card.new([], :clean, limit: each(2, Int.max_value())), perfect)
    == :two_waves_fall_short
  expect to_lead(Card.new([0.00], :clean, limit: 2), perfect) == :last_wave_falls_short
}

test "a surfer with no waves left has no needed score, even in a tie" {
  rules = "judges 3\nadvance 1\npenalty halve\nlimit 3\nsurfer A\nsurfer B\n"
  expect report_lines(rules + "wave A 5 5 5\nwave B 5 5 5\n".repeat(2) + "wave A 0 0 0")[3..5] == [
    "1 (tie)  A       10.00  5.00    5.00  tied at the cut, no waves left",
    "1 (tie)  B       10.00  5.00    5.00  tied at the cut, needs 0.10",
  ]
}

test "nobody is asked for more waves than they have left" {
  file = """
    judges 3
    advance 1
    penalty halve
    limit 2
    surfer Red
    surfer Blue
    surfer White
    surfer Green
    wave Red 7 7 7
    wave Red 7 7 7
    wave Blue 7 7 7
    wave Blue 5 5 5
    wave White 3 3 3
    """
  expect announcer_lines(file) == [
    "Red: in the lead.",
    "Blue: for 1st (to advance), no waves left.",
    "White: for 2nd, needs 9.00.",
    "White: for 1st (to advance), one wave left, and a 10 isn't enough.",
    "Green: for 3rd, needs 3.10.",
    "Green: for 2nd, needs two waves of 6.10, or any two that bring the total to 12.10.",
    "Green: for 1st (to advance), needs two waves of 7.10, or any two that bring the total to 14.10.",
  ]
}

test "a surfer with no waves left may still lead, advance or be disqualified" {
  rules = "judges 3\nadvance 2\npenalty halve\nlimit 2\nsurfer A\nsurfer B\nsurfer C\n"
  twice = "wave A 7 7 7\nwave B 6 6 6\nwave C 9 9 9\ninterference C\n".repeat(2)
  expect announcer_lines(rules + twice)
    == ["A: in the lead.", "B: for 1st, no waves left.", "C: disqualified."]
}

test "a surfer with no waves left, or only one, is told so" with scenarios {
  file = """
    judges 3
    advance 1
    penalty halve
    limit 2
    surfer Red
    surfer Blue
    surfer White
    surfer Green
    wave Red 7 7 7
    wave Red 7 7 7
    wave Blue 7 7 7
    wave Blue 6.9 6.9 6.9
    wave White 3 3 3
    """
  expected = """
    3 judges. The winner advances. Interference halves the second-best wave. Only the first 2 waves count.

    Place  Surfer  Total  Best  Second  Status
    1      Red     14.00  7.00    7.00  advancing
    2      Blue    13.90  7.00    6.90  no waves left
    3      White    3.00  3.00       -  no single wave is enough
    4      Green    0.00     -       -  no single wave is enough

    Waves, in the order ridden
    Red     7.00   7.00
    Blue    7.00   6.90
    White   3.00
    Green

    What each surfer needs
    Red: in the lead.
    Blue: for 1st (to advance), no waves left.
    White: for 2nd, one wave left, and a 10 isn't enough.
    White: for 1st (to advance), one wave left, and a 10 isn't enough.
    Green: for 3rd, needs 3.10.
    Green: for 2nd, needs two waves of 7.00, or any two that bring the total to 14.00.
    Green: for 1st (to advance), needs two waves of 7.10, or any two that bring the total to 14.10.
    """
  expect_results(file, expected, "--announce")
}

test "a tie at the cut says that there are no waves left, at the limit or past it" with scenarios {
  file = """
    judges 3
    advance 1
    penalty halve
    limit 2
    surfer Red
    surfer Blue
    surfer White
    wave Red 6 6 6
    wave Red 5 5 5
    wave Red 9 9 9
    wave Blue 5 5 5
    wave Blue 6 6 6
    interference White
    """
  expected = """
    3 judges. The winner advances. Interference halves the second-best wave. Only the first 2 waves count.

    Place    Surfer  Total  Best  Second  Status
    1 (tie)  Red     11.00  6.00    5.00  tied at the cut, no waves left
    1 (tie)  Blue    11.00  6.00    5.00  tied at the cut, no waves left
    3        White    0.00     -       -  no single wave is enough

    Waves, in the order ridden
    Red     6.00   5.00   9.00
    Blue    5.00   6.00
    White

    Red: wave 3 is over the limit, and doesn't count.
    White: interference halves the second-best wave, once there is one.

    What each surfer needs
    Red: for 1st (to advance), no waves left.
    Blue: for 1st (to advance), no waves left.
    White: for 2nd, needs two waves of 7.40, or any two that bring the total to 11.00.
    White: for 1st (to advance), needs two waves of 7.40, or any two that bring the total to 11.00.
    """
  expect_results(file, expected, "--announce")
}
