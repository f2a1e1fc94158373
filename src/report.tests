import ./helpers { heat_of, report_lines, single_spaced }
import ./model { Event }
import ./scoring { Mark, Tenths }

test "ties, removed waves and a disqualification" {
  file = """
    judges 3
    advance 1
    penalty remove
    surfer A
    surfer B
    surfer C
    surfer D
    wave A 10 10 10
    wave B 10 10 10
    wave B 4 4 4
    wave C 9 9 9
    interference A
    interference B
    interference C
    interference C
    """
  expect report_lines(file) == [
    "3 judges. The winner advances. Interference removes the second-best wave.",
    "",
    "Place    Surfer  Total   Best  Second  Status",
    "1 (tie)  A       10.00  10.00       -  tied at the cut, no single wave is enough",
    "1 (tie)  B       10.00  10.00    0.00  tied at the cut, needs 0.10",
    "3        D        0.00      -       -  no single wave is enough",
    "-        C           -      -       -  disqualified",
    "",
    "Waves, in the order ridden",
    "A  10.00",
    "B  10.00   4.00",
    "D",
    "C   9.00",
    "",
    "A: interference removes the second-best wave, once there is one.",
    "B: interference removes the second-best wave, 4.00.",
    "C: disqualified for 2 interferences.",
  ]
}

test "before the first wave, everyone is tied" {
  expect report_lines("judges 5\nadvance 1\npenalty halve\nsurfer A\nsurfer B")[2..] == [
    "Place    Surfer  Total  Best  Second  Status",
    "1 (tie)  A        0.00     -       -  tied at the cut, needs 0.03",
    "1 (tie)  B        0.00     -       -  tied at the cut, needs 0.03",
  ]
}

// Unrounded, both totals would be 11.0666..., and A would win the countback.
test "the ranking follows the rounded scores that are shown" {
  file = """
    judges 5
    advance 2
    penalty halve
    surfer A
    surfer B
    wave A 0 7.0 7.0 7.1 10
    wave A 0 4.0 4.0 4.1 10
    wave B 0 6.0 6.1 6.1 10
    wave B 0 5.0 5.0 5.0 10
    """
  expect report_lines(file)[3..5] == [
    "1      B       11.07  6.07    5.00  advancing",
    "2      A       11.06  7.03    4.03  advancing",
  ]
}

test "a disqualification says how many interferences there were" {
  calls = "interference A\n".repeat(3)
  expect report_lines("judges 3\nadvance 1\npenalty halve\nsurfer A\n{calls}").last()
    == "A: disqualified for 3 interferences."
}

// The average of 7, 7, 7 and 0 would make this wave 6.43.
test "the note on a missing mark says what stood in for it" {
  expect report_lines("judges 5\nadvance 1\npenalty halve\nsurfer A\nwave A 7 7 7 0 -")
      .last_items(3)
    == ["A   7.00", "", "A: wave 1 uses 7.0 for 1 missing mark."]
}

test "a wave that two of three judges marked is scored, and flagged" {
  file = """
    judges 3
    advance 1
    penalty halve
    surfer Red Ana
    surfer Blue Kai
    wave Red 7 7.5 8
    wave Blue 6 6.5 -
    """
  expect report_lines(file) == [
    "3 judges. The winner advances. Interference halves the second-best wave.",
    "",
    "Place  Surfer      Total  Best  Second  Status",
    "1      Ana (Red)    7.50  7.50       -  advancing",
    "2      Kai (Blue)   6.30  6.30       -  needs 1.30",
    "",
    "Waves, in the order ridden",
    "Red    7.50",
    "Blue   6.30",
    "",
    "Blue: wave 1 uses 6.3 for 1 missing mark, the average of only two judges.",
  ]
}

test "each wave with two marks has its own note, whichever judge missed it" {
  file = """
    judges 3
    advance 2
    penalty halve
    surfer Red
    surfer Blue
    surfer White
    wave Red - 7 0
    wave Blue 10 - 9.9
    wave White 0 0.1 -
    wave White 4 4 -
    """
  expect report_lines(file) == [
    "3 judges. The top 2 advance. Interference halves the second-best wave.",
    "",
    "Place  Surfer  Total   Best  Second  Status",
    "1      Blue    10.00  10.00       -  advancing",
    "2      White    4.10   4.00    0.10  advancing",
    "3      Red      3.50   3.50       -  needs 0.70",
    "",
    "Waves, in the order ridden",
    "Blue   10.00",
    "White   0.10   4.00",
    "Red     3.50",
    "",
    "Blue: wave 1 uses 10.0 for 1 missing mark, the average of only two judges.",
    "White: wave 1 uses 0.1 for 1 missing mark, the average of only two judges.",
    "White: wave 2 uses 4.0 for 1 missing mark, the average of only two judges.",
    "Red: wave 1 uses 3.5 for 1 missing mark, the average of only two judges.",
  ]
}

test "a wave with two marks can tie with a fully marked one" {
  file = """
    judges 3
    advance 1
    penalty halve
    surfer Red
    surfer Blue
    wave Red 6.3 6.3 6.3
    wave Blue 6.2 6.3 -
    """
  expect report_lines(file) == [
    "3 judges. The winner advances. Interference halves the second-best wave.",
    "",
    "Place    Surfer  Total  Best  Second  Status",
    "1 (tie)  Red      6.30  6.30       -  tied at the cut, needs 0.10",
    "1 (tie)  Blue     6.30  6.30       -  tied at the cut, needs 0.10",
    "",
    "Waves, in the order ridden",
    "Red    6.30",
    "Blue   6.30",
    "",
    "Blue: wave 1 uses 6.3 for 1 missing mark, the average of only two judges.",
  ]
}

test "a wave with two marks is penalized like any other" {
  file = """
    judges 3
    advance 1
    penalty halve
    surfer Red
    surfer Blue
    wave Red 8 8 8
    wave Red 5 - 5.5
    interference Red
    wave Blue 6 6 6
    wave Blue 4 4.5 5
    """
  expect report_lines(file) == [
    "3 judges. The winner advances. Interference halves the second-best wave.",
    "",
    "Place  Surfer  Total  Best  Second  Status",
    "1      Red     10.65  8.00    2.65  advancing",
    "2      Blue    10.50  6.00    4.50  needs 4.70",
    "",
    "Waves, in the order ridden",
    "Red    8.00   5.30",
    "Blue   6.00   4.50",
    "",
    "Red: interference halves the second-best wave, 5.30.",
    "Red: wave 2 uses 5.3 for 1 missing mark, the average of only two judges.",
  ]
}

test "three marks of four still drop their extremes, and aren't flagged" {
  file = """
    judges 4
    advance 1
    penalty remove
    surfer Red
    surfer Blue
    wave Red 7 7 0 -
    wave Blue 6 6.5 7 9
    """
  expect report_lines(file) == [
    "4 judges. The winner advances. Interference removes the second-best wave.",
    "",
    "Place  Surfer  Total  Best  Second  Status",
    "1      Red      7.00  7.00       -  advancing",
    "2      Blue     6.75  6.75       -  needs 0.30",
    "",
    "Waves, in the order ridden",
    "Red    7.00",
    "Blue   6.75",
    "",
    "Red: wave 1 uses 7.0 for 1 missing mark.",
  ]
}

test "a disqualified surfer's wave with two marks is flagged too" {
  file = "judges 3\nadvance 1\npenalty halve\nsurfer A\nwave A 7 - 0\n"
  expect report_lines(file + "interference A\n".repeat(2)).last()
    == "A: wave 1 uses 3.5 for 1 missing mark, the average of only two judges."
}

// The fixed cases check how the columns line up.
test "every word and number that's printed matches the model" (event: Event) {
  expect single_spaced(report(heat_of(event))) == event.printed()
}

// Few generated heats have three judges, the only panel on which two marks are enough.
test "every word and number matches the model on a panel of three" (any_panel: Event) {
  event = Event { ..any_panel, judges: 3 }
  expect single_spaced(report(heat_of(event))) == event.printed()
}

test "each score can be worked out again from the judges' marks and the notes" (event: Event) {
  printed = single_spaced(report(heat_of(event)))
  for outcome in event.outcomes() {
    jersey = model.jersey(outcome.at)
    for index, marks in event.waves(outcome.at) {
      if not marks.has(none) { continue }

      // A reader puts the note's mark in each gap, and scores the wave as for a full panel.
      start = "{jersey}: wave {index + 1} uses "
      note = printed.first_where(line => line.starts_with(start)) else panic("there's a note")
      stand_in = Tenths.read(note.trim_prefix(start).cut(' ').0) else panic("it gives a mark")
      score = model.score(marks.map(mark => mark else stand_in.units))

      waves = printed.first_where(line => line.starts_with("{jersey} ")) else panic("it's listed")
      expect waves.words().get(index + 1) == "{Points.units(score)}"
    }
  }
}

// The judges in an Event mostly agree, so its stand-ins are seldom rounded.
test "the score and the stand-in match the model when every judge differs" (
  first: [Mark; 4],
  rest: List<Mark>,
) {
  gaps = each(1..=3)
  var marks = List<Int?>()
  for mark in first { marks.push(mark.units) }
  for _ in 0..gaps { marks.push(none) }
  for mark in rest { marks.push(mark.units) }

  wave = "wave A {marks.map(model.written).join(" ")}"
  printed = report_lines("judges {marks.size}\nadvance 1\npenalty halve\nsurfer A\n{wave}")
  [scores, _, note] = printed.last_items(3) else panic("there's a wave and a note")
  expect scores.words().last() == "{Points.units(model.score(marks))}"
  expect note.starts_with("A: wave 1 uses {model.written(model.stand_in(marks))} for {gaps} ")
}
