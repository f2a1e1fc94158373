// Waves that some of the judges didn't mark.
import server/scenarios
import ./heat { StandIn, Wave }
import ./heat_file { parse }
import ./helpers {
  advances_after, complaint, complaint_about, heat_of, report_lines, single_spaced, start, typed,
  wave_from,
}
import ./main { expect_refusal, expect_results }
import ./model { Event }
import ./report { report }
import ./results { tabulate }
import ./scoring { Mark, Points, Tenths, stand_in_mark, wave_score, with_stand_ins }

// How many marks a wave needs

test "two marks of three are accepted, whichever judge missed the wave" {
  rules = start.replace("judges 5", "judges 3")
  expect parse("{rules}wave Red {each("7 0 -", "7 - 0", "- 7 0", "0 7 -")}").surfers[0].waves
    == [Wave { score: 3.50, stand_in: StandIn { mark: 3.5, count: 1 } }]
}

test "one mark of three is told that a second would do" {
  expect complaint("judges 3\nsurfer Red\nwave Red 7 - -")
    == "line 3: with 3 judges, a wave needs at least 2 marks, but this has 1"
}

test "a wave that most judges didn't mark is refused" {
  expect complaint_about("wave Red - - - 5 5")
    == "line 5: with 5 judges, a wave needs at least 3 marks, but this has 2"
  expect complaint("judges 4\nsurfer Red\nwave Red - - 5 5")
    == "line 3: with 4 judges, a wave needs at least 3 marks, but this has 2"
}

test "a wave with too few marks is told the fewest that would be accepted" {
  judges = each(3..14)
  answers = List.filled_by(judges + 1, given => {
    rules = start.replace("judges 5", "judges {judges}")
    complaint("{rules}wave Red{" 5".repeat(given)}{" -".repeat(judges - given)}")
  })

  fewest = answers.find("accepted") else panic("a full panel is accepted")
  for given, answer in answers {
    expect if given < fewest { answer.contains(" {fewest} marks") } else { answer == "accepted" }
  }
}

test "a wave that half of the judges or fewer marked gives no results" with scenarios {
  rules = "advance 1\npenalty halve\nsurfer Red\n"
  expect_refusal(
    "judges 3\n{rules}wave Red 7 - -\n",
    "line 5: with 3 judges, a wave needs at least 2 marks, but this has 1",
  )

  expect_refusal(
    "judges 4\n{rules}wave Red 7 7 - -\n",
    "line 5: with 4 judges, a wave needs at least 3 marks, but this has 2",
  )
}

// The stand-in and its note

test "a stand-in mark is the others' average without their extremes, to the nearest tenth" {
  expect stand_in_mark([0.0, 6.0, 6.0, 6.0, 6.1, 7.0]) == 6.0
  expect stand_in_mark([0.0, 6.0, 6.1, 7.0]) == 6.1
}

test "a stand-in for a missing mark is there when the extremes are dropped" {
  expect wave_from("6.0 - 6.5 7.0 9.0")
    == Wave { score: 6.77, stand_in: StandIn { mark: 6.8, count: 1 } }
  expect wave_from("- 4 - 5 9") == Wave { score: 5.00, stand_in: StandIn { mark: 5.0, count: 2 } }
}

test "a dropped mark doesn't come back through a stand-in" {
  marks = each("7 7 7 0 7", "7 7 7 0 -", "7 7 0 - -", "7 7 7 10 -", "- 10 - 7 7")
  expect wave_from(marks).score == 7.00
}

type Gaps = Int where 0 <= it <= 4

test "no single judge can take a score outside the others' marks, however many are missing" (
  rogue: Mark,
  first: Mark,
  rest: List<Mark>,
  gaps: Gaps,
) {
  others = rest + [first]
  marks = "{rogue} {typed(others)}{" -".repeat(gaps)}"
  rules = start.replace("judges 5", "judges {1 + others.size + gaps}")
  heat = parse("{rules}wave Red {marks}") catch _ {
    expect 1 + others.size + gaps < 3 or others.size < gaps
    return
  }

  // The one exception is two marks of three, where the score only has to lie between the two.
  bounds: List<Mark> = if others.size == 1 and gaps == 1 { [rogue, first] } else { others }
  score = heat.surfers[0].waves[0].score
  expect bounds.any(mark => 10 * mark.units <= score.units)
  expect bounds.any(mark => 10 * mark.units >= score.units)
}

// The average of 7, 7, 7 and 0 would make this wave 6.43.
test "the note on a missing mark says what stood in for it" {
  expect report_lines("judges 5\nadvance 1\npenalty halve\nsurfer A\nwave A 7 7 7 0 -")
      .last_items(3)
    == ["A   7.00", "", "A: wave 1 uses 7.0 for 1 missing mark."]
}

test "two missing marks of six have one stand-in, and a half rounds up" with scenarios {
  file = """
    judges 6
    advance 1
    penalty halve
    surfer Red
    surfer Blue
    wave Red 0 6 6 6 6.1 10
    wave Blue - 2 5 - 5.5 9
    """
  expected = """
    6 judges. The winner advances. Interference halves the second-best wave.

    Place  Surfer  Total  Best  Second  Status
    1      Red      6.03  6.03       -  advancing
    2      Blue     5.28  5.28       -  needs 0.78

    Waves, in the order ridden
    Red    6.03
    Blue   5.28

    Blue: wave 1 uses 5.3 for 2 missing marks.
    """
  expect_results(file, expected)
}

test "three marks of four still drop their extremes, and aren't flagged" {
  file = """
    judges 4
    advance 1
    penalty remove
    surfer Red
    surfer Blue
    wave Red 7 7 0 -
    wave Blue 6 6.5 7 9
    """
  expect report_lines(file) == [
    "4 judges. The winner advances. Interference removes the second-best wave.",
    "",
    "Place  Surfer  Total  Best  Second  Status",
    "1      Red      7.00  7.00       -  advancing",
    "2      Blue     6.75  6.75       -  needs 0.30",
    "",
    "Waves, in the order ridden",
    "Red    7.00",
    "Blue   6.75",
    "",
    "Red: wave 1 uses 7.0 for 1 missing mark.",
  ]
}

test "each score can be worked out again from the judges' marks and the notes" (event: Event) {
  printed = single_spaced(report(heat_of(event)))
  for outcome in event.outcomes() {
    jersey = model.jersey(outcome.at)
    for index, marks in event.waves(outcome.at) {
      if not marks.has(none) { continue }

      // A reader puts the note's mark in each gap, and scores the wave as for a full panel.
      opening = "{jersey}: wave {index + 1} uses "
      note = printed.first_where(line => line.starts_with(opening)) else panic("there's a note")
      stand_in = Tenths.read(note.trim_prefix(opening).cut(' ').0) else panic("it gives a mark")
      score = model.score(marks.map(mark => mark else stand_in.units))

      waves = printed.first_where(line => line.starts_with("{jersey} ")) else panic("it's listed")
      expect waves.words().get(index + 1) == "{Points.units(score)}"
    }
  }
}

// The judges in an Event mostly agree, so its stand-ins are seldom rounded.
test "the score and the stand-in match the model when every judge differs" (
  first: [Mark; 4],
  rest: List<Mark>,
) {
  gaps = each(1..=3)
  var marks = List<Int?>()
  for mark in first { marks.push(mark.units) }
  for _ in 0..gaps { marks.push(none) }
  for mark in rest { marks.push(mark.units) }

  wave = "wave A {marks.map(model.written).join(" ")}"
  printed = report_lines("judges {marks.size}\nadvance 1\npenalty halve\nsurfer A\n{wave}")
  [scores, _, note] = printed.last_items(3) else panic("there's a wave and a note")
  expect scores.words().last() == "{Points.units(model.score(marks))}"
  expect note.starts_with("A: wave 1 uses {model.written(model.stand_in(marks))} for {gaps} ")
}

// Two marks of three

test "with only two marks, the stand-in is their plain average, and a half goes up" {
  expect stand_in_mark([7.0, 0.0]) == 3.5
  expect stand_in_mark([6.0, 6.5]) == 6.3
  expect stand_in_mark([0.0, 0.1]) == 0.1
  expect stand_in_mark([10.0, 9.9]) == 10.0
}

test "any two marks of three score their stand-in, which lies between them" {
  for first in 0..=100 {
    for second in 0..=100 {
      given: List<Mark> = [Tenths.units(first), Tenths.units(second)]
      score = wave_score(with_stand_ins(given, 3))
      expect score.units == 10 * stand_in_mark(given).units
      expect 10 * min(first, second) <= score.units <= 10 * max(first, second)
    }
  }
}

test "a wave that two of three judges marked is scored, and flagged" {
  file = """
    judges 3
    advance 1
    penalty halve
    surfer Red Ana
    surfer Blue Kai
    wave Red 7 7.5 8
    wave Blue 6 6.5 -
    """
  expect report_lines(file) == [
    "3 judges. The winner advances. Interference halves the second-best wave.",
    "",
    "Place  Surfer      Total  Best  Second  Status",
    "1      Ana (Red)    7.50  7.50       -  advancing",
    "2      Kai (Blue)   6.30  6.30       -  needs 1.30",
    "",
    "Waves, in the order ridden",
    "Red    7.50",
    "Blue   6.30",
    "",
    "Blue: wave 1 uses 6.3 for 1 missing mark, the average of only two judges.",
  ]
}

test "each wave with two marks has its own note, whichever judge missed it" {
  file = """
    judges 3
    advance 2
    penalty halve
    surfer Red
    surfer Blue
    surfer White
    wave Red - 7 0
    wave Blue 10 - 9.9
    wave White 0 0.1 -
    wave White 4 4 -
    """
  expect report_lines(file) == [
    "3 judges. The top 2 advance. Interference halves the second-best wave.",
    "",
    "Place  Surfer  Total   Best  Second  Status",
    "1      Blue    10.00  10.00       -  advancing",
    "2      White    4.10   4.00    0.10  advancing",
    "3      Red      3.50   3.50       -  needs 0.70",
    "",
    "Waves, in the order ridden",
    "Blue   10.00",
    "White   0.10   4.00",
    "Red     3.50",
    "",
    "Blue: wave 1 uses 10.0 for 1 missing mark, the average of only two judges.",
    "White: wave 1 uses 0.1 for 1 missing mark, the average of only two judges.",
    "White: wave 2 uses 4.0 for 1 missing mark, the average of only two judges.",
    "Red: wave 1 uses 3.5 for 1 missing mark, the average of only two judges.",
  ]
}

test "a wave with two marks can tie with a fully marked one" {
  file = """
    judges 3
    advance 1
    penalty halve
    surfer Red
    surfer Blue
    wave Red 6.3 6.3 6.3
    wave Blue 6.2 6.3 -
    """
  expect report_lines(file) == [
    "3 judges. The winner advances. Interference halves the second-best wave.",
    "",
    "Place    Surfer  Total  Best  Second  Status",
    "1 (tie)  Red      6.30  6.30       -  tied at the cut, needs 0.10",
    "1 (tie)  Blue     6.30  6.30       -  tied at the cut, needs 0.10",
    "",
    "Waves, in the order ridden",
    "Red    6.30",
    "Blue   6.30",
    "",
    "Blue: wave 1 uses 6.3 for 1 missing mark, the average of only two judges.",
  ]
}

test "a wave with two marks is penalized like any other" {
  file = """
    judges 3
    advance 1
    penalty halve
    surfer Red
    surfer Blue
    wave Red 8 8 8
    wave Red 5 - 5.5
    interference Red
    wave Blue 6 6 6
    wave Blue 4 4.5 5
    """
  expect report_lines(file) == [
    "3 judges. The winner advances. Interference halves the second-best wave.",
    "",
    "Place  Surfer  Total  Best  Second  Status",
    "1      Red     10.65  8.00    2.65  advancing",
    "2      Blue    10.50  6.00    4.50  needs 4.70",
    "",
    "Waves, in the order ridden",
    "Red    8.00   5.30",
    "Blue   6.00   4.50",
    "",
    "Red: interference halves the second-best wave, 5.30.",
    "Red: wave 2 uses 5.3 for 1 missing mark, the average of only two judges.",
  ]
}

test "a disqualified surfer's wave with two marks is flagged too" {
  file = "judges 3\nadvance 1\npenalty halve\nsurfer A\nwave A 7 - 0\n"
  expect report_lines(file + "interference A\n".repeat(2)).last()
    == "A: wave 1 uses 3.5 for 1 missing mark, the average of only two judges."
}

// Few generated heats have three judges, the only panel on which two marks are enough.
test "every word and number matches the model on a panel of three" (any_panel: Event) {
  event = Event { ..any_panel, judges: 3 }
  expect single_spaced(report(heat_of(event))) == event.printed()
}

// Two marks that add up to `tenths`, and a missing one.
fn two_marks_of_three(tenths: Int) -> Text {
  higher = min(tenths, 100)
  "{model.written(higher)} - {model.written(tenths - higher)}"
}

test "the needed score is as true for a wave that only two judges mark" (any_panel: Event) {
  event = Event { ..any_panel, judges: 3 }
  lines = event.lines()
  for row in tabulate(heat_of(event)) {
    if row.standing.status is :advancing { continue }
    expect advances_after(lines, row.surfer.jersey, two_marks_of_three(200))
      == (row.outlook is :chasing(:needs(_)))
    :chasing(:needs(needed)) = row.outlook else continue

    // The lowest sum of two marks whose average rounds up to the needed score.
    tenths = 2 * (needed.units / 10) - 1
    expect advances_after(lines, row.surfer.jersey, two_marks_of_three(tenths))
    expect not advances_after(lines, row.surfer.jersey, two_marks_of_three(tenths - 1))
  }
}
