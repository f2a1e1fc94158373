import server/scenarios
import ./helpers { advances_after, announcer_lines, heat_of, marks_adding_up_to, typed }
import ./main { expect_results }
import ./model { Event }

test "a surfer who is advancing is told what would take the lead" {
  file = """
    judges 5
    advance 2
    penalty halve
    surfer Red
    surfer Blue
    surfer White
    wave Red 9 9 9 9 9
    wave Red 6 6 6 6 6
    wave Blue 7 7 7 7 7
    wave Blue 7 7 7 7 7
    wave White 2 2 2 2 2
    """
  expect announcer_lines(file) == [
    "Red: in the lead.",
    "Blue: for 1st, needs 8.03.",
    "White: for 2nd (to advance), needs two waves of 7.00, or any two that bring the total to 14.00.",
    "White: for 1st, needs two waves of 7.53, or any two that bring the total to 15.03.",
  ]
}

test "a penalty applies to the new waves, and a disqualified surfer is in nobody's way" {
  file = """
    judges 5
    advance 1
    penalty halve
    surfer Red
    surfer Blue
    surfer White
    wave Red 8 8 8 8 8
    wave Red 6 6 6 6 6
    wave Blue 3 3 3 3 3
    wave Blue 2 2 2 2 2
    interference Blue
    wave White 9 9 9 9 9
    wave White 9 9 9 9 9
    interference White
    interference White
    """
  expect announcer_lines(file) == [
    "Red: in the lead.",
    "Blue: for 1st (to advance), needs two waves of 9.33, or any two that bring the total to 14.00.",
    "White: disqualified.",
  ]
}

test "the line ends after the score when only a countback can get the place" {
  file = """
    judges 3
    advance 2
    penalty remove
    surfer Red
    surfer Blue
    surfer White
    wave Red 8 8 8
    wave Red 7 7 7
    wave Blue 10 10 10
    wave Blue 9 9 9
    wave Blue 8 8 8
    interference Blue
    wave White 10 10 10
    interference White
    """
  expect announcer_lines(file) == [
    "Red: in the lead.",
    "Blue: for 1st, no two waves are enough.",
    "White: for 2nd (to advance), needs two waves of 8.10.",
    "White: for 1st, no two waves are enough.",
  ]
}

test "three who are tied for the lead have 3rd, but not 2nd or 1st" {
  file = """
    judges 5
    advance 2
    penalty halve
    surfer Red
    surfer Blue
    surfer White
    wave Red 7 7 7 7 7
    wave Red 5 5 5 5 5
    wave Blue 5 5 5 5 5
    wave Blue 7 7 7 7 7
    wave White 7 7 7 7 7
    wave White 5 5 5 5 5
    """
  expect announcer_lines(file) == [
    "Red: for 2nd (to advance), needs 0.03.",
    "Red: for 1st, needs 0.03.",
    "Blue: for 2nd (to advance), needs 0.03.",
    "Blue: for 1st, needs 0.03.",
    "White: for 2nd (to advance), needs 0.03.",
    "White: for 1st, needs 0.03.",
  ]
}

test "nobody needs a place to advance when there's room for everyone" {
  file = """
    judges 4
    advance 3
    penalty halve
    surfer Red
    surfer Blue
    surfer White
    wave Red 9 9 9.1 9.5
    wave Red 8.5 8.5 8.5 8.5
    wave Blue 10 10 10 10
    wave Blue 10 10 10 10
    """
  expect announcer_lines(file) == [
    "Blue: in the lead.",
    "Red: for 1st, needs two waves of 10.00, or any two that bring the total to 20.00.",
    "White: for 2nd, needs two waves of 8.80, or any two that bring the total to 17.60.",
    "White: for 1st, no two waves are enough.",
  ]
}

test "the total goes up to the next that two of the panel's scores can give" {
  file = """
    judges 5
    advance 1
    penalty halve
    surfer Red
    surfer Blue
    wave Red 8 8 8 8.1 9
    wave Red 7.5 7.5 7.5 7.5 7.5
    wave Blue 1 1 1 1 1
    """
  expect announcer_lines(file) == [
    "Red: in the lead.",
    "Blue: for 1st (to advance), needs two waves of 7.77, or any two that bring the total to 15.54.",
  ]
}

test "a surfer with no rival left is in the lead, even without a wave" {
  file = "judges 3\nadvance 1\npenalty halve\nsurfer A\n" + "interference A\n".repeat(2)
  expect announcer_lines(file) == ["A: disqualified."]
  expect announcer_lines(file + "surfer B") == ["B: in the lead.", "A: disqualified."]
}

test "before the first wave, everyone needs the lowest score" with scenarios {
  file = """
    judges 5
    advance 1
    penalty halve
    surfer Red
    surfer Blue
    """
  expected = """
    5 judges. The winner advances. Interference halves the second-best wave.

    Place    Surfer  Total  Best  Second  Status
    1 (tie)  Red      0.00     -       -  tied at the cut, needs 0.03
    1 (tie)  Blue     0.00     -       -  tied at the cut, needs 0.03

    What each surfer needs
    Red: for 1st (to advance), needs 0.03.
    Blue: for 1st (to advance), needs 0.03.
    """
  expect_results(file, expected, "--announce")
}

test "a heat of six, with a tie at the cut that is behind on countback" with scenarios {
  file = """
    judges 3
    advance 2
    penalty halve
    surfer Red
    surfer Blue
    surfer White
    surfer Green
    surfer Black
    surfer Pink
    wave Red 8 8 8
    wave Red 4 4 4
    wave Blue 6 6 6
    wave Blue 6 6 6
    wave White 6 6 6
    wave White 6 6 6
    wave Green 5 5 5
    wave Black 3 3 3
    wave Pink 1 1 1
    """
  expected = """
    3 judges. The top 2 advance. Interference halves the second-best wave.

    Place    Surfer  Total  Best  Second  Status
    1        Red     12.00  8.00    4.00  advancing
    2 (tie)  Blue    12.00  6.00    6.00  tied at the cut, needs 0.10
    2 (tie)  White   12.00  6.00    6.00  tied at the cut, needs 0.10
    4        Green    5.00  5.00       -  needs 7.00
    5        Black    3.00  3.00       -  needs 9.00
    6        Pink     1.00  1.00       -  no single wave is enough

    Waves, in the order ridden
    Red     8.00   4.00
    Blue    6.00   6.00
    White   6.00   6.00
    Green   5.00
    Black   3.00
    Pink    1.00

    Blue: behind Red on countback.
    White: behind Red on countback.

    What each surfer needs
    Red: in the lead.
    Blue: for 2nd (to advance), needs 0.10.
    Blue: for 1st, needs 6.10.
    White: for 2nd (to advance), needs 0.10.
    White: for 1st, needs 6.10.
    Green: for 3rd, needs 7.00.
    Green: for 2nd (to advance), needs 7.00.
    Green: for 1st, needs 7.10.
    Black: for 4th, needs 2.10.
    Black: for 3rd, needs 9.00.
    Black: for 2nd (to advance), needs 9.00.
    Black: for 1st, needs 9.00.
    Pink: for 5th, needs 2.10.
    Pink: for 4th, needs 4.10.
    Pink: for 3rd, needs two waves of 6.00, or any two that bring the total to 12.00.
    Pink: for 2nd (to advance), needs two waves of 6.00, or any two that bring the total to 12.00.
    Pink: for 1st, needs two waves of 6.10, or any two that bring the total to 12.10.
    """
  expect_results(file, expected, "--announce")
}

test "places are English ordinals" {
  places: List<Places> = [1, 2, 3, 4, 10, 11, 12, 13, 14, 20, 21, 22, 23, 101, 111, 112, 113, 121]
  expect places.map(ordinal).join(" ")
    == "1st 2nd 3rd 4th 10th 11th 12th 13th 14th 20th 21st 22nd 23rd 101st 111th 112th 113th 121st"
}

fn expect_the_models_lines(event: Event) {
  text = announcement(heat_of(event))
  expect text == event.announced().join("\n") + "\n"
}

test "every line matches the model" (event: Event) {
  set_time_limit(120s)
  expect_the_models_lines(event)
}

type SmallPanel = Int where 3 <= it <= 5

// A small panel has gaps between its scores, and the model can try far more heats with one.
test "every line matches the model on a small panel" (any_panel: Event, judges: SmallPanel) {
  expect_the_models_lines(Event { ..any_panel, judges })
}

// Marks that give `score`, if the panel can give it.
fn marks_scoring(score: Score, judges: PanelSize) -> Text {
  // The kept marks add up to the score times their number, which the 5 rounds to the nearest tenth.
  typed(marks_adding_up_to((score.units * (judges - 2) + 5) / 10, judges))
}

test "adding the announced waves to the file gets the place, and the next score down doesn't" (
  event: Event,
) {
  rows = tabulate(heat_of(event))
  panel = scoring.possible_scores(event.judges)
  for at, row in rows {
    for call in calls(row.card, rivals_in(rows, at), event.judges) {
      :chasing(place, need) = call else continue

      // To have a place is to be advancing when that many go through.
      lines = event.lines().filter(line => not line.starts_with("advance")) + ["advance {place}"]
      (score, count) = match need {
        :one_wave(once) => (once, 1)
        :two_waves(twice, _) => (twice, 2)
        :two_waves_fall_short | :last_wave_falls_short | :no_waves_left => {
          expect not advances_after(lines, row.surfer.jersey, marks_scoring(10, event.judges), 2)
          continue
        }
      }

      lower = panel.last_where(each => each < score) else panic("a 0.00 changes nothing")
      expect advances_after(lines, row.surfer.jersey, marks_scoring(score, event.judges), count)
      expect not advances_after(lines, row.surfer.jersey, marks_scoring(lower, event.judges), count)
    }
  }
}
