import ./helpers { advances_after, heat_of, marks_adding_up_to, typed }
import ./model { Event }

test "a heat's results match the model" (event: Event) {
  rows = tabulate(heat_of(event))
  outcomes = event.outcomes()
  expect rows.map(row => row.surfer.jersey) == outcomes.map(outcome => model.jersey(outcome.at))

  for position, outcome in outcomes {
    row = rows[position]
    expect row.surfer.waves.map(wave => wave.score.units) == outcome.scores
    expect row.standing.place == outcome.place
    expect row.standing.is_tied == outcome.is_tied
    if outcome.is_disqualified {
      expect row.standing.status == :disqualified and row.needed is none
      continue
    }

    expect row.card.total().units == outcome.total
    if outcome.advances {
      expect row.standing.status == :advancing and row.needed is none
    } else {
      expect (row.standing.status == :trailing) == (outcome.place > event.advance)
      expect row.needed.map(score => score.units) == outcome.needed
    }
  }
}

test "adding the needed wave to the file advances a surfer, and a tenth less doesn't" (
  event: Event,
) {
  kept = event.judges - 2
  lines = event.lines()
  for row in tabulate(heat_of(event)) {
    if row.standing.status is :advancing { continue }
    jersey = row.surfer.jersey
    needed = row.needed else {
      expect not advances_after(lines, jersey, typed(marks_adding_up_to(100 * kept, event.judges)))
      continue
    }

    // The lowest sum of marks that rounds to the needed score.
    tenths = ((2 * needed.units - 1) * kept).ceil_div(20)
    expect advances_after(lines, jersey, typed(marks_adding_up_to(tenths, event.judges)))
    expect not advances_after(lines, jersey, typed(marks_adding_up_to(tenths - 1, event.judges)))
  }
}

// Two marks that add up to `tenths`, and a missing one.
fn two_marks_of_three(tenths: Int) -> Text {
  higher = min(tenths, 100)
  "{model.written(higher)} - {model.written(tenths - higher)}"
}

test "the needed score is as true for a wave that only two judges mark" (any_panel: Event) {
  event = Event { ..any_panel, judges: 3 }
  lines = event.lines()
  for row in tabulate(heat_of(event)) {
    if row.standing.status is :advancing { continue }
    expect advances_after(lines, row.surfer.jersey, two_marks_of_three(200))
      == (row.needed is not none)
    needed = row.needed else continue

    // The lowest sum of two marks whose average rounds up to the needed score.
    tenths = 2 * (needed.units / 10) - 1
    expect advances_after(lines, row.surfer.jersey, two_marks_of_three(tenths))
    expect not advances_after(lines, row.surfer.jersey, two_marks_of_three(tenths - 1))
  }
}
