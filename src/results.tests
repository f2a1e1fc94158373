import ./helpers { advances_after, heat_of, marks_adding_up_to, typed }
import ./model { Event }

test "a heat's results match the model" (event: Event) {
  rows = tabulate(heat_of(event))
  outcomes = event.outcomes()
  expect rows.map(row => row.surfer.jersey) == outcomes.map(outcome => model.jersey(outcome.at))

  for position, outcome in outcomes {
    row = rows[position]
    expect row.surfer.waves.map(wave => wave.score.units) == outcome.scores
    expect row.standing.place == outcome.place
    expect row.standing.is_tied == outcome.is_tied
    if outcome.is_disqualified {
      expect row.standing.status == :disqualified and row.outlook == :disqualified
      continue
    }

    expect row.card.total().units == outcome.total
    if outcome.advances {
      expect row.standing.status == :advancing and row.outlook == :advancing
    } else {
      expect (row.standing.status == :trailing) == (outcome.place > event.advance)
      expect match row.outlook {
        :chasing(:needs(score)) => score.units == outcome.needed
        :chasing(:falls_short | :no_waves_left) => outcome.needed is none
        :advancing | :disqualified => false
      }
    }
  }
}

test "adding the needed wave to the file advances a surfer, and a tenth less doesn't" (
  event: Event,
) {
  kept = event.judges - 2
  lines = event.lines()
  for row in tabulate(heat_of(event)) {
    if row.standing.status is :advancing { continue }
    jersey = row.surfer.jersey
    :chasing(:needs(needed)) = row.outlook else {
      expect not advances_after(lines, jersey, typed(marks_adding_up_to(100 * kept, event.judges)))
      continue
    }

    // The lowest sum of marks that rounds to the needed score.
    tenths = ((2 * needed.units - 1) * kept).ceil_div(20)
    expect advances_after(lines, jersey, typed(marks_adding_up_to(tenths, event.judges)))
    expect not advances_after(lines, jersey, typed(marks_adding_up_to(tenths - 1, event.judges)))
  }
}
