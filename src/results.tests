import ./heat_file
import ./model { Event }

test "a heat's results match the model" (event: Event) {
  rows = tabulate(heat_file.parse(event.lines().join("\n")))
  outcomes = event.outcomes()
  expect rows.map(row => row.surfer.jersey) == outcomes.map(outcome => model.jersey(outcome.at))

  for position, outcome in outcomes {
    row = rows[position]
    expect row.surfer.waves.map(wave => wave.score.units) == outcome.scores
    expect row.standing.place == outcome.place
    expect row.standing.is_tied == outcome.is_tied
    if outcome.is_disqualified {
      expect row.standing.status == :disqualified and row.needed is none
      continue
    }

    expect row.card.total().units == outcome.total
    if outcome.advances {
      expect row.standing.status == :advancing and row.needed is none
    } else {
      expect (row.standing.status == :trailing) == (outcome.place > event.advance)
      expect row.needed.map(score => score.units) == outcome.needed
    }
  }
}
