// Tells the beach announcer what each surfer needs for every place that they don't have.
import ./cards { Card }
import ./heat { Heat }
import ./needs { Need, need_for }
import ./ranking { Places, advances, rivals_of }
import ./results { Row, tabulate }
import ./scoring { PanelSize }

// What one line says about a surfer.
type Call = disqualified | in_the_lead | chasing(place: Places, need: Need)

// The section that follows the report.
pub fn announcement(heat: Heat) -> Text {
  rows = tabulate(heat)
  var text = "What each surfer needs\n"
  for at, row in rows {
    for call in calls(row.card, rivals_in(rows, at), heat.rules.judges) {
      text.add(line(row.surfer.jersey, call, heat.rules.places))
    }
  }

  text
}

fn rivals_in(rows: [Row], at: Size) -> List<Card> {
  require at < rows.size

  rivals_of(rows.map(row => row.card), at)
}

// A surfer has a place when they would advance if that many went through.
fn calls(card: Card, rivals: [Card], judges: PanelSize) -> List<Call> {
  if card.is_disqualified() { return [:disqualified] }
  if advances(card, rivals, 1) { return [:in_the_lead] }

  var chased = List<Call>()
  for place in reverse 1..rivals.size + 1 {
    if not advances(card, rivals, place) {
      chased.push(:chasing(place, need_for(card, rivals, place, judges)))
    }
  }

  chased
}

// `cut` is the last place that goes through.
fn line(jersey: Str, call: Call, cut: Places) -> Text {
  match call {
    :disqualified => "{jersey}: disqualified.\n"
    :in_the_lead => "{jersey}: in the lead.\n"
    :chasing(place, need) => {
      to_advance = if place == cut { " (to advance)" } else { "" }
      "{jersey}: for {ordinal(place)}{to_advance}, {wording(need)}.\n"
    }
  }
}

fn wording(need: Need) -> Text {
  match need {
    :one_wave(score) => "needs {score}"
    :two_waves(score, some(total)) =>
      "needs two waves of {score}, or any two that bring the total to {total}"
    :two_waves(score, none) => "needs two waves of {score}"
    :out_of_reach => "no two waves are enough"
  }
}

fn ordinal(place: Places) -> Text { "{place}{suffix(place / 10 % 10, place % 10)}" }

table suffix(tens: Int, ones: Int) -> Str {
  1 | _ => "th"
  _ | 1 => "st"
  _ | 2 => "nd"
  _ | 3 => "rd"
  _ | _ => "th"
}
