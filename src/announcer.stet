// Tells the beach announcer what each surfer needs for every place that they don't have.
import ./announced_need { Need, need_for }
import ./cards { Card }
import ./heat { Heat, Rules, Surfer }
import ./needs
import ./ranking { Places, advances, is_ahead, rivals_of }
import ./results { Row, cards_of, is_row_of, tabulate }
import ./scoring { PanelSize, Score }

// What one line says about a surfer.
type Call = disqualified | in_the_lead | chasing(place: Places, need: Need)

const title = "What each surfer needs\n"

// The section that follows the report.
pub fn announcement(heat: Heat) -> Text {
  // Each surfer's lines are there, in the order of the standings, and there's nothing else.
  claim result.bytes == title.bytes + lines_above(tabulate(heat), tabulate(heat).size, heat.rules)

  rows = tabulate(heat)
  var text: Text = title
  for at, row in rows {
    invariant text.bytes == title.bytes + lines_above(rows, at, heat.rules)

    told = calls(row.card, rivals_in(rows, at), heat.rules.judges)
    for index, call in told {
      invariant text.bytes
        == title.bytes
          + lines_above(rows, at, heat.rules)
          + told[..index].flat_map(each => line(row.surfer.jersey, each, heat.rules.places).bytes)

      text.add(line(row.surfer.jersey, call, heat.rules.places))
    }
  }

  text
}

// The lines for the surfers in `rows[..end]`.
spec fn lines_above(rows: [Row], end: Size, rules: Rules) -> [u8] {
  require end <= rows.size

  if end == 0 { return [] }
  row = rows[end - 1]
  lines_above(rows, end - 1, rules)
    + calls(row.card, rivals_in(rows, end - 1), rules.judges)
      .flat_map(call => line(row.surfer.jersey, call, rules.places).bytes)
}

fn rivals_in(rows: [Row], at: Size) -> List<Card> {
  require at < rows.size

  rivals_of(rows.map(row => row.card), at)
}

// A surfer has a place when they would advance if that many went through.
fn calls(card: Card, rivals: [Card], judges: PanelSize) -> List<Call> {
  spec is_chasing = not card.is_disqualified() and not advances(card, rivals, 1)
  claim if card.is_disqualified() { result == [:disqualified] }
  claim if advances(card, rivals, 1) { result == [:in_the_lead] }

  // Anyone else has one line for each place that they don't have, from the nearest up to 1st.
  spec nearest = rivals.count(rival => not is_ahead(card, rival))
  claim if is_chasing {
    result.size == nearest
      and (every place: Places { advances(card, rivals, place) == (place > nearest) })
      and every at, call in result { call is :chasing(place, _) and place == nearest - at }
  }

  // Each line has `need_for`'s answer. `returns _` says that the call came back, since its claims
  // say nothing about one that doesn't, and the lemmas below rely on them.
  claim every call in result {
    if call is :chasing(place, need) {
      need_for(card, rivals, place, judges) returns _
        and need == need_for(card, rivals, place, judges)
    }
  }

  if card.is_disqualified() { return [:disqualified] }
  if advances(card, rivals, 1) { return [:in_the_lead] }

  var chased = List<Call>()
  for place in reverse 1..rivals.size + 1 {
    invariant chased.size == max(nearest + 1 - place, 0)

    if not advances(card, rivals, place) {
      chased.push(:chasing(place, need_for(card, rivals, place, judges)))
    }
  }

  chased
}

// `cut` is the last place that goes through.
fn line(jersey: Str, call: Call, cut: Places) -> Text {
  match call {
    :disqualified => "{jersey}: disqualified.\n"
    :in_the_lead => "{jersey}: in the lead.\n"
    :chasing(place, need) => {
      to_advance = if place == cut { " (to advance)" } else { "" }
      "{jersey}: for {ordinal(place)}{to_advance}, {wording(need)}.\n"
    }
  }
}

fn wording(need: Need) -> Text {
  match need {
    :one_wave(score) => "needs {score}"
    :two_waves(score, some(total)) =>
      "needs two waves of {score}, or any two that bring the total to {total}"
    :two_waves(score, none) => "needs two waves of {score}"
    :two_waves_fall_short => "no two waves are enough"
    :last_wave_falls_short => "one wave left, and a 10 isn't enough"
    :no_waves_left => "no waves left"
  }
}

fn ordinal(place: Places) -> Text { "{place}{suffix(place / 10 % 10, place % 10)}" }

table suffix(tens: Int, ones: Int) -> Str {
  1 | _ => "th"
  _ | 1 => "st"
  _ | 2 => "nd"
  _ | 3 => "rd"
  _ | _ => "th"
}

spec fn has_line_for(goal: Int, told: [Call]) -> Bool {
  any call in told { call is :chasing(place, _) and place == goal }
}

// No line speaks of more waves than the surfer has left, whether or not they'd be enough. One that
// says how many are left is right.
pub proof fn the_lines_keep_to_the_limit(surfer: Surfer, rivals: [Card], rules: Rules) {
  claim every call in calls(surfer.card(rules), rivals, rules.judges) {
    if call is :chasing(_, need) {
      match need {
        :one_wave(_) => if rules.limit is some(most) { surfer.waves.size + 1 <= most }
        :two_waves(_, _) | :two_waves_fall_short => if rules.limit is some(most) {
          surfer.waves.size + 2 <= most
        }
        :last_wave_falls_short => rules.limit is some(most) and surfer.waves.size + 1 == most
        :no_waves_left => rules.limit is some(most) and surfer.waves.size >= most
      }
    }
  }
}

// The other rows hold the same rivals that a surfer's standing was worked out against.
proof fn the_rivals_are_the_heats(heat: Heat, at: Size, entered: Size) {
  require at < heat.surfers.size, entered < heat.surfers.size
  require is_row_of(tabulate(heat)[at], heat, entered)
  claim is_permutation(rivals_in(tabulate(heat), at), cards_of(heat).without(entered))
}

// The row at `at` is that of the surfer at `entered` in the file.
pub proof fn the_lines_agree_with_the_standings(heat: Heat, at: Size, entered: Size) {
  require at < heat.surfers.size, entered < heat.surfers.size
  require is_row_of(tabulate(heat)[at], heat, entered)

  spec row = tabulate(heat)[at]
  spec told = calls(row.card, rivals_in(tabulate(heat), at), heat.rules.judges)
  spec is_in = row.standing.status is not :disqualified
  claim told.has(:disqualified) == not is_in
  claim told.has(:in_the_lead) == (is_in and row.standing.place == 1 and not row.standing.is_tied)

  // Only a surfer who isn't advancing needs the last place that goes through, and they're asked for
  // the same single wave as in their row.
  claim (row.standing.status is :tied_at_cut | :trailing) == has_line_for(heat.rules.places, told)
  claim every call in told {
    if call is :chasing(place, need) and place == heat.rules.places {
      match need {
        :one_wave(score) => row.outlook == :chasing(:needs(score))
        :no_waves_left => row.outlook == :chasing(:no_waves_left)
        :two_waves(_, _) | :two_waves_fall_short | :last_wave_falls_short =>
          row.outlook == :chasing(:falls_short)
      }
    }
  }

  // Every place above their own has a line, and their own has one just when they share it.
  claim if is_in {
    every goal in 1..=row.standing.place {
      (goal < row.standing.place or row.standing.is_tied) == has_line_for(goal, told)
    }
  }

  the_rivals_are_the_heats(heat, at, entered)
  rivals = rivals_in(tabulate(heat), at)
  others = cards_of(heat).without(entered)
  nearest = rivals.count(rival => not is_ahead(row.card, rival))
  prove nearest == others.count(rival => not is_ahead(row.card, rival))
  if not is_in { return }

  // The standing is counted over the same rivals.
  ranking.only_ties_add_rivals_to_pass(row.card, others, heat.rules.places)
  prove every goal: Places { has_line_for(goal, told) == (goal <= nearest) } by {
    if goal <= nearest {
      prove told[nearest - goal] is :chasing(place, _) and place == goal
    }
  }

  if has_line_for(heat.rules.places, told) {
    prove need_for(row.card, rivals, heat.rules.places, heat.rules.judges) returns _
    needs.order_of_rivals_is_ignored(row.card, rivals, others, heat.rules.places, heat.rules.judges)
  }
}
