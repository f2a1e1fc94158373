// Lays out a heat's results for the scorer. It prints the ranking's own numbers, and rounds
// nothing.
import unicode
import ./cards { Penalty, WaveLimit }
import ./heat { Heat, Rules, StandIn, Surfer }
import ./needs { NextWave }
import ./ranking { advances }
import ./results { Row, cards_of, is_row_of, tabulate }
import ./scoring { PanelSize, Points }

pub fn report(heat: Heat) -> Text {
  // Every wave with a missing mark gets its note, whoever rode it and wherever they placed.
  claim every surfer in heat.surfers { has_stand_in_notes(result, surfer, heat.rules.judges) }

  // So does every wave that's over the limit.
  claim every surfer in heat.surfers { has_over_limit_notes(result, surfer, heat.rules.limit) }

  rows = tabulate(heat)
  all_notes = notes(rows, heat.rules)

  // Every surfer has a row, so their notes are among these, which end the report.
  prove every surfer in heat.surfers { has_stand_in_notes(all_notes, surfer, heat.rules.judges) }
  prove every surfer in heat.surfers { has_over_limit_notes(all_notes, surfer, heat.rules.limit) }
  spec ending = all_notes

  sections: List<Text> = [heading(heat), standings(rows), waves(rows), all_notes]
  text = sections.filter(section => not section.is_empty()).join("\n")
  prove text.ends_with(ending)
  text
}

spec fn has_stand_in_notes(text: Str, surfer: Surfer, judges: PanelSize) -> Bool {
  every index, wave in surfer.waves {
    if wave.stand_in is some(stand_in) {
      text.contains(stand_in_note(surfer.jersey, index, stand_in, judges))
    }
  }
}

spec fn has_over_limit_notes(text: Str, surfer: Surfer, limit: WaveLimit?) -> Bool {
  if limit is some(most) {
    every index in most..surfer.waves.size { text.contains(over_limit_note(surfer.jersey, index)) }
  }
}

table effect(penalty: Penalty) -> Str {
  :halve  => "halves"
  :remove => "removes"
}

fn heading(heat: Heat) -> Text {
  title = if heat.title is some(text) { "{text}\n" } else { "" }
  advance = if heat.rules.places == 1 {
    "The winner advances"
  } else {
    "The top {heat.rules.places} advance"
  }

  limit = if heat.rules.limit is some(most) { " Only the first {most} waves count." } else { "" }
  "{title}{heat.rules.judges} judges. {advance}. Interference {effect(heat.rules.penalty)} the second-best wave.{limit}\n"
}

fn standings(rows: [Row]) -> Text {
  var lines: List<List<Text>> = [["Place", "Surfer", "Total", "Best", "Second", "Status"]]
  for row in rows { lines.push(standings_line(row)) }
  unicode.format_table(lines, [:left, :left, :right, :right, :right, :left])
}

fn standings_line(row: Row) -> List<Text> {
  claim result.size == 6 and result[5] == status(row)

  // The numbers that are shown read back as the very ones that were ranked.
  claim if row.card.sanction is not :disqualified {
    Points.read(result[2]) == row.card.total()
      and (row.card.waves.size < 1 or Points.read(result[3]) == row.card.counted(0))
      and (row.card.waves.size < 2 or Points.read(result[4]) == row.card.counted(1))
  }

  // No number is shown for a wave that wasn't ridden, or for a disqualified surfer.
  claim every rank in row.card.waves.size..2 { result[3 + rank] == "-" }
  claim if row.card.sanction is :disqualified {
    result[0] == "-" and result[2] == "-" and result[3] == "-" and result[4] == "-"
  }

  // The place has "(tie)" after it just when there's a tie.
  claim if row.card.sanction is not :disqualified {
    result[0] == "{row.standing.place}" + if row.standing.is_tied { " (tie)" } else { "" }
  }

  surfer = if row.surfer.name.is_empty() {
    row.surfer.jersey
  } else {
    "{row.surfer.name} ({row.surfer.jersey})"
  }

  if row.card.is_disqualified() { return ["-", surfer, "-", "-", "-", status(row)] }
  place = if row.standing.is_tied { "{row.standing.place} (tie)" } else { "{row.standing.place}" }
  [place, surfer, "{row.card.total()}", wave_cell(row, 0), wave_cell(row, 1), status(row)]
}

// What the standings show for the best wave at rank 0, and for the second best at rank 1.
fn wave_cell(row: Row, rank: Size) -> Text {
  if rank < row.card.waves.size { "{row.card.counted(rank)}" } else { "-" }
}

fn status(row: Row) -> Text {
  claim (result == "advancing") == (row.outlook is :advancing)
  claim if row.outlook is :chasing(need) {
    match need {
      :needs(score) => result.ends_with("needs {score}")
      :falls_short => result.ends_with("no single wave is enough")
      :no_waves_left => result.ends_with("no waves left")
    }
  }

  match row.outlook {
    :advancing => "advancing"
    :disqualified => "disqualified"
    :chasing(need) if row.standing.status is :tied_at_cut => "tied at the cut, {wording(need)}"
    :chasing(need) => wording(need)
  }
}

fn wording(need: NextWave) -> Text {
  match need {
    :needs(score) => "needs {score}"
    :falls_short => "no single wave is enough"
    :no_waves_left => "no waves left"
  }
}

spec fn is_told(text: Str, words: Str) -> Bool {
  text == words or text.bytes == "tied at the cut, ".bytes + words.bytes
}

// A row says "advancing" just when the ranking does.
pub proof fn the_status_agrees_with_the_standing(heat: Heat, at: Size, row: Row) {
  require at < heat.surfers.size, is_row_of(row, heat, at)
  claim (status(row) == "advancing") == (row.standing.status is :advancing)
}

// A surfer who has a place to chase is told that they have no waves left just when that's so.
// They're told that no wave is enough just when they may ride one, and a 10 wouldn't do.
pub proof fn the_status_keeps_to_the_limit(heat: Heat, at: Size, row: Row) {
  require at < heat.surfers.size, is_row_of(row, heat, at)

  spec is_chasing = row.standing.status is :tied_at_cut | :trailing
  spec is_used_up = heat.rules.limit is some(most) and row.surfer.waves.size >= most
  claim is_told(status(row), "no waves left") == (is_chasing and is_used_up)
  claim is_told(status(row), "no single wave is enough")
    == (is_chasing
      and not is_used_up
      and not advances(row.card.with_wave(10), cards_of(heat).without(at), heat.rules.places))
}

fn waves(rows: [Row]) -> Text {
  if rows.all(row => row.surfer.waves.is_empty()) { return "" }
  "Waves, in the order ridden\n" + unicode.format_table(rows.map(waves_line), [])
}

fn waves_line(row: Row) -> List<Text> {
  // Every wave is shown, even if it's over the limit.
  claim result.size == 1 + row.surfer.waves.size
  claim every index, wave in row.surfer.waves { result[1 + index].ends_with("{wave.score}") }

  var line: List<Text> = [row.surfer.jersey]
  for wave in row.surfer.waves { line.push("{wave.score}".pad_start("10.00".size)) }
  line
}

// Explains whatever a reader couldn't work out from the two tables.
fn notes(rows: [Row], rules: Rules) -> Text {
  claim every row in rows { has_stand_in_notes(result, row.surfer, rules.judges) }
  claim every row in rows { has_over_limit_notes(result, row.surfer, rules.limit) }

  var text = ""
  for at, row in rows {
    if countback_note(row, rows[..at]) is some(note) { text.add("{note}\n") }
    if interference_note(row) is some(note) { text.add("{note}\n") }
    for index, wave in row.surfer.waves {
      stand_in = wave.stand_in else continue
      text.add("{stand_in_note(row.surfer.jersey, index, stand_in, rules.judges)}\n")
    }

    if rules.limit is some(most) {
      for index in most..row.surfer.waves.size {
        text.add("{over_limit_note(row.surfer.jersey, index)}\n")
      }
    }
  }

  text
}

fn stand_in_note(jersey: Str, index: Size, stand_in: StandIn, judges: PanelSize) -> Text {
  claim result.starts_with("{jersey}: wave {index + 1} uses {stand_in.mark} for ")
  claim result.ends_with(", the average of only two judges.") == (judges - stand_in.count == 2)

  missing = stand_in.count.with_noun("missing mark")
  warning = if judges - stand_in.count == 2 { ", the average of only two judges" } else { "" }
  "{jersey}: wave {index + 1} uses {stand_in.mark} for {missing}{warning}."
}

fn over_limit_note(jersey: Str, index: Size) -> Text {
  "{jersey}: wave {index + 1} is over the limit, and doesn't count."
}

fn countback_note(row: Row, above: [Row]) -> Text? {
  if row.card.is_disqualified() { return none }
  ahead = try above.last_where(other => other.standing.place < row.standing.place)
  if ahead.card.total() != row.card.total() { return none }
  "{row.surfer.jersey}: behind {ahead.surfer.jersey} on countback."
}

fn interference_note(row: Row) -> Text? {
  jersey = row.surfer.jersey
  match row.card.sanction {
    :clean => none
    :penalized(penalty) if row.card.waves.size < 2 =>
      "{jersey}: interference {effect(penalty)} the second-best wave, once there is one."
    :penalized(penalty) =>
      "{jersey}: interference {effect(penalty)} the second-best wave, {row.card.wave(1)}."
    :disqualified => "{jersey}: disqualified for {row.surfer.interferences} interferences."
  }
}
