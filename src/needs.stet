// The score that a surfer needs to advance, if nobody else's changes.
import ./cards { Card }
import ./ranking { Places, advances }
import ./scoring { Mark, PanelSize, Points, Score, is_possible, marks_giving, wave_score }

// Nobody is asked for more than two waves.
pub type WaveCount = Int where 1 <= it <= 2

// The card as it would be after one or two more waves that each score `score`.
pub fn after_waves(card: Card, score: Score, waves: WaveCount) -> Card {
  if waves == 1 { card.with_wave(score) } else { card.with_wave(score).with_wave(score) }
}

// The lowest score that the judges can give which would advance this surfer, if each of their next
// `waves` waves scored it. It tries each score against the real ranking, so it has no arithmetic of
// its own for penalties or countbacks to get wrong.
pub fn needed_score(
  card: Card,
  rivals: [Card],
  places: Places,
  judges: PanelSize,
  waves: WaveCount = 1,
) -> Score? {
  claim if result is some(needed) {
    is_possible(needed, judges) and advances(after_waves(card, needed, waves), rivals, places)
  }

  claim every score: Score {
    if is_possible(score, judges) and advances(after_waves(card, score, waves), rivals, places) {
      result is some(needed) and needed <= score
    }
  }

  // A claim says nothing about a call that doesn't return, and a call that grows a list, as this
  // one does, could run out of memory. `returns _` records that the search made it and it came
  // back, so a proof can use the first claim without supposing that.
  claim if result is some(needed) { after_waves(card, needed, waves) returns _ }

  // There's no such score only when even perfect waves wouldn't do.
  claim (result is none) == not advances(after_waves(card, 10, waves), rivals, places)

  // Under a limit, many surfers have no waves left, so this often saves the search.
  if not advances(after_waves(card, 10, waves), rivals, places) {
    prove every score: Score {
      not advances(after_waves(card, score, waves), rivals, places)
    } by {
      ranking.better_waves_never_hurt(
        after_waves(card, 10, waves),
        after_waves(card, score, waves),
        rivals,
        places,
      )
    }

    return none
  }

  for hundredths in 0..=1000 {
    score: Score = Points.units(hundredths)
    if is_possible(score, judges) and advances(after_waves(card, score, waves), rivals, places) {
      return score
    }
  }

  none
}

// What a surfer's next wave could do for them.
pub type NextWave =
  | needs(Score)
  | falls_short  // They may ride it, but even a 10 wouldn't do.
  | no_waves_left

// Both the standings and the announcer go by this answer.
pub fn next_wave(card: Card, rivals: [Card], places: Places, judges: PanelSize) -> NextWave {
  // This call is made below. `returns _` says that it came back, so callers can use its claims.
  spec lowest = needed_score(card, rivals, places, judges)
  claim needed_score(card, rivals, places, judges) returns _ and match result {
    :needs(score) => lowest == score
    :falls_short => lowest is none and card.has_waves_left(1)
    :no_waves_left => lowest is none and not card.has_waves_left(1)
  }

  if needed_score(card, rivals, places, judges) is some(score) { return :needs(score) }
  if card.has_waves_left(1) { :falls_short } else { :no_waves_left }
}

// Some marks give exactly the needed score, however large the panel.
pub proof fn the_needed_score_can_be_given(
  card: Card,
  rivals: [Card],
  places: Places,
  judges: PanelSize,
) {
  require judges <= 1 << 48  // No list can hold more marks.
  claim if needed_score(card, rivals, places, judges) is some(needed) {
    marks_giving(needed, judges).size == judges
      and wave_score(marks_giving(needed, judges)) == needed
  }

  if needed_score(card, rivals, places, judges) is some(needed) {
    scoring.every_possible_score_is_a_wave(needed, judges)
  }
}

// Whatever marks the judges give the next wave, the surfer advances just when its score reaches the
// one that they were told they need.
pub proof fn the_needed_score_is_the_truth(
  card: Card,
  rivals: [Card],
  places: Places,
  marks: [Mark],
) {
  require marks.size >= 3
  claim advances(card.with_wave(wave_score(marks)), rivals, places)
    == (needed_score(card, rivals, places, marks.size) is some(needed)
      and wave_score(marks) >= needed)

  // The search passed over no score that these marks could give.
  scoring.every_wave_is_possible(marks)
  score = wave_score(marks)
  if needed_score(card, rivals, places, marks.size) is some(needed) and score >= needed {
    ranking.better_waves_never_hurt(card.with_wave(score), card.with_wave(needed), rivals, places)
  }
}

pub proof fn order_of_rivals_is_ignored(
  card: Card,
  a: [Card],
  b: [Card],
  places: Places,
  judges: PanelSize,
) {
  require is_permutation(a, b)
  claim needed_score(card, a, places, judges) == needed_score(card, b, places, judges)
}
