// What a surfer needs on one or two more waves, if nobody else's score changes.
import ./cards { Card }
import ./ranking { Places, advances }
import ./scoring {
  Mark, PanelSize, Points, Score, is_possible, marks_giving, possible_scores, wave_score,
}

// Nobody is asked for more than two waves.
pub type WaveCount = Int where 1 <= it <= 2

// The card as it would be after one or two more waves that each score `score`.
fn after_waves(card: Card, score: Score, waves: WaveCount) -> Card {
  if waves == 1 { card.with_wave(score) } else { card.with_wave(score).with_wave(score) }
}

// The lowest score that the judges can give which would advance this surfer, if each of their next
// `waves` waves scored it. It tries each score against the real ranking, so it has no arithmetic of
// its own for penalties or countbacks to get wrong.
pub fn needed_score(
  card: Card,
  rivals: [Card],
  places: Places,
  judges: PanelSize,
  waves: WaveCount = 1,
) -> Score? {
  claim if result is some(needed) {
    is_possible(needed, judges) and advances(after_waves(card, needed, waves), rivals, places)
  }

  claim every score: Score {
    if is_possible(score, judges) and advances(after_waves(card, score, waves), rivals, places) {
      result is some(needed) and needed <= score
    }
  }

  // The search made this call, so a proof can rely on the first claim without supposing that it
  // returns.
  claim if result is some(needed) { after_waves(card, needed, waves) returns _ }

  // There's no such score only when even perfect waves wouldn't do.
  claim (result is none) == not advances(after_waves(card, 10, waves), rivals, places)

  // Under a limit, many surfers have no waves left, so this often saves the search.
  if not advances(after_waves(card, 10, waves), rivals, places) {
    prove every score: Score {
      not advances(after_waves(card, score, waves), rivals, places)
    } by {
      ranking.better_waves_never_hurt(
        after_waves(card, 10, waves),
        after_waves(card, score, waves),
        rivals,
        places,
      )
    }

    return none
  }

  for hundredths in 0..=1000 {
    score: Score = Points.units(hundredths)
    if is_possible(score, judges) and advances(after_waves(card, score, waves), rivals, places) {
      return score
    }
  }

  none
}

// What a surfer's next wave could do for them.
pub type NextWave =
  | needs(Score)
  | falls_short  // They may ride it, but even a 10 wouldn't do.
  | no_waves_left

// Both the standings and the announcer go by this answer.
pub fn next_wave(card: Card, rivals: [Card], places: Places, judges: PanelSize) -> NextWave {
  spec lowest = needed_score(card, rivals, places, judges)
  claim needed_score(card, rivals, places, judges) returns _ and match result {
    :needs(score) => lowest == score
    :falls_short => lowest is none and card.has_waves_left(1)
    :no_waves_left => lowest is none and not card.has_waves_left(1)
  }

  if needed_score(card, rivals, places, judges) is some(score) { return :needs(score) }
  if card.has_waves_left(1) { :falls_short } else { :no_waves_left }
}

// Some marks give exactly the needed score, however large the panel.
pub proof fn the_needed_score_can_be_given(
  card: Card,
  rivals: [Card],
  places: Places,
  judges: PanelSize,
) {
  require judges <= 1 << 48  // No list can hold more marks.
  claim if needed_score(card, rivals, places, judges) is some(needed) {
    marks_giving(needed, judges).size == judges
      and wave_score(marks_giving(needed, judges)) == needed
  }

  if needed_score(card, rivals, places, judges) is some(needed) {
    scoring.every_possible_score_is_a_wave(needed, judges)
  }
}

// Whatever marks the judges give the next wave, the surfer advances just when its score reaches the
// one that they were told they need.
pub proof fn the_needed_score_is_the_truth(
  card: Card,
  rivals: [Card],
  places: Places,
  marks: [Mark],
) {
  require marks.size >= 3
  claim advances(card.with_wave(wave_score(marks)), rivals, places)
    == (needed_score(card, rivals, places, marks.size) is some(needed)
      and wave_score(marks) >= needed)

  // The search passed over no score that these marks could give.
  scoring.every_wave_is_possible(marks)
  score = wave_score(marks)
  if needed_score(card, rivals, places, marks.size) is some(needed) and score >= needed {
    ranking.better_waves_never_hurt(card.with_wave(score), card.with_wave(needed), rivals, places)
  }
}

pub proof fn order_of_rivals_is_ignored(
  card: Card,
  a: [Card],
  b: [Card],
  places: Places,
  judges: PanelSize,
) {
  require is_permutation(a, b)
  claim needed_score(card, a, places, judges) == needed_score(card, b, places, judges)
}

// What it would take for a surfer to get a place.
pub type Need =
  | one_wave(Score)
  | two_waves(score: Score, total: Points?)
  | two_waves_fall_short   // They may ride two more waves, but even 10s wouldn't do.
  | last_wave_falls_short  // They may ride just one more, and a 10 wouldn't do.
  | no_waves_left

// Asks for as few waves as would advance the surfer if `places` went through. That's what it means
// to get a place, so 1 asks for the lead.
pub fn need_for(card: Card, rivals: [Card], places: Places, judges: PanelSize) -> Need {
  claim (result is :one_wave(_)) == advances(card.with_wave(10), rivals, places)
  claim if card.with_wave(10).with_wave(10) returns perfect {
    (result is :two_waves_fall_short | :last_wave_falls_short | :no_waves_left)
      == not advances(perfect, rivals, places)
  } by {
    // Two perfect waves do at least as well as one.
    ranking.better_waves_never_hurt(
      card.with_wave(10).with_wave(10),
      card.with_wave(10),
      rivals,
      places,
    )
  }

  // The answer speaks of two waves only if both would count, and of fewer left only if that's so.
  claim match result {
    :one_wave(_) => true
    :two_waves(_, _) | :two_waves_fall_short => if card.limit is some(most) {
      card.waves.size + 2 <= most
    }
    :last_wave_falls_short => card.limit == card.waves.size + 1
    :no_waves_left => not card.has_waves_left(1)
  }

  spec single = needed_score(card, rivals, places, judges)
  claim needed_score(card, rivals, places, judges) returns _
    and if result is :one_wave(score) { single == score } else { single is none }
  claim if result is :two_waves(score, total) {
    score == needed_score(card, rivals, places, judges, waves: 2)
      and total == sure_total(card, rivals, places, judges)
  }

  match next_wave(card, rivals, places, judges) {
    :needs(score) => :one_wave(score)
    :no_waves_left => :no_waves_left
    :falls_short if not card.has_waves_left(2) => :last_wave_falls_short
    :falls_short => {
      score = needed_score(card, rivals, places, judges, waves: 2) else return :two_waves_fall_short
      :two_waves(score, sure_total(card, rivals, places, judges))
    }
  }
}

// Whether some two scores from this panel would bring the card's total to exactly `total`.
spec fn can_total(total: Points, card: Card, judges: PanelSize) -> Bool {
  any first in possible_scores(judges), second in possible_scores(judges) {
    card.with_wave(first).with_wave(second).total() == total
  }
}

// Whether every two that bring it to `total` or more would get the place.
spec fn is_enough(
  total: Points,
  card: Card,
  rivals: [Card],
  places: Places,
  judges: PanelSize,
) -> Bool {
  every first in possible_scores(judges), second in possible_scores(judges) {
    if card.with_wave(first).with_wave(second).total() >= total {
      advances(card.with_wave(first).with_wave(second), rivals, places)
    }
  }
}

spec fn is_sure(
  total: Points,
  card: Card,
  rivals: [Card],
  places: Places,
  judges: PanelSize,
) -> Bool {
  can_total(total, card, judges) and is_enough(total, card, rivals, places, judges)
}

// The lowest sure total. It's none if even the highest total can lose a countback.
//
// There can be a million pairs of scores. But a better wave never hurts, so as the first wave gets
// better, the second one that matters can only get lower. Each search walks along that edge.
fn sure_total(card: Card, rivals: [Card], places: Places, judges: PanelSize) -> Points? {
  claim if result is some(lowest) { is_sure(lowest, card, rivals, places, judges) }
  claim every total: Points {
    if is_sure(total, card, rivals, places, judges) { result is some(lowest) and lowest <= total }
  }

  lowest_total_from(card, total_above_every_miss(card, rivals, places, judges), judges)
}

// A hundredth more than the highest total that two more waves can give without getting the place.
fn total_above_every_miss(card: Card, rivals: [Card], places: Places, judges: PanelSize) -> Points {
  claim is_enough(result, card, rivals, places, judges)
  claim result == 0 or not is_enough(result - 0.01, card, rivals, places, judges)

  scores = possible_scores(judges)
  var above: Points = 0, misses = scores.size
  for at, first in scores {
    // A second wave from `misses` up gets the place, with this first wave or any better one.
    invariant every later in at..scores.size, high in misses..scores.size {
      advances(card.with_wave(scores[later]).with_wave(scores[high]), rivals, places)
    }

    // Every miss with an earlier first wave is below `above`.
    invariant every earlier in 0..at, second in scores {
      card.with_wave(scores[earlier]).with_wave(second).total() < above
        or advances(card.with_wave(scores[earlier]).with_wave(second), rivals, places)
    }

    after = card.with_wave(first)
    while misses > 0 and advances(after.with_wave(scores[misses - 1]), rivals, places) {
      invariant 0 <= misses <= scores.size
      invariant every later in at..scores.size, high in misses..scores.size {
        advances(card.with_wave(scores[later]).with_wave(scores[high]), rivals, places)
      }

      prove every later in at..scores.size {
        advances(card.with_wave(scores[later]).with_wave(scores[misses - 1]), rivals, places)
      } by {
        better_pairs_never_hurt(
          card,
          first,
          scores[misses - 1],
          scores[later],
          scores[misses - 1],
          rivals,
          places,
        )
      }

      misses -= 1
    }

    if misses > 0 {
      // No lower second wave gives a higher total.
      prove every low in 0..misses {
        after.with_wave(scores[low]).total() <= after.with_wave(scores[misses - 1]).total()
      }

      above = max(above, after.with_wave(scores[misses - 1]).total() + 0.01)
    }
  }

  above
}

// The lowest total of at least `floor` that two more waves can give.
fn lowest_total_from(card: Card, floor: Points, judges: PanelSize) -> Points? {
  claim if result is some(found) { found >= floor and can_total(found, card, judges) }
  claim every total: Points {
    if total >= floor and can_total(total, card, judges) {
      result is some(found) and found <= total
    }
  }

  scores = possible_scores(judges)
  var lowest: Points? = none, too_low = scores.size
  for at, first in scores {
    invariant every later in at..scores.size, high in too_low..scores.size {
      card.with_wave(scores[later]).with_wave(scores[high]).total() >= floor
    }

    invariant every earlier in 0..at, second in scores {
      card.with_wave(scores[earlier]).with_wave(second).total() < floor
        or (lowest is some(found)
          and found <= card.with_wave(scores[earlier]).with_wave(second).total())
    }

    after = card.with_wave(first)
    while too_low > 0 and after.with_wave(scores[too_low - 1]).total() >= floor {
      invariant 0 <= too_low <= scores.size
      invariant every later in at..scores.size, high in too_low..scores.size {
        card.with_wave(scores[later]).with_wave(scores[high]).total() >= floor
      }

      too_low -= 1
    }

    if too_low == scores.size { continue }
    total = after.with_wave(scores[too_low]).total()
    lowest = min(lowest else total, total)
  }

  lowest
}

// Whatever marks the judges give the next two waves, a surfer who gets what they were told they
// need has the place, and one whose waves all fall short of the score doesn't.
pub proof fn the_announced_need_is_the_truth(
  card: Card,
  rivals: [Card],
  places: Places,
  first_marks: [Mark],
  second_marks: [Mark],
) {
  require first_marks.size >= 3, second_marks.size == first_marks.size

  spec first = wave_score(first_marks)
  spec second = wave_score(second_marks)
  spec after_one = card.with_wave(first)
  spec after_two = after_one.with_wave(second)
  claim match need_for(card, rivals, places, first_marks.size) {
    :one_wave(needed) => advances(after_one, rivals, places) == (first >= needed)
    :two_waves(needed, total) => not advances(after_one, rivals, places)
      and if min(first, second) >= needed { advances(after_two, rivals, places) }
      and if max(first, second) < needed { not advances(after_two, rivals, places) }
      and if total is some(sure) and after_two.total() >= sure {
        advances(after_two, rivals, places)
      }
    :two_waves_fall_short | :last_wave_falls_short | :no_waves_left =>
      not advances(after_one, rivals, places) and not advances(after_two, rivals, places)
  }

  the_needed_score_is_the_truth(card, rivals, places, first_marks)
  scoring.every_wave_is_possible(first_marks)
  scoring.every_wave_is_possible(second_marks)
  prove possible_scores(first_marks.size).has(first)
    and possible_scores(first_marks.size).has(second)
  prove if sure_total(card, rivals, places, first_marks.size) is some(sure)
      and after_two.total() >= sure {
    advances(after_two, rivals, places)
  }

  higher = max(first, second)
  better_pairs_never_hurt(card, first, second, higher, higher, rivals, places)
  if needed_score(card, rivals, places, first_marks.size, waves: 2) is some(needed)
      and min(first, second) >= needed {
    better_pairs_never_hurt(card, needed, needed, first, second, rivals, places)
  }
}

proof fn better_pairs_never_hurt(
  card: Card,
  first: Score,
  second: Score,
  better_first: Score,
  better_second: Score,
  rivals: [Card],
  places: Places,
) {
  require better_first >= first, better_second >= second

  spec pair = card.with_wave(first).with_wave(second)
  spec better = card.with_wave(better_first).with_wave(better_second)
  claim if advances(pair, rivals, places) { advances(better, rivals, places) }

  ranking.better_waves_never_hurt(better, pair, rivals, places)
}
