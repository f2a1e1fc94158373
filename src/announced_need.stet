// What the announcer says that a surfer needs for a place, in one wave or else in two.
import ./cards { Card }
import ./needs { needed_score, next_wave }
import ./ranking { Places, advances }
import ./scoring { Mark, PanelSize, Points, Score, possible_scores, wave_score }
import ./sure_total { sure_total }

// What it would take for a surfer to get a place.
pub type Need =
  | one_wave(Score)
  | two_waves(score: Score, total: Points?)
  | two_waves_fall_short   // They may ride two more waves, but even 10s wouldn't do.
  | last_wave_falls_short  // They may ride just one more, and a 10 wouldn't do.
  | no_waves_left

// Asks for as few waves as would advance the surfer if `places` went through. That's what it means
// to get a place, so 1 asks for the lead.
pub fn need_for(card: Card, rivals: [Card], places: Places, judges: PanelSize) -> Need {
  claim (result is :one_wave(_)) == advances(card.with_wave(10), rivals, places)

  // Adding a wave could run out of memory, and not every answer tries two. So `returns` limits this
  // claim to where that card can be made.
  claim if card.with_wave(10).with_wave(10) returns perfect {
    (result is :two_waves_fall_short | :last_wave_falls_short | :no_waves_left)
      == not advances(perfect, rivals, places)
  } by {
    // Two perfect waves do at least as well as one.
    ranking.better_waves_never_hurt(
      card.with_wave(10).with_wave(10),
      card.with_wave(10),
      rivals,
      places,
    )
  }

  // The answer speaks of two waves only if both would count, and of fewer left only if that's so.
  claim match result {
    :one_wave(_) => true
    :two_waves(_, _) | :two_waves_fall_short => if card.limit is some(most) {
      card.waves.size + 2 <= most
    }
    :last_wave_falls_short => card.limit == card.waves.size + 1
    :no_waves_left => not card.has_waves_left(1)
  }

  // The figures are the searches' own. Every answer runs the search for one wave, and `returns _`
  // says that it came back, since its claims say nothing about a call that doesn't.
  spec single = needed_score(card, rivals, places, judges)
  claim needed_score(card, rivals, places, judges) returns _
    and if result is :one_wave(score) { single == score } else { single is none }
  claim if result is :two_waves(score, total) {
    score == needed_score(card, rivals, places, judges, waves: 2)
      and total == sure_total(card, rivals, places, judges)
  }

  match next_wave(card, rivals, places, judges) {
    :needs(score) => :one_wave(score)
    :no_waves_left => :no_waves_left
    :falls_short if not card.has_waves_left(2) => :last_wave_falls_short
    :falls_short => {
      score = needed_score(card, rivals, places, judges, waves: 2) else return :two_waves_fall_short
      :two_waves(score, sure_total(card, rivals, places, judges))
    }
  }
}

// Whatever marks the judges give the next two waves, a surfer who gets what they were told they
// need has the place, and one whose waves all fall short of the score doesn't.
pub proof fn the_announced_need_is_the_truth(
  card: Card,
  rivals: [Card],
  places: Places,
  first_marks: [Mark],
  second_marks: [Mark],
) {
  require first_marks.size >= 3, second_marks.size == first_marks.size

  spec first = wave_score(first_marks)
  spec second = wave_score(second_marks)
  spec after_one = card.with_wave(first)
  spec after_two = after_one.with_wave(second)
  claim match need_for(card, rivals, places, first_marks.size) {
    :one_wave(needed) => advances(after_one, rivals, places) == (first >= needed)
    :two_waves(needed, total) => not advances(after_one, rivals, places)
      and if min(first, second) >= needed { advances(after_two, rivals, places) }
      and if max(first, second) < needed { not advances(after_two, rivals, places) }
      and if total is some(sure) and after_two.total() >= sure {
        advances(after_two, rivals, places)
      }
    :two_waves_fall_short | :last_wave_falls_short | :no_waves_left =>
      not advances(after_one, rivals, places) and not advances(after_two, rivals, places)
  }

  needs.the_needed_score_is_the_truth(card, rivals, places, first_marks)
  scoring.every_wave_is_possible(first_marks)
  scoring.every_wave_is_possible(second_marks)
  prove possible_scores(first_marks.size).has(first)
    and possible_scores(first_marks.size).has(second)
  prove if sure_total(card, rivals, places, first_marks.size) is some(sure)
      and after_two.total() >= sure {
    advances(after_two, rivals, places)
  }

  higher = max(first, second)
  ranking.better_pairs_never_hurt(card, first, second, higher, higher, rivals, places)
  if needed_score(card, rivals, places, first_marks.size, waves: 2) is some(needed)
      and min(first, second) >= needed {
    ranking.better_pairs_never_hurt(card, needed, needed, first, second, rivals, places)
  }
}
