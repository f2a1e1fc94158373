// Applies the ranking and the needed scores to a whole heat.
import ./cards { Card }
import ./heat { Heat, Rules, Surfer, Wave }
import ./needs { NextWave, next_wave }
import ./ranking { Places, Standing, is_ahead, rivals_of, standing }
import ./scoring { Mark, wave_score, with_stand_ins }

// A surfer who is trailing or tied at the cut is chasing a place.
pub type Outlook = advancing | disqualified | chasing(NextWave)

pub data Row { surfer: Surfer, card: Card, standing: Standing, outlook: Outlook }

// Everyone's card, in the file's order.
pub spec fn cards_of(heat: Heat) -> List<Card> {
  heat.surfers.map(surfer => surfer.card(heat.rules))
}

// Whether `row` has the surfer at `at` and their own card, with the standing and the outlook
// that this card gets against all the other cards in the heat. `returns _` says that the search
// came back. Its claims say nothing about a call that doesn't, and the lemmas about a row rely on
// them.
pub spec fn is_row_of(row: Row, heat: Heat, at: Size) -> Bool {
  require at < heat.surfers.size

  rivals = cards_of(heat).without(at)
  row.surfer == heat.surfers[at]
    and row.card == cards_of(heat)[at]
    and row.standing == standing(row.card, rivals, heat.rules.places)
    and match row.outlook {
      :advancing => row.standing.status is :advancing
      :disqualified => row.standing.status is :disqualified
      :chasing(need) => row.standing.status is :tied_at_cut | :trailing
        and next_wave(row.card, rivals, heat.rules.places, heat.rules.judges) returns _
        and need == next_wave(row.card, rivals, heat.rules.places, heat.rules.judges)
    }
}

// One row for each surfer, from first place to last. Tied surfers stay in the file's order.
pub fn tabulate(heat: Heat) -> List<Row> {
  claim result.size == heat.surfers.size
  claim every at in 1..result.size { result[at - 1].standing.place <= result[at].standing.place }

  // Nobody is left out or listed twice, and each row is right for its surfer.
  claim is_permutation(result.map(row => row.surfer), heat.surfers)
  claim is_permutation(result.map(row => row.card), cards_of(heat))
  claim every row in result {
    any at in 0..heat.surfers.size { is_row_of(row, heat, at) }
  }

  // No more rows say "advancing" than there are places.
  claim result.count(row => row.standing.status is :advancing) <= heat.rules.places

  // Nobody is listed below a surfer whom they beat.
  claim every upper in 0..result.size, lower in upper..result.size {
    not is_ahead(result[lower].card, result[upper].card)
  }

  cards = heat.surfers.map(surfer => surfer.card(heat.rules))
  var rows = List.filled_by(cards.size, at => {
    row_for(heat.surfers[at], cards[at], rivals_of(cards, at), heat.rules)
  })

  prove identical(cards, cards_of(heat))
  prove every at, row in rows { is_row_of(row, heat, at) }
  prove identical(rows.map(row => row.surfer), heat.surfers)
  prove identical(rows.map(row => row.card), cards)
  proof rows_never_overfill(rows, cards, heat.rules.places)

  // Nobody is ahead of themselves, so every place can be counted over the same list of cards.
  prove every at, row in rows {
    row.standing.place == 1 + cards.count(other => is_ahead(other, row.card))
  } by {
    ranking.never_both_ahead(cards[at], cards[at])
  }

  rows.sort_by(row => row.standing.place)

  prove every upper in 0..rows.size, lower in upper..rows.size {
    not is_ahead(rows[lower].card, rows[upper].card)
  } by {
    ranking.winners_place_higher(rows[lower].card, rows[upper].card, cards)
  }

  rows
}

fn row_for(surfer: Surfer, card: Card, rivals: [Card], rules: Rules) -> Row {
  current = standing(card, rivals, rules.places)
  outlook: Outlook = match current.status {
    :advancing => :advancing
    :disqualified => :disqualified
    :tied_at_cut | :trailing => :chasing(next_wave(card, rivals, rules.places, rules.judges))
  }

  Row { surfer, card, standing: current, outlook }
}

// Whether `after` is `before` with `wave` added for the surfer at `at`, and nothing else changed.
spec fn adds_wave(before: Heat, after: Heat, at: Size, wave: Wave) -> Bool {
  at < before.surfers.size
    and after.surfers.size == before.surfers.size
    and after.rules == before.rules
    and identical(after.surfers.without(at), before.surfers.without(at))
    and identical(after.surfers[at].waves, before.surfers[at].waves + [wave])
    and after.surfers[at].interferences == before.surfers[at].interferences
}

// The scorer adds a surfer's next wave, with or without missing marks, and tabulates the heat
// again. The new row says "advancing" just when the wave reached the score that the old row asked
// for.
pub proof fn the_next_run_keeps_the_promise(
  before: Heat,
  after: Heat,
  at: Size,
  given: [Mark],
  wave: Wave,
  old_row: Row,
  new_row: Row,
) {
  require 2 <= given.size <= before.rules.judges
  require wave.score == wave_score(with_stand_ins(given, before.rules.judges))
  require adds_wave(before, after, at, wave)
  require is_row_of(old_row, before, at), is_row_of(new_row, after, at)
  require old_row.standing.status is not :advancing
  claim (new_row.standing.status is :advancing)
    == (old_row.outlook is :chasing(:needs(needed)) and wave.score >= needed)

  // The rivals are as they were, and the new card is the one that the search tried.
  rivals = cards_of(before).without(at)
  prove identical(cards_of(after).without(at), rivals)
  heat.the_next_wave_goes_on_the_card(before.surfers[at], after.surfers[at], wave, before.rules)
  marks = with_stand_ins(given, before.rules.judges)
  needs.the_needed_score_is_the_truth(old_row.card, rivals, before.rules.places, marks)
}

// The surfer at `rider` has used up their waves, and rides another. Whatever it scores, the surfer
// at `at` keeps their card, and so their total, as well as their place and their needed score.
pub proof fn a_wave_over_the_limit_changes_nothing(
  before: Heat,
  after: Heat,
  rider: Size,
  wave: Wave,
  at: Size,
  old_row: Row,
  new_row: Row,
) {
  require adds_wave(before, after, rider, wave)
  require before.rules.limit is some(most) and before.surfers[rider].waves.size >= most
  require at < before.surfers.size, is_row_of(old_row, before, at), is_row_of(new_row, after, at)
  claim new_row.card == old_row.card
  claim new_row.standing == old_row.standing and new_row.outlook == old_row.outlook

  heat.the_next_wave_goes_on_the_card(
    before.surfers[rider],
    after.surfers[rider],
    wave,
    before.rules,
  )

  // The rider's card is as it was, and so is everyone else's.
  prove identical(cards_of(after)[rider], cards_of(before)[rider])
  prove identical(cards_of(after).without(rider), cards_of(before).without(rider))
}

proof fn rows_never_overfill(rows: [Row], cards: [Card], places: Places) {
  require rows.size == cards.size
  require every at, row in rows {
    row.standing == standing(cards[at], cards.without(at), places)
  }

  claim rows.count(row => row.standing.status is :advancing) <= places

  ranking.places_are_never_overfilled(cards, places)
}
