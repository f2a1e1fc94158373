// Who is ahead of whom, and who advances.
import ./cards { Card }
import ./scoring { Score }

// How many surfers advance from the heat.
pub type Places = Int where it >= 1

// Whether `card` has the better wave at `rank`, and all the better waves are level.
spec fn leads_at(card: Card, rival: Card, rank: Size) -> Bool {
  card.counted(rank) > rival.counted(rank)
    and every better in 0..rank { card.counted(better) == rival.counted(better) }
}

fn wins_countback(card: Card, rival: Card) -> Bool {
  claim result == any rank in 0..card.waves.size { leads_at(card, rival, rank) }

  for rank in 0..card.waves.size {
    invariant every better in 0..rank { card.counted(better) == rival.counted(better) }

    if card.counted(rank) != rival.counted(rank) { return card.counted(rank) > rival.counted(rank) }
  }

  false
}

// Two surfers are tied if neither is ahead.
pub fn is_ahead(card: Card, rival: Card) -> Bool {
  // A higher total always wins, and the countback only ever decides between equal totals.
  claim if not card.is_disqualified() and not rival.is_disqualified() {
    result
      == (card.total() > rival.total()
        or (card.total() == rival.total() and wins_countback(card, rival)))
  }

  // A disqualified surfer is ahead of nobody, and behind everyone who isn't disqualified.
  claim if card.sanction is :disqualified { not result }
  claim if card.sanction is not :disqualified and rival.sanction is :disqualified { result }

  if card.is_disqualified() { return false }
  if rival.is_disqualified() { return true }
  if card.total() != rival.total() { return card.total() > rival.total() }
  wins_countback(card, rival)
}

// A surfer advances only if that holds however their ties are settled.
pub fn advances(card: Card, rivals: [Card], places: Places) -> Bool {
  not card.is_disqualified() and rivals.count(rival => not is_ahead(card, rival)) < places
}

pub type Status = advancing | tied_at_cut | trailing | disqualified

// Whether both surfers are still in the heat, and none of their waves separates them.
pub spec fn is_level(a: Card, b: Card) -> Bool {
  a.sanction is not :disqualified
    and b.sanction is not :disqualified
    and every rank in 0..max(a.waves.size, b.waves.size) { a.counted(rank) == b.counted(rank) }
}

// Surfers who are tied share a place, and the next place is skipped, as in 1, 2, 2, 4.
pub data Standing { place: Int, is_tied: Bool, status: Status }

pub fn standing(card: Card, rivals: [Card], places: Places) -> Standing {
  claim result.place == 1 + rivals.count(rival => is_ahead(rival, card))
  claim (result.status is :advancing) == advances(card, rivals, places)
  claim (result.status is :disqualified) == (card.sanction is :disqualified)

  // There's a tie just when a rival is level on every wave.
  claim if card.sanction is not :disqualified {
    result.is_tied == rivals.any(rival => is_level(card, rival))
  }

  // A surfer and those level with them fill the places from theirs down. The status says which side
  // of the cut those places are on.
  spec level = rivals.count(rival => is_level(card, rival))
  claim match result.status {
    :advancing => result.place + level <= places
    :tied_at_cut => result.place <= places < result.place + level
    :trailing => places < result.place
    :disqualified => true
  }

  // Each rival is ahead, level or behind, and only one of those.
  prove every rival in rivals {
    if card.sanction is not :disqualified {
      Int(is_ahead(rival, card)) + Int(is_level(card, rival)) + Int(is_ahead(card, rival)) == 1
    }
  } by {
    if rival.sanction is not :disqualified { ties_are_level_on_every_wave(card, rival) }
  }

  place = 1 + rivals.count(rival => is_ahead(rival, card))
  is_tied = rivals.any(rival => not is_ahead(rival, card) and not is_ahead(card, rival))
  status: Status = if card.is_disqualified() {
    :disqualified
  } else if advances(card, rivals, places) {
    :advancing
  } else if place <= places {
    :tied_at_cut
  } else {
    :trailing
  }

  Standing { place, is_tied, status }
}

// Everyone in the heat but the surfer at `at`.
pub fn rivals_of(cards: [Card], at: Size) -> List<Card> {
  require at < cards.size

  cards[..at] + cards[at + 1..]
}

pub proof fn never_both_ahead(a: Card, b: Card) { claim not (is_ahead(a, b) and is_ahead(b, a)) }

// Together with `never_both_ahead`, this means that the standings can't go round in a circle.
pub proof fn ranking_is_consistent(a: Card, b: Card, c: Card) {
  claim if is_ahead(a, c) { is_ahead(a, b) or is_ahead(b, c) }

  countback_is_consistent(a, b, c, 0)
}

proof fn countback_is_consistent(a: Card, b: Card, c: Card, rank: Size) {
  require every better in 0..rank {
    a.counted(better) == b.counted(better) and b.counted(better) == c.counted(better)
  }

  claim if wins_countback(a, c) { wins_countback(a, b) or wins_countback(b, c) }
  decreases a.waves.size - rank

  // The first rank at which the three aren't level settles it.
  if rank < a.waves.size and a.counted(rank) == b.counted(rank) == c.counted(rank) {
    countback_is_consistent(a, b, c, rank + 1)
  }
}

pub proof fn ties_are_level_on_every_wave(a: Card, b: Card) {
  require not a.is_disqualified(), not b.is_disqualified()
  claim (not is_ahead(a, b) and not is_ahead(b, a)) == is_level(a, b)
}

// The rivals whom a surfer isn't ahead of fill the places above theirs, and go further only in a
// tie.
pub proof fn only_ties_add_rivals_to_pass(card: Card, rivals: [Card], places: Places) {
  require not card.is_disqualified()

  spec now = standing(card, rivals, places)
  spec in_the_way = rivals.count(rival => not is_ahead(card, rival))
  claim if now.is_tied { in_the_way >= now.place } else { in_the_way == now.place - 1 }

  prove every rival in rivals { not (is_ahead(card, rival) and is_ahead(rival, card)) }
}

// Fewer surfers are ahead of a winner than of the surfer they beat, so sorting by place ranks them.
pub proof fn winners_place_higher(winner: Card, loser: Card, cards: [Card]) {
  require cards.has(winner)
  claim if is_ahead(winner, loser) {
    cards.count(other => is_ahead(other, winner)) < cards.count(other => is_ahead(other, loser))
  }

  if not is_ahead(winner, loser) { return }

  // Whoever is ahead of the winner is ahead of the loser, and so is the winner.
  prove every other in cards {
    if is_ahead(other, winner) { is_ahead(other, loser) }
  } by {
    never_both_ahead(winner, loser)              // So the loser isn't ahead of the winner.
    ranking_is_consistent(other, loser, winner)  // That leaves `other` ahead of the loser.
  }
}

// How many surfers in the heat are ahead of this one or level with them, counting themselves.
spec fn worst_place(card: Card, cards: [Card]) -> Int {
  cards.count(other => not is_ahead(card, other))
}

pub spec fn is_through(card: Card, cards: [Card], places: Places) -> Bool {
  not card.is_disqualified() and worst_place(card, cards) <= places
}

// No more surfers advance than there are places.
pub proof fn places_are_never_overfilled(cards: [Card], places: Places) {
  claim every at in 0..cards.size {
    advances(cards[at], rivals_of(cards, at), places) == is_through(cards[at], cards, places)
  } by {
    counts_itself_once(cards, at)  // A surfer is level with themselves.
  }

  claim cards.count(card => is_through(card, cards, places)) <= places

  through = cards.filter(card => is_through(card, cards, places))
  if through.size == 0 { return }
  last = last_of(through)

  // Everyone who's through is ahead of the last of them or level, and so counts against their
  // place.
  prove cards.count(card => is_through(card, cards, places)) <= worst_place(last, cards)
}

// This is why counting a surfer's rivals and counting the whole heat agree.
proof fn counts_itself_once(cards: [Card], at: Size) {
  require at < cards.size
  claim worst_place(cards[at], cards)
    == 1 + rivals_of(cards, at).count(rival => not is_ahead(cards[at], rival))
}

// A card that's ahead of none of the others.
spec fn last_of(cards: [Card]) -> Card {
  require cards.size > 0
  claim cards.has(result)
  claim every card in cards { not is_ahead(result, card) }

  first = cards[0]
  proof never_both_ahead(first, first)
  if cards.size == 1 { return first }
  last = last_of(cards[1..])
  if not is_ahead(last, first) { return last }
  prove every card in cards { not is_ahead(first, card) } by {
    never_both_ahead(last, first)
    ranking_is_consistent(first, last, card)
  }

  first
}

// Whether each of `better`'s waves counts for at least as much as the same one of `card`'s.
pub spec fn is_nowhere_worse(better: Card, card: Card) -> Bool {
  (card.is_disqualified() or not better.is_disqualified())
    and every rank in 0..card.waves.size { better.counted(rank) >= card.counted(rank) }
}

pub proof fn better_waves_never_hurt(better: Card, card: Card, rivals: [Card], places: Places) {
  require is_nowhere_worse(better, card)
  claim if advances(card, rivals, places) { advances(better, rivals, places) }

  prove every rival in rivals {
    if is_ahead(card, rival) { is_ahead(better, rival) }
  } by {
    ranking_is_consistent(card, better, rival)
  }
}

pub proof fn better_pairs_never_hurt(
  card: Card,
  first: Score,
  second: Score,
  better_first: Score,
  better_second: Score,
  rivals: [Card],
  places: Places,
) {
  require better_first >= first, better_second >= second

  spec pair = card.with_wave(first).with_wave(second)
  spec better = card.with_wave(better_first).with_wave(better_second)
  claim if advances(pair, rivals, places) { advances(better, rivals, places) }

  better_waves_never_hurt(better, pair, rivals, places)
}

pub proof fn a_penalty_never_helps(clean: Card, punished: Card, rivals: [Card], places: Places) {
  require clean.sanction is :clean, clean.waves == punished.waves
  claim if advances(punished, rivals, places) { advances(clean, rivals, places) }
  claim standing(clean, rivals, places).place <= standing(punished, rivals, places).place

  better_waves_never_hurt(clean, punished, rivals, places)  // No clean wave counts for less.

  // A rival who beats the clean card beats the punished one too.
  prove every rival in rivals {
    if is_ahead(rival, clean) { is_ahead(rival, punished) }
  } by {
    ranking_is_consistent(rival, punished, clean)  // Or the punished card would beat the clean one.
  }
}
