// The lowest total that's sure to advance a surfer who rides two more waves.
//
// There can be a million pairs of scores, so both searches here walk along an edge. Picture a grid
// with a row for each score of the first wave and a column for each score of the second. A better
// wave never hurts, so the pairs that are good enough fill the high end of each row, and that part
// can only grow from one row to the next. `edge_index` is the column where it begins. It carries
// over between rows and only moves down, so a search tries a few thousand pairs at most.
import ./cards { Card }
import ./ranking { Places, advances }
import ./scoring { PanelSize, Points, possible_scores }

// Whether some two scores from this panel would bring the card's total to exactly `total`.
pub spec fn can_total(total: Points, card: Card, judges: PanelSize) -> Bool {
  any first in possible_scores(judges), second in possible_scores(judges) {
    card.with_wave(first).with_wave(second).total() == total
  }
}

// Whether every two that bring it to `total` or more would advance the surfer.
pub spec fn is_enough(
  total: Points,
  card: Card,
  rivals: [Card],
  places: Places,
  judges: PanelSize,
) -> Bool {
  every first in possible_scores(judges), second in possible_scores(judges) {
    if card.with_wave(first).with_wave(second).total() >= total {
      advances(card.with_wave(first).with_wave(second), rivals, places)
    }
  }
}

pub spec fn is_sure(
  total: Points,
  card: Card,
  rivals: [Card],
  places: Places,
  judges: PanelSize,
) -> Bool {
  can_total(total, card, judges) and is_enough(total, card, rivals, places, judges)
}

// The lowest sure total. It's none if even the highest total can lose a countback.
pub fn sure_total(card: Card, rivals: [Card], places: Places, judges: PanelSize) -> Points? {
  claim if result is some(lowest) { is_sure(lowest, card, rivals, places, judges) }
  claim every total: Points {
    if is_sure(total, card, rivals, places, judges) { result is some(lowest) and lowest <= total }
  }

  lowest_total_from(card, total_above_every_miss(card, rivals, places, judges), judges)
}

// A hundredth more than the highest total that two more waves can give without advancing. It
// walks the edge of the pairs that advance, since each row's highest miss is just below that.
fn total_above_every_miss(card: Card, rivals: [Card], places: Places, judges: PanelSize) -> Points {
  claim is_enough(result, card, rivals, places, judges)
  claim result == 0 or not is_enough(result - 0.01, card, rivals, places, judges)

  scores = possible_scores(judges)
  var above: Points = 0, edge_index = scores.size
  for at, first in scores {
    // A second wave from `edge_index` up advances them, with this first wave or any better one.
    invariant every later in at..scores.size, high in edge_index..scores.size {
      advances(card.with_wave(scores[later]).with_wave(scores[high]), rivals, places)
    }

    // Every miss with an earlier first wave is below `above`.
    invariant every earlier in 0..at, second in scores {
      card.with_wave(scores[earlier]).with_wave(second).total() < above
        or advances(card.with_wave(scores[earlier]).with_wave(second), rivals, places)
    }

    after = card.with_wave(first)
    while edge_index > 0 and advances(after.with_wave(scores[edge_index - 1]), rivals, places) {
      invariant 0 <= edge_index <= scores.size
      invariant every later in at..scores.size, high in edge_index..scores.size {
        advances(card.with_wave(scores[later]).with_wave(scores[high]), rivals, places)
      }

      prove every later in at..scores.size {
        advances(card.with_wave(scores[later]).with_wave(scores[edge_index - 1]), rivals, places)
      } by {
        ranking.better_pairs_never_hurt(
          card,
          first,
          scores[edge_index - 1],
          scores[later],
          scores[edge_index - 1],
          rivals,
          places,
        )
      }

      edge_index -= 1
    }

    if edge_index > 0 {
      // No lower second wave gives a higher total.
      prove every low in 0..edge_index {
        after.with_wave(scores[low]).total() <= after.with_wave(scores[edge_index - 1]).total()
      }

      above = max(above, after.with_wave(scores[edge_index - 1]).total() + 0.01)
    }
  }

  above
}

// The lowest total of at least `floor` that two more waves can give. It walks the edge of the pairs
// that reach `floor`, since each row's lowest such total is right on that.
fn lowest_total_from(card: Card, floor: Points, judges: PanelSize) -> Points? {
  claim if result is some(found) { found >= floor and can_total(found, card, judges) }
  claim every total: Points {
    if total >= floor and can_total(total, card, judges) {
      result is some(found) and found <= total
    }
  }

  scores = possible_scores(judges)
  var lowest: Points? = none, edge_index = scores.size
  for at, first in scores {
    // A second wave from `edge_index` up reaches `floor`, with this first wave or any better one.
    invariant every later in at..scores.size, high in edge_index..scores.size {
      card.with_wave(scores[later]).with_wave(scores[high]).total() >= floor
    }

    // No earlier first wave reaches it with a total below `lowest`.
    invariant every earlier in 0..at, second in scores {
      card.with_wave(scores[earlier]).with_wave(second).total() < floor
        or (lowest is some(found)
          and found <= card.with_wave(scores[earlier]).with_wave(second).total())
    }

    after = card.with_wave(first)
    while edge_index > 0 and after.with_wave(scores[edge_index - 1]).total() >= floor {
      invariant 0 <= edge_index <= scores.size
      invariant every later in at..scores.size, high in edge_index..scores.size {
        card.with_wave(scores[later]).with_wave(scores[high]).total() >= floor
      }

      edge_index -= 1
    }

    if edge_index == scores.size { continue }
    total = after.with_wave(scores[edge_index]).total()
    lowest = min(lowest else total, total)
  }

  lowest
}
