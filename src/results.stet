// Applies the ranking and the needed scores to a whole heat.
import ./cards { Card }
import ./heat { Heat, Rules, Surfer }
import ./needs { needed_score }
import ./ranking { Standing, rivals_of, standing }
import ./scoring { Score }

// `needed` is none for a surfer who's already advancing, and for one whom no wave would advance.
pub data Row { surfer: Surfer, card: Card, standing: Standing, needed: Score? }

// One row for each surfer, from first place to last. Tied surfers stay in the file's order.
pub fn tabulate(heat: Heat) -> List<Row> {
  claim result.size == heat.surfers.size
  claim every at in 1..result.size { result[at - 1].standing.place <= result[at].standing.place }

  cards = heat.surfers.map(surfer => surfer.card(heat.rules.penalty))
  var rows = List.filled_by(cards.size, at => {
    row_for(heat.surfers[at], cards[at], rivals_of(cards, at), heat.rules)
  })

  rows.sort_by(row => row.standing.place)
  rows
}

fn row_for(surfer: Surfer, card: Card, rivals: [Card], rules: Rules) -> Row {
  current = standing(card, rivals, rules.places)
  needed = if current.status is :advancing {
    none
  } else {
    needed_score(card, rivals, rules.places, rules.judges)
  }

  Row { surfer, card, standing: current, needed }
}
