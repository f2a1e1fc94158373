// What a surfer needs on one more wave, if nobody else's score changes.
import ./cards { Card }
import ./ranking { Places, advances }
import ./scoring { PanelSize, Points, Score, is_possible }

// The lowest score that the judges can give which would advance this surfer, or none if there's no
// such score. It tries each one against the real ranking, so it has no arithmetic of its own for
// penalties or countbacks to get wrong.
pub fn needed_score(card: Card, rivals: [Card], places: Places, judges: PanelSize) -> Score? {
  claim if result is some(needed) {
    is_possible(needed, judges) and advances(card.with_wave(needed), rivals, places)
  }

  claim every score: Score {
    if is_possible(score, judges) and advances(card.with_wave(score), rivals, places) {
      result is some(needed) and needed <= score
    }
  }

  for hundredths in 0..=1000 {
    score: Score = Points.units(hundredths)
    if is_possible(score, judges) and advances(card.with_wave(score), rivals, places) {
      return score
    }
  }

  none
}
