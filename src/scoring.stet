// Turns the judges' marks for a wave into its score. All arithmetic is exact, and a score is
// rounded once, here, so the number that's shown is the number that's ranked.

pub type Tenths = Decimal(1)
pub type Points = Decimal(2)

pub type Mark = Tenths where 0 <= it <= 10
pub type Score = Points where 0 <= it <= 10

// Two marks are dropped, and at least one has to be left.
pub type PanelSize = Int where it >= 3

// Whether `rounded` is the whole number nearest to `numerator / denominator`, with halves going up.
pub spec fn is_rounded(rounded: Int, numerator: Int, denominator: Int) -> Bool {
  (2 * rounded - 1) * denominator <= 2 * numerator < (2 * rounded + 1) * denominator
}

// The average of `count` marks that add up to `tenths`, in hundredths.
fn average_hundredths(tenths: Int, count: Int) -> Int {
  require count >= 1, tenths >= 0
  claim is_rounded(result, 10 * tenths, count)

  (20 * tenths + count) / (2 * count)
}

pub fn wave_score(marks: [Mark]) -> Score {
  require marks.size >= 3

  // It's the average without one highest and one lowest mark, to the nearest hundredth.
  claim if marks.min() is some(lowest) and marks.max() is some(highest) {
    is_rounded(
      result.units,
      10 * (marks.sum(mark => mark.units) - lowest.units - highest.units),
      marks.size - 2,
    )
  }

  lowest = marks.min() else panic("there are marks")
  highest = marks.max() else panic("there are marks")
  kept = marks.sum(mark => mark.units) - lowest.units - highest.units
  Points.units(average_hundredths(kept, marks.size - 2))
}

// The mark that stands in for a judge who gave none: the average of the marks that were given. It's
// rounded to a mark that a judge could give, so a short panel has no scores that a full one lacks.
pub fn stand_in_mark(given: [Mark]) -> Mark {
  require given.size >= 1
  claim is_rounded(result.units, given.sum(mark => mark.units), given.size)

  given.sum().div(given.size, :half_up)
}

// Whether a panel of this size can give this score. Five judges can give 6.50 and 6.53, but not
// 6.51.
pub fn is_possible(score: Score, judges: PanelSize) -> Bool {
  kept = judges - 2
  if kept >= 10 { return true }  // A tenth more from one judge then adds at most a hundredth.
  nearest_tenths = (score.units * kept + 5) / 10
  average_hundredths(nearest_tenths, kept) == score.units
}

pub proof fn every_wave_is_possible(marks: [Mark]) {
  require marks.size >= 3
  claim is_possible(wave_score(marks), marks.size)
}
