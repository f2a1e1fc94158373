// Turns the judges' marks for a wave into its score. All arithmetic is exact, and a score is
// rounded once, here, so the number that's shown is the number that's ranked.

pub type Tenths = Decimal(1)
pub type Points = Decimal(2)

pub type Mark = Tenths where 0 <= it <= 10
pub type Score = Points where 0 <= it <= 10

// Two marks are dropped, and at least one has to be left.
pub type PanelSize = Int where it >= 3

// Whether `rounded` is the whole number nearest to `numerator / denominator`, with halves going up.
pub spec fn is_rounded(rounded: Int, numerator: Int, denominator: Int) -> Bool {
  (2 * rounded - 1) * denominator <= 2 * numerator < (2 * rounded + 1) * denominator
}

// The average of `count` marks that add up to `tenths`, in hundredths.
fn average_hundredths(tenths: Int, count: Int) -> Int {
  require count >= 1, tenths >= 0
  claim is_rounded(result, 10 * tenths, count)

  (20 * tenths + count) / (2 * count)
}

// The sum of the marks without one highest and one lowest.
fn kept_tenths(marks: [Mark]) -> Int {
  require marks.size >= 3

  lowest = marks.min() else panic("there are marks")
  highest = marks.max() else panic("there are marks")
  marks.sum(mark => mark.units) - lowest.units - highest.units
}

pub fn wave_score(marks: [Mark]) -> Score {
  require marks.size >= 3

  // It's the average without one highest and one lowest mark, to the nearest hundredth.
  claim if marks.min() is some(lowest) and marks.max() is some(highest) {
    is_rounded(
      result.units,
      10 * (marks.sum(mark => mark.units) - lowest.units - highest.units),
      marks.size - 2,
    )
  }

  Points.units(average_hundredths(kept_tenths(marks), marks.size - 2))
}

// The mark that stands in for a judge who gave none: the average of the marks that were given. It
// leaves out their highest and lowest, or a mark that the score drops would come back through it.
// With only two marks that would leave nothing, so both count. It's rounded to a mark that a judge
// could give, so a short panel has no scores that a full one lacks.
pub fn stand_in_mark(given: [Mark]) -> Mark {
  require given.size >= 2
  claim if given.size == 2 { is_rounded(result.units, given[0].units + given[1].units, 2) }
  claim if given.size >= 3 and given.min() is some(lowest) and given.max() is some(highest) {
    is_rounded(
      result.units,
      given.sum(mark => mark.units) - lowest.units - highest.units,
      given.size - 2,
    )
  }

  if given is [first, second] {
    return Tenths.units(first.units + second.units).div(2, :half_up)
  }

  Tenths.units(kept_tenths(given)).div(given.size - 2, :half_up)
}

// The marks that were given, and a stand-in for each judge who gave none.
pub fn with_stand_ins(given: [Mark], judges: PanelSize) -> List<Mark> {
  require 2 <= given.size <= judges
  claim result.size == judges and result[..given.size] == given
  claim every at in given.size..judges { result[at] == stand_in_mark(given) }

  var marks = copy given
  marks.grow_by(judges - given.size, stand_in_mark(given))
  marks
}

// Whether a panel of this size can give this score. Five judges can give 6.50 and 6.53, but not
// 6.51.
pub fn is_possible(score: Score, judges: PanelSize) -> Bool {
  kept = judges - 2
  if kept >= 10 { return true }  // A tenth more from one judge then adds at most a hundredth.

  // To average `score`, the kept marks would add up to `score.units * kept` hundredths. But marks
  // are in tenths, so the 5 rounds that sum to the nearest tenth. If that misses, so does any
  // other.
  nearest_tenths = (score.units * kept + 5) / 10
  average_hundredths(nearest_tenths, kept) == score.units
}

// All the scores that a panel of this size can give, from lowest to highest.
pub fn possible_scores(judges: PanelSize) -> List<Score> {
  claim every score: Score { result.has(score) == is_possible(score, judges) }
  claim every lower in 0..result.size, higher in lower..result.size {
    result[lower] <= result[higher]
  }

  var scores = List<Score>()
  for hundredths in 0..=1000 {
    score: Score = Points.units(hundredths)
    if is_possible(score, judges) { scores.push(score) }
  }

  scores
}

pub proof fn every_wave_is_possible(marks: [Mark]) {
  require marks.size >= 3
  claim is_possible(wave_score(marks), marks.size)
}

// The converse: a panel of any size has marks that give each of its possible scores exactly.
pub proof fn every_possible_score_is_a_wave(score: Score, judges: PanelSize) {
  require is_possible(score, judges)
  require judges <= 1 << 48  // No list can hold more marks.
  claim marks_giving(score, judges).size == judges
  claim wave_score(marks_giving(score, judges)) == score

  marks = marks_giving(score, judges)
  tenths = nearest_kept_sum(score, judges)
  prove marks.sum(mark => mark.units) == tenths + 100  // The two dropped marks add up to 10.
  prove is_rounded(score.units, 10 * tenths, judges - 2)
}

// Two marks to be dropped, and others whose average is as near to `score` as it can be.
pub spec fn marks_giving(score: Score, judges: PanelSize) -> List<Mark> {
  dropped: List<Mark> = [0.0, 10.0]
  dropped + share_out(nearest_kept_sum(score, judges), judges - 2)
}

// What the kept marks add up to, in tenths, when their average is as near to `score` as it can be.
// The product is the exact sum in hundredths, and the 5 rounds it to the nearest tenth.
spec fn nearest_kept_sum(score: Score, judges: PanelSize) -> Int {
  (score.units * (judges - 2) + 5) / 10
}

// `count` marks that add up to `tenths`.
spec fn share_out(tenths: Int, count: Int) -> List<Mark> {
  require 0 <= tenths <= 100 * count
  claim result.size == count and result.sum(mark => mark.units) == tenths
  decreases count

  if count == 0 { return [] }
  mark: Mark = Tenths.units(min(tenths, 100))
  share_out(tenths - mark.units, count - 1) + [mark]
}

// Whatever one judge gives, the score stays within the range of the other judges' marks. That holds
// for a full panel, and for any wave that still has three marks.
pub proof fn no_judge_decides_alone(
  given: [Mark],
  judges: PanelSize,
  rogue: Size,
  low: Mark,
  high: Mark,
) {
  require 3 <= given.size <= judges, rogue < given.size
  require every at, mark in given { at == rogue or low <= mark <= high }
  claim 10 * low.units <= wave_score(with_stand_ins(given, judges)).units <= 10 * high.units

  kept_marks_are_the_others(given, rogue, low, high)
  prove low <= stand_in_mark(given) <= high  // So the stand-ins count among the others.
  kept_marks_are_the_others(with_stand_ins(given, judges), rogue, low, high)
}

// A wave with only two marks is the exception, since either judge can sway it. It scores its
// stand-in, and never goes outside the two marks.
pub proof fn two_marks_score_between_them(first: Mark, second: Mark) {
  spec score = wave_score(with_stand_ins([first, second], 3))
  claim score.units == 10 * stand_in_mark([first, second]).units
  claim 10 * min(first.units, second.units) <= score.units <= 10 * max(first.units, second.units)
}

// The marks that are kept average within any range that holds all the marks but one.
proof fn kept_marks_are_the_others(marks: [Mark], rogue: Size, low: Mark, high: Mark) {
  require marks.size >= 3, rogue < marks.size
  require every at, mark in marks { at == rogue or low <= mark <= high }
  claim (marks.size - 2) * low.units <= kept_tenths(marks) <= (marks.size - 2) * high.units

  // At worst, the judge changes which one of the others' marks is left out.
  others = marks.without(rogue)
  prove every at, mark in others {
    (marks.size - 2) * low.units
      <= others.sum(each => each.units) - mark.units
      <= (marks.size - 2) * high.units
  } by {
    sum_bounds(others.without(at), each => each.units, low.units, high.units)
  }
}
