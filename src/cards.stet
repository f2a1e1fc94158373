// A surfer's score card: the scores of their waves that count, their penalty, and so their total.
import ./scoring { Points, Score, is_rounded }

// What the event's rules do to the second-best wave of a surfer who interferes.
pub type Penalty = halve | remove

pub type Sanction = clean | penalized(Penalty) | disqualified

pub table sanction_for(interferences: Size, penalty: Penalty) -> Sanction {
  0 | _ => :clean
  1 | _ => :penalized(penalty)
  _ | _ => :disqualified
}

// How many of each surfer's waves count, in an event that has a limit.
pub type WaveLimit = Int where it >= 2

pub type Card {
  pub readonly waves: List<Score>,
  pub readonly sanction: Sanction,
  pub readonly limit: WaveLimit?,
}
  // The waves go from best to worst.
  claim every i in 0..@waves.size, j in i..@waves.size { @waves[i] >= @waves[j] }

// The scores are in the order ridden.
pub fn Card.new(scores: [Score], sanction: Sanction, limit: WaveLimit? = none) -> Card {
  claim result.sanction == sanction and result.limit == limit
  claim if limit is some(most) and scores.size > most {
    is_permutation(result.waves, scores[..most])
  } else {
    is_permutation(result.waves, scores)
  }

  counting = scores.first_items(limit else scores.size)
  Card { waves: counting.sorted_by(score => -score.units), sanction, limit }
}

// Whether the surfer's next `count` waves would all be within the limit.
pub fn Card.has_waves_left(self, count: Size) -> Bool {
  most = @limit else return true
  @waves.size + count <= most
}

// The card as it would be after one more wave.
pub fn Card.with_wave(self, score: Score) -> Card {
  claim result.sanction == @sanction and result.limit == @limit
  claim if not @has_waves_left(1) { identical(result, self) }

  // Otherwise the new wave slots in below the better ones, and pushes the rest down a rank.
  claim if @has_waves_left(1) {
    is_permutation(result.waves, @waves + [score])
      and result.wave(0) == max(@wave(0), score)
      and every rank in 0..@waves.size {
        result.wave(rank + 1) == max(@wave(rank + 1), min(@wave(rank), score))
      }
  }

  if not @has_waves_left(1) { return self }
  var waves = @waves
  waves.insert(@waves.find_where(wave => wave < score) else @waves.size, score)
  Card { waves, sanction: @sanction, limit: @limit }
}

// The score of the best wave at rank 0, of the second best at rank 1, and so on. A wave that wasn't
// ridden is worth nothing.
pub fn Card.wave(self, rank: Size) -> Score {
  claim result == (@waves.get(rank) else 0)

  if rank < @waves.size { @waves[rank] } else { 0 }
}

// What that wave counts for, in the total and in a countback. The penalty stays with the rank and
// not with a wave, so it moves when the surfer rides a better one.
pub fn Card.counted(self, rank: Size) -> Score {
  claim result.units == match @sanction {
    :penalized(:halve) if rank == 1 => (@wave(1).units + 1) / 2
    :penalized(:remove) if rank == 1 => 0
    else => @wave(rank).units
  }

  // A penalty never helps.
  claim result <= @wave(rank)

  score = @wave(rank)
  if rank != 1 { return score }
  match @sanction {
    :clean | :disqualified => score
    :penalized(:halve) => Points(score).div(2, :half_up)
    :penalized(:remove) => 0
  }
}

pub fn Card.total(self) -> Points {
  claim match @sanction {
    :clean | :disqualified => result == @wave(0) + @wave(1)
    :penalized(:halve) => is_rounded(result.units - @wave(0).units, @wave(1).units, 2)
    :penalized(:remove) => result == @wave(0)
  }

  // No other two waves would add up to more.
  claim if @sanction is :clean {
    every i in 0..@waves.size, j in i + 1..@waves.size { @waves[i] + @waves[j] <= result }
  }

  @counted(0) + @counted(1)
}

pub fn Card.is_disqualified(self) -> Bool { @sanction is :disqualified }

// The same waves make the same card, in whatever order they were added.
pub proof fn order_of_waves_is_ignored(a: Card, b: Card) {
  require is_permutation(a.waves, b.waves), a.sanction == b.sanction, a.limit == b.limit
  claim identical(a, b)

  permutation_sorted(a.waves, b.waves, (better, worse) => better > worse)
}
