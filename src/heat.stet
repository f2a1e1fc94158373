// A heat, as the scorer recorded it.
import ./cards { Card, Penalty, WaveLimit, sanction_for }
import ./ranking { Places }
import ./scoring { Mark, PanelSize, Score }

pub data Rules { judges: PanelSize, places: Places, penalty: Penalty, limit: WaveLimit? = none }

// `count` judges gave no mark, and `mark` was used for each of them.
pub data StandIn { mark: Mark, count: Size }

pub data Wave { score: Score, stand_in: StandIn? = none }

// The waves are in the order that they were ridden, and include any that are over the limit.
pub data Surfer { jersey: Text, name: Text, waves: List<Wave> = [], interferences: Size = 0 }

pub data Heat { title: Text?, rules: Rules, surfers: List<Surfer> }

pub fn Surfer.card(self, rules: Rules) -> Card {
  // The card has the first waves, up to the limit, whatever they scored.
  spec scores = @waves.map(wave => wave.score)
  claim result.limit == rules.limit
  claim if rules.limit is some(most) and scores.size > most {
    is_permutation(result.waves, scores[..most])
  } else {
    is_permutation(result.waves, scores)
  }

  // One interference brings the event's penalty, and a second disqualifies.
  claim match result.sanction {
    :clean => @interferences == 0
    :penalized(applied) => @interferences == 1 and applied == rules.penalty
    :disqualified => @interferences >= 2
  }

  Card.new(@waves.map(wave => wave.score), sanction_for(@interferences, rules.penalty), rules.limit)
}

// The card that the searches try is the one that the surfer gets once the wave is in the file,
// whether or not it's over the limit.
pub proof fn the_next_wave_goes_on_the_card(
  before: Surfer,
  after: Surfer,
  wave: Wave,
  rules: Rules,
) {
  require identical(after.waves, before.waves + [wave]), after.interferences == before.interferences
  claim identical(after.card(rules), before.card(rules).with_wave(wave.score))

  // Past the limit, both cards are made of the same first waves.
  if rules.limit is some(most) and before.waves.size >= most {
    prove is_permutation(after.card(rules).waves, before.card(rules).waves)
  }

  cards.order_of_waves_is_ignored(after.card(rules), before.card(rules).with_wave(wave.score))
}
