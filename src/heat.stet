// A heat, as the scorer recorded it.
import ./cards { Card, Penalty, sanction_for }
import ./ranking { Places }
import ./scoring { Mark, PanelSize, Score }

pub data Rules { judges: PanelSize, places: Places, penalty: Penalty }

// `count` judges gave no mark, and `mark` was used for each of them.
pub data StandIn { mark: Mark, count: Size }

pub data Wave { score: Score, stand_in: StandIn? = none }

// The waves are in the order that they were ridden.
pub data Surfer { jersey: Text, name: Text, waves: List<Wave> = [], interferences: Size = 0 }

pub data Heat { title: Text?, rules: Rules, surfers: List<Surfer> }

pub fn Surfer.card(self, penalty: Penalty) -> Card {
  claim is_permutation(result.waves, @waves.map(wave => wave.score))

  // One interference brings the event's penalty, and a second disqualifies.
  claim match result.sanction {
    :clean => @interferences == 0
    :penalized(applied) => @interferences == 1 and applied == penalty
    :disqualified => @interferences >= 2
  }

  Card.new(@waves.map(wave => wave.score), sanction_for(@interferences, penalty))
}
