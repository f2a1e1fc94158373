// Generated heats, and a slow model of their results. The model is written from SPEC.md and
// README.md, works in plain tenths and hundredths, and calls none of the code that it checks.

// With so few levels, equal totals and long countbacks are common, with or without a halved wave.
table Level | tenths: Int {
  nothing   | 0
  tiny      | 1
  poor      | 20
  fair      | 40
  good      | 60
  great     | 80
  perfect   | 100
}

type Tenths = Int where 0 <= it <= 100

// What one judge makes of a ride.
type Opinion = agrees | a_tenth_more | gives(Tenths) | misses
type Opinions = List<Opinion> where it.size <= 7

// The judges who have no opinion listed agree with the level.
data Ride { level: Level, opinions: Opinions }

// An interference is called after that many of the surfer's waves, or after the last of them.
type Turn = Int where 0 <= it <= 4
type Calls = List<Turn> where it.size <= 2
type Rides = List<Ride> where it.size <= 4

// A surfer may begin with the same rides as the one before, so that uneven scores tie too.
data Entry { rides: Rides, calls: Calls, repeats_previous: Bool, has_name: Bool }

type Entries = List<Entry> where 1 <= it.size <= 5
type Judges = Int where 3 <= it <= 13
type Advance = Int where 1 <= it <= 3

// The limit's line may be anywhere in the file, and `position` picks the place.
type MostWaves = Int where 2 <= it <= 5
pub data Limit { waves: MostWaves, position: u8 }

pub data Event { judges: Judges, advance: Advance, halves: Bool, limit: Limit?, entries: Entries }

// Each judge's mark, or none if it's missing. No more are missing than a wave may lack.
fn marks_for(ride: Ride, judges: Int) -> List<Int?> {
  var marks = List<Int?>(), given = judges
  for judge in 0..judges {
    match ride.opinions.get(judge) else Opinion.agrees {
      :misses if 2 * (given - 1) > judges => {
        marks.push(none)
        given -= 1
      }
      :agrees | :misses => marks.push(ride.level.tenths)
      :a_tenth_more => marks.push(min(ride.level.tenths + 1, 100))
      :gives(tenths) => marks.push(tenths)
    }
  }

  marks
}

// The marks for each wave of the surfer at `at`, in the order ridden.
pub fn Event.waves(self, at: Int) -> List<List<Int?>> {
  own = @entries[at].rides.map(ride => marks_for(ride, @judges))
  if at > 0 and @entries[at].repeats_previous { @waves(at - 1) + own } else { own }
}

pub fn jersey(at: Int) -> Text { "J{at}" }

// The heat file. The surfers take turns, so their waves and interferences are mixed together.
pub fn Event.lines(self) -> List<Text> {
  penalty = if @halves { "halve" } else { "remove" }
  var lines: List<Text> = ["judges {@judges}", "advance {@advance}", "penalty {penalty}"]
  for at, entry in @entries {
    lines.push(if entry.has_name { "surfer {jersey(at)} Name {at}" } else { "surfer {jersey(at)}" })
  }

  waves = List.filled_by(@entries.size, at => @waves(at))
  for turn in 0..=waves.sum(ridden => ridden.size) {
    for at, entry in @entries {
      for call in entry.calls {
        if min(call, waves[at].size) == turn { lines.push("interference {jersey(at)}") }
      }

      if waves[at].get(turn) is some(marks) {
        lines.push("wave {jersey(at)} {marks.map(written).join(" ")}")
      }
    }
  }

  if @limit is some(limit) {
    lines.insert(Int(limit.position) % (lines.size + 1), "limit {limit.waves}")
  }

  lines
}

pub fn written(mark: Int?) -> Text {
  if mark is some(tenths) { "{tenths / 10}.{tenths % 10}" } else { "-" }
}

fn divide(numerator: Int, denominator: Int) -> Int {
  numerator / denominator + Int(2 * (numerator % denominator) >= denominator)
}

fn middle_sum(marks: [Int]) -> Int { marks.sorted()[1..marks.size - 1].sum() }

pub fn stand_in(marks: [Int?]) -> Int {
  given = marks.filter_map(mark => mark)
  if given.size == 2 { divide(given.sum(), 2) } else { divide(middle_sum(given), given.size - 2) }
}

pub fn score(marks: [Int?]) -> Int {
  divide(10 * middle_sum(marks.map(mark => mark else stand_in(marks))), marks.size - 2)
}

// The scores that count, of those that are given in the order ridden.
fn Event.allowed(self, scores: [Int]) -> List<Int> {
  var allowed = copy scores
  if @limit is some(limit) { allowed.truncate(limit.waves) }
  allowed
}

// Whether the surfer at `at` may ride `more` waves that count.
fn Event.may_ride(self, at: Int, more: Int) -> Bool {
  limit = @limit else return true
  @waves(at).size + more <= limit.waves
}

// What the surfer's waves count for, with the best first and the penalized one second.
fn Event.counted(self, at: Int, scores: [Int]) -> List<Int> {
  var waves = @allowed(scores).sorted().reversed()
  if @entries[at].calls.size == 1 and waves.size >= 2 {
    waves[1] = if @halves { waves[1].ceil_div(2) } else { 0 }
  }

  waves
}

// A list that's greater for a better surfer: their total, and then their waves from best to worst.
fn Event.key(self, at: Int, scores: [Int]) -> List<Int> {
  if @entries[at].calls.size >= 2 { return [-1] }
  counted = @counted(at, scores)
  var key: List<Int> = [counted.first_items(2).sum()]
  key.extend(counted.filter(wave => wave > 0).sorted().reversed())
  key
}

fn Event.advances(self, keys: [List<Int>], at: Int) -> Bool {
  keys[at] != [-1] and keys.count(key => key >= keys[at]) <= @advance
}

fn Event.needed(self, keys_now: [List<Int>], at: Int) -> Int? {
  var keys = copy keys_now
  scores = @waves(at).map(score)
  kept = @judges - 2
  for tenths in 0..=100 * kept {
    one_more = divide(10 * tenths, kept)
    keys[at] = @key(at, scores + [one_more])
    if @advances(keys, at) { return one_more }
  }

  none
}

// `at` is the surfer's position in the file.
pub data Outcome {
  at: Int,
  scores: List<Int>,
  counted: List<Int>,
  total: Int,
  place: Int,
  is_tied: Bool,
  is_disqualified: Bool,
  advances: Bool,
  needed: Int?,
}

// Each surfer's outcome, from first place to last.
pub fn Event.outcomes(self) -> List<Outcome> {
  scores = List.filled_by(@entries.size, at => @waves(at).map(score))
  keys = List.filled_by(@entries.size, at => @key(at, scores[at]))
  outcomes = List.filled_by(@entries.size, at => Outcome {
    at,
    scores: scores[at],
    counted: @counted(at, scores[at]),
    total: keys[at][0],
    place: 1 + keys.count(key => key > keys[at]),
    is_tied: keys.count(key => key == keys[at]) > 1,
    is_disqualified: @entries[at].calls.size >= 2,
    advances: @advances(keys, at),
    needed: if @advances(keys, at) { none } else { @needed(keys, at) },
  })

  outcomes.sorted_by(outcome => (outcome.place, outcome.at))
}

fn points(hundredths: Int) -> Text { "{hundredths / 100}.{(hundredths % 100).zero_pad(2)}" }

fn Event.effect(self) -> Text {
  if @halves { "halves the second-best wave" } else { "removes the second-best wave" }
}

// The lines that the scorer should see, with single spaces between the columns.
pub fn Event.printed(self) -> List<Text> {
  advance = if @advance == 1 { "The winner advances" } else { "The top {@advance} advance" }
  limit = @limit.map(limit => " Only the first {limit.waves} waves count.") else ""
  var lines: List<Text> = [
    "{@judges} judges. {advance}. Interference {@effect()}.{limit}",
    "",
    "Place Surfer Total Best Second Status",
  ]

  outcomes = @outcomes()
  for outcome in outcomes { lines.push(@standings_line(outcome)) }
  if outcomes.any(outcome => outcome.scores.size > 0) {
    lines.push("")
    lines.push("Waves, in the order ridden")
    for outcome in outcomes {
      lines.push(jersey(outcome.at) + outcome.scores.map(score => " {points(score)}").join(""))
    }
  }

  notes = outcomes.flat_map(outcome => @notes(outcome, outcomes))
  if notes.size > 0 { lines.push("") }
  lines + notes
}

fn Event.standings_line(self, outcome: Outcome) -> Text {
  at = outcome.at
  surfer = if @entries[at].has_name { "Name {at} ({jersey(at)})" } else { jersey(at) }
  if outcome.is_disqualified { return "- {surfer} - - - disqualified" }

  tie = if outcome.is_tied { " (tie)" } else { "" }
  best = outcome.counted.get(0).map(wave => points(wave)) else "-"
  second = outcome.counted.get(1).map(wave => points(wave)) else "-"
  hopeless = if @may_ride(at, 1) { "no single wave is enough" } else { "no waves left" }
  need = outcome.needed.map(score => "needs {points(score)}") else hopeless
  status: Text = if outcome.advances {
    "advancing"
  } else if outcome.place <= @advance {
    "tied at the cut, {need}"
  } else {
    need
  }

  "{outcome.place}{tie} {surfer} {points(outcome.total)} {best} {second} {status}"
}

fn Event.notes(self, outcome: Outcome, outcomes: [Outcome]) -> List<Text> {
  var notes = List<Text>()
  winners = outcomes.filter(other => other.total == outcome.total and other.place < outcome.place)
  if winners.last() is some(winner) { notes.push("behind {jersey(winner.at)} on countback") }

  calls = @entries[outcome.at].calls.size
  if calls == 1 {
    second = @allowed(outcome.scores).sorted().reversed().get(1).map(wave => points(wave))
    notes.push("interference {@effect()}, {second else "once there is one"}")
  }

  if calls >= 2 { notes.push("disqualified for {calls} interferences") }
  for index, marks in @waves(outcome.at) {
    missing = marks.count(mark => mark is none)
    if missing == 0 { continue }
    noun = if missing == 1 { "mark" } else { "marks" }
    note = "wave {index + 1} uses {written(stand_in(marks))} for {missing} missing {noun}"
    notes.push(if @judges == 3 { "{note}, the average of only two judges" } else { note })
  }

  for index in @allowed(outcome.scores).size..outcome.scores.size {
    notes.push("wave {index + 1} is over the limit, and doesn't count")
  }

  notes.map(note => "{jersey(outcome.at)}: {note}.")
}

// Where a surfer would stand after some more waves: their total, and the best place that they have.
data Prospect { total: Int, place: Int }

fn Event.prospect(self, keys: [List<Int>], at: Int, scores: [Int]) -> Prospect {
  key = @key(at, scores)
  var place = 1
  for other, rival in keys { place += Int(other != at and rival >= key) }
  Prospect { total: key[0], place }
}

// For each total that two more waves can give, the worst place that they could leave the surfer in.
fn Event.worst_places(self, keys: [List<Int>], at: Int, panel: [Int]) -> Map<Int, Int> {
  ridden = @waves(at).map(score)
  var worst = Map<Int, Int>()
  for index, first in panel {
    for second in panel[index..] {
      after = @prospect(keys, at, ridden + [first, second])
      worst[after.total] = max(worst.get(after.total) else 0, after.place)
    }
  }

  worst
}

// What the surfer at `at` is told, without their jersey.
fn Event.calls(self, keys: [List<Int>], at: Int) -> List<Text> {
  if keys[at] == [-1] { return ["disqualified"] }
  ridden = @waves(at).map(score)
  now = @prospect(keys, at, ridden).place
  if now == 1 { return ["in the lead"] }

  kept = @judges - 2
  panel = List.filled_by(100 * kept + 1, tenths => divide(10 * tenths, kept))
  var calls = List<Text>(), worst = Map<Int, Int>()
  for place in reverse 1..now {
    goal = ["1st", "2nd", "3rd", "4th"][place - 1]
    start = if place == @advance { "for {goal} (to advance)" } else { "for {goal}" }
    if not @may_ride(at, 1) {
      calls.push("{start}, no waves left")
      continue
    }

    if panel.first_where(x => @prospect(keys, at, ridden + [x]).place <= place) is some(once) {
      calls.push("{start}, needs {points(once)}")
      continue
    }

    if not @may_ride(at, 2) {
      calls.push("{start}, one wave left, and a 10 isn't enough")
      continue
    }

    twice = panel.first_where(x => @prospect(keys, at, ridden + [x, x]).place <= place) else {
      calls.push("{start}, no two waves are enough")
      continue
    }

    if worst.is_empty() { worst = @worst_places(keys, at, panel) }
    var ending = ""
    for _, total in reverse worst.keys().sorted() {
      if worst.get(total) is some(after) and after > place { break }
      ending = ", or any two that bring the total to {points(total)}"
    }

    calls.push("{start}, needs two waves of {points(twice)}{ending}")
  }

  calls
}

// The announcer's section. It tries every pair of scores, so it's slow on a large panel.
pub fn Event.announced(self) -> List<Text> {
  keys = List.filled_by(@entries.size, at => @key(at, @waves(at).map(score)))
  var lines: List<Text> = ["What each surfer needs"]
  for outcome in @outcomes() {
    for call in @calls(keys, outcome.at) { lines.push("{jersey(outcome.at)}: {call}.") }
  }

  lines
}
