// Compares whole heats with a slow model. The model is written from SPEC.md and README.md, works in
// plain hundredths, and calls none of the code that it checks.
import ./heat_file

// With so few scores, equal totals and long countbacks are common, with or without a halved wave.
table Ride | tenths: Int {
  nothing  | 0
  tiny     | 1
  poor     | 20
  fair     | 40
  good     | 60
  great    | 80
  perfect  | 100
}

type Rides = List<Ride> where it.size <= 4
type Calls = Int where 0 <= it <= 2
data Entry { rides: Rides, interferences: Calls }
type Entries = List<Entry> where 1 <= it.size <= 5
type Judges = Int where 3 <= it <= 6
type Advance = Int where 1 <= it <= 3
data Event { judges: Judges, advance: Advance, halves: Bool }

fn file_for(event: Event, entries: [Entry]) -> Text {
  var file = "judges {event.judges}\nadvance {event.advance}\n"
  file.add(if event.halves { "penalty halve\n" } else { "penalty remove\n" })
  for at, entry in entries {
    file.add("surfer {at}\n")
    file.add("interference {at}\n".repeat(entry.interferences))
    for ride in entry.rides {
      mark = " {ride.tenths / 10}.{ride.tenths % 10}"
      file.add("wave {at} 10{mark.repeat(event.judges - 2)} 0\n")
    }
  }

  file
}

// A list that's greater for a better surfer: their total, and then their waves from best to worst.
fn model_key(event: Event, entry: Entry, one_more: Int) -> List<Int> {
  if entry.interferences >= 2 { return [-1] }
  var waves = entry.rides.map(ride => 10 * ride.tenths)
  waves.push(one_more)
  waves.grow_to(5, 0)
  waves = waves.sorted().reversed()
  if entry.interferences == 1 {
    waves[1] = if event.halves { waves[1].ceil_div(2) } else { 0 }
  }

  var key: List<Int> = [waves[0] + waves[1]]
  key.extend(waves.sorted().reversed())
  key
}

fn model_advances(event: Event, keys: [List<Int>], at: Int) -> Bool {
  keys[at] != [-1] and keys.count(key => key >= keys[at]) <= event.advance
}

fn model_needed(event: Event, entries: [Entry], at: Int) -> Int? {
  var keys = entries.map(entry => model_key(event, entry, 0))
  kept = event.judges - 2
  for tenths in 0..=100 * kept {
    score = try tenths.mul_div(10, kept, :half_up)
    keys[at] = model_key(event, entries[at], score)
    if model_advances(event, keys, at) { return score }
  }

  none
}

test "a heat's results match the model" (event: Event, entries: Entries) {
  rows = tabulate(heat_file.parse(file_for(event, entries)))
  keys = entries.map(entry => model_key(event, entry, 0))
  place_of = keys.map(key => 1 + keys.count(other => other > key))
  order = List.filled_by(entries.size, at => at).sorted_by(at => place_of[at])
  expect rows.map(row => row.surfer.jersey) == order.map(at => "{at}")

  for position, at in order {
    row = rows[position]
    expect row.standing.place == place_of[at]
    expect row.standing.is_tied == (keys.count(key => key == keys[at]) > 1)
    if entries[at].interferences >= 2 {
      expect row.standing.status == :disqualified and row.needed is none
      continue
    }

    expect row.card.total().units == keys[at][0]
    if model_advances(event, keys, at) {
      expect row.standing.status == :advancing and row.needed is none
    } else {
      expect (row.standing.status == :trailing) == (place_of[at] > event.advance)
      expect row.needed.map(score => score.units) == model_needed(event, entries, at)
    }
  }
}
