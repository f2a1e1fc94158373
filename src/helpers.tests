// What the tests of several modules and rules share.
import ./announced_need { Need, need_for }
import ./announcer { announcement }
import ./cards { Card }
import ./heat { Heat, Wave }
import ./heat_file
import ./model { Event }
import ./needs { needed_score }
import ./report { report }
import ./results { tabulate }
import ./scoring { Mark, PanelSize, Score, Tenths }

// The card of a surfer who has no interference and no limit.
pub fn clean(scores: [Score]) -> Card { Card.new(scores, :clean) }

// What it takes to pass one rival, with five judges.
pub fn to_pass(card: Card, rival: Card) -> Score? { needed_score(card, [rival], 1, 5) }

// What it takes to pass one rival in up to two waves, with five judges.
pub fn to_lead(card: Card, rival: Card) -> Need { need_for(card, [rival], 1, 5) }

pub fn heat_from(lines: [Text]) -> Heat { heat_file.parse(lines.join("\n")) }

pub fn heat_of(event: Event) -> Heat { heat_from(event.lines()) }

// A 0 and a 10 to be dropped, and a mark from each other judge. Those add up to `tenths`.
pub fn marks_adding_up_to(tenths: Int, judges: PanelSize) -> List<Mark> {
  kept = judges - 2
  var marks: List<Mark> = [0.0, 10.0]
  for judge in 0..kept { marks.push(Tenths.units((tenths + judge) / kept)) }
  marks
}

// Marks as a `wave` line has them.
pub fn typed(marks: [Mark]) -> Text { marks.map(mark => "{mark}").join(" ") }

// Whether the standings call the surfer advancing, once the file's `lines` are followed by `count`
// more waves of theirs, each with these marks.
pub fn advances_after(lines: [Text], jersey: Str, marks: Str, count: Size = 1) -> Bool {
  rows = tabulate(heat_from(lines + List.filled_by(count, _ => "wave {jersey} {marks}")))
  rows.any(row => row.surfer.jersey == jersey and row.standing.status is :advancing)
}

// A file with the rules and one surfer, in four lines.
pub const start = "judges 5\nadvance 2\npenalty halve\nsurfer Red\n"

pub fn complaint(input: [u8]) -> Text {
  _ = heat_file.parse(input) catch mistake { return mistake.message() }
  "accepted"
}

// The complaint about a fifth line, after a good start.
pub fn complaint_about(line: Str) -> Text { complaint("{start}{line}") }

pub fn wave_from(marks: Str) -> Wave {
  heat_file.parse("{start}wave Red {marks}").surfers[0].waves[0]
}

pub fn report_lines(file: Str) -> List<Text> {
  report(heat_file.parse(file)).lines().map(line => "{line}")
}

// The lines below the title of the announcer's section.
pub fn announcer_lines(file: Str) -> List<Text> {
  announcement(heat_file.parse(file)).lines()[1..].map(line => "{line}")
}

// The lines of `text`, without the spaces that line up its columns.
pub fn single_spaced(text: Str) -> List<Text> {
  text.lines().map(line => line.words().list().join(" "))
}
