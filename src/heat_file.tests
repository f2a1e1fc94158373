import ./helpers { complaint, complaint_about, heat_from, single_spaced, start, wave_from }
import ./model { Event }
import ./report { report }

test "a file with every kind of line" {
  input = """
    # The final.
    heat Heat #3
    judges 4
    advance 1
    penalty remove
    limit 10

    surfer Red Ana  de Souza
    surfer Blue
    wave Red 7 7.5 8.0 7.5
    interference Blue
    wave Red 10 - 9 9.5
    """
  expect parse(input) == Heat {
    title: "Heat #3",
    rules: Rules { judges: 4, places: 1, penalty: :remove, limit: 10 },
    surfers: [
      Surfer {
        jersey: "Red",
        name: "Ana de Souza",
        waves: [
          Wave { score: 7.50 },
          Wave { score: 9.50, stand_in: StandIn { mark: 9.5, count: 1 } },
        ],
      },
      Surfer { jersey: "Blue", name: "", interferences: 1 },
    ],
  }
}

test "capitals, tabs, CR LF and a byte-order mark make no difference" {
  expect parse(
    "\u{FEFF}Judges\t5\r\n advance 2 \r\nPENALTY Halve\r\nsurfer Red\r\ninterference RED\r\n"
  ) == parse("{start}interference Red")
}

test "a no-break or wide space separates words as a plain one does" {
  space = each("\u{A0}", "\u{202F}", "\u{3000}")
  expect complaint_about("surfer Red{space}Ana") == "line 5: there's already a surfer in `Red`"
  expect complaint_about("surfer {space}").starts_with("line 5: expected `surfer JERSEY`")

  file = "{start} \n # A note.\nsurfer Blue Kai Mahoe\nwave Red 7 7.5 - 8 7.5 \n"
  expect parse(file.replace(" ", space)) == parse(file)
}

test "a mark has to be 0 to 10 in tenths" {
  word =
    each("10.1", "75", "-1", "-0", "7.55", "7,5", "1e1", ".", "7..5", "x", "99999999999999999999")
  expect complaint_about("wave Red 5 5 {word} 5 5")
    == "line 5: `{word}` isn't a mark: write 0 to 10 in tenths, or - for a missing one"
}

test "a wave has one mark for each judge" {
  count = each(0, 4, 6)
  expect complaint_about("wave Red{" 5".repeat(count)}")
    == "line 5: expected 5 marks, one for each judge, but found {count}"
}

test "a jersey belongs to exactly one surfer" {
  expect complaint_about("surfer RED Bo") == "line 5: there's already a surfer in `RED`"
  expect complaint_about(each("wave Rde 5 5 5 5 5", "interference Rde"))
    == "line 5: no earlier `surfer` line has the jersey `Rde`"
}

test "an invisible character doesn't make another jersey" {
  expect complaint_about("surfer Red\u{200B}").starts_with("line 5: there's already a surfer in ")
  expect complaint_about("surfer \u{200B}").starts_with("line 5: expected `surfer JERSEY`")
}

test "jerseys that only look alike are different jerseys" {
  look_alike = "R\u{435}d"  // With a Cyrillic letter.
  expect parse("{start}surfer {look_alike}").surfers.map(each => each.jersey) == ["Red", look_alike]
  expect complaint_about("interference {look_alike}")
    == "line 5: no earlier `surfer` line has the jersey `{look_alike}`"
}

test "a title, a jersey and a name keep their joiners" {
  word = "علی\u{200C}رضا"
  heat = parse("heat {word}\n{start}surfer {word} {word}")
  expect heat.title == word
  expect heat.surfers[1] == Surfer { jersey: word, name: word }
}

test "each rule is given once, and has no default" {
  expect complaint_about("advance 2") == "line 5: there's already a line that begins with `advance`"
  expect complaint(start.replace("penalty halve", ""))
    == "the file needs the line `penalty halve` or `penalty remove`"
  expect complaint(start.replace("advance 2", ""))
    .starts_with("the file needs the line `advance N`")
  expect complaint(start.replace("surfer Red", "")).starts_with("the file needs the line `surfer")
  expect complaint("").starts_with("the file needs the line `judges N`")
  expect complaint("surfer Red\nwave Red 5 5 5")
    == "line 2: the `judges` line has to come before the waves"
}

test "a line of the wrong shape is shown the right one" {
  line = each(
    "heat",
    "judges 2",
    "judges five",
    "judges 5 5",
    "advance 0",
    "penalty double",
    "limit",
    "limit 1",
    "limit 0",
    "limit -2",
    "limit 2.5",
    "limit ten",
    "limit 10 waves",
    "surfer",
    "wave",
    "interference",
    "interference Red Blue",
  )
  expect complaint(line).starts_with("line 1: expected `{line.cut(' ').0} ")
}

test "a line that means nothing isn't skipped" {
  expect complaint_about("wav Red 5 5 5 5 5")
    == "line 5: `wav` isn't one of heat, judges, advance, penalty, surfer, wave, interference, limit"
  expect complaint([0xff]) == "line 1: it isn't UTF-8 text"
  (line, code) = each(
    ("surfer \u{1b}[2J", "001B"),
    ("# note\rinterference Red", "000D"),
    ("\u{C}#\t\u{10FE80}\r", "10FE80"),
  )
  expect complaint(line) == "line 1: the character U+{code} isn't allowed, and may be invisible"
}

test "every mark is read exactly" {
  for tenths in 0..=100 {
    expect wave_from(" {tenths / 10}.{tenths % 10}".repeat(5)).score.units == 10 * tenths
  }
}

type Slip =
  | misspelled_keyword
  | unknown_surfer_rides
  | unknown_surfer_interferes
  | extra_mark
  | lost_mark
  | lost_decimal_point
  | no_marks_given
  | two_calls_on_a_line
  | hidden_line

// A line that's wrong wherever it stands, in a heat with this many judges.
fn line_with(slip: Slip, judges: Int) -> Text {
  all_but_one = " 5".repeat(judges - 1)
  match slip {
    :misspelled_keyword => "interferance J0"
    :unknown_surfer_rides => "wave J9 5{all_but_one}"
    :unknown_surfer_interferes => "interference J9"
    :extra_mark => "wave J0 5 5{all_but_one}"
    :lost_mark => "wave J0{all_but_one}"
    :lost_decimal_point => "wave J0{all_but_one} 75"
    :no_marks_given => "wave J0{" -".repeat(judges)}"
    :two_calls_on_a_line => "interference J0 J0"
    :hidden_line => "# A note.\rinterference J0"
  }
}

test "a slip anywhere in a heat is pointed out by its line" (
  event: Event,
  slip: Slip,
  position: u8,
) {
  // Comments and blank lines are counted too.
  var lines = event.lines()
  lines.insert(0, "# A heat.")
  lines.insert(2, "")
  at = Int(position) % (lines.size + 1)
  lines.insert(at, line_with(slip, event.judges))
  expect complaint(lines.join("\n")).starts_with("line {at + 1}: ")
}

test "no rule or surfer may be given again later" (event: Event) {
  lines = event.lines()
  file = "heat Final\n{lines.join("\n")}\n"
  for again in lines {
    if again.starts_with("wave ") or again.starts_with("interference ") { continue }
    expect complaint(file + again).starts_with("line {lines.size + 2}: there's already a ")
  }
}

table Invisible    | text: Str {
  soft_hyphen      | "\u{AD}"
  zero_width_space | "\u{200B}"
  non_joiner       | "\u{200C}"
  joiner           | "\u{200D}"
  word_joiner      | "\u{2060}"
  emoji_selector   | "\u{FE0F}"
  byte_order_mark  | "\u{FEFF}"
  tag              | "\u{E0067}"
}

// The words that the scorer sees on each line of the results, or of the complaint.
fn seen(lines: [Text]) -> List<Text> {
  var text = report(heat_from(lines)) catch mistake { mistake.message() }
  for invisible in Invisible.all { text = text.replace(invisible.text, "") }
  single_spaced(text)
}

test "files that look the same get the same results, or the same complaint" (
  event: Event,
  pasted: List<(Invisible, u8)>,
) {
  last = each("", "# A note.", "heat The final", "surfer J0", "surfer ", "interference J9")
  plain = event.lines() + [last]

  // Starting from the last line, each gets one such character, anywhere in it.
  var lines = copy plain
  for from_end, (invisible, position) in pasted.first_items(lines.size) {
    edit line = lines[plain.size - 1 - from_end]
    line.insert(Int(position) % (line.size + 1), invisible.text)
  }

  expect seen(lines) == seen(plain)

  // A title is accepted only above the surfers, so the last line is tried first too.
  end = plain.size - 1
  expect seen(lines[end..] + lines[..end]) == seen(plain[end..] + plain[..end])
}

// If the spellings are one jersey, a wave and an interference for `other` go to the surfer in
// `worn`, and nobody else may wear it. If not, they're refused until someone does, and go to them.
fn expect_jerseys(worn: Str, other: Str, are_one: Bool) {
  entered = "{start}surfer {worn}\n"
  wave = "wave {other} 5 5 5 5 5\n"
  call = "interference {other}\n"
  idle = Surfer { jersey: worn, name: "" }
  busy = Surfer { ..idle, waves: [Wave { score: 5.00 }], interferences: 1 }
  red = Surfer { ..idle, jersey: "Red" }
  if are_one {
    expect parse(entered + wave + call).surfers == [red, busy]
    expect complaint("{entered}surfer {other}").starts_with("line 6: there's already a surfer in ")
  } else {
    for line in [wave, call] {
      expect complaint(entered + line).starts_with("line 6: no earlier `surfer` line has ")
    }

    expect parse("{entered}surfer {other}\n{wave}{call}").surfers
      == [red, idle, Surfer { ..busy, jersey: other }]
  }
}

// Each of these looks different from the rest. `tags` is its tag characters, written in ASCII.
table Emblem | base: Str   | tags: Str {
  letter     | "R"         | ""
  white_flag | "\u{1F3F3}" | ""
  black_flag | "\u{1F3F4}" | ""
  england    | "\u{1F3F4}" | "gbeng\u{7F}"
  scotland   | "\u{1F3F4}" | "gbsct\u{7F}"
  wales      | "\u{1F3F4}" | "gbwls\u{7F}"
  tokyo      | "\u{1F3F4}" | "jp13\u{7F}"
  kanagawa   | "\u{1F3F4}" | "jp14\u{7F}"
}

data Pasted { emblem: Emblem, after: List<Invisible> }

// An emblem as it was typed, with the invisible characters that came along.
fn Pasted.text(self) -> Text {
  var text: Text = @emblem.base
  for byte in @emblem.tags.bytes { text.push_char(Char(0xE0000 + u32(byte))) }

  // A stray tag right here would be part of a black flag, so something comes between them.
  if @emblem.base == "\u{1F3F4}" and @after.first() == :tag { text.add("\u{200B}") }
  text + @after.map(each => each.text).join("")
}

test "jerseys are one just when they show the same emblems, whatever was pasted with them" (
  before: List<Pasted>,
  first: Pasted,
  after: List<Pasted>,
  other: Emblem,
) {
  worn = (before + [first] + after).map(each => each.text()).join("")
  for emblem in [first.emblem, other] {
    emblems = before.map(each => each.emblem) + [emblem] + after.map(each => each.emblem)
    clean = emblems.map(each => Pasted { emblem: each, after: [] }.text()).join("")
    expect_jerseys(worn, clean, are_one: emblem == first.emblem)
    expect_jerseys(clean, worn, are_one: emblem == first.emblem)
  }
}

test "a flag's tags end at the first character that isn't one" {
  wales = Pasted { emblem: :wales, after: [] }.text()
  broken = wales.replace("\u{1F3F4}", "\u{1F3F4}{each("\u{200B}", "\u{FE0F}")}")
  expect_jerseys(wales, broken, are_one: false)
  expect_jerseys("\u{1F3F4}", broken, are_one: true)
  expect_jerseys(wales, "{wales}\u{E0067}", are_one: false)
}

test "every letter is the same jersey as its capital and its small form" {
  for code in 0..=0x1FFFF {  // No later character has capitals.
    letter = Char.of(u32(code)) else continue
    if not unicode.is_upper(letter) and not unicode.is_lower(letter) { continue }
    worn = "{letter}"
    for other in [unicode.upper(worn), unicode.lower(worn)] {
      if other != worn { expect_jerseys(worn, other, are_one: true) }
    }
  }
}

// Ways to type a few letters. Those with the same `letter` are one.
table Spelling  | text: Str  | letter: Str {
  small_i       | "i"        | "i"
  capital_i     | "I"        | "i"
  dotless_i     | "ı"        | "i"
  dotted_i      | "İ"        | "i"
  i_and_its_dot | "i\u{307}" | "i"
  small_j       | "j"        | "j"
  small_z       | "z"        | "z"
  capital_z     | "Z"        | "z"
  dotted_z      | "Ż"        | "ż"
  z_and_its_dot | "z\u{307}" | "ż"
}

// Unicode puts the accents that are below a letter before a dot above it, and the others after.
table Accent | text: Str {
  plain      | ""
  acute      | "\u{301}"
  diaeresis  | "\u{308}"
  dot_below  | "\u{323}"
  ogonek     | "\u{328}"
}

data Letter { spelling: Spelling, accent: Accent }

fn spelled(letters: [Letter]) -> Text {
  letters.map(each => each.spelling.text + each.accent.text).join("")
}

test "jerseys are one just when they have the same letters and accents" (
  before: List<Letter>,
  first: Letter,
  after: List<Letter>,
  accent: Accent,
) {
  worn = spelled(before + [first] + after)
  for spelling in Spelling.all {
    for other in [Letter { ..first, spelling }, Letter { spelling, accent }] {
      are_one = spelling.letter == first.spelling.letter and other.accent == first.accent
      named = spelled(before + [other] + after)
      expect_jerseys(unicode.nfc(worn), named, are_one)
      expect_jerseys(worn, unicode.nfd(named), are_one)
    }
  }
}

test "other accents make another jersey, even where capitals drop them" {
  expect_jerseys("Κόκκινο", "ΚΟΚΚΙΝΟ", are_one: false)
  expect_jerseys("Κόκκινο", "ΚΌΚΚΙΝΟ", are_one: true)
  expect_jerseys("yeşil", "YESİL", are_one: false)
  expect_jerseys("í", "í\u{307}", are_one: false)  // This dot is on the accent.
}

// The control characters, line separators and direction marks that can be inside a line.
const forbidden: [(u32, u32)] = [
  (0x00, 0x08),
  (0x0B, 0x1F),
  (0x7F, 0x9F),
  (0x061C, 0x061C),
  (0x200E, 0x200F),
  (0x2028, 0x202E),
  (0x2066, 0x2069),
]

fn forbidden_chars() -> List<Char> {
  var chars = List<Char>()
  for (low, high) in forbidden {
    for code in low..=high { chars.push(Char(code)) }
  }

  chars
}

test "a line's first forbidden character is given by its code, wherever it is" (
  event: Event,
  line: u8,
  position: u8,
  later: List<u8>,
) {
  chars = forbidden_chars()
  lines = event.lines() + ["# A note."]
  at = Int(line) % lines.size
  inside = 1 + Int(position) % (lines[at].size - 1)
  rest = later.map(pick => "{chars[Int(pick) % chars.size]}").join("") + lines[at][inside..]
  for first in chars {
    file = (lines[..at] + ["{lines[at][..inside]}{first}{rest}"] + lines[at + 1..]).join("\n")
    code = Int(first).to_radix(16, 4).upper_ascii()
    expect complaint(file)
      == "line {at + 1}: the character U+{code} isn't allowed, and may be invisible"
  }
}

test "a line is said not to be UTF-8 just when it isn't" (bytes: List<u8>) {
  line = concat(["# ", each("", "\u{200F}"), bytes.filter(byte => byte != '\n')])
  answer = complaint(concat([start, line]))
  if line.utf8() is none {
    expect answer == "line 5: it isn't UTF-8 text"
  } else {
    expect not answer.contains("UTF-8")
  }
}
