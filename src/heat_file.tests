import ./characters { Invisible }
import ./helpers { complaint, complaint_about, start, wave_from }
import ./model { Event }

test "a file with every kind of line" {
  input = """
    # The final.
    heat Heat #3
    judges 4
    advance 1
    penalty remove
    limit 10

    surfer Red Ana  de Souza
    surfer Blue
    wave Red 7 7.5 8.0 7.5
    interference Blue
    wave Red 10 - 9 9.5
    """
  expect parse(input) == Heat {
    title: "Heat #3",
    rules: Rules { judges: 4, places: 1, penalty: :remove, limit: 10 },
    surfers: [
      Surfer {
        jersey: "Red",
        name: "Ana de Souza",
        waves: [
          Wave { score: 7.50 },
          Wave { score: 9.50, stand_in: StandIn { mark: 9.5, count: 1 } },
        ],
      },
      Surfer { jersey: "Blue", name: "", interferences: 1 },
    ],
  }
}

test "a mark has to be 0 to 10 in tenths" {
  word =
    each("10.1", "75", "-1", "-0", "7.55", "7,5", "1e1", ".", "7..5", "x", "99999999999999999999")
  expect complaint_about("wave Red 5 5 {word} 5 5")
    == "line 5: `{word}` isn't a mark: write 0 to 10 in tenths, or - for a missing one"
}

test "a wave has one mark for each judge" {
  count = each(0, 4, 6)
  expect complaint_about("wave Red{" 5".repeat(count)}")
    == "line 5: expected 5 marks, one for each judge, but found {count}"
}

test "a jersey belongs to exactly one surfer" {
  expect complaint_about("surfer RED Bo") == "line 5: there's already a surfer in `RED`"
  expect complaint_about(each("wave Rde 5 5 5 5 5", "interference Rde"))
    == "line 5: no earlier `surfer` line has the jersey `Rde`"
}

test "an invisible character doesn't make another jersey" {
  expect complaint_about("surfer Red\u{200B}").starts_with("line 5: there's already a surfer in ")
  expect complaint_about("surfer \u{200B}").starts_with("line 5: expected `surfer JERSEY`")
}

test "jerseys that only look alike are different jerseys" {
  look_alike = "R\u{435}d"  // With a Cyrillic letter.
  expect parse("{start}surfer {look_alike}").surfers.map(each => each.jersey) == ["Red", look_alike]
  expect complaint_about("interference {look_alike}")
    == "line 5: no earlier `surfer` line has the jersey `{look_alike}`"
}

test "each rule is given once, and has no default" {
  expect complaint_about("advance 2") == "line 5: there's already a line that begins with `advance`"
  expect complaint(start.replace("penalty halve", ""))
    == "the file needs the line `penalty halve` or `penalty remove`"
  expect complaint(start.replace("advance 2", ""))
    .starts_with("the file needs the line `advance N`")
  expect complaint(start.replace("surfer Red", "")).starts_with("the file needs the line `surfer")
  expect complaint("").starts_with("the file needs the line `judges N`")
  expect complaint("surfer Red\nwave Red 5 5 5")
    == "line 2: the `judges` line has to come before the waves"
}

test "a line of the wrong shape is shown the right one" {
  line = each(
    "heat",
    "judges 2",
    "judges five",
    "judges 5 5",
    "advance 0",
    "penalty double",
    "limit",
    "limit 1",
    "limit 0",
    "limit -2",
    "limit 2.5",
    "limit ten",
    "limit 10 waves",
    "surfer",
    "wave",
    "interference",
    "interference Red Blue",
  )
  expect complaint(line).starts_with("line 1: expected `{line.cut(' ').0} ")
}

test "a line that means nothing isn't skipped" {
  expect complaint_about("wav Red 5 5 5 5 5")
    == "line 5: `wav` isn't one of heat, judges, advance, penalty, surfer, wave, interference, limit"
}

test "every mark is read exactly" {
  for tenths in 0..=100 {
    expect wave_from(" {tenths / 10}.{tenths % 10}".repeat(5)).score.units == 10 * tenths
  }
}

type Slip =
  | misspelled_keyword
  | unknown_surfer_rides
  | unknown_surfer_interferes
  | extra_mark
  | lost_mark
  | lost_decimal_point
  | no_marks_given
  | two_calls_on_a_line
  | hidden_line

// A line that's wrong wherever it stands, in a heat with this many judges.
fn line_with(slip: Slip, judges: Int) -> Text {
  all_but_one = " 5".repeat(judges - 1)
  match slip {
    :misspelled_keyword => "interferance J0"
    :unknown_surfer_rides => "wave J9 5{all_but_one}"
    :unknown_surfer_interferes => "interference J9"
    :extra_mark => "wave J0 5 5{all_but_one}"
    :lost_mark => "wave J0{all_but_one}"
    :lost_decimal_point => "wave J0{all_but_one} 75"
    :no_marks_given => "wave J0{" -".repeat(judges)}"
    :two_calls_on_a_line => "interference J0 J0"
    :hidden_line => "# A note.\rinterference J0"
  }
}

test "a slip anywhere in a heat is pointed out by its line" (
  event: Event,
  slip: Slip,
  position: u8,
) {
  // Comments and blank lines are counted too.
  var lines = event.lines()
  lines.insert(0, "# A heat.")
  lines.insert(2, "")
  at = Int(position) % (lines.size + 1)
  lines.insert(at, line_with(slip, event.judges))
  expect complaint(lines.join("\n")).starts_with("line {at + 1}: ")
}

test "no rule or surfer may be given again later" (event: Event) {
  lines = event.lines()
  file = "heat Final\n{lines.join("\n")}\n"
  for again in lines {
    if again.starts_with("wave ") or again.starts_with("interference ") { continue }
    expect complaint(file + again).starts_with("line {lines.size + 2}: there's already a ")
  }
}

// If the spellings are one jersey, a wave and an interference for `other` go to the surfer in
// `worn`, and nobody else may wear it. If not, they're refused until someone does, and go to them.
fn expect_jerseys(worn: Str, other: Str, are_one: Bool) {
  entered = "{start}surfer {worn}\n"
  wave = "wave {other} 5 5 5 5 5\n"
  call = "interference {other}\n"
  idle = Surfer { jersey: worn, name: "" }
  busy = Surfer { ..idle, waves: [Wave { score: 5.00 }], interferences: 1 }
  red = Surfer { ..idle, jersey: "Red" }
  if are_one {
    expect parse(entered + wave + call).surfers == [red, busy]
    expect complaint("{entered}surfer {other}").starts_with("line 6: there's already a surfer in ")
  } else {
    for line in [wave, call] {
      expect complaint(entered + line).starts_with("line 6: no earlier `surfer` line has ")
    }

    expect parse("{entered}surfer {other}\n{wave}{call}").surfers
      == [red, idle, Surfer { ..busy, jersey: other }]
  }
}

// Each of these looks different from the rest. `tags` is its tag characters, written in ASCII.
table Emblem | base: Str   | tags: Str {
  letter     | "R"         | ""
  white_flag | "\u{1F3F3}" | ""
  black_flag | "\u{1F3F4}" | ""
  england    | "\u{1F3F4}" | "gbeng\u{7F}"
  scotland   | "\u{1F3F4}" | "gbsct\u{7F}"
  wales      | "\u{1F3F4}" | "gbwls\u{7F}"
  tokyo      | "\u{1F3F4}" | "jp13\u{7F}"
  kanagawa   | "\u{1F3F4}" | "jp14\u{7F}"
}

data Pasted { emblem: Emblem, after: List<Invisible> }

// An emblem as it was typed, with the invisible characters that came along.
fn Pasted.text(self) -> Text {
  var text: Text = @emblem.base
  for byte in @emblem.tags.bytes { text.push_char(Char(0xE0000 + u32(byte))) }

  // A stray tag right here would be part of a black flag, so something comes between them.
  if @emblem.base == "\u{1F3F4}" and @after.first() == :tag { text.add("\u{200B}") }
  text + @after.map(each => each.text).join("")
}

test "jerseys are one just when they show the same emblems, whatever was pasted with them" (
  before: List<Pasted>,
  first: Pasted,
  after: List<Pasted>,
  other: Emblem,
) {
  worn = (before + [first] + after).map(each => each.text()).join("")
  for emblem in [first.emblem, other] {
    emblems = before.map(each => each.emblem) + [emblem] + after.map(each => each.emblem)
    clean = emblems.map(each => Pasted { emblem: each, after: [] }.text()).join("")
    expect_jerseys(worn, clean, are_one: emblem == first.emblem)
    expect_jerseys(clean, worn, are_one: emblem == first.emblem)
  }
}

test "a flag's tags end at the first character that isn't one" {
  wales = Pasted { emblem: :wales, after: [] }.text()
  broken = wales.replace("\u{1F3F4}", "\u{1F3F4}{each("\u{200B}", "\u{FE0F}")}")
  expect_jerseys(wales, broken, are_one: false)
  expect_jerseys("\u{1F3F4}", broken, are_one: true)
  expect_jerseys(wales, "{wales}\u{E0067}", are_one: false)
}

test "every letter is the same jersey as its capital and its small form" {
  for code in 0..=0x1FFFF {  // No later character has capitals.
    letter = Char.of(u32(code)) else continue
    if not unicode.is_upper(letter) and not unicode.is_lower(letter) { continue }
    worn = "{letter}"
    for other in [unicode.upper(worn), unicode.lower(worn)] {
      if other != worn { expect_jerseys(worn, other, are_one: true) }
    }
  }
}

// Ways to type a few letters. Those with the same `letter` are one.
table Spelling  | text: Str  | letter: Str {
  small_i       | "i"        | "i"
  capital_i     | "I"        | "i"
  dotless_i     | "ı"        | "i"
  dotted_i      | "İ"        | "i"
  i_and_its_dot | "i\u{307}" | "i"
  small_j       | "j"        | "j"
  small_z       | "z"        | "z"
  capital_z     | "Z"        | "z"
  dotted_z      | "Ż"        | "ż"
  z_and_its_dot | "z\u{307}" | "ż"
}

// Unicode puts the accents that are below a letter before a dot above it, and the others after.
table Accent | text: Str {
  plain      | ""
  acute      | "\u{301}"
  diaeresis  | "\u{308}"
  dot_below  | "\u{323}"
  ogonek     | "\u{328}"
}

data Letter { spelling: Spelling, accent: Accent }

fn spelled(letters: [Letter]) -> Text {
  letters.map(each => each.spelling.text + each.accent.text).join("")
}

test "jerseys are one just when they have the same letters and accents" (
  before: List<Letter>,
  first: Letter,
  after: List<Letter>,
  accent: Accent,
) {
  worn = spelled(before + [first] + after)
  for spelling in Spelling.all {
    for other in [Letter { ..first, spelling }, Letter { spelling, accent }] {
      are_one = spelling.letter == first.spelling.letter and other.accent == first.accent
      named = spelled(before + [other] + after)
      expect_jerseys(unicode.nfc(worn), named, are_one)
      expect_jerseys(worn, unicode.nfd(named), are_one)
    }
  }
}

test "other accents make another jersey, even where capitals drop them" {
  expect_jerseys("Κόκκινο", "ΚΟΚΚΙΝΟ", are_one: false)
  expect_jerseys("Κόκκινο", "ΚΌΚΚΙΝΟ", are_one: true)
  expect_jerseys("yeşil", "YESİL", are_one: false)
  expect_jerseys("í", "í\u{307}", are_one: false)  // This dot is on the accent.
}
