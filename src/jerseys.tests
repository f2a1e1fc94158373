// Which jerseys are the same, and so whose wave or interference a line records.
import server/scenarios
import ./characters { Invisible }
import ./heat { Surfer, Wave }
import ./heat_file { parse }
import ./helpers { complaint, complaint_about, start }
import ./main { expect_refusal, expect_results }

// If the spellings are one jersey, a wave and an interference for `other` go to the surfer in
// `worn`, and nobody else may wear it. If not, they're refused until someone does, and go to them.
fn expect_jerseys(worn: Str, other: Str, are_one: Bool) {
  entered = "{start}surfer {worn}\n"
  wave = "wave {other} 5 5 5 5 5\n"
  call = "interference {other}\n"
  idle = Surfer { jersey: worn, name: "" }
  busy = Surfer { ..idle, waves: [Wave { score: 5.00 }], interferences: 1 }
  red = Surfer { ..idle, jersey: "Red" }
  if are_one {
    expect parse(entered + wave + call).surfers == [red, busy]
    expect complaint("{entered}surfer {other}").starts_with("line 6: there's already a surfer in ")
  } else {
    for line in [wave, call] {
      expect complaint(entered + line).starts_with("line 6: no earlier `surfer` line has ")
    }

    expect parse("{entered}surfer {other}\n{wave}{call}").surfers
      == [red, idle, Surfer { ..busy, jersey: other }]
  }
}

test "a jersey belongs to exactly one surfer" {
  expect complaint_about("surfer RED Bo") == "line 5: there's already a surfer in `RED`"
  expect complaint_about(each("wave Rde 5 5 5 5 5", "interference Rde"))
    == "line 5: no earlier `surfer` line has the jersey `Rde`"
}

test "jerseys that only look alike are different jerseys" {
  look_alike = "R\u{435}d"  // With a Cyrillic letter.
  expect parse("{start}surfer {look_alike}").surfers.map(each => each.jersey) == ["Red", look_alike]
  expect complaint_about("interference {look_alike}")
    == "line 5: no earlier `surfer` line has the jersey `{look_alike}`"
}

// Invisible characters and flags

test "an invisible character doesn't make another jersey" {
  expect complaint_about("surfer Red\u{200B}").starts_with("line 5: there's already a surfer in ")
  expect complaint_about("surfer \u{200B}").starts_with("line 5: expected `surfer JERSEY`")
}

test "a complaint gives a repeated jersey as it was typed, and an unknown one as it's seen" {
  expect complaint_about("surfer Re\u{200B}d")
    == "line 5: there's already a surfer in `Re\u{200B}d`"
  expect complaint_about(each("wave Bl\u{200B}ue 5 5 5 5 5", "interference Bl\u{200B}ue"))
    == "line 5: no earlier `surfer` line has the jersey `Blue`"
}

// Each of these looks different from the rest. `tags` is its tag characters, written in ASCII.
table Emblem | base: Str   | tags: Str {
  letter     | "R"         | ""
  white_flag | "\u{1F3F3}" | ""
  black_flag | "\u{1F3F4}" | ""
  england    | "\u{1F3F4}" | "gbeng\u{7F}"
  scotland   | "\u{1F3F4}" | "gbsct\u{7F}"
  wales      | "\u{1F3F4}" | "gbwls\u{7F}"
  tokyo      | "\u{1F3F4}" | "jp13\u{7F}"
  kanagawa   | "\u{1F3F4}" | "jp14\u{7F}"
}

fn Emblem.text(self) -> Text {
  var text: Text = @base
  for byte in @tags.bytes { text.push_char(Char(0xE0000 + u32(byte))) }
  text
}

data Pasted { emblem: Emblem, after: List<Invisible> }

// An emblem as it was typed, with the invisible characters that came along.
fn Pasted.text(self) -> Text {
  var text = @emblem.text()

  // A stray tag right here would be part of a black flag, so something comes between them.
  if @emblem.base == "\u{1F3F4}" and @after.first() == :tag { text.add("\u{200B}") }
  text + @after.map(each => each.text).join("")
}

test "jerseys are one just when they show the same emblems, whatever was pasted with them" (
  before: List<Pasted>,
  first: Pasted,
  after: List<Pasted>,
  other: Emblem,
) {
  worn = (before + [first] + after).map(each => each.text()).join("")
  for emblem in [first.emblem, other] {
    emblems = before.map(each => each.emblem) + [emblem] + after.map(each => each.emblem)
    clean = emblems.map(each => each.text()).join("")
    expect_jerseys(worn, clean, are_one: emblem == first.emblem)
    expect_jerseys(clean, worn, are_one: emblem == first.emblem)
  }
}

test "a flag's tags end at the first character that isn't one" {
  wales = Emblem.wales.text()
  broken = wales.replace("\u{1F3F4}", "\u{1F3F4}{each("\u{200B}", "\u{FE0F}")}")
  expect_jerseys(wales, broken, are_one: false)
  expect_jerseys("\u{1F3F4}", broken, are_one: true)
  expect_jerseys(wales, "{wales}\u{E0067}", are_one: false)
}

test "a wave for a broken flag of Wales is for the plain black flag" with scenarios {
  wales = Emblem.wales.text()
  broken = wales.replace("\u{1F3F4}", "\u{1F3F4}\u{200B}")
  expect_refusal(
    "judges 3\nadvance 1\npenalty halve\nsurfer {wales} Cai\nwave {broken} 5 5 5\n",
    "line 5: no earlier `surfer` line has the jersey `\u{1F3F4}`",
  )
}

test "a wave for the flag of Wales doesn't go to England" with scenarios {
  (england, wales) = (Emblem.england.text(), Emblem.wales.text())
  file = """
    judges 3
    advance 1
    penalty halve
    surfer {england} Ann
    surfer Red Bo
    wave Red 5 5 5
    wave {wales} 9 9 9
    """
  expect_refusal(file, "line 7: no earlier `surfer` line has the jersey `{wales}`")
}

test "England and Wales can be in the same heat" with scenarios {
  (england, wales) = (Emblem.england.text(), Emblem.wales.text())
  file = """
    judges 3
    advance 1
    penalty halve
    surfer {england} Ann
    surfer {wales} Cai
    surfer Red Bo
    wave Red\u{E0067} 5 5 5
    wave {wales}\u{200B} 9 9 9
    wave {england} 6 6 6
    """
  expected = """
    3 judges. The winner advances. Interference halves the second-best wave.

    Place  Surfer    Total  Best  Second  Status
    1      Cai ({wales})   9.00  9.00       -  advancing
    2      Ann ({england})   6.00  6.00       -  needs 3.10
    3      Bo (Red)   5.00  5.00       -  needs 4.10

    Waves, in the order ridden
    {wales}    9.00
    {england}    6.00
    Red   5.00
    """
  expect_results(file, expected)
}

// Capitals and accents

test "every letter is the same jersey as its capital and its small form" {
  for code in 0..=0x1FFFF {  // No later character has capitals.
    letter = Char.of(u32(code)) else continue
    if not unicode.is_upper(letter) and not unicode.is_lower(letter) { continue }
    worn = "{letter}"
    for other in [unicode.upper(worn), unicode.lower(worn)] {
      if other != worn { expect_jerseys(worn, other, are_one: true) }
    }
  }
}

test "a Turkish jersey matches its capitals" with scenarios {
  file = """
    judges 3
    advance 1
    penalty halve
    heat Yarı final
    surfer Kırmızı
    wave KIRMIZI 5 5 5
    surfer YEŞİL
    wave yeşil 4 4 4
    wave yeşil 3 3 3
    interference Yeşil
    """
  expected = """
    Yarı final
    3 judges. The winner advances. Interference halves the second-best wave.

    Place  Surfer   Total  Best  Second  Status
    1      YEŞİL     5.50  4.00    1.50  advancing
    2      Kırmızı   5.00  5.00       -  needs 0.50

    Waves, in the order ridden
    YEŞİL     4.00   3.00
    Kırmızı   5.00

    YEŞİL: interference halves the second-best wave, 3.00.
    """
  expect_results(file, expected)
}

test "a Turkish jersey in capitals isn't a second surfer" with scenarios {
  input = "judges 3\nadvance 1\npenalty halve\nsurfer Kırmızı\nsurfer KIRMIZI\n"
  expect_refusal(input, "line 5: there's already a surfer in `KIRMIZI`")
}

// Ways to type a few letters. Those with the same `letter` are one.
table Spelling  | text: Str  | letter: Str {
  small_i       | "i"        | "i"
  capital_i     | "I"        | "i"
  dotless_i     | "ı"        | "i"
  dotted_i      | "İ"        | "i"
  i_and_its_dot | "i\u{307}" | "i"
  small_j       | "j"        | "j"
  small_z       | "z"        | "z"
  capital_z     | "Z"        | "z"
  dotted_z      | "Ż"        | "ż"
  z_and_its_dot | "z\u{307}" | "ż"
}

// Unicode puts the accents that are below a letter before a dot above it, and the others after.
table Accent | text: Str {
  plain      | ""
  acute      | "\u{301}"
  diaeresis  | "\u{308}"
  dot_below  | "\u{323}"
  ogonek     | "\u{328}"
}

data Letter { spelling: Spelling, accent: Accent }

fn spelled(letters: [Letter]) -> Text {
  letters.map(each => each.spelling.text + each.accent.text).join("")
}

test "jerseys are one just when they have the same letters and accents" (
  before: List<Letter>,
  first: Letter,
  after: List<Letter>,
  accent: Accent,
) {
  worn = spelled(before + [first] + after)
  for spelling in Spelling.all {
    for other in [Letter { ..first, spelling }, Letter { spelling, accent }] {
      are_one = spelling.letter == first.spelling.letter and other.accent == first.accent
      named = spelled(before + [other] + after)
      expect_jerseys(unicode.nfc(worn), named, are_one)
      expect_jerseys(worn, unicode.nfd(named), are_one)
    }
  }
}

test "other accents make another jersey, even where capitals drop them" {
  expect_jerseys("Κόκκινο", "ΚΟΚΚΙΝΟ", are_one: false)
  expect_jerseys("Κόκκινο", "ΚΌΚΚΙΝΟ", are_one: true)
  expect_jerseys("yeşil", "YESİL", are_one: false)
  expect_jerseys("í", "í\u{307}", are_one: false)  // This dot is on the accent.
}
