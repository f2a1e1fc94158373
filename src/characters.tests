// What the characters in a line mean: spaces, invisible characters and forbidden ones.
import server/scenarios
import ./heat { Surfer }
import ./heat_file { parse }
import ./helpers { complaint, complaint_about, heat_from, single_spaced, start }
import ./main { expect_refusal, expect_results }
import ./model { Event }
import ./report { report }

// Spaces

test "capitals, tabs, CR LF and a byte-order mark make no difference" {
  expect parse(
    "\u{FEFF}Judges\t5\r\n advance 2 \r\nPENALTY Halve\r\nsurfer Red\r\ninterference RED\r\n"
  ) == parse("{start}interference Red")
}

test "a no-break or wide space separates words as a plain one does" {
  space = each("\u{A0}", "\u{202F}", "\u{3000}")
  expect complaint_about("surfer Red{space}Ana") == "line 5: there's already a surfer in `Red`"
  expect complaint_about("surfer {space}").starts_with("line 5: expected `surfer JERSEY`")

  file = "{start} \n # A note.\nsurfer Blue Kai Mahoe\nwave Red 7 7.5 - 8 7.5 \n"
  expect parse(file.replace(" ", space)) == parse(file)
}

test "a file from another editor gets its results" with scenarios {
  lines = [
    "\u{FEFF}# Saved by another editor.",
    "HEAT Round 1, heat #4",
    "",
    "Judges\t5",
    "  advance 1",
    "penalty HALVE",
    "surfer Red Ana\u{A0}Souza",
    "surfer Blue Kai   Mahoe #7",
    "  # First set.",
    "wave RED\t7 7.5 7.5 8 7.5",
    "Wave blue 6 6.5 6.5 6.6 7",
  ]
  file = lines.join("\r\n")
  expected = """
    Round 1, heat #4
    5 judges. The winner advances. Interference halves the second-best wave.

    Place  Surfer               Total  Best  Second  Status
    1      Ana Souza (Red)       7.50  7.50       -  advancing
    2      Kai Mahoe #7 (Blue)   6.53  6.53       -  needs 1.00

    Waves, in the order ridden
    Red    7.50
    Blue   6.53
    """
  expect_results(file, expected, "-")
}

// Invisible characters

pub table Invisible | text: Str {
  soft_hyphen       | "\u{AD}"
  zero_width_space  | "\u{200B}"
  non_joiner        | "\u{200C}"
  joiner            | "\u{200D}"
  word_joiner       | "\u{2060}"
  emoji_selector    | "\u{FE0F}"
  byte_order_mark   | "\u{FEFF}"
  tag               | "\u{E0067}"
}

// The words that the scorer sees on each line of the results, or of the complaint.
fn seen(lines: [Text]) -> List<Text> {
  var text = report(heat_from(lines)) catch mistake { mistake.message() }
  for invisible in Invisible.all { text = text.replace(invisible.text, "") }
  single_spaced(text)
}

test "files that look the same get the same results, or the same complaint" (
  event: Event,
  pasted: List<(Invisible, u8)>,
) {
  last = each("", "# A note.", "heat The final", "surfer J0", "surfer ", "interference J9")
  plain = event.lines() + [last]

  // Starting from the last line, each gets one such character, anywhere in it.
  var lines = copy plain
  for from_end, (invisible, position) in pasted.first_items(lines.size) {
    edit line = lines[plain.size - 1 - from_end]
    line.insert(Int(position) % (line.size + 1), invisible.text)
  }

  expect seen(lines) == seen(plain)

  // A title is accepted only above the surfers, so the last line is tried first too.
  end = plain.size - 1
  expect seen(lines[end..] + lines[..end]) == seen(plain[end..] + plain[..end])
}

test "a title, a jersey and a name keep their joiners" {
  word = "علی\u{200C}رضا"
  heat = parse("heat {word}\n{start}surfer {word} {word}")
  expect heat.title == word
  expect heat.surfers[1] == Surfer { jersey: word, name: word }
}

// Forbidden characters, and bytes that aren't UTF-8

test "a forbidden character is refused, even in a comment" {
  (line, code) = each(
    ("surfer \u{1b}[2J", "001B"),
    ("# note\rinterference Red", "000D"),
    ("\u{C}#\t\u{10FE80}\r", "10FE80"),
  )
  expect complaint(line) == "line 1: the character U+{code} isn't allowed, and may be invisible"
}

test "a direction mark that came with a pasted name is given by its code" with scenarios {
  input =
    "judges 3\nadvance 1\npenalty halve\nsurfer Red \u{5D3}\u{5E0}\u{5D9}\u{200F}\nwave Red 5 5 5\n"
  expect_refusal(input, "line 4: the character U+200F isn't allowed, and may be invisible")
}

// The control characters, line separators and direction marks that can be inside a line.
const forbidden: [(u32, u32)] = [
  (0x00, 0x08),
  (0x0B, 0x1F),
  (0x7F, 0x9F),
  (0x061C, 0x061C),
  (0x200E, 0x200F),
  (0x2028, 0x202E),
  (0x2066, 0x2069),
]

fn forbidden_chars() -> List<Char> {
  var chars = List<Char>()
  for (low, high) in forbidden {
    for code in low..=high { chars.push(Char(code)) }
  }

  chars
}

test "a line's first forbidden character is given by its code, wherever it is" (
  event: Event,
  line: u8,
  position: u8,
  later: List<u8>,
) {
  chars = forbidden_chars()
  lines = event.lines() + ["# A note."]
  at = Int(line) % lines.size
  inside = 1 + Int(position) % (lines[at].size - 1)
  rest = later.map(pick => "{chars[Int(pick) % chars.size]}").join("") + lines[at][inside..]
  for first in chars {
    file = (lines[..at] + ["{lines[at][..inside]}{first}{rest}"] + lines[at + 1..]).join("\n")
    code = Int(first).to_radix(16, 4).upper_ascii()
    expect complaint(file)
      == "line {at + 1}: the character U+{code} isn't allowed, and may be invisible"
  }
}

test "a line that isn't UTF-8 is refused" {
  expect complaint([0xff]) == "line 1: it isn't UTF-8 text"
}

test "a line is said not to be UTF-8 just when it isn't" (bytes: List<u8>) {
  line = concat(["# ", each("", "\u{200F}"), bytes.filter(byte => byte != '\n')])
  answer = complaint(concat([start, line]))
  if line.utf8() is none {
    expect answer == "line 5: it isn't UTF-8 text"
  } else {
    expect not answer.contains("UTF-8")
  }
}
