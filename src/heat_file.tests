import ./helpers { complaint, complaint_about, start, wave_from }
import ./model { Event }

test "a file with every kind of line" {
  input = """
    # The final.
    heat Heat #3
    judges 4
    advance 1
    penalty remove
    limit 10

    surfer Red Ana  de Souza
    surfer Blue
    wave Red 7 7.5 8.0 7.5
    interference Blue
    wave Red 10 - 9 9.5
    """
  expect parse(input) == Heat {
    title: "Heat #3",
    rules: Rules { judges: 4, places: 1, penalty: :remove, limit: 10 },
    surfers: [
      Surfer {
        jersey: "Red",
        name: "Ana de Souza",
        waves: [
          Wave { score: 7.50 },
          Wave { score: 9.50, stand_in: StandIn { mark: 9.5, count: 1 } },
        ],
      },
      Surfer { jersey: "Blue", name: "", interferences: 1 },
    ],
  }
}

test "a mark has to be 0 to 10 in tenths" {
  word =
    each("10.1", "75", "-1", "-0", "7.55", "7,5", "1e1", ".", "7..5", "x", "99999999999999999999")
  expect complaint_about("wave Red 5 5 {word} 5 5")
    == "line 5: `{word}` isn't a mark: write 0 to 10 in tenths, or - for a missing one"
}

test "a wave has one mark for each judge" {
  count = each(0, 4, 6)
  expect complaint_about("wave Red{" 5".repeat(count)}")
    == "line 5: expected 5 marks, one for each judge, but found {count}"
}

test "each rule is given once, and has no default" {
  expect complaint_about("advance 2") == "line 5: there's already a line that begins with `advance`"
  expect complaint(start.replace("penalty halve", ""))
    == "the file needs the line `penalty halve` or `penalty remove`"
  expect complaint(start.replace("advance 2", ""))
    .starts_with("the file needs the line `advance N`")
  expect complaint(start.replace("surfer Red", "")).starts_with("the file needs the line `surfer")
  expect complaint("").starts_with("the file needs the line `judges N`")
  expect complaint("surfer Red\nwave Red 5 5 5")
    == "line 2: the `judges` line has to come before the waves"
}

test "a line of the wrong shape is shown the right one" {
  line = each(
    "heat",
    "judges 2",
    "judges five",
    "judges 5 5",
    "advance 0",
    "penalty double",
    "limit",
    "limit 1",
    "limit 0",
    "limit -2",
    "limit 2.5",
    "limit ten",
    "limit 10 waves",
    "surfer",
    "wave",
    "interference",
    "interference Red Blue",
  )
  expect complaint(line).starts_with("line 1: expected `{line.cut(' ').0} ")
}

test "a line that means nothing isn't skipped" {
  expect complaint_about("wav Red 5 5 5 5 5")
    == "line 5: `wav` isn't one of heat, judges, advance, penalty, surfer, wave, interference, limit"
}

test "every mark is read exactly" {
  for tenths in 0..=100 {
    expect wave_from(" {tenths / 10}.{tenths % 10}".repeat(5)).score.units == 10 * tenths
  }
}

type Slip =
  | misspelled_keyword
  | unknown_surfer_rides
  | unknown_surfer_interferes
  | extra_mark
  | lost_mark
  | lost_decimal_point
  | no_marks_given
  | two_calls_on_a_line
  | hidden_line

// A line that's wrong wherever it stands, in a heat with this many judges.
fn line_with(slip: Slip, judges: Int) -> Text {
  all_but_one = " 5".repeat(judges - 1)
  match slip {
    :misspelled_keyword => "interferance J0"
    :unknown_surfer_rides => "wave J9 5{all_but_one}"
    :unknown_surfer_interferes => "interference J9"
    :extra_mark => "wave J0 5 5{all_but_one}"
    :lost_mark => "wave J0{all_but_one}"
    :lost_decimal_point => "wave J0{all_but_one} 75"
    :no_marks_given => "wave J0{" -".repeat(judges)}"
    :two_calls_on_a_line => "interference J0 J0"
    :hidden_line => "# A note.\rinterference J0"
  }
}

test "a slip anywhere in a heat is pointed out by its line" (
  event: Event,
  slip: Slip,
  position: u8,
) {
  // Comments and blank lines are counted too.
  var lines = event.lines()
  lines.insert(0, "# A heat.")
  lines.insert(2, "")
  at = Int(position) % (lines.size + 1)
  lines.insert(at, line_with(slip, event.judges))
  expect complaint(lines.join("\n")).starts_with("line {at + 1}: ")
}

test "no rule or surfer may be given again later" (event: Event) {
  lines = event.lines()
  file = "heat Final\n{lines.join("\n")}\n"
  for again in lines {
    if again.starts_with("wave ") or again.starts_with("interference ") { continue }
    expect complaint(file + again).starts_with("line {lines.size + 2}: there's already a ")
  }
}
