// Reads a heat file. README.md describes the format.
import ./cards { Penalty, WaveLimit }
import ./characters { Word, as_typed, first_forbidden_char, split_words }
import ./heat { Heat, Rules, StandIn, Surfer, Wave }
import ./jerseys { jersey_key }
import ./ranking { Places }
import ./scoring { Mark, PanelSize, Tenths, stand_in_mark, wave_score, with_stand_ins }

table Keyword  | usage: Str {
  heat         | "`heat TITLE`"
  judges       | "`judges N`, where N is a whole number, 3 or more"
  advance      | "`advance N`, where N is a whole number, 1 or more"
  penalty      | "`penalty halve` or `penalty remove`"
  surfer       | "`surfer JERSEY` or `surfer JERSEY NAME`"
  wave         | "`wave JERSEY MARK MARK ...`"
  interference | "`interference JERSEY`"
  limit        | "`limit N`, where N is a whole number, 2 or more"
}

type Problem =
  | not_utf8
  | forbidden_char(Char)
  | unknown_keyword(Text)
  | malformed(Keyword)
  | repeated(Keyword)
  | missing(Keyword)
  | title_after_surfers
  | repeated_jersey(Text)
  | unknown_jersey(Text)
  | wave_before_judges
  | bad_mark(Text)
  | wrong_mark_count(found: Size, judges: PanelSize)
  | too_few_marks(given: Size, fewest: Int, judges: PanelSize)

// There's no line number if the mistake is that something was left out.
pub type Mistake { line_number: Int?, problem: Problem }

pub fn Mistake.message(self) -> Text {
  place = if @line_number is some(number) { "line {number}: " } else { "" }
  place + match @problem {
    :not_utf8 => "it isn't UTF-8 text"
    :forbidden_char(c) =>
      "the character U+{Int(c).hex(4).upper_ascii()} isn't allowed, and may be invisible"
    :unknown_keyword(word) =>
      "`{word}` isn't one of {Keyword.all.map(each => each.name).join(", ")}"
    :malformed(keyword) => "expected {keyword.usage}"
    :repeated(keyword) => "there's already a line that begins with `{keyword.name}`"
    :missing(keyword) => "the file needs the line {keyword.usage}"
    :title_after_surfers => "the title comes before the surfers, and a file holds one heat"
    :repeated_jersey(jersey) => "there's already a surfer in `{jersey}`"
    :unknown_jersey(jersey) => "no earlier `surfer` line has the jersey `{jersey}`"
    :wave_before_judges => "the `judges` line has to come before the waves"
    :bad_mark(word) => "`{word}` isn't a mark: write 0 to 10 in tenths, or - for a missing one"
    :wrong_mark_count(found, judges) =>
      "expected {judges} marks, one for each judge, but found {found}"
    :too_few_marks(given, fewest, judges) =>
      "with {judges} judges, a wave needs at least {fewest} marks, but this has {given}"
  }
}

// What the lines so far have said. The surfers are keyed by their `jersey_key`.
type Draft {
  title: Text? = none,
  judges: PanelSize? = none,
  places: Places? = none,
  penalty: Penalty? = none,
  limit: WaveLimit? = none,
  surfers: Map<Text, Surfer> = Map(),
}

pub fn parse(input: [u8]) -> Heat {
  var draft = Draft {}, line_number = 0
  for line in input.split('\n') {
    line_number += 1
    draft.add_line(line) catch problem { fail Mistake { line_number, problem } }
  }

  draft.finish() catch problem { fail Mistake { line_number: none, problem } }
}

fn Draft.add_line(edit self, line: [u8]) {
  words = read_words(line)
  if words.is_empty() or words[0].seen.starts_with("#") { return }
  @add_entry(parse_keyword(words[0].seen), words[1..])
}

fn read_words(line: [u8]) -> List<Word> {
  text = line.trim().utf8() else fail Problem.not_utf8
  if first_forbidden_char(text) is some(c) { fail Problem.forbidden_char(c) }
  split_words(text)
}

fn parse_keyword(word: Str) -> Keyword {
  Keyword.from_name(word.lower_ascii()) else fail Problem.unknown_keyword(word)
}

// `words` are those that follow the keyword.
fn Draft.add_entry(edit self, keyword: Keyword, words: [Word]) {
  malformed = Problem.malformed(keyword)
  match (keyword, words) {
    (:heat, _) if not @surfers.is_empty() => fail Problem.title_after_surfers
    (:heat, [_, ..]) => set_once(edit @title, as_typed(words), keyword)
    (:judges, [count]) => set_once(edit @judges, parse_judges(count) else fail malformed, keyword)
    (:advance, [count]) => set_once(edit @places, parse_places(count) else fail malformed, keyword)
    (:penalty, [name]) => set_once(edit @penalty, parse_penalty(name) else fail malformed, keyword)
    (:limit, [count]) => set_once(edit @limit, parse_limit(count) else fail malformed, keyword)
    (:surfer, [jersey, ..]) => @add_surfer(jersey, as_typed(words[1..]))
    (:wave, [jersey, ..]) => @add_wave(jersey, words[1..])
    (:interference, [jersey]) => @surfer(jersey).interferences += 1
    else => fail malformed
  }
}

fn set_once<T>(edit setting: T?, take value: T, keyword: Keyword) {
  if setting is not none { fail Problem.repeated(keyword) }
  setting = value
}

fn parse_judges(word: Word) -> PanelSize? { PanelSize.of(try word.seen.to_int()) }

fn parse_places(word: Word) -> Places? { Places.of(try word.seen.to_int()) }

fn parse_penalty(word: Word) -> Penalty? { Penalty.from_name(word.seen.lower_ascii()) }

fn parse_limit(word: Word) -> WaveLimit? { WaveLimit.of(try word.seen.to_int()) }

fn Draft.add_surfer(edit self, jersey: Word, name: Str) {
  key = jersey_key(jersey)
  if @surfers.has(key) { fail Problem.repeated_jersey(jersey.typed) }
  @surfers[key] = Surfer { jersey: jersey.typed, name }
}

fn Draft.surfer(self, jersey: Word) -> edit Surfer fails Problem {
  @surfers.get(jersey_key(jersey)) else fail Problem.unknown_jersey(jersey.seen)
}

fn Draft.add_wave(edit self, jersey: Word, marks: [Word]) {
  judges = @judges else fail Problem.wave_before_judges
  edit surfer = @surfer(jersey)
  surfer.waves.push(parse_wave(marks.map(mark => mark.seen[..]), judges))
}

fn parse_wave(words: [Str], judges: PanelSize) -> Wave {
  // A wave is accepted just when each judge has a mark or a dash, and most of them have marks.
  spec given = words.filter_map(word => parse_mark(word))
  spec dashes = words.count(word => word == "-")
  claim succeeds
    == (words.size == judges
      and given.size > dashes
      and every word in words { word == "-" or parse_mark(word) is not none })
  claim if succeeds { result.score == wave_score(with_stand_ins(given, judges)) }

  // The stand-in that's recorded is the one that went into the score, for each dash.
  claim if succeeds {
    match result.stand_in {
      some(used) => used.count == dashes > 0
        and every at in given.size..judges { with_stand_ins(given, judges)[at] == used.mark }
      none => dashes == 0
    }
  }

  // Fewer than three marks do only on a panel of three, and then the wave records that it had two.
  claim if succeeds and given.size < 3 {
    judges == 3 and given.size == 2 and result.stand_in is some(used) and used.count == 1
  }

  var marks = List<Mark>()
  for at, word in words {
    invariant marks == words[..at].filter_map(each => parse_mark(each))
    invariant marks.size + words[..at].count(each => each == "-") == at

    if word != "-" {
      marks.push(parse_mark(word) else fail Problem.bad_mark(word))
    }
  }

  if words.size != judges { fail Problem.wrong_mark_count(words.size, judges) }

  fewest = judges / 2 + 1  // More than half of the panel.
  if marks.size < fewest { fail Problem.too_few_marks(marks.size, fewest, judges) }

  missing = judges - marks.size
  stand_in = if missing > 0 { StandIn { mark: stand_in_mark(marks), count: missing } } else { none }
  Wave { score: wave_score(with_stand_ins(marks, judges)), stand_in }
}

fn parse_mark(word: Str) -> Mark? {
  claim if word == "-" { result is none }

  // `read` would also take a sign or an exponent, which can only be a slip here.
  if not word.bytes.all(byte => byte.is_digit() or byte == '.') { return none }
  Mark.of(try Tenths.read(word))
}

fn Draft.finish(self) -> Heat {
  rules = Rules {
    judges: @judges else fail Problem.missing(:judges),
    places: @places else fail Problem.missing(:advance),
    penalty: @penalty else fail Problem.missing(:penalty),
    limit: @limit,
  }

  if @surfers.is_empty() { fail Problem.missing(:surfer) }
  Heat { title: @title, rules, surfers: @surfers.values() }
}
