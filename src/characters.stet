// Turns the characters of a line into the words that the scorer sees.
import unicode

// A control character could hide one line inside another, or garble the scorer's terminal.
pub fn first_forbidden_char(line: Str) -> Char? {
  for c in line.chars {
    if c != '\t' and c.is_unsafe_to_print() { return c }
  }

  none
}

// A word means what's `seen`, which leaves out its invisible characters. Titles, jerseys and names
// are still shown as they were `typed`, since some scripts and emoji need their invisible joiners.
pub data Word { typed: Str, seen: Text }

// A word that's wholly invisible is left out.
pub fn split_words(line: Str) -> List<Word> {
  var words = unicode.words(line).map(typed => Word { typed, seen: visible(typed) })
  words.retain(word => not word.seen.is_empty())
  words
}

pub fn as_typed(words: [Word]) -> Text { words.map(word => word.typed).join(" ") }

const black_flag = '\u{1F3F4}'

// The tags that directly follow a black flag can be seen, since they turn it into another flag,
// such as that of Wales.
fn visible(word: Str) -> Text {
  var text = "", is_in_flag = false
  for c in word.chars {
    is_in_flag = c == black_flag or (is_in_flag and c is '\u{E0020}'..='\u{E007F}')
    if is_in_flag or not unicode.is_default_ignorable(c) { text.push_char(c) }
  }

  text
}
