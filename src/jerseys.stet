// Decides which spellings are the same jersey.
import unicode
import ./characters { Word }

const dot_above = '\u{307}'

// Two jerseys are the same just when their keys are. Turkish pairs I with ı and İ with i, so all
// four are one letter. Once its accents are split off, İ is an i and a dot.
pub fn jersey_key(jersey: Word) -> Text {
  folded = unicode.name_key(jersey.seen)
  if folded.is_ascii() { return folded }  // Most jerseys are, and this is run for every wave.

  var key = "", is_on_i = false
  for c in unicode.nfd(folded).chars {
    if is_on_i and c == dot_above { continue }
    is_on_i = c is 'i' | 'ı' or (is_on_i and goes_before_dot(c))
    key.push_char(if c == 'ı' { 'i' } else { c })
  }

  key
}

// Whether this is an accent, such as a dot below, that Unicode puts between a letter and its dot.
fn goes_before_dot(c: Char) -> Bool { unicode.nfd("{dot_above}{c}") == "{c}{dot_above}" }
