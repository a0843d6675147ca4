// When two names that people type are the same. Sires, the named bull and tags all go by this.
import unicode

const dot_above = '\u{307}'

// Two names have the same key if they differ only in capitals, in how an accent was typed, in their
// kind of apostrophe, or in the spaces between their words.
pub fn key(name: Str) -> Text {
  // With accents split from their letters, İ is an i and a dot.
  folded = unicode.nfd(unicode.name_key(unicode.words(name).join(" ")))
  var plain = "", is_on_i = false
  for c in folded.chars {
    if is_on_i and c == dot_above { continue }
    is_on_i = c is 'i' | 'ı' or (is_on_i and comes_before_dot(c))
    plain.push_char(match c {
      'ı' => 'i'
      '‘' | '’' => '\''
      else => c
    })
  }

  plain
}

// Whether it's an accent that Unicode puts between a letter and its dot, as it does one below.
fn comes_before_dot(c: Char) -> Bool { unicode.nfd("{dot_above}{c}") != "{dot_above}{c}" }
