// The rules for a single line, which the specification and the sheet share. A line is blank, a
// comment or `label: value`.
import unicode
import ./problems { Problem }

pub fn split_lines(text: Str) -> List<Str> { text.trim_prefix("\u{feff}").lines() }

pub fn check_ending(line: Int, content: Str) {
  if content.chars.any(is_line_break) {
    fail Problem { line, message: "end each line with LF or CR LF" }
  }
}

// An editor may show what follows one of these as a line of its own, which a comment would swallow.
fn is_line_break(char: Char) -> Bool {
  char is '\r' | '\u{b}' | '\u{c}' | '\u{85}' | '\u{2028}' | '\u{2029}'
}

// "#109 rib" is a name.
pub fn is_comment(content: Str) -> Bool {
  content.starts_with("#") and not (content.get(1) is some(next) and next.is_digit())
}

pub fn label_of(line: Str) -> Str { unicode.trim(line.cut(':').0) }

// A comment can only follow the colon, since names such as "rib #109" are common in the trade.
pub fn value_of(line: Str) -> Str {
  (_, rest) = line.cut(':')
  (value, _) = (rest else "").cut('#')
  unicode.trim(value)
}
