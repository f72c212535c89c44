// Catches a cut or a piece that's commented out without its methods:
//
//     shank: 10 kg
//       method mince: labor 0
//         mince: 100%
//     # rib: 5 kg
//       method steaks: labor 0
//         ribeye: 100%
//
// A comment hides only its own line, so the plan could say to cut the shank into ribeye. A comment
// is taken for a method's own cut or piece if it stands just above the method, is indented less
// and has an amount. That's a guess, and README.md lists what it misses.
import unicode
import ./line_syntax { value_of }
import ./outline { Node }
import ./problems { Problem }

// Returns none unless a comment above this method reads as its cut or piece.
pub fn problem_above(method: Node) -> Problem? {
  comment = try method.comments_above.last_where(
    each => unmarked_indent(each.text) < method.indent and has_amount(value_of(each.text))
  )

  Problem {
    line: comment.line,
    message: "this comment reads as a cut or a piece, but the method on line {method.line} isn't "
      + "commented out with it",
  }
}

const spaces_and_marks = ascii_set(" \t#")

// How far a comment would be indented without its marks. A mark is a # and the space after it, if
// there is one. A tab counts as one space.
fn unmarked_indent(comment: Str) -> Size {
  margin = comment[..comment.skip(0, spaces_and_marks)].replace("\t", " ")
  margin.replace("# ", "").replace("#", "").size
}

// Says that a comment's value looks like a cut's or a share's. It needn't be a valid one, since a
// line may be commented out as "rib: 0 kg" or "sold out: rib: 5 kg today".
fn has_amount(value: Str) -> Bool {
  value.lower_ascii()
    .split(':')
    .any(part => starts_with_number_of(part, "kg") or starts_with_number_of(part, "%"))
}

// A float can be written in every way that an amount can. "5,5" and "1 000" count as well.
fn starts_with_number_of(text: Str, unit: Str) -> Bool {
  (number, some(_)) = text.cut_text(unit) else return false
  if not number.bytes.any(byte => byte.is_digit()) { return false }

  unicode.trim(number).to_float() is not none
    or number.chars.all(char => char.is_space() or char is '0'..='9' | '.' | ',' | '+' | '-')
}
