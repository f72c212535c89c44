// The words that can start a line's label, as in "method steaks". They aren't names, so they're
// read as they're typed, and only their ASCII case may vary.
import unicode
import ./names { Name }

pub type Keyword = method | lot | limit

pub fn keyword_of(label: Str) -> Keyword? {
  first = try unicode.words(label).first()
  Keyword.from_name(first.lower_ascii())
}

// The label has to start with a keyword. If that stands alone, the name is empty.
pub fn name_after_keyword(label: Str) -> Name { Name(unicode.words(label)[1..].join(" ")) }

expect keyword_of("Lot rib") == :lot and name_after_keyword("Lot rib") == Name("rib")
expect keyword_of("lotus cut") is none and keyword_of("") is none
expect keyword_of("LIMIT\u{a0}rib") == :limit and keyword_of("LİMİT rib") is none
expect name_after_keyword("method\tbone  in") == Name("bone in")
expect name_after_keyword("method").is_empty()
