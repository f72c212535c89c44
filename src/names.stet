// The names of products, pieces and methods. People type them in three files, so their case and
// spacing don't count.
import unicode

pub type Name { pub readonly text: Text, pub readonly key: Text }

pub fn Name.new(typed: Str) -> Name {
  text = unicode.words(typed).join(" ")
  Name { text, key: key_of(text) }
}

// As a name's first word, either of these says that it isn't an ordinary product.
type Kind = trim | waste

// A key keeps only the space after a kind, since "trim loin" is trimmings and "trimloin" isn't.
fn key_of(text: Str) -> Text {
  (first, some(rest)) = text.cut(' ') else return fold(text)
  kind = Kind.from_name(fold(first)) else return fold(text)
  "{kind.name} {fold(rest)}"
}

// This reads the key and not the text, so that names that match are of one kind. "was te" has the
// key of "waste", though its first word is "was".
fn Name.kind(self) -> Kind? { Kind.from_name(@key.cut(' ').0) }

pub fn Name.is_waste(self) -> Bool { @kind() == :waste }

pub fn Name.is_trim(self) -> Bool { @kind() == :trim }

pub fn Name.is_ungraded_trim(self) -> Bool { @key == Kind.trim.name }

// No respelling turns waste or trimmings into a product.
claim every a: Name, b: Name {
  if a.key == b.key { a.is_waste() == b.is_waste() and a.is_trim() == b.is_trim() }
}

fn fold(text: Str) -> Text { with_one_i(unicode.name_key(text.replace(" ", ""))) }

const dot_above: Char = '\u{307}'

// Turkish pairs i with İ and ı with I, and a name's language isn't known, so all four are one
// letter. `name_key` leaves ı as it is, and turns İ into i and a dot, which may follow an accent.
fn with_one_i(take folded: Text) -> Text {
  if not folded.chars.any(char => char == 'ı' or char == dot_above) { return folded }

  var plain = "", is_on_i = false
  for char in unicode.nfd(folded.replace("ı", "i")).chars {
    if unicode.category(char) is not :nonspacing_mark { is_on_i = char == 'i' }
    if not (is_on_i and char == dot_above) { plain.push_char(char) }
  }

  unicode.nfc(plain)
}

// Names are sorted as they're spelled, so "strip steak" comes before "striploin".
pub fn Name.sort_key(self) -> Text { unicode.name_key(@text) }

pub fn Name.is_empty(self) -> Bool { @text.is_empty() }

// Stands for the methods of one name, under every piece or large cut of one name.
pub data MethodKey { piece: Text, method: Text }

pub fn MethodKey.new(piece: Name, method: Name) -> MethodKey {
  MethodKey { piece: piece.key, method: method.key }
}

expect Name(" Flat \t Iron ").text == "Flat Iron"
expect Name("ENTRECÔTE  steak").key == Name("entreco\u{302}te\u{a0}steak").key
expect Name("trim waste bone").key == Name("trim wastebone").key
expect Name("was te").is_waste() and not Name("was te bone").is_waste()
expect Name("Trim 80CL").is_trim() and not Name("trimmed loin").is_trim()
