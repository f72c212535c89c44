fn are_one_name(a: Str, b: Str) -> Bool { Name(a).key == Name(b).key }

// The capital of i is İ in Turkish, and that of ı is I.
fn turkish_upper(text: Str) -> Text { unicode.upper(text.replace("i", "İ")) }

fn turkish_lower(text: Str) -> Text {
  unicode.lower(unicode.nfc(text).replace("I", "ı").replace("İ", "i"))
}

fn matches_its_other_forms(name: Str) -> Bool {
  [name + "", unicode.nfd(name), unicode.nfc(name)].all(form => {
    are_one_name(name, unicode.upper(form))
      and are_one_name(name, unicode.lower(form))
      and are_one_name(name, turkish_upper(form))
      and are_one_name(name, turkish_lower(form))
  })
}

test "every letter matches its capital and its small form, in English and in Turkish" {
  var mismatched = List<Char>()
  for code in 0..=0x10ffff {
    char = Char.of(u32(code)) else continue
    has_case = unicode.is_upper(char) or unicode.is_lower(char)
    if has_case and not matches_its_other_forms("{char}") { mismatched.push(char) }
  }

  expect mismatched == []
}

const accents: List<Text> = ["\u{301}", "\u{302}", "\u{308}", "\u{323}", "\u{328}"]

test "i, I, ı and İ are one letter, under any accent" {
  accent = each("", accents[each(0..accents.size)])
  letter = each("I", "ı", "İ", "I\u{307}")
  expect are_one_name("k{letter}{accent}l", unicode.nfc("ki{accent}l"))
  expect matches_its_other_forms("k{letter}{accent}l")
}

test "accents still count, and so does a dot on any other letter" {
  expect not are_one_name("ki{accents[each(0..accents.size)]}l", "kil")
  expect not are_one_name("iż", "iz") and not are_one_name("iė", "ie")
}
