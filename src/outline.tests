fn shape(nodes: [Node]) -> Text {
  nodes.map(node => "{node.label}({shape(node.children)})").join(" ")
}

test "deeper lines go under the line above, whatever the size of the indent" {
  expect shape(parse("a\n  b\n      c\n      d\n  e\n   f\ng")) == "a(b(c() d()) e(f())) g()"
  expect parse("").is_empty()
}

test "comments are set aside, and blank lines, CR LF and a byte-order mark are skipped" {
  comments_above: List<Comment> = [
    Comment { line: 1, text: "# heading" },
    Comment { line: 3, text: "\t# note" },
  ]
  expect parse("\u{feff}# heading\r\n\t\r\n\t# note\r\nrib #109 : 5 kg  # see: below\r\n")
    == [Node { line: 4, indent: 0, label: "rib #109", value: "5 kg", children: [], comments_above }]
}

test "indentation that could mean two things is refused" {
  expect parse("a\n    b\n  c") fails Problem { line: 3, .. }
  expect parse("  a\nb") fails Problem { line: 1, .. }
  expect parse("a\n\tb") fails Problem { line: 2, .. }
  expect parse("a\n  \u{a0}b") fails Problem { line: 2, .. }
}

test "a name may start with an item number" {
  expect shape(parse("a\n  b\n#\n#note\n#109 rib: 5 kg\n  c")) == "a(b()) #109 rib(c())"
  digit = each(0..10)
  expect shape(parse("#{digit} rib")) == "#{digit} rib()"
}

test "a line break that isn't LF or CR LF is refused, unless there's nothing for it to hide" {
  ending = each("\r", "\u{b}", "\u{c}", "\u{85}", "\u{2028}", "\u{2029}")
  before = each("b", "b: 1", "b: 1 # note", "# note")
  expect parse("a\n{before}{ending}c: 2\n") fails Problem { line: 2, .. }
  expect shape(parse("a{ending}\n{ending}\nb{ending}")) == "a() b()"
}
