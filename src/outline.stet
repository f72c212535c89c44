// Reads indented lines of the form `label: value` into a tree. What they mean is left to the
// caller.
import unicode
import ./problems { Problem }

pub data Node { line: Int, label: Text, value: Text, children: List<Node> }

type Line { number: Int, indent: Size, content: Str }

// Fails with the first line whose indentation or ending is unclear, since that changes what later
// lines mean.
pub fn parse(text: Str) -> List<Node> {
  // No line is lost or repeated on its way into the tree.
  claim if succeeds {
    line_numbers(result) == content_lines(text).map(line => line.number)
  }

  lines = content_lines(text)
  var at = 0
  read_block(lines, edit at, indent: 0, parent_indent: -1)
}

spec fn line_numbers(nodes: [Node]) -> [Int] {
  nodes.flat_map(node => [node.line] + line_numbers(node.children))
}

// Leaves out blank lines and comments.
fn content_lines(text: Str) -> List<Line> {
  var lines = List<Line>()
  for index, line in text.trim_prefix("\u{feff}").lines() {
    number = index + 1
    content = unicode.trim(line)
    if content.chars.any(is_line_break) {
      fail Problem { line: number, message: "end each line with LF or CR LF" }
    }

    if content.is_empty() or is_comment(content) { continue }

    indent = line.skip(0, " ")
    if not line[indent..].starts_with(content) {
      fail Problem { line: number, message: "indent with plain spaces, and not with tabs" }
    }

    lines.push(Line { number, indent, content })
  }

  lines
}

// An editor may show what follows one of these as a line of its own, which a comment would swallow.
fn is_line_break(char: Char) -> Bool {
  char is '\r' | '\u{b}' | '\u{c}' | '\u{85}' | '\u{2028}' | '\u{2029}'
}

// "#109 rib" is a name. If its line were skipped, its methods would pass to the cut above it.
fn is_comment(content: Str) -> Bool {
  content.starts_with("#") and not (content.get(1) is some(next) and next.is_digit())
}

// Reads sibling lines and all that's under them, until a line that's no deeper than their parent.
fn read_block(lines: [Line], edit at: Int, indent: Int, parent_indent: Int) -> List<Node> {
  require 0 <= at <= lines.size
  claim if succeeds {
    old at <= at <= lines.size
      and (at == lines.size or lines[at].indent <= parent_indent)
      and line_numbers(result) == lines[old at..at].map(line => line.number)
  }

  var nodes = List<Node>()
  while lines.get(at) is some(line) and line.indent > parent_indent {
    if line.indent != indent {
      fail Problem { line: line.number, message: "the indentation doesn't match any line above" }
    }

    at += 1
    var children = List<Node>()
    if lines.get(at) is some(next) and next.indent > indent {
      children = read_block(lines, edit at, next.indent, indent)
    }

    nodes.push(line.to_node(children))
  }

  nodes
}

// A comment can only follow the colon, since names such as "rib #109" are common in the trade.
fn Line.to_node(self, take children: List<Node>) -> Node {
  (label, rest) = @content.cut(':')
  (value, _) = (rest else "").cut('#')
  Node { line: @number, label: unicode.trim(label), value: unicode.trim(value), children }
}
