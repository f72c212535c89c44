// Reads indented lines of the form `label: value` into a tree. What they mean is left to the
// caller.
import unicode
import ./line_syntax { check_ending, is_comment, label_of, split_lines, value_of }
import ./problems { Problem }

pub data Node {
  line: Int,
  indent: Size,
  label: Text,
  value: Text,
  children: List<Node>,
  comments_above: List<Comment>,  // These go back to the last line that has content.
}

// `text` is the whole line, with its indent.
pub data Comment { line: Int, text: Str }

type Line { number: Int, indent: Size, content: Str, comments_above: List<Comment> }

// Fails with the first line whose indentation or ending is unclear, since that changes what later
// lines mean.
pub fn parse(text: Str) -> List<Node> {
  // No line is lost or repeated on its way into the tree, and each keeps its own label and value.
  claim if succeeds {
    entries(result) == content_lines(text).map(line => line.entry())
  }

  lines = content_lines(text)
  var at = 0
  read_block(lines, edit at, indent: 0, parent_indent: -1)
}

spec fn entries(nodes: [Node]) -> [(Int, Text, Text)] {
  nodes.flat_map(node => [(node.line, node.label, node.value)] + entries(node.children))
}

spec fn Line.entry(self) -> (Int, Text, Text) { (@number, label_of(@content), value_of(@content)) }

// Leaves out blank lines, and keeps each comment with the next line that has content.
fn content_lines(text: Str) -> List<Line> {
  var lines = List<Line>(), comments = List<Comment>()
  for index, line in split_lines(text) {
    number = index + 1
    content = unicode.trim(line)
    check_ending(number, content)
    if content.is_empty() { continue }
    if is_comment(content) {
      comments.push(Comment { line: number, text: line })
      continue
    }

    indent = line.skip(0, " ")
    if not line[indent..].starts_with(content) {
      fail Problem { line: number, message: "indent with plain spaces, and not with tabs" }
    }

    lines.push(Line { number, indent, content, comments_above: replace(edit comments, []) })
  }

  lines
}

// Reads sibling lines and all that's under them, until a line that's no deeper than their parent.
fn read_block(lines: [Line], edit at: Int, indent: Int, parent_indent: Int) -> List<Node> {
  require 0 <= at <= lines.size
  claim if succeeds {
    old at <= at <= lines.size
      and (at == lines.size or lines[at].indent <= parent_indent)
      and entries(result) == lines[old at..at].map(line => line.entry())
  }

  var nodes = List<Node>()
  while lines.get(at) is some(line) and line.indent > parent_indent {
    if line.indent != indent {
      fail Problem { line: line.number, message: "the indentation doesn't match any line above" }
    }

    at += 1
    var children = List<Node>()
    if lines.get(at) is some(next) and next.indent > indent {
      children = read_block(lines, edit at, next.indent, indent)
    }

    nodes.push(line.to_node(children))
  }

  nodes
}

fn Line.to_node(self, take children: List<Node>) -> Node {
  Node {
    line: @number,
    indent: @indent,
    label: label_of(@content),
    value: value_of(@content),
    children,
    comments_above: @comments_above,
  }
}
