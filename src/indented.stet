// The form in which indentation says where a block ends.

import ./lines { Line, is_deeper }
import ./problems { refusal }
import ./tree { Row }

// Stops at the first problem, since one missing colon would otherwise be reported on every line.
pub fn read_rows(all_lines: [Line]) -> List<Row> {
  var rows = List<Row>(), open = List<OpenBlock>()
  var comment_depth: Size = 0  // Once a comment has left a block, the next can't go back in.
  for line in all_lines {
    match line.kind {
      :blank => rows.push(Row { line, depth: 0 })
      :comment => {
        comment_depth = depth_by_indent(open[..comment_depth], line.indent)
        rows.push(Row { line, depth: comment_depth })
      }
      :statement | :header => {
        line_up(edit open, line)
        rows.push(Row { line, depth: open.size })
        if line.kind == :header { open.push(OpenBlock { header_indent: line.indent }) }
        comment_depth = open.size
      }
      :ending => fail refusal(line.number, :unexpected_ending)
    }
  }

  // A comment or a blank line can't end a block that goes on after it.
  for at in reverse 1..rows.size {
    if not rows[at - 1].line.is_code() {
      rows[at - 1].depth = max(rows[at - 1].depth, rows[at].depth)
    }
  }

  rows
}

type OpenBlock { header_indent: Str, body_indent: Str? = none }

fn depth_by_indent(open: [OpenBlock], indent: Str) -> Size {
  innermost = open.find_last_where(block => is_deeper(indent, block.header_indent)) else return 0
  innermost + 1
}

// Closes the blocks that a line of code has left, and checks that it lines up with its neighbors.
fn line_up(edit open: List<OpenBlock>, line: Line) {
  from line

  depth = depth_by_indent(open, line.indent)
  closes_a_block = depth < open.size
  open.truncate(depth)

  var expected: Str = ""
  if depth > 0 {
    expected = open[depth - 1].body_indent else line.indent
    open[depth - 1].body_indent = expected
  }

  if line.indent == expected { return }
  is_step_in = not closes_a_block and is_deeper(line.indent, expected)
  fail refusal(line.number, if is_step_in { :unexpected_indent } else { :uneven_indent })
}
