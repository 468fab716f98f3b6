// What an outline says of each block.

import ../endings { Block, Form, outline, outline_with, to_named, to_named_with }
import ./language { usual_rules }
import ./samples { commented_branch, paid_order }

test "an outline has each block's header, label, depth and lines" {
  source = "for each row in the big table:\n  if (a,\n b):\n    c\n\nd"
  outer = Block {
    header: "for each row in the big table",
    label: "for each row",
    depth: 0,
    first_line: 1,
    last_line: 4,
  }

  inner = Block { header: "if (a, b)", label: "if (a, b)", depth: 1, first_line: 2, last_line: 4 }
  expect outline(source, :indented) == [outer, inner]
  expect outline(to_named(source), :named)
    == [Block { ..outer, last_line: 6 }, Block { ..inner, last_line: 5 }]
}

test "a block's last line is the last of its ending, if that's continued" {
  expect outline("f(a):\nend f(\n  a\n)\nb", :named).map(block => block.last_line) == [4]
}

test "an outline lists each branch with its chain's label and first line" {
  label = "if order is paid"
  first = Block { header: label, label, depth: 0, first_line: 1, last_line: 2 }
  late = Block { ..first, header: "elif order is late", first_line: 3, last_line: 4, branch_of: 1 }
  last = Block { ..late, header: "else", first_line: 5, last_line: 6 }

  rules = usual_rules()
  expect outline_with(paid_order, :indented, rules) == [first, late, last]
  expect outline_with(to_named_with(paid_order, rules), :named, rules)
    == [first, late, Block { ..last, last_line: 7 }]
}

fn outlined_lines(source: Str, form: Form) -> List<(Size, Size, Size?)> {
  outline_with(source, form, usual_rules())
    .map(block => (block.first_line, block.last_line, block.branch_of))
}

test "a block that's followed by a branch ends at its last line that isn't blank" {
  expect outlined_lines(commented_branch, :indented) == [(1, 3, none), (4, 5, 1)]
  expect outlined_lines("{commented_branch}\nend if a", :named) == [(1, 3, none), (4, 6, 1)]
  expect outlined_lines("if (\n):\n\nelse:\n\n", :indented) == [(1, 2, none), (4, 4, 1)]
  expect outlined_lines("if a:\nif b:\nelse:\nend\n\nelse:\nend", :named)
    == [(1, 4, none), (2, 2, none), (3, 4, 2), (6, 7, 1)]
}
