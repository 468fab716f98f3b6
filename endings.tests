// Examples of converting, checking and guessing the form. tests/ has a file for each other subject.

import ./tests/language { rules_of, usual_pairs, usual_rules }
import ./tests/samples { commented_branch, paid_order }

// Each of these is a program in the indented form, and then the same one in the named form.
const pairs: List<(Text, Text)> = [
  ("", ""),
  ("say 1\n", "say 1\n"),
  ("a:", "a:\nend a"),
  ("a:\n\tb:\n\t\tc\n", "a:\n\tb:\n\t\tc\n\tend b\nend a\n"),
  ("if a:\n  b\nelse:\n  c", "if a:\n  b\nend if a\nelse:\n  c\nend else"),
  ("\u{FEFF}a:\r\n  b\r\n\r\nc\r\n", "\u{FEFF}a:\r\n  b\r\nend a\r\n\r\nc\r\n"),
  ("a:\n  b\n\n  # in\n \n# out\nc", "a:\n  b\n\n  # in\nend a\n \n# out\nc"),
  ("a:  # why\n# off\n  b  \n", "a:  # why\n# off\n  b  \nend a\n"),
  ("a:\n  # to do\n", "a:\n  # to do\nend a\n"),
  ("a:\n  b \"\"\"\nend a\n\"\"\"\n", "a:\n  b \"\"\"\nend a\n\"\"\"\nend a\n"),
  ("f(a, # one\nb):\n  c \\\nd\n", "f(a, # one\nb):\n  c \\\nd\nend f(a, b)\n"),
  ("on \"\"\"#\n\"\"\":\n  b\n", "on \"\"\"#\n\"\"\":\n  b\nend on \"#\\n\"\n"),
  ("a:\r\n  b\nc\n", "a:\r\n  b\r\nend a\nc\n"),
  ("a:\n  b = - -c  <  = d\t# e \n", "a:\n  b = - -c  <  = d\t# e \nend a\n"),
  ("end:\n  a::\n", "end:\n  a::\n  end a:\nend end\n"),
]

test "converting to the named form adds the endings, and changes nothing else" {
  (indented_text, named_text) = each(pairs)
  expect to_named(indented_text) == named_text
}

test "converting back gives the indented program byte for byte" {
  (indented_text, named_text) = each(pairs)
  expect to_indented(named_text) == indented_text
}

test "a program with no indentation gets four spaces a level" {
  expect to_indented("a:\n# note\nb:\nc\n\nend b\nend a\nd\n")
    == "a:\n    # note\n    b:\n        c\n\nd\n"
}

test "wrong indentation is mended, by the step that the file already uses" {
  expect to_indented("  a:\n  \tb\n c:\nd\n end\nend\n   e") == "a:\n\tb\n\tc:\n\t\td\ne"
}

test "continued lines move with their statement, and the lines of a string don't" {
  expect to_indented("a:\nf(\n  b,\n\n\"\"\"\n  c\n\"\"\")\nend")
    == "a:\n    f(\n      b,\n\n    \"\"\"\n  c\n\"\"\")"
}

test "a comment on an ending is kept, just after the block" {
  expect to_indented("a:\n  b:\n    c\n  end b  # done\nend \\ # one\n a # two\n")
    == "a:\n  b:\n    c\n  # done\n# one\n# two\n"
  expect to_indented("a:\r\nend a # done\r\n") == "a:\r\n# done\r\n"
}

test "a comment is moved if its indentation would put it in another block" {
  expect to_indented("a:\n  b\n# in\nend a\n  # out\nc") == "a:\n  b\n  # in\n# out\nc"
}

test "a block with only comments takes them along when it moves" {
  expect to_indented("  a:\n      # to do\n  end a") == "a:\n    # to do"
}

test "a program with a problem isn't converted" {
  expect to_named("a\n  b") fails Refusal {
    problems: [Problem { line: 2, kind: :unexpected_indent }],
  }
}

test "the read-back turns down a text that a faulty writer might give" {
  program = Program("a:\n  b \"c\"  # d\ne")
  rows = program.read_rows(:indented, no_rules)
  expect reads_back("a:\nb \"c\" # d\nend a\ne", :named, rows, no_rules)

  wrong = each(
    "a:\nb \"c\" # d\ne\nend a",
    "a:\nb \"C\" # d\nend a\ne",
    "a:\nb \"c\"\nend a\ne",
    "a:\nb \"c\" # d\nend b\ne",
    "a:\nb \"c # d\nend a\ne",
  )

  expect not reads_back(wrong, :named, rows, no_rules)
}

test "check lists the problems, or none" {
  (indented_text, named_text) = each(pairs)
  expect check(indented_text, :indented) == [] and check(named_text, :named) == []
  expect check("a:\nb:\nend a\nend c", :named).map(problem => problem.line) == [2, 4]
}

test "the form is guessed from real endings alone" {
  expect guess_form("a:\nb:\nend") == :named
  expect guess_form("a:\n  b:\n  end b") == :named
  expect guess_form("a:\n  # end\n  \"\"\"\nend\n\"\"\"") == :indented
}

// Each of these is a program in both forms, under the usual branch rules.
const chains: List<(Text, Text)> = [
  (paid_order, "{paid_order}end if order is paid\n"),
  (
    "{nested_tables}\n",
    "{nested_tables}\n    end if the row is in the right\nend if the row is in the left\n",
  ),
  ("{commented_branch}\n", "{commented_branch}\nend if a\n"),
  ("if a:\nelse:", "if a:\nelse:\nend if a"),
  ("if a:\n  x\n\nelse:\n\ty\n\n# out", "if a:\n  x\n\nelse:\n\ty\nend if a\n\n# out"),
  (
    "if a:\n  if b:\n    # b's\n# a's\n      # a's\nelse:",
    "if a:\n  if b:\n    # b's\n  end if b\n# a's\n      # a's\nelse:\nend if a",
  ),
  ("if a:\nElse:\nelse_case:", "if a:\nend if a\nElse:\nend Else\nelse_case:\nend else_case"),
]

const nested_tables = "if the row is in the left table:\n    x\nelse:\n"
  + "    if the row is in the right table:\n        y"

test "a chain gets one ending, and comes back byte for byte" {
  (indented_text, named_text) = each(chains)
  rules = usual_rules()
  expect to_named_with(indented_text, rules) == named_text
  expect to_indented_with(named_text, rules) == indented_text
  expect check_with(indented_text, :indented, rules) == []
  expect check_with(named_text, :named, rules) == []
}

test "with no rules, each branch has an ending of its own" {
  named_text = "if order is paid:\n    ship order\nend if order is paid\n"
    + "elif order is late:\n    remind customer\nend elif order is late\nelse:\n    wait\nend else\n"
  expect to_named(paid_order) == named_text
  expect to_named_with(paid_order, rules_of([])) == named_text
}

test "a branch is indented to line up with its chain" {
  expect to_indented_with("if a:\nif b:\nx\nend if b\nelse:\ny\nend if a", usual_rules())
    == "if a:\n    if b:\n        x\nelse:\n    y"
  expect to_indented_with("if a:\nif b:\nx\nelse:\ny\nend if b\nend if a", usual_rules())
    == "if a:\n    if b:\n        x\n    else:\n        y"
}

test "a branch's body can show the file's step, and a branch itself doesn't" {
  expect to_indented_with("if a:\n# c\n else:\n \ty\nend", usual_rules())
    == "if a:\n# c\nelse:\n\ty"
}

test "a branch is accepted once a rule lets it continue the chain" {
  source = "try:\n    x\nelse:\n    y"
  expect check_with(source, :indented, usual_rules())
    == [Problem { line: 3, kind: :stray_branch("else") }]
  expect check_with(source, :indented, rules_of(usual_pairs + [("try", "else")])) == []
}

test "the read-back turns down a branch or a comment that has moved" {
  rules = usual_rules()
  program = Program("if a:\n  if b:\n# c\nelse:")
  rows = program.read_rows(:indented, rules)
  expect reads_back("if a:\nif b:\nend\n# c\nelse:\nend", :named, rows, rules)

  wrong = each(
    "if a:\nif b:\n# c\nelse:\nend\nend",
    "if a:\nif b:\nend\nelse:\n# c\nend",
    "if a:\nif b:\nend\n# c\nelif:\nend",
    "if a:\nif b:\nend\n# c\nend",
  )

  expect not reads_back(wrong, :named, rows, rules)
}
