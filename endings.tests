// Each of these is a program in the indented form, and then the same one in the named form.
const pairs: List<(Text, Text)> = [
  ("", ""),
  ("say 1\n", "say 1\n"),
  ("a:", "a:\nend a"),
  ("a:\n\tb:\n\t\tc\n", "a:\n\tb:\n\t\tc\n\tend b\nend a\n"),
  ("if a:\n  b\nelse:\n  c", "if a:\n  b\nend if a\nelse:\n  c\nend else"),
  ("\u{FEFF}a:\r\n  b\r\n\r\nc\r\n", "\u{FEFF}a:\r\n  b\r\nend a\r\n\r\nc\r\n"),
  ("a:\n  b\n\n  # in\n \n# out\nc", "a:\n  b\n\n  # in\nend a\n \n# out\nc"),
  ("a:  # why\n# off\n  b  \n", "a:  # why\n# off\n  b  \nend a\n"),
  ("a:\n  # to do\n", "a:\n  # to do\nend a\n"),
  ("a:\n  b \"\"\"\nend a\n\"\"\"\n", "a:\n  b \"\"\"\nend a\n\"\"\"\nend a\n"),
  ("f(a, # one\nb):\n  c \\\nd\n", "f(a, # one\nb):\n  c \\\nd\nend f(a, b)\n"),
  ("on \"\"\"#\n\"\"\":\n  b\n", "on \"\"\"#\n\"\"\":\n  b\nend on \"#\\n\"\n"),
  ("a:\r\n  b\nc\n", "a:\r\n  b\r\nend a\nc\n"),
  ("a:\n  b = - -c  <  = d\t# e \n", "a:\n  b = - -c  <  = d\t# e \nend a\n"),
  ("end:\n  a::\n", "end:\n  a::\n  end a:\nend end\n"),
]

test "converting to the named form adds the endings, and changes nothing else" {
  (indented_text, named_text) = each(pairs)
  expect to_named(indented_text) == named_text
}

test "converting back gives the indented program byte for byte" {
  (indented_text, named_text) = each(pairs)
  expect to_indented(named_text) == indented_text
}

test "a program with no indentation gets four spaces a level" {
  expect to_indented("a:\n# note\nb:\nc\n\nend b\nend a\nd\n")
    == "a:\n    # note\n    b:\n        c\n\nd\n"
}

test "wrong indentation is mended, by the step that the file already uses" {
  expect to_indented("  a:\n  \tb\n c:\nd\n end\nend\n   e") == "a:\n\tb\n\tc:\n\t\td\ne"
}

test "continued lines move with their statement, and the lines of a string don't" {
  expect to_indented("a:\nf(\n  b,\n\n\"\"\"\n  c\n\"\"\")\nend")
    == "a:\n    f(\n      b,\n\n    \"\"\"\n  c\n\"\"\")"
}

test "a comment on an ending is kept, just after the block" {
  expect to_indented("a:\n  b:\n    c\n  end b  # done\nend \\ # one\n a # two\n")
    == "a:\n  b:\n    c\n  # done\n# one\n# two\n"
  expect to_indented("a:\r\nend a # done\r\n") == "a:\r\n# done\r\n"
}

test "a comment is moved if its indentation would put it in another block" {
  expect to_indented("a:\n  b\n# in\nend a\n  # out\nc") == "a:\n  b\n  # in\n# out\nc"
}

test "a block with only comments takes them along when it moves" {
  expect to_indented("  a:\n      # to do\n  end a") == "a:\n    # to do"
}

test "a program with a problem isn't converted" {
  expect to_named("a\n  b") fails Refusal {
    problems: [Problem { line: 2, kind: :unexpected_indent }],
  }
}

test "the read-back turns down a text that a faulty writer might give" {
  all_tokens = tokens.split("a:\n  b \"c\"  # d\ne")
  rows = read_rows(all_tokens, :indented)
  expect reads_back("a:\nb \"c\" # d\nend a\ne", :named, rows)

  wrong = each(
    "a:\nb \"c\" # d\ne\nend a",
    "a:\nb \"C\" # d\nend a\ne",
    "a:\nb \"c\"\nend a\ne",
    "a:\nb \"c\" # d\nend b\ne",
    "a:\nb \"c # d\nend a\ne",
  )

  expect not reads_back(wrong, :named, rows)
}

test "check lists the problems, or none" {
  (indented_text, named_text) = each(pairs)
  expect check(indented_text, :indented) == [] and check(named_text, :named) == []
  expect check("a:\nb:\nend a\nend c", :named).map(problem => problem.line) == [2, 4]
}

test "an outline has each block's header, label, depth and lines" {
  source = "for each row in the big table:\n  if (a,\n b):\n    c\n\nd"
  outer = Block {
    header: "for each row in the big table",
    label: "for each row",
    depth: 0,
    first_line: 1,
    last_line: 4,
  }

  inner = Block { header: "if (a, b)", label: "if (a, b)", depth: 1, first_line: 2, last_line: 4 }
  expect outline(source, :indented) == [outer, inner]
  expect outline(to_named(source), :named)
    == [Block { ..outer, last_line: 6 }, Block { ..inner, last_line: 5 }]
}

test "a block's last line is the last of its ending, if that's continued" {
  expect outline("f(a):\nend f(\n  a\n)\nb", :named).map(block => block.last_line) == [4]
}

test "the form is guessed from real endings alone" {
  expect guess_form("a:\nb:\nend") == :named
  expect guess_form("a:\n  b:\n  end b") == :named
  expect guess_form("a:\n  # end\n  \"\"\"\nend\n\"\"\"") == :indented
}
