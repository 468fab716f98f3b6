// Each of these is a program in the indented form, and then the same one in the named form.
const pairs: List<(Text, Text)> = [
  ("", ""),
  ("say 1\n", "say 1\n"),
  ("a:", "a:\nend a"),
  ("a:\n\tb:\n\t\tc\n", "a:\n\tb:\n\t\tc\n\tend b\nend a\n"),
  ("if a:\n  b\nelse:\n  c", "if a:\n  b\nend if a\nelse:\n  c\nend else"),
  ("\u{FEFF}a:\r\n  b\r\n\r\nc\r\n", "\u{FEFF}a:\r\n  b\r\nend a\r\n\r\nc\r\n"),
  ("a:\n  b\n\n  # in\n \n# out\nc", "a:\n  b\n\n  # in\nend a\n \n# out\nc"),
  ("a:  # why\n# off\n  b  \n", "a:  # why\n# off\n  b  \nend a\n"),
  ("a:\n  # to do\n", "a:\n  # to do\nend a\n"),
  ("a:\n  b \"\"\"\nend a\n\"\"\"\n", "a:\n  b \"\"\"\nend a\n\"\"\"\nend a\n"),
  ("f(a, # one\nb):\n  c \\\nd\n", "f(a, # one\nb):\n  c \\\nd\nend f(a, b)\n"),
  ("on \"\"\"#\n\"\"\":\n  b\n", "on \"\"\"#\n\"\"\":\n  b\nend on \"#\\n\"\n"),
  ("end:\n  a::\n", "end:\n  a::\n  end a:\nend end\n"),
]

test "converting to the named form adds the endings, and changes nothing else" {
  (indented_text, named_text) = each(pairs)
  expect to_named(indented_text) == named_text
}

test "a program with a problem isn't converted" {
  expect to_named("a\n  b") fails Refusal {
    problems: [problems.Problem { line: 2, kind: :unexpected_indent }],
  }
}
