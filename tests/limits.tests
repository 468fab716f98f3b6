// The language's limits that may surprise someone, as README.md gives them.

import ../endings { outline, to_indented_with, to_named }
import ./helpers { sentences }
import ./language { rules_of }

test "single quotes aren't strings" {
  source = "for each of the user's rows:\n    say row\n"
  expect to_named(source) == "{source}end for each of\n"
  expect to_named("say '''\nNote:\n    x\n'''") == "say '''\nNote:\n    x\nend Note\n'''"
  expect (to_named("if c == '#':\n    x") catch e { e.text() })
    == "Line 2: This line is indented, but no header comes just before it."
}

test "a branch just after an ending joins the chain around it, however it's indented" {
  start = "if paid:\n    if late:\n        remind\n"
  source = "{start}    end if late\n    else:\n        ship\nend if paid"
  rules = rules_of([("if", "else")])
  expect sentences(source, :named, rules) == []
  expect to_indented_with(source, rules) == "{start}else:\n    ship"
}

test "a backslash carries a line over blank lines and comments" {
  source = "if paid:\n    ship \\\n\n# always\nlog"
  expect to_named(source) == "{source}\nend if paid"
  expect outline(source, :indented).map(block => (block.first_line, block.last_line)) == [(1, 5)]
}

test "changing a file's line breaks breaks a label that spells one" {
  source = "when \"\"\"a\r\nb\"\"\":\r\n    x\r\n"
  named = to_named(source)
  expect named == source + `end when "a\r\nb"` + "\r\n"
  expect sentences(named.replace("\r\n", "\n"), :named) == [
    `Line 4: "end when "a\r\nb"" names no open block. The innermost is "when "a\nb"", on line 1.`,
    `Line 1: "when "a\nb"" is still open when the file ends. `
      + "Its ending probably belongs after line 3.",
  ]
}
