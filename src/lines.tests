import ../tests/helpers { sentences }

fn kinds(source: Str) -> List<LineKind> { group(tokens.split(source)).map(line => line.kind) }

fn line_numbers(source: Str) -> List<(Int, Int)> {
  group(tokens.split(source)).map(line => (Int(line.number), Int(line.last_number)))
}

test "each kind of line is recognized" {
  expect kinds("loop:  # why\n  say x\n  # note:\n \nend loop")
    == [:header, :statement, :comment, :blank, :ending]
  expect kinds("") == [:blank]
  expect kinds("a\r\n") == [:statement, :blank]
}

test "only a colon that ends the code makes a header" {
  expect kinds(each("if a: b", `say ":"`, "a # b:", "f(a:\n b)", "a: \\\n b")) == [:statement]
  expect kinds(each("if (a,\n b):", "if a \\\n and b :", "end:")) == [:header]
}

test "only an `end` that stands apart makes an ending" {
  expect kinds(each("end", "  end loop", "end# note", "end \\\n loop", "end loop:")) == [:ending]
  expect kinds(each("ending", "end(a)", "end.a", "the end", "f(\nend\n)")) == [:statement]

  // This is a statement only at this step. slips.stet then refuses it.
  expect kinds("End") == [:statement]
}

test "brackets, backslashes and strings continue a line" {
  expect line_numbers("a [\n(b), # )\n\n]\nc") == [(1, 4), (5, 5)]
  expect line_numbers("a \\ # why\n\n b\nc") == [(1, 3), (4, 4)]
  expect line_numbers("a \"\"\"\nend\n\"\"\" b\nc") == [(1, 3), (4, 4)]
  expect line_numbers("a # \\\nb") == [(1, 1), (2, 2)]
}

test "a line that can't be finished is explained" {
  expect sentences("a\nb (\nc", :named) == ["Line 2: This bracket is never closed."]
  expect sentences("a [\nb (\nc", :named) == ["Line 2: This bracket is never closed."]
  expect sentences("a\nb)", :named) == ["Line 2: This closing bracket has no opening bracket."]
  expect sentences("a (\n\nb]", :named)
    == ["Line 3: This closing bracket does not match the opening one on line 1."]
  expect sentences(each("a\nb \\ c", "a\nb \\\n# note\n"), :named)
    == ["Line 2: A backslash must end its line, and more code must follow."]
  expect sentences("a\n  :", :named) == ["Line 2: This colon has no header before it."]
}
