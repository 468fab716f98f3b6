import ../tests/helpers { depths, sentences }
import ../tests/language { usual_rules }
import ./tokens

fn block_lines(source: Str) -> List<(Int, Int)> {
  all_tokens = tokens.split(source)
  rows = read_rows(lines.group(all_tokens))
  tree.blocks(rows).map(block => (Int(rows[block.start].line.number), Int(block.last_line)))
}

test "a block holds the lines that are deeper than its header" {
  source = "a:\n  b:\n  \tc\n  d\ne:\n f(\ng)\n"
  expect depths(source, :indented) == [0, 1, 2, 1, 0, 1, 0]
  expect block_lines(source) == [(1, 4), (2, 3), (5, 7)]
}

test "a block may be empty" {
  expect block_lines("a:\nb:\n  c:\n\nd") == [(1, 1), (2, 3), (3, 3)]
}

test "a comment in the middle of a block is in it, wherever it starts" {
  expect depths("a:\n# one\n\n        # two\n  b", :indented) == [0, 1, 1, 1, 1]
}

test "a comment after a block's code is in it only while comments stay deeper than its header" {
  expect depths("a:\n  b:\n    c\n\n    # b's\n  # a's\n    # a's\n\n# top\nd", :indented)
    == [0, 1, 2, 2, 2, 1, 1, 0, 0, 0]
}

test "indentation that fits no block is explained" {
  expect sentences(each("a\n  b", "# a:\n  b"), :indented)
    == ["Line 2: This line is indented, but no header comes just before it."]
  expect sentences(each("a:\n    b\n  c", "a:\n\tb\n    c", "a:\n    b:\n  c"), :indented)
    == ["Line 3: This line does not line up with any open block. Check its spaces and tabs."]
}

test "an ending is refused in the indented form, since the named form would take it for one of its own" {
  expect sentences(each("a:\nend a", "a:\n  end = 1"), :indented)
    == ["Line 2: This line starts with end, which only the named form allows."]
}

test "a branch is in the chain just before it at its depth, and may have its own step" {
  expect depths("if a:\n  if b:\n    x\n  else:\n   y\nelif c:\nelse:\n\tz\nw", :indented)
    == [0, 1, 2, 2, 2, 1, 1, 1, 0]
}

test "the order and the number of branches aren't checked" {
  expect sentences("if a:\nelse:\nelse:\nelif b:", :indented, usual_rules()) == []
}

test "a comment before a branch is in its chain, even at the margin" {
  expect depths("if a:\n  b:\n    x\n    # b's\n\n# a's\n    # a's\nelse:\n# out", :indented)
    == [0, 1, 2, 2, 1, 1, 1, 1, 0]
}

test "the first branch with nothing to continue is reported alone" {
  (source, line) = each(
    ("else:\nelif a:", 1),
    ("if a:\n  else:", 2),
    ("if a:\n    x\ny\nelse:\n    z", 4),
    ("try:\n    x\nelse:\n    y", 3),
    ("try:\n  if a:\nexcept:\n  else:\n x", 4),
    ("if a:\n  loop:\n    x\n  else:", 4),
  )

  expect sentences(source, :indented, usual_rules())
    == ["Line {line}: \"else\" has no block to continue."]
}

test "a branch that lines up with no block is reported for its indentation" {
  expect sentences("if a:\n    x\n  else:", :indented, usual_rules())
    == ["Line 3: This line does not line up with any open block. Check its spaces and tabs."]
}
