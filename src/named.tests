import ../endings { check, check_with }
import ../tests/helpers { depths, sentences }
import ../tests/language { usual_rules }

test "endings make the tree, whatever the indentation" {
  expect depths("  a:\nb:\n      c\n end b\n# note\n    end a\nd", :named) == [0, 1, 2, 1, 1, 0, 0]
}

test "a label may be any start of its header, or be left out" {
  expect sentences("loop over rows:\n{each("end", "end loop", "end  loop over rows # x")}", :named)
    == []
}

test "labels that are too short to tell apart by ear still close their blocks" {
  headers = "for each row, x in the left table:\n  for each row x in the right table:"
  expect sentences("{headers}\n    say x\n  end for each row x\nend for each row, x", :named) == []
}

test "a label that fits several blocks closes the innermost" {
  expect sentences("loop over rows:\nloop over cells:\nend loop\nend loop over rows", :named) == []
}

test "an ending that names an outer block reports each inner block, and then reading goes on" {
  expect sentences("a:\nb:\nc:\nx\n\nend a\nd:\nend d", :named) == [
    `Line 3: "c" is still open when line 6 says "end a". Its ending probably belongs after line 4.`,
    `Line 2: "b" is still open when line 6 says "end a". Its ending probably belongs after line 4.`,
  ]
}

test "a whole header is preferred to the start of an inner one" {
  expect sentences("a:\na b:\nend a", :named) == [
    `Line 2: "a b" is still open when line 3 says "end a". Its ending probably belongs after line 2.`,
  ]
}

test "each block that's open at the end of the file is reported" {
  expect sentences("a:\nb:\nf(\n)\n", :named) == [
    `Line 2: "b" is still open when the file ends. Its ending probably belongs after line 4.`,
    `Line 1: "a" is still open when the file ends. Its ending probably belongs after line 4.`,
  ]
}

test "a spare ending is reported alone" {
  expect sentences("a:\nb:\nend b\nend b\nend a", :named)
    == [`Line 4: "end b" names no open block. The innermost is "a", on line 1.`]
  expect sentences("a:\nend a\nend", :named) == [`Line 3: "end" has no open block to close.`]
}

// Returns the line of each header that's reported, and the line that its ending should follow.
fn repairs(source: Str) -> List<(Int, Int)> {
  check_with(source, :named, usual_rules()).map(problem => {
    :left_open(chain) = problem.kind else panic("{problem}")
    (Int(problem.line), Int(chain.after_line))
  })
}

test "indentation shows where the missing ending belongs" {
  expect repairs("a:\n  b:\n    x\n    # b's\n\n  # a's\n  y\nend a") == [(2, 4)]
  expect repairs("a:\n  x\n\nb:\n  y\nend b\n") == [(1, 2)]
}

test "indentation shows which of two equal headers lost its ending" {
  expect repairs("a:\n  a:\n    x\nend a") == [(2, 3)]
  expect repairs("a:\n  a:\n    x\n  end a") == [(1, 4)]
}

test "indentation shows which block lost a bare ending" {
  expect repairs("a:\n  b:\n    c:\n      x\n    y\n  end\nend") == [(3, 4)]
}

test "a block that lost its ending doesn't take the next block's" {
  expect repairs("a c:\n  x\na b:\n  y\nend a") == [(1, 2)]
  expect repairs("a:\n  x\na:\n  y\nend a") == [(1, 2)]
}

test "but it does if that ending is its whole header, and only the start of the next block's" {
  expect repairs("a:\n  x\na b:\n  y\nend a") == [(3, 4)]
}

test "misleading indentation doesn't make a mismatch, hide one or add to one" {
  expect sentences("a:\n  a:\n    x\nend a\nend a", :named) == []
  expect repairs("a:\n  a:\n    x\nend a\nend a\nb:") == [(6, 6)]
  expect sentences("a:\n  x\na b:\n  y\nend a\nend a", :named).size == 2
}

test "an indented comment is enough to show where a block ends" {
  expect repairs("a:\n  # to do\nx\n") == [(1, 2)]
}

test "indentation can't stop an ending from naming the outer block whose header it repeats" {
  expect sentences("loop:\n    x\nloop over rows:\ny\nend loop\n", :named) == [
    `Line 3: "loop over rows" is still open when line 5 says "end loop". `
      + "Its ending probably belongs after line 4.",
  ]
}

test "a mistake later in the file doesn't hide an inner block that was left open" {
  expect sentences("a:\n  x\na b:\n  y\nend a\nend a\nc:", :named).map(text => text.cut(':').0)
    == ["Line 3", "Line 6", "Line 7"]
}

test "a missing ending isn't placed inside a block that has its own" {
  expect repairs("a:\n    b:\n        x\ny\n    end b\n    z\nw") == [(1, 6)]
}

test "an inner block's missing ending isn't placed after that of the block around it" {
  expect repairs("a:\n  b:\n  x\nc:\n  y\nend c") == [(2, 3), (1, 3)]
}

test "a long header isn't read out in full" {
  expect sentences("greet [\n" + "  somebody,\n".repeat(200) + "]:\nend great", :named) == [
    `Line 203: "end great" names no open block. `
      + "The innermost is \"greet [{"somebody, ".repeat(6)}somebody,…\", on line 1.",
    "Line 1: \"greet [{"somebody, ".repeat(6)}somebody,…\" is still open when the file ends. "
      + "Its ending probably belongs after line 203.",
  ]
}

test "a problem still has the whole of its own header or ending" {
  long = "word ".repeat(100) + "more"
  found = check("{long}:\nend a {long}", :named)
  expect found[0].kind is :unknown_ending(unknown) and unknown.ending == "end a {long}"
  expect found[1].kind is :left_open(chain) and chain.header == long
}

test "a branch continues the innermost open chain that it may, whatever the indentation" {
  expect depths("if a:\nif b:\nx\nend if b\n    else:\ny\nend if a", :named)
    == [0, 1, 2, 1, 1, 1, 0]
  expect depths("if a:\n  if b:\n    x\nelse:\ny\nend if b\nend if a", :named)
    == [0, 1, 2, 2, 2, 1, 0]
}

// The lines without their indentation.
fn flat(source: Str) -> Text { source.lines().map(line => line.trim_start()).join("\n") }

test "a branch reports each chain that's still open inside the one that it continues" {
  source = "if ready:\n    loop over rows:\n        say row\nelse:\n    wait\nend if ready"
  expect sentences(each("{source}", flat(source)), :named, usual_rules()) == [
    `Line 2: "loop over rows" is still open when line 4 says "else". `
      + "Its ending probably belongs after line 3.",
  ]

  expect sentences("try:\nif a:\nelse:\nb:\nexcept c:\nend try", :named, usual_rules()) == [
    `Line 4: "b" is still open when line 5 says "except c". Its ending probably belongs after line 4.`,
    `Line 2: "if a" is still open when line 5 says "except c". Its ending probably belongs after line 4.`,
  ]
}

test "the first branch with nothing to continue is reported alone" {
  source = each(
    "if a:\n    x\nend if a\nelse:\n    y\nend else",
    "try:\nx\ny\nelse:\nelif b:\nend try",
    "loop:\nif a:\nend loop\nelse:\nend if a",
  )

  expect sentences(source, :named, usual_rules()) == [`Line 4: "else" has no block to continue.`]
}

test "indentation can't leave a branch with nothing to continue" {
  expect sentences("if a:\n  if a:\n    x\nend if a\nelse:\n  y", :named, usual_rules())
      .map(text => text.cut('.').0)
    == [`Line 1: "if a" is still open when the file ends`]
}

test "a branch that's further left suggests that the inner chain was over" {
  (source, after_line) = each(
    ("if a:\n    if b:\n        x\nelse:\n    y\nend if a", 3),
    ("if a:\n    if b:\n        x\n    else:\n        y\nend if a", 5),
    ("if a:\nif b:\nx\nelse:\ny\nend if a", 5),
  )

  expect sentences(source, :named, usual_rules()) == [
    `Line 2: "if b" is still open when line 6 says "end if a". `
      + "Its ending probably belongs after line {after_line}.",
  ]
}

test "it does so even if that chain's block is empty, or isn't indented" {
  expect repairs("if a:\n  if b:\nelse:\n  y\nend if a") == [(2, 2)]
  expect repairs("if a:\n  if b:\n  x\n  else:\n  y\nelse:\n  z\nend if a") == [(2, 5)]
}

test "a branch that lines up is part of the chain, whatever came before it" {
  expect repairs("if a:\n  x\nelse:\n  y\nz") == [(1, 4)]
  expect repairs("if a:\nelse:\n  y\nz") == [(1, 3)]
  expect repairs("if a:\n  x\nelse:\nz") == [(1, 3)]
  expect repairs("if a:\n  if b:\n    x\n  y\n  else:\n    z\n  w\nend if a") == [(2, 6)]
}

test "a branch goes to the chain that it lines up with, through several that lost their endings" {
  expect repairs("if a:\n  b:\n    if c:\n      x\nelse:\n  y\nend if a") == [(3, 4), (2, 4)]
  expect repairs("if a:\n  if b:\n    if c:\n      x\n  else:\n    y\nend if a") == [(3, 4), (2, 6)]
}

test "a guess never leaves a branch with nothing to continue, or behind another open block" {
  expect repairs("loop:\n  if b:\n    x\nelse:\n  y\nend loop") == [(2, 5)]
  expect repairs("loop:\n  if b:\n    x\nelse:\n  y") == [(2, 5), (1, 5)]
  expect repairs("if a:\n  loop:\n    if b:\n      x\nelse:\n  y\n  end loop\nend if a") == [(3, 6)]
}

test "a branch doesn't make its own chain look over, when an ending names two" {
  expect repairs("if a:\n  x\nelse:\n  if a:\n    y\nend if a") == [(4, 5)]
  expect repairs("if a:\n  if a:\n    x\nelse:\n  y\nend if a") == [(2, 3)]
}

test "an ending for a branch is unknown, and leaves its chain open" {
  expect sentences("if a:\n    x\nelse:\n    y\nend else", :named, usual_rules()) == [
    `Line 5: "end else" names no open block. The innermost is "if a", on line 1.`,
    `Line 1: "if a" is still open when the file ends. Its ending probably belongs after line 4.`,
  ]
}
