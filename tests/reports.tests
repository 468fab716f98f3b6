// Which mismatches a named file is told of, and in what words.

import unicode
import ../endings { check }
import ./helpers { sentences }
import ./language { usual_rules }

test "an ending that names an outer block reports each inner block, and then reading goes on" {
  expect sentences("a:\nb:\nc:\nx\n\nend a\nd:\nend d", :named) == [
    `Line 3: "c" is still open when line 6 says "end a". Its ending probably belongs after line 4.`,
    `Line 2: "b" is still open when line 6 says "end a". Its ending probably belongs after line 4.`,
  ]
}

test "a whole header is preferred to the start of an inner one" {
  expect sentences("a:\na b:\nend a", :named) == [
    `Line 2: "a b" is still open when line 3 says "end a". Its ending probably belongs after line 2.`,
  ]
}

test "each block that's open at the end of the file is reported" {
  expect sentences("a:\nb:\nf(\n)\n", :named) == [
    `Line 2: "b" is still open when the file ends. Its ending probably belongs after line 4.`,
    `Line 1: "a" is still open when the file ends. Its ending probably belongs after line 4.`,
  ]
}

test "a spare ending is reported alone" {
  expect sentences("a:\nb:\nend b\nend b\nend a", :named)
    == [`Line 4: "end b" names no open block. The innermost is "a", on line 1.`]
  expect sentences("a:\nend a\nend", :named) == [`Line 3: "end" has no open block to close.`]
}

test "a mistake later in the file doesn't hide an inner block that was left open" {
  expect sentences("a:\n  x\na b:\n  y\nend a\nend a\nc:", :named).map(text => text.cut(':').0)
    == ["Line 3", "Line 6", "Line 7"]
}

test "an ending that names the outermost block reports all of the others" (picks: List<u8>) {
  headers = picks.map(pick => ["a", "a b", "outer b", "c"][pick % 4])
  source = "outer:\n" + headers.map(header => "{header}:\n").join("") + "end outer"
  expect check(source, :named).map(problem => Int(problem.line))
    == List.filled_by(picks.size, at => picks.size + 1 - at)
}

// The lines without their indentation.
fn flat(source: Str) -> Text { source.lines().map(line => line.trim_start()).join("\n") }

test "a branch reports each chain that's still open inside the one that it continues" {
  source = "if ready:\n    loop over rows:\n        say row\nelse:\n    wait\nend if ready"
  expect sentences(each("{source}", flat(source)), :named, usual_rules()) == [
    `Line 2: "loop over rows" is still open when line 4 says "else". `
      + "Its ending probably belongs after line 3.",
  ]

  expect sentences("try:\nif a:\nelse:\nb:\nexcept c:\nend try", :named, usual_rules()) == [
    `Line 4: "b" is still open when line 5 says "except c". Its ending probably belongs after line 4.`,
    `Line 2: "if a" is still open when line 5 says "except c". Its ending probably belongs after line 4.`,
  ]
}

test "the first branch with nothing to continue is reported alone" {
  source = each(
    "if a:\n    x\nend if a\nelse:\n    y\nend else",
    "try:\nx\ny\nelse:\nelif b:\nend try",
    "loop:\nif a:\nend loop\nelse:\nend if a",
  )

  expect sentences(source, :named, usual_rules()) == [`Line 4: "else" has no block to continue.`]
}

test "an ending for a branch is unknown, and leaves its chain open" {
  expect sentences("if a:\n    x\nelse:\n    y\nend else", :named, usual_rules()) == [
    `Line 5: "end else" names no open block. The innermost is "if a", on line 1.`,
    `Line 1: "if a" is still open when the file ends. Its ending probably belongs after line 4.`,
  ]
}

test "a long header isn't read out in full" {
  expect sentences("greet [\n" + "  somebody,\n".repeat(200) + "]:\nend great", :named) == [
    `Line 203: "end great" names no open block. `
      + "The innermost is \"greet [{"somebody, ".repeat(6)}somebody,…\", on line 1.",
    "Line 1: \"greet [{"somebody, ".repeat(6)}somebody,…\" is still open when the file ends. "
      + "Its ending probably belongs after line 203.",
  ]
}

test "a problem still has the whole of its own header or ending" {
  long = "word ".repeat(100) + "more"
  found = check("{long}:\nend a {long}", :named)
  expect found[0].kind is :unknown_ending(unknown) and unknown.ending == "end a {long}"
  expect found[1].kind is :left_open(chain) and chain.header == long
}

test "every report is short, however long the lines that it quotes" {
  piece = each("word ", "w", "é", "e\u{301}", "(a,\n b)", "\"\"\"\n\"\"\" ")
  long = piece.repeat(each(20, 1_000))
  problems = check("outer {long}:\ninner {long}:\nend {long}\nend outer {long}\n{long}:", :named)
  expect problems.size == 3

  for problem in problems {
    expect unicode.grapheme_count(problem.text()) <= 300

    // Any number of reports can have the same quote, so a long one would fill the caller's memory.
    repeated = match problem.kind {
      :left_open(block) => block.outer_ending
      :unknown_ending(unknown) => unknown.innermost
      else => panic("{problem}")
    }

    expect (repeated?.text.size else 0) <= 400
  }
}
