// The guesses at which ending was forgotten and where it belongs, which indentation helps with.

import random
import ../endings { check_with, outline_with, to_named_with }
import ../src/problems { LeftOpen }
import ./helpers { chains_of, sentences }
import ./language { languages, rules_of, shared_pairs, usual_rules }
import ./model
import ./samples { indents }

// Returns the line of each header that's reported, and the line that its ending should follow.
fn repairs(source: Str) -> List<(Int, Int)> {
  check_with(source, :named, usual_rules()).map(problem => {
    :left_open(chain) = problem.kind else panic("{problem}")
    (Int(problem.line), Int(chain.after_line))
  })
}

test "indentation shows where the missing ending belongs" {
  expect repairs("a:\n  b:\n    x\n    # b's\n\n  # a's\n  y\nend a") == [(2, 4)]
  expect repairs("a:\n  x\n\nb:\n  y\nend b\n") == [(1, 2)]
}

test "indentation shows which of two equal headers lost its ending" {
  expect repairs("a:\n  a:\n    x\nend a") == [(2, 3)]
  expect repairs("a:\n  a:\n    x\n  end a") == [(1, 4)]
}

test "indentation shows which block lost a bare ending" {
  expect repairs("a:\n  b:\n    c:\n      x\n    y\n  end\nend") == [(3, 4)]
}

test "a block that lost its ending doesn't take the next block's" {
  expect repairs("a c:\n  x\na b:\n  y\nend a") == [(1, 2)]
  expect repairs("a:\n  x\na:\n  y\nend a") == [(1, 2)]
}

test "a block takes the next one's ending if that's its whole header, and just the other's start" {
  expect repairs("a:\n  x\na b:\n  y\nend a") == [(3, 4)]
}

test "misleading indentation doesn't make a mismatch, hide one or add to one" {
  expect sentences("a:\n  a:\n    x\nend a\nend a", :named) == []
  expect repairs("a:\n  a:\n    x\nend a\nend a\nb:") == [(6, 6)]
  expect sentences("a:\n  x\na b:\n  y\nend a\nend a", :named).size == 2
}

test "an indented comment is enough to show where a block ends" {
  expect repairs("a:\n  # to do\nx\n") == [(1, 2)]
}

test "indentation can't stop an ending from naming the outer block whose header it repeats" {
  expect sentences("loop:\n    x\nloop over rows:\ny\nend loop\n", :named) == [
    `Line 3: "loop over rows" is still open when line 5 says "end loop". `
      + "Its ending probably belongs after line 4.",
  ]
}

test "a missing ending isn't placed inside a block that has its own" {
  expect repairs("a:\n    b:\n        x\ny\n    end b\n    z\nw") == [(1, 6)]
}

test "an inner block's missing ending isn't placed after that of the block around it" {
  expect repairs("a:\n  b:\n  x\nc:\n  y\nend c") == [(2, 3), (1, 3)]
}

test "indentation can't leave a branch with nothing to continue" {
  expect sentences("if a:\n  if a:\n    x\nend if a\nelse:\n  y", :named, usual_rules())
      .map(text => text.cut('.').0)
    == [`Line 1: "if a" is still open when the file ends`]
}

test "a branch that's further left suggests that the inner chain was over" {
  (source, after_line) = each(
    ("if a:\n    if b:\n        x\nelse:\n    y\nend if a", 3),
    ("if a:\n    if b:\n        x\n    else:\n        y\nend if a", 5),
    ("if a:\nif b:\nx\nelse:\ny\nend if a", 5),
  )

  expect sentences(source, :named, usual_rules()) == [
    `Line 2: "if b" is still open when line 6 says "end if a". `
      + "Its ending probably belongs after line {after_line}.",
  ]
}

test "a branch that's further left ends an inner chain even if that's empty, or isn't indented" {
  expect repairs("if a:\n  if b:\nelse:\n  y\nend if a") == [(2, 2)]
  expect repairs("if a:\n  if b:\n  x\n  else:\n  y\nelse:\n  z\nend if a") == [(2, 5)]
}

test "a branch that lines up is part of the chain, whatever came before it" {
  expect repairs("if a:\n  x\nelse:\n  y\nz") == [(1, 4)]
  expect repairs("if a:\nelse:\n  y\nz") == [(1, 3)]
  expect repairs("if a:\n  x\nelse:\nz") == [(1, 3)]
  expect repairs("if a:\n  if b:\n    x\n  y\n  else:\n    z\n  w\nend if a") == [(2, 6)]
}

test "a branch goes to the chain that it lines up with, through several that lost their endings" {
  expect repairs("if a:\n  b:\n    if c:\n      x\nelse:\n  y\nend if a") == [(3, 4), (2, 4)]
  expect repairs("if a:\n  if b:\n    if c:\n      x\n  else:\n    y\nend if a") == [(3, 4), (2, 6)]
}

test "a guess never leaves a branch with nothing to continue, or behind another open block" {
  expect repairs("loop:\n  if b:\n    x\nelse:\n  y\nend loop") == [(2, 5)]
  expect repairs("loop:\n  if b:\n    x\nelse:\n  y") == [(2, 5), (1, 5)]
  expect repairs("if a:\n  loop:\n    if b:\n      x\nelse:\n  y\n  end loop\nend if a") == [(3, 6)]
}

test "a branch doesn't make its own chain look over, when an ending names two" {
  expect repairs("if a:\n  x\nelse:\n  if a:\n    y\nend if a") == [(4, 5)]
  expect repairs("if a:\n  if a:\n    x\nelse:\n  y\nend if a") == [(2, 3)]
}

const blanks = ascii_set(" \t")

fn only_report(source: Str, pairs: [(Text, Text)]) -> (Size, LeftOpen) {
  [problem] =
    check_with(source, :named, rules_of(pairs)) else panic("there should be just one problem")
  :left_open(report) = problem.kind else panic("{problem}")
  (problem.line, report)
}

test "a forgotten ending is traced to its chain and its place" (seed: Int, choice: u16) {
  pairs = each(languages)
  sample = samples.make(seed, pairs)
  named = to_named_with(sample.indented, rules_of(pairs))
  chains = chains_of(named, pairs)
  if chains.is_empty() { return }

  chain = chains[choice % chains.size]
  var lines = named.split_inclusive('\n')
  _ = lines.remove(chain.last_line - 1)
  (line, report) = only_report(lines.join(""), pairs)
  expect line == chain.first_line

  // A chain with no code may have no indentation to show where it ended.
  at = outline_with(named, :named, rules_of(pairs)).find_where(block => block.first_line == line)
  if sample.blocks.any(block => block.chain == at and block.has_code) {
    expect report.after_line == chain.last_line - 1
  }

  // With no indentation at all, the labels still single out the header.
  (_, flat_report) = only_report(lines.map(text => text.trim_start_chars(blanks)).join(""), pairs)
  expect flat_report.header == chain.header
}

// Adds each missing ending where it's said to belong, and takes out each unknown one.
fn follow_advice(source: Str, pairs: [(Text, Text)] = []) -> Text {
  var lines = source.split('\n').map(line => "{line}"), added = List<Text>.filled(lines.size, "")
  for problem in check_with(source, :named, rules_of(pairs)) {
    match problem.kind {
      :left_open(block) => added[block.after_line - 1].add("\nend {block.header}")
      :unknown_ending(_) => lines[problem.line - 1] = ""
      else => panic("{problem}")
    }
  }

  List.filled_by(lines.size, at => lines[at] + added[at]).join("\n")
}

test "doing what the reports say mends a file, however it's indented" (seed: Int) {
  choices = ["a:", "a b:", "a c:", "d (\n):", "x", "# y", "", "end", "end a", "end a b", "end d"]
  var rng = random.new(seed)
  for _ in 0..50 {
    var source = ""
    for _ in 0..rng.below(16) {
      source.add("{indents[rng.below(indents.size)]}{choices[rng.below(choices.size)]}\n")
    }

    expect model.read_named(follow_advice(source)) is not none
  }
}

test "doing what the reports say mends a file with branches, unless one has nothing to continue" (
  seed: Int,
) {
  choices = [
    "if a:", "if a:", "if a b:", "try:", "c:", "else:", "else:", "elif d:", "except:", "x", "# y",
    "", "end", "end if", "end if a", "end try", "end c", "end else",
  ]

  var rng = random.new(seed), lines = List<Text>()
  for _ in 0..100 {
    if lines.size == 16 { lines.clear() }
    at = rng.below(lines.size + 1)
    lines.insert(at, " ".repeat(rng.below(4)) + choices[rng.below(choices.size)])
    source = lines.join("\n")

    problems = check_with(source, :named, rules_of(shared_pairs))
    strays = problems.filter(problem => problem.kind is :stray_branch(_))
    expect strays.first()?.line == model.first_stray_branch(source, shared_pairs)
    if strays.is_empty() {
      expect model.read_named(follow_advice(source, shared_pairs), shared_pairs) is not none
    } else {
      expect problems.size == 1
      _ = lines.remove(at)
    }
  }
}
