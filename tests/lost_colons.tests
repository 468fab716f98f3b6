// An unknown ending is told of the statement that may have been its header.

import random
import ../endings { check_with }
import ./helpers { sentences }
import ./language { rules_of, shared_pairs, usual_rules }
import ./model

fn late_order(outer: Str, ending: Str) -> Text {
  "{outer}:\n    if late\n        remind\n    {ending}\n    ship\nend {outer}"
}

test "an unknown ending names the statement that was probably its header" {
  expect sentences(late_order("if paid", "end if late"), :named)
    == [`Line 4: "end if late" names no open block. Line 2 says "if late", but has no colon.`]
}

test "no lost colon is named if no statement has the label, or it sounds like an open block" {
  expect sentences(late_order("if paid", "end if lost"), :named)
    == [`Line 4: "end if lost" names no open block. The innermost is "if paid", on line 1.`]
  expect sentences(late_order("if Late", "end if late"), :named)
    == [`Line 4: "end if late" sounds like "if Late", on line 1, but differs in capitals.`]
}

test "a lost colon may be outside all blocks, but the ending needs a label" {
  header = "for each cell in the visible columns of row"
  expect sentences("{header}\n    say cell\nend for each cell", :named) == [
    "Line 3: \"end for each cell\" names no open block. Line 1 says \"{header}\", but has no colon.",
  ]

  expect sentences("{header}\n    say cell\nend", :named)
    == [`Line 3: "end" has no open block to close.`]
}

test "a header that lost its colon may be before a branch, which was probably its own" {
  expect sentences(
    "if paid:\n  if late\n    remind\n  else:\n    ship\n  end if late\nend if paid",
    :named,
    usual_rules(),
  ) == [`Line 6: "end if late" names no open block. Line 2 says "if late", but has no colon.`]
}

test "a header that lost its colon is quoted on one line, and is cut if it's long" {
  expect sentences("x\nf(a:  # b\n  c) {"word ".repeat(100)}\nend f", :named) == [
    "Line 4: \"end f\" names no open block. "
      + "Line 2 says \"f(a: c) {"word ".repeat(13)}word…\", but has no colon.",
  ]
}

test "a lost colon is looked for in the block that the indentation shows to be open" {
  expect sentences("b 1\na:\n  b 2\n  a:\n    b 3\nend a\nend b", :named)[1]
    == `Line 7: "end b" names no open block. Line 1 says "b 1", but has no colon.`
}

test "a branch whose first header has lost its colon has nothing to continue" {
  expect sentences("if paid\n    ship\nelse:\n    wait\nend if paid", :named, usual_rules())
    == [`Line 3: "else" has no block to continue.`]
}

test "an unknown ending is told of the latest statement that could be its header" (seed: Int) {
  starts = ["if a", "if a b", "if A", "if a_b", "c", "c[1:]", "c \":\"", "c: d", "-"]
  var rng = random.new(seed)
  for _ in 0..20 {
    var source = ""
    for _ in 0..16 {
      said = starts[rng.below(starts.size)]
      choices: List<Text> = [said, said, "{said}:", "end {said}", "end {said}", "end", "else:"]
      longer = "{source}{choices[rng.below(choices.size)]}\n"
      if model.first_stray_branch(longer, shared_pairs) is none { source = longer }
    }

    problems = check_with(source, :named, rules_of(shared_pairs))
      .filter(problem => problem.kind is :unknown_ending(_))
    expected = model.unknown_endings(source, shared_pairs)
    expect problems.map(problem => Int(problem.line)) == expected.map(unknown => unknown.line)

    for at, unknown in expected {
      sentence = problems[at].text()
      expect sentence.ends_with("but has no colon.") == (unknown.lost_colon is not none)
      if unknown.lost_colon is some(line) {
        expect sentence.contains("Line {line} says \"{source.lines()[line - 1]}\"")
      }
    }
  }
}
