// Lines that sound like an ending or a branch but aren't one, which every call refuses.

import random
import ../endings {
  Form, check, check_with, guess_form, outline, outline_with, to_indented, to_indented_with,
  to_named, to_named_with,
}
import ../src/branches { BranchRules, no_rules }
import ./agreement { expect_converted_or_refused }
import ./helpers { sentences }
import ./language { languages, rules_of, usual_pairs, usual_rules }

// Each call refuses the source with just this sentence, in either form.
fn expect_unreadable(source: Str, rules: BranchRules, sentence: Str) {
  for form in Form.all {
    expect sentences(source, form, rules) == [sentence]
    expect ("{outline_with(source, form, rules).size} blocks" catch e { e.text() }) == sentence
  }

  expect (to_named_with(source, rules) catch e { e.text() }) == sentence
  expect (to_indented_with(source, rules) catch e { e.text() }) == sentence
}

test "a branch that has lost its colon is refused" {
  branch = each("else", "elif rows[1:]")
  source = "if paid:\n    ship\n{branch}\n    wait\n"
  sentence = "Line 3: \"{branch}\" starts with a branch word, but has no colon."
  expect_unreadable(source + each("end if paid\n", ""), usual_rules(), sentence)
  expect check("{source}end if paid\n", :named) == []
}

test "a colonless branch is reported alone, even after a mismatch, and is quoted on one line" {
  expect_unreadable(
    "end a\n  except:\nelif (a,  # b:\n  \":\")\nelse",
    usual_rules(),
    `Line 3: "elif (a, ":")" starts with a branch word, but has no colon.`,
  )
}

test "a statement may start with a branch word if it has a colon" {
  expect check_with("if paid: ship\nelse: wait\nelsewhere\n", each(Form.all), usual_rules()) == []
}

test "an ending with a capital in its `end` is refused, and no form is guessed" {
  line = each("End if a", "END", "END = 1", "eNd if a:")
  source = "if a:\n    x\n{line}\n"
  sentence = "Line 3: \"{line}\" sounds like an ending, but \"end\" must be in small letters."
  expect_unreadable(source, rules_of(each([], usual_pairs, [("if", "END")])), sentence)
  expect (guess_form(source).name catch e { e.text() }) == sentence
}

test "a word like `End` is ordinary code wherever `end` would be" {
  source = "End(x)\nEnd.x\nEnding soon\nsay \"End if a\"  # End if a\n"
  expect check(source, each(Form.all)) == [] and guess_form(source) == :indented
  expect to_named("End:\n    x\n") == "End:\n    x\nend End\n"
}

test "of a capital in an `end` and a colonless branch, the first is reported" {
  expect_unreadable(
    "if a:\nelse\nEnd",
    usual_rules(),
    `Line 2: "else" starts with a branch word, but has no colon.`,
  )

  expect_unreadable(
    "if a:\nEnd\nelse",
    usual_rules(),
    `Line 2: "End" sounds like an ending, but "end" must be in small letters.`,
  )
}

test "an unclosed string or bracket is reported before a slip on an earlier line" {
  (source, sentence) = ("End\nsay \"a", "Line 2: This string is never closed.")
  expect_unreadable(source, no_rules, sentence)
  for form in Form.all {
    expect check(source, form).map(problem => problem.text()) == [sentence]
    expect ("{outline(source, form).size} blocks" catch e { e.text() }) == sentence
  }

  expect (to_named(source) catch e { e.text() }) == sentence
  expect (to_indented(source) catch e { e.text() }) == sentence
  expect (guess_form(source).name catch e { e.text() }) == sentence

  expect_unreadable(
    "if a:\n    x\nelse\n    say (b",
    rules_of([("if", "else")]),
    "Line 4: This bracket is never closed.",
  )
}

// What may follow a line's first word. Only some of the colons are the line's own.
const tails: List<Text> = [
  ":",
  " :",
  " a",
  ".b",
  " = 1",
  "[1:]",
  "(\n:\n)",
  " \{(a): b\}",
  " \":\"",
  " \"\"\"\n:\"\"\"",
  " \\ # c:\n d",
]

// Puts a drawn line that starts with one of these words in each place of a small program.
fn expect_any_line_converted_or_refused(first_words: [Text], seed: Int) {
  var rng = random.new(seed), line = copy first_words[rng.below(first_words.size)]
  for _ in 0..rng.below(4) { line.add(tails[rng.below(tails.size)]) }
  if rng.chance(0.3) { line.add(" # e:") }

  for ending in ["", "\nend", "\nend\nend"] {
    for source in ["{line}\nif a:", "if a:\n  {line}\n  x", "if a:\n  x\n{line}"] {
      for pairs in languages { expect_converted_or_refused(source + ending, pairs) }
    }
  }
}

test "a line with a branch word is converted or refused, wherever its colons are" (seed: Int) {
  expect_any_line_converted_or_refused(["else", "elif", "\\\n except", "Else", "elsewhere"], seed)
}

test "a line with `end` in any capitals is converted or refused, whatever follows" (seed: Int) {
  first_words: List<Text> = [
    "end",
    "End",
    "eNd",
    "enD",
    "ENd",
    "EnD",
    "eND",
    "END",
    "\\\n End",
    "Ends",
    "\u{C9}nd",
  ]
  expect_any_line_converted_or_refused(first_words, seed)
}
