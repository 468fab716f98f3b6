// An ending that names no open chain is told which one it sounds like, and how it differs.

import random
import ../endings { check }
import ./helpers { sentences }
import ./language { usual_rules }
import ./model
import ./samples { header_pieces }

test "an ending that sounds like an outer block says so, and still closes nothing" {
  still_open = "is still open when the file ends. Its ending probably belongs after line 4."
  expect sentences(
    "loop over rows:\n    if ready:\n        say row\n        end Loop over rows",
    :named,
  )
    == [
      `Line 4: "end Loop over rows" sounds like "loop over rows", on line 1, but differs in capitals.`,
      "Line 2: \"if ready\" {still_open}",
      "Line 1: \"loop over rows\" {still_open}",
    ]
}

test "an unknown ending is explained by how it sounds, if it sounds like an open block" {
  alike = `sounds like "loop over rows", on line 1, but differs in`
  unlike = `names no open block. The innermost is "loop over rows", on line 1.`
  (ending, explanation) = each(
    ("end loop over rows:", "{alike} punctuation."),
    ("end Loop.", "{alike} capitals and punctuation."),
    ("end loop over row", "{unlike}"),
    ("end ...", "{unlike}"),
  )

  expect sentences("loop over rows:\n    say row\n{ending}", :named) == [
    "Line 3: \"{ending}\" {explanation}",
    `Line 1: "loop over rows" is still open when the file ends. `
      + "Its ending probably belongs after line 2.",
  ]
}

test "an accent that was typed another way is pointed out" {
  expect sentences("for each caf\u{E9}:\nend for each cafe\u{301}", :named)[0]
    .ends_with("on line 1, but differs in how its letters are typed.")
}

test "a whole header that sounds like the label comes before the start of an inner one" {
  expect sentences("loop:\n    loop over rows:\n        say row\nend Loop", :named)[0]
    == `Line 4: "end Loop" sounds like "loop", on line 1, but differs in capitals.`
}

test "the chain that an ending sounds like is chosen by sound alone" {
  still_open = "is still open when the file ends. Its ending probably belongs after line 3."
  expect sentences("if a < b:\n    if a > b:\n        x\nend IF a < b", :named) == [
    `Line 4: "end IF a < b" sounds like "if a > b", on line 2, `
      + "but differs in capitals and punctuation.",
    "Line 2: \"if a > b\" {still_open}",
    "Line 1: \"if a < b\" {still_open}",
  ]
}

test "a block that's closed already isn't what an ending sounds like" {
  expect sentences("a:\nb:\nend b\nend B\nend a", :named)
    == [`Line 4: "end B" names no open block. The innermost is "a", on line 1.`]

  // The indentation shows that line 4 closed the outer block, so both are over.
  expect sentences("a:\n  a:\n    x\nend a\nend A", :named)[1]
    == `Line 5: "end A" has no open block to close.`
}

test "a long ending and the header that it sounds like are both cut" {
  long = "word ".repeat(100)
  expect sentences("{long}:\nend {long}.", :named)[0]
    == "Line 2: \"end {"word ".repeat(14)}word…\" sounds like \"{"word ".repeat(15)}word…\", "
      + "on line 1, but differs in punctuation."
}

test "an ending can't name a branch, or sound like one" {
  ending = each("end else", "end Else")
  expect sentences("if a:\nx\nelse:\ny\n{ending}", :named, usual_rules())[0]
    == "Line 5: \"{ending}\" names no open block. The innermost is \"if a\", on line 1."
}

test "an unknown ending is told which block it sounds like, and how it differs" (seed: Int) {
  var rng = random.new(seed)
  for _ in 0..20 {
    var source = ""
    for _ in 0..12 {
      said = List
        .filled_by(1 + rng.below(2), _ => header_pieces[rng.below(header_pieces.size)])
        .join(" ")
        .replace("\n", " ")
      source.add(if rng.chance(0.5) { "{said}:\n" } else { "end {said}\n" })
    }

    problems = check(source, :named).filter(problem => problem.kind is :unknown_ending(_))
    expected = model.unknown_endings(source)
    expect problems.map(problem => Int(problem.line)) == expected.map(unknown => unknown.line)

    for at, unknown in expected {
      sentence = problems[at].text()
      expect sentence.contains("sounds like") == (unknown.sounds_like is not none)
      if unknown.sounds_like is some((line, difference)) {
        expect sentence.ends_with("\", on line {line}, but differs in {difference}.")
      }
    }
  }
}
