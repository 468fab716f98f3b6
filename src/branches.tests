import ../tests/language { rules_of, usual_rules }

fn verdict_on_rules(pairs: [(Text, Text)]) -> Text {
  _ = BranchRules(pairs.map(((opening, branch)) => BranchRule { opening, branch })) catch e {
    return e.text()
  }

  "accepted"
}

test "a word may be in several branch rules" {
  rules = rules_of([("if", "elif"), ("if", "else"), ("try", "else")])
  expect rules.opening_words("else") == ["if", "try"]
  expect rules.opening_words("elif") == ["if"]
  expect rules.opening_words(each("if", "Else", "else_case", "")).is_empty()
}

test "a rule may have any name but `end`, and a pair may be given twice" {
  word = each("End", "endif", "_", "2", "sinon_si", "\u{E9}")
  expect verdict_on_rules([("if", word), ("if", word)]) == "accepted"
}

test "each word of a rule has to be one name" {
  word = each("", "or else", " else", "else\n", "else:", "a=b", "<", "\"a\"", "\"", "#", "\u{A0}")
  sentence = "\"{word}\" cannot be in a branch rule, since it is not one name."
  expect verdict_on_rules([("if", word)]) == sentence
  expect verdict_on_rules([("if", "else"), (word, "else")]) == sentence
}

test "no word of a rule may be `end`" {
  expect verdict_on_rules([each(("if", "end"), ("end", "else"))])
    == `"end" cannot be in a branch rule, since it starts an ending.`
}

test "no word may be both an opening word and a branch word" {
  sentence = `"else" cannot be both an opening word and a branch word.`
  expect verdict_on_rules([("if", "else"), ("else", "then")]) == sentence
  expect verdict_on_rules([("else", "then"), ("if", "else")]) == sentence
  expect verdict_on_rules([("else", "else")]) == sentence
}

fn kinds(source: Str) -> List<lines.LineKind> {
  mark(lines.group(tokens.split(source)), usual_rules()).map(line => line.kind)
}

test "a branch is a header whose first word is exactly a branch word" {
  expect kinds(each("else:", "  else if b: # c", "elif(a):", "\\\n except:")) == [:branch]
  expect kinds(each("Else:", "else_case:", "\"else\":", "or else:", "if a:")) == [:header]
  expect kinds("else: b") == [:statement]

  // Marking leaves this a statement, but in a real call slips.stet has refused it by then.
  expect kinds("else") == [:statement]
}
