// Groups tokens into logical lines, and says which of those are headers and endings.

import ./grouping {
  ends_in_backslash, is_first_line, is_line_of, is_lone_ending, kind_of, open_brackets,
}
import ./problems { refusal }
import ./tokens { Token, joined }

// A `header` is a chain's first header. Its other blocks, if it has any, each start with a
// `branch`, which `branches.mark` finds.
pub type LineKind = blank | comment | statement | header | branch | ending

// One line of the file, or several that a bracket, a backslash or a string holds together.
pub data Line {
  kind: LineKind,
  number: Size,
  last_number: Size,
  // The break that comes before the line, which is empty for the first. Keeping it on this side
  // lets an ending be added or removed without changing whether the file ends in a line break.
  line_break: Str,
  indent: Str,
  // All that follows the indentation.
  tokens: [Token],
  // A branch may continue a chain whose first header starts with one of these.
  opening_words: [Text] = [],
}

pub const ending_word = "end"

// There is always a last line, which is blank if the file ends in a line break.
pub fn group(all_tokens: [Token]) -> List<Line> {
  // Every byte of the tokens is in just one line, in order.
  claim if succeeds { result.flat_map(line => text_of(line)) == joined(all_tokens) }

  // A line goes on just while it's continued, and is a header or an ending just if it should be.
  claim if succeeds {
    every line in result { is_line_of(all_tokens, line) }
  }

  claim if fails refused { refused.problems.size == 1 }

  claim if is_lone_ending(all_tokens) {
    succeeds and result.size == 1 and result[0].kind == :ending and result[0].tokens == all_tokens
  }

  var lines = List<Line>(), start = 0, number = 1, line_break: Str = ""
  loop {
    invariant start <= all_tokens.size
    invariant lines.flat_map(line => text_of(line)) + line_break == joined(all_tokens[..start])
    invariant start == 0 or all_tokens[start - 1].kind == :line_break
    invariant lines.is_empty() == (start == 0)
      and every line in lines { is_line_of(all_tokens, line) }

    (size, last_number) = measure(all_tokens[start..], number)
    (indent, rest) = split_indent(all_tokens[start..start + size])
    kind = classify(rest, number)
    lines.push(Line { kind, number, last_number, line_break, indent, tokens: rest })
    proof grouping.is_line_by(all_tokens, start, start + size, lines[lines.size - 1])

    next_break = all_tokens.get(start + size) else return lines
    line_break = next_break.text
    start += size + 1
    number = last_number + 1
  }
}

pub fn Line.is_code(self) -> Bool {
  match @kind {
    :statement | :header | :branch | :ending => true
    :blank | :comment => false
  }
}

pub fn Line.first_word(self) -> Str {
  claim result == grouping.first_word_of(self)

  @tokens.first_where(token => token.is_code())?.text else ""
}

// Would it be an ending if its first word, which has a capital, were in small letters?
pub fn Line.has_capital_end(self) -> Bool {
  claim result == grouping.has_capital_end(@tokens)

  first = @tokens.find_where(token => token.is_code()) else return false
  word = @tokens[first].text
  word.equals_no_case_ascii(ending_word) and word != ending_word and stands_apart(@tokens, first)
}

// Does its code have a colon outside brackets and strings?
pub fn Line.has_colon(self) -> Bool {
  claim result == grouping.has_colon(@tokens)

  var brackets = 0
  for token in @tokens {
    if token.text == ":" and brackets == 0 { return true }
    if token.kind == :opening_bracket { brackets += 1 }
    if token.kind == :closing_bracket { brackets -= 1 }
  }

  false
}

// May this branch continue the chain that the header starts?
pub fn Line.may_continue(self, header: Line) -> Bool {
  claim result == grouping.may_continue(self, header)

  first_word = header.first_word()
  @opening_words.any(word => word == first_word)
}

// Is `indent` all of `outer` and then more? Comparing the text means that a tab needs no width.
pub fn is_deeper(indent: Str, outer: Str) -> Bool {
  indent.size > outer.size and indent.starts_with(outer)
}

type OpenBracket { text: Str, line: Size }

// Returns how many tokens the first logical line has, and the number of the line that it ends on.
fn measure(rest: [Token], first_number: Size) -> (Size, Size) {
  claim if succeeds { is_first_line(rest, result.0) }
  claim if fails refused { refused.problems.size == 1 }
  claim if is_lone_ending(rest) { succeeds }

  var number = first_number, brackets = List<OpenBracket>()
  var backslash_line: Size? = none  // It's set until code follows the backslash.
  for at, token in rest {
    invariant open_brackets(rest[..at]) is some(open)
      and open == brackets.map(each => each.text.bytes)
    invariant ends_in_backslash(rest[..at]) == (backslash_line is not none)

    // The line couldn't have ended at any earlier break.
    invariant every done in 0..at {
      not (rest[done].kind == :line_break and grouping.can_end(rest[..done]))
    }

    // A written ending has no backslash.
    invariant if is_lone_ending(rest) { backslash_line is none }

    proof if is_lone_ending(rest) { grouping.mistakes_stay(rest, at + 1) }
    if token.is_code() {
      if backslash_line == number { fail refusal(number, :stray_backslash) }
      backslash_line = none
    }

    match token.kind {
      :line_break if brackets.is_empty() and backslash_line is none => return (at, number)
      :line_break | :string => number += token.text.count("\n")
      :backslash => backslash_line = number
      :opening_bracket => brackets.push(OpenBracket { text: token.text, line: number })
      :closing_bracket => {
        opening = brackets.pop() else fail refusal(number, :unopened_bracket)
        if not is_pair(opening.text, token.text) {
          fail refusal(number, :mismatched_bracket(opening.line))
        }
      }
      :name | :symbol | :comment | :space => {}
    }
  }

  if brackets.last() is some(opening) { fail refusal(opening.line, :unclosed_bracket) }
  if backslash_line is some(line) { fail refusal(line, :stray_backslash) }
  (rest.size, number)
}

fn is_pair(opening: Str, closing: Str) -> Bool {
  (opening, closing) is ("(", ")") | ("[", "]") | ("\{", "\}")
}

fn split_indent(line: [Token]) -> (Str, [Token]) {
  if line.first() is some(first) and first.kind == :space {
    (first.text, line[1..])
  } else {
    ("", line)
  }
}

fn classify(line: [Token], number: Size) -> LineKind {
  claim if succeeds { result == kind_of(line) } else { kind_of(line) == :header }
  claim if fails refused { refused.problems.size == 1 }

  first = line.find_where(token => token.is_code())
    else return if line.is_empty() { :blank } else { :comment }
  last = line.find_last_where(token => token.is_code()) else panic("the line has code")

  if line[first].text == ending_word and stands_apart(line, first) { return :ending }
  if line[last].text != ":" { return :statement }
  if first == last { fail refusal(number, :empty_header) }
  :header
}

// `end` has to stand apart from what follows it, so `end(x)` and `end.x` are ordinary code.
fn stands_apart(line: [Token], at: Size) -> Bool {
  not (line.get(at + 1) is some(next) and next.is_code())
}

// The rest is for claims.

pub spec fn text_of(line: Line) -> [u8] { line.line_break + line.indent + joined(line.tokens) }
