// Says where a logical line ends and what kind it is, for claims. None of it runs.

import ./lines { Line, LineKind }
import ./tokens { Token }

// Is the line all the tokens from one line break to the next that isn't continued?
pub spec fn is_line_of(all_tokens: [Token], line: Line) -> Bool {
  any start in 0..all_tokens.size + 1, end in start..all_tokens.size + 1 {
    is_line_at(all_tokens, start, end, line)
  }
}

pub spec fn is_line_at(all_tokens: [Token], start: Int, end: Int, line: Line) -> Bool {
  if not 0 <= start <= end <= all_tokens.size { return false }
  own = all_tokens[start..end]
  (start == 0 or all_tokens[start - 1].kind == :line_break)
    and is_first_line(all_tokens[start..], end - start)
    and line.kind == kind_of(line.tokens)
    and if own.first()?.kind == :space {
      line.indent == own[0].text and line.tokens == own[1..]
    } else {
      line.indent == "" and line.tokens == own
    }
}

pub spec fn is_first_line(rest: [Token], size: Int) -> Bool {
  0 <= size <= rest.size
    and can_end(rest[..size])
    and (size == rest.size or rest[size].kind == :line_break)
    and every at in 0..size { not (rest[at].kind == :line_break and can_end(rest[..at])) }
}

pub spec fn can_end(line: [Token]) -> Bool { is_balanced(line) and not ends_in_backslash(line) }

pub spec fn is_balanced(line: [Token]) -> Bool {
  open_brackets(line) is some(open) and open.is_empty()
}

// The brackets that are open after these tokens, or none if one was closed wrongly.
pub spec fn open_brackets(line: [Token]) -> List<List<u8>>? {
  last = line.last() else return List<List<u8>>()
  open = try open_brackets(line[..line.size - 1])
  match last.kind {
    :opening_bracket => open + [last.text.bytes]
    :closing_bracket => if is_pair(try open.last(), last.text) {
      open[..open.size - 1]
    } else {
      none
    }
    else => open
  }
}

spec fn is_pair(opening: [u8], closing: [u8]) -> Bool {
  (opening == "(" and closing == ")")
    or (opening == "[" and closing == "]")
    or (opening == "\{" and closing == "\}")
}

pub spec fn ends_in_backslash(line: [Token]) -> Bool {
  last = line.last() else return false
  last.kind == :backslash or (not last.is_code() and ends_in_backslash(line[..line.size - 1]))
}

pub spec fn kind_of(line: [Token]) -> LineKind {
  if line.is_empty() { return :blank }
  first = line.find_where(token => token.is_code()) else return :comment
  is_apart = not (line.get(first + 1) is some(next) and next.is_code())
  if line[first].text == "end" and is_apart { return :ending }
  last = line.find_last_where(token => token.is_code()) else first
  if line[last].text == ":" { :header } else { :statement }
}

// Would it be an ending if its first word, which has a capital, were in small letters?
pub spec fn has_capital_end(line: [Token]) -> Bool {
  first = line.find_where(token => token.is_code()) else return false
  is_apart = not (line.get(first + 1) is some(next) and next.is_code())
  is_apart and line[first].text is "End" | "eNd" | "enD" | "ENd" | "EnD" | "eND" | "END"
}

pub spec fn first_word_of(line: Line) -> [u8] {
  first = line.tokens.find_where(token => token.is_code()) else return []
  line.tokens[first].text
}

// Does its code have a colon outside brackets? One in a string or a comment is only part of a
// token.
pub spec fn has_colon(line: [Token]) -> Bool {
  any at, token in line { token.text == ":" and bracket_depth(line[..at]) == 0 }
}

pub spec fn bracket_depth(line: [Token]) -> Int {
  line.count(token => token.kind == :opening_bracket)
    - line.count(token => token.kind == :closing_bracket)
}

// Do the rules let the branch continue the chain that this header starts?
pub spec fn may_continue(branch: Line, header: Line) -> Bool {
  any word in branch.opening_words { word == first_word_of(header) }
}

// Is it one ending, which is neither indented nor continued?
pub spec fn is_lone_ending(line: [Token]) -> Bool {
  line.first()?.kind == :name
    and kind_of(line) == :ending
    and is_balanced(line)
    and every token in line { token.kind is not :line_break | :backslash }
}

pub proof fn mistakes_stay(line: [Token], size: Int) {
  require 0 <= size <= line.size, open_brackets(line) is not none
  claim open_brackets(line[..size]) is not none

  if size < line.size { mistakes_stay(line[..line.size - 1], size) }
}

pub proof fn is_line_by(all_tokens: [Token], start: Int, end: Int, line: Line) {
  require is_line_at(all_tokens, start, end, line)
  claim is_line_of(all_tokens, line)
}
