// Says what the tokens of the language are, for claims. None of it runs.

import unicode
import ./tokens { Token, TokenKind, joined }

// Is each of them the token that the text from there on starts with, if `after` follows the last?
pub spec fn are_tokens(all: [Token], after: [u8]) -> Bool {
  every at, token in all { starts(token, joined(all[at + 1..]) + after) }
}

pub spec fn starts(token: Token, after: [u8]) -> Bool {
  first_token(token.text + after) is some((kind, size))
    and kind == token.kind
    and size == token.text.size
}

pub spec fn is_splittable(text: [u8]) -> Bool {
  decreases text.size

  text.is_empty() or (first_token(text) is some((_, size)) and is_splittable(text[size..]))
}

// The kind and the size of the token that a text starts with, or none if that's a mistake.
pub spec fn first_token(text: [u8]) -> (TokenKind, Int)? {
  claim if result is some((_, size)) { 0 < size <= text.size }

  match try text.first() {
    ' ' | '\t' => (:space, text.find_where(byte => byte != ' ' and byte != '\t') else text.size)
    '\n' => (:line_break, 1)
    '\r' if text.get(1) == '\n' => (:line_break, 2)
    '#' => (:comment, text.find_where(byte => byte == '\r' or byte == '\n') else text.size)
    '"' if text.starts_with("\"\"\"") => (:string, (try text[3..].find_bytes("\"\"\"")) + 6)
    '"' => (:string, 1 + try through_quote(text[1..]))
    '(' | '[' | '{' => (:opening_bracket, 1)
    ')' | ']' | '}' => (:closing_bracket, 1)
    '\\' => (:backslash, 1)
    else => {
      point = try first_point(text)
      if is_unusual(point) { return none }
      if name_size(text) > 0 { (:name, name_size(text)) } else { (:symbol, 1) }
    }
  }
}

// How many bytes the rest of an ordinary string takes, with its closing quote.
pub spec fn through_quote(text: [u8]) -> Int? {
  decreases text.size
  claim if result is some(size) { 0 < size <= text.size }

  match try text.first() {
    '\r' | '\n' => none
    '"' => 1
    '\\' => if (try text.get(1)) is '\r' | '\n' { none } else { 2 + try through_quote(text[2..]) }
    else => 1 + try through_quote(text[1..])
  }
}

pub spec fn name_size(text: [u8]) -> Int {
  decreases text.size
  claim 0 <= result <= text.size

  if not (first_point(text) is some(point) and is_in_name(point)) { return 0 }
  width = utf8_width(text[0])
  width + name_size(text[width..])
}

pub spec fn is_indent(text: [u8]) -> Bool {
  every byte in text { byte == ' ' or byte == '\t' }
}

pub spec fn first_point(text: [u8]) -> Int? {
  if text.size > 0 and utf8_whole(text, 0) { utf8_point(text, 0) } else { none }
}

pub spec fn is_in_name(point: Int) -> Bool {
  if point > 127 { return not is_space(point) }
  'a' <= point <= 'z' or 'A' <= point <= 'Z' or '0' <= point <= '9' or point == '_'
}

pub spec fn is_unusual(point: Int) -> Bool {
  is_space(point)
    or unicode.is_default_ignorable_spec(point)
    or point is 0xFFF9..=0xFFFB | 0x13430..=0x1343F  // The other format marks that aren't drawn.
}

// Unicode's white space and control characters, the zero-width space, the blank braille cell and
// the byte order mark.
spec fn is_space(point: Int) -> Bool {
  point is 0..=0x20 | 0x7F..=0xA0 | 0x1680 | 0x2000..=0x200B | 0x2028 | 0x2029 | 0x202F | 0x205F
    | 0x2800 | 0x3000 | 0xFEFF
}

pub spec fn after_skipping(text: [u8], size: Int) -> Int? {
  if 0 <= size <= text.size { size + try through_quote(text[size..]) } else { none }
}

pub proof fn one_more(all: [Token], last: Token, after: [u8]) {
  claim are_tokens(all + [last], after)
    == (are_tokens(all, last.text + after) and starts(last, after))

  prove every at in 0..all.size {
    joined((all + [last])[at + 1..]) + after == joined(all[at + 1..]) + (last.text + after)
  }
}
