// Splits a program into tokens. Spaces and comments are tokens too, so that nothing is lost.

import unicode
import ./lexicon { are_tokens, first_token, is_splittable, name_size, through_quote }
import ./problems { refusal }

pub type TokenKind =
  | name
  | symbol
  | opening_bracket
  | closing_bracket
  | string
  | comment
  | space
  | line_break
  | backslash

pub data Token { kind: TokenKind, text: Str }

pub const triple_quote = "\"\"\""

const blanks = ascii_set(" \t")
const line_break_bytes = ascii_set("\r\n")

pub fn split(source: Str) -> List<Token> {
  // Every byte of the source is in just one token, in order.
  claim if succeeds { joined(result) == source.bytes }

  // Each comment, string and other token starts and stops where the language says.
  claim succeeds == is_splittable(source)
  claim if succeeds { are_tokens(result, "") }
  claim if fails refused { refused.problems.size == 1 }

  var tokens = List<Token>(), at = 0
  while at < source.size {
    invariant are_tokens(tokens, source.bytes[at..])
    invariant is_splittable(source) == is_splittable(source.bytes[at..])

    (kind, size) = measure(source[at..]) catch Unreadable(e) {
      fail refusal(source[..at].count("\n") + 1, e.kind)
    }

    token = Token { kind, text: source[at..at + size] }
    proof lexicon.one_more(tokens, token, source.bytes[at + size..])
    tokens.push(token)
    at += size
  }

  tokens
}

// Is it part of what the program says, and not a comment or layout?
pub fn Token.is_code(self) -> Bool {
  match @kind {
    :name | :symbol | :opening_bracket | :closing_bracket | :string => true
    :comment | :space | :line_break | :backslash => false
  }
}

type Unreadable { kind: problems.ProblemKind }

// Returns the kind and the size of the token that `rest` starts with.
fn measure(rest: Str) -> (TokenKind, Int) {
  claim if succeeds { first_token(rest) == result } else { first_token(rest) is none }

  match rest[0] {
    ' ' | '\t' => (:space, rest.bytes.skip(0, blanks))
    '\n' => (:line_break, 1)
    '\r' if rest.starts_with("\r\n") => (:line_break, 2)
    '#' => (:comment, comment_size(rest))
    '"' => (:string, string_size(rest) else fail Unreadable { kind: :unclosed_string })
    '(' | '[' | '{' => (:opening_bracket, 1)
    ')' | ']' | '}' => (:closing_bracket, 1)
    '\\' => (:backslash, 1)
    else => measure_name_or_symbol(rest)
  }
}

fn measure_name_or_symbol(rest: Str) -> (TokenKind, Int) {
  spec point = lexicon.first_point(rest) else 0

  claim fails == (not rest.is_empty() and lexicon.is_unusual(point))
  claim if succeeds {
    result
      == if name_size(rest) > 0 { (TokenKind.name, name_size(rest)) } else { (TokenKind.symbol, 1) }
  }

  var size = 0
  for char in rest.chars {
    invariant 0 <= size <= rest.size and _rest == rest.bytes[size..]
    invariant name_size(rest) == size + name_size(_rest)
    invariant size == 0 or not lexicon.is_unusual(point)

    // Such a character could pass for indentation or a line break, and put a line in the wrong
    // block unnoticed. Some scripts need invisible joiners, but only inside a name.
    if size == 0 and (is_space_like(char) or is_invisible_mark(char)) {
      fail Unreadable { kind: :unusual_space(char) }
    }

    if not is_name_char(char) { break }
    size += char.utf8_size()
  }

  if size > 0 { (:name, size) } else { (:symbol, 1) }
}

fn is_name_char(char: Char) -> Bool {
  char is 'a'..='z' | 'A'..='Z' | '0'..='9' | '_' or (Int(char) > 127 and not is_space_like(char))
}

fn is_space_like(char: Char) -> Bool {
  is_control = Int(char) is 0..=0x1F | 0x7F..=0x9F

  // These are the zero-width space, the blank braille cell and the byte order mark.
  char.is_space() or is_control or char is '\u{200B}' | '\u{2800}' | '\u{FEFF}'
}

// Unicode doesn't call the marks for annotations and hieroglyphs ignorable, but they aren't drawn.
pub fn is_invisible_mark(char: Char) -> Bool {
  unicode.is_default_ignorable(char) or Int(char) is 0xFFF9..=0xFFFB | 0x13430..=0x1343F
}

fn comment_size(rest: Str) -> Int { rest.find_in(line_break_bytes) else rest.size }

// A triple-quoted string has no escapes, and may span lines. An ordinary one is the opposite.
fn string_size(rest: Str) -> Int? {
  require rest.starts_with("\"")
  claim result == first_token(rest)?.1

  if rest.strip_prefix(triple_quote) is some(inside) {
    return (try inside.find_bytes(triple_quote)) + 2 * triple_quote.size
  }

  var is_escaped = false
  for at in 1..rest.size {
    invariant if is_escaped { at > 1 and rest[at - 1] == '\\' }
    invariant through_quote(rest.bytes[1..])
      == lexicon.after_skipping(rest.bytes[1..], at - if is_escaped { 2 } else { 1 })

    if line_break_bytes.has(rest[at]) { return none }
    if rest[at] == '"' and not is_escaped { return at + 1 }
    is_escaped = rest[at] == '\\' and not is_escaped
  }

  none
}

// The rest is for claims.

pub spec fn joined(tokens: [Token]) -> [u8] { tokens.flat_map(token => token.text.bytes) }
