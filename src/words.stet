// The words of a header or a label, without its spacing, its line breaks and its comments.

import ./lines { Line }
import ./tokens { Token, TokenKind, triple_quote }

// A name, a string, a bracket or one other symbol.
pub data Word {
  text: Text,
  kind: TokenKind,
  // Is it written with a space before it? That has no part in comparing words.
  is_spaced: Bool,
}

// Returns a header's words without the colon, or an ending's without the `end`.
pub fn of_line(line: Line) -> List<Word> {
  var words = List<Word>()
  match line.kind {
    :header => {
      words = of_tokens(line.tokens)
      _ = words.pop()
    }
    :ending => {
      words = of_tokens(line.tokens)
      _ = words.remove(0)
    }
    :blank | :comment | :statement => {}
  }

  words
}

// Writes the words on one line, in a way that reads back as the same words.
pub fn spell(words: [Word]) -> Text {
  var text = ""
  for at, word in words {
    if at > 0 and needs_space(words[at - 1], word) { text.add(" ") }
    text.add(word.text)
  }

  text
}

// Do the header's words begin with all of the label's?
pub fn starts_with(header: [Word], label: [Word]) -> Bool {
  label.size <= header.size and every at in 0..label.size { header[at].text == label[at].text }
}

pub fn are_same(a: [Word], b: [Word]) -> Bool { a.size == b.size and starts_with(a, b) }

fn of_tokens(line: [Token]) -> List<Word> {
  var words = List<Word>()
  for at, token in line {
    if not token.is_code() { continue }
    is_spaced = at > 0 and not line[at - 1].is_code()
    words.push(Word { text: on_one_line(token.text), kind: token.kind, is_spaced })
  }

  words
}

// Turns a triple-quoted string into the ordinary one with the same contents, so that an ending can
// repeat it without spanning lines.
fn on_one_line(token: Str) -> Text {
  rest = token.strip_prefix(triple_quote) else return token
  escaped = rest.trim_suffix(triple_quote)
    .replace(`\`, `\\`)
    .replace(`"`, `\"`)
    .replace("\r", `\r`)
    .replace("\n", `\n`)
  "\"{escaped}\""
}

fn needs_space(before: Word, word: Word) -> Bool {
  // Without a space, an empty string and the next one's quote would read as a triple quote.
  if before.kind == :string and word.kind == :string { return true }
  word.is_spaced and before.kind != :opening_bracket and word.kind != :closing_bracket
}

// These two are for claims, and are kept apart from the code that those check.
pub spec fn is_start_of(label: [Word], header: [Word]) -> Bool {
  label.size <= header.size and every at in 0..label.size { label[at].text == header[at].text }
}

pub spec fn is_same(a: [Word], b: [Word]) -> Bool { a.size == b.size and is_start_of(a, b) }
