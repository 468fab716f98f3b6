// The words of a header or a label, without its spacing, its line breaks and its comments.

import ./grouping { open_brackets }
import ./lines { Line }
import ./spelling { are_words, as_tokens, bracket_depth, is_well_formed, is_spellable, make_words }
import ./tokens { Token, TokenKind, triple_quote }

// A name, a string, a bracket or one other symbol.
pub data Word {
  text: Text,
  kind: TokenKind,
  // Is it written with a space before it? That has no part in comparing words.
  is_spaced: Bool,
}

// Returns a header's words without the colon, or an ending's without the `end`.
pub fn of_line(line: Line) -> List<Word> {
  claim bytes_of(result) == said_by(line)
  claim if line.kind is :header | :branch and is_well_formed(line) { is_spellable(result) }

  var words = List<Word>()
  match line.kind {
    :header | :branch => {
      words = of_tokens(line.tokens)
      proof if is_well_formed(line) { spelling.colon_can_go(line, words) }
      _ = words.pop()
    }
    :ending => {
      words = of_tokens(line.tokens)
      _ = words.remove(0)
    }
    :blank | :comment | :statement => {}
  }

  words
}

// Writes the words on one line, in a way that reads back as the same words.
pub fn spell(words: [Word]) -> Text {
  claim result == spelled(words)

  var text = ""
  for at, word in words {
    if at > 0 and needs_space(words[at - 1], word) { text.add(" ") }
    text.add(word.text)
  }

  text
}

// Writes all of a line's code on one line.
pub fn spell_code(line: Line) -> Text { spell(of_tokens(line.tokens)) }

// Do the header's words begin with all of the label's?
pub fn starts_with(header: [Word], label: [Word]) -> Bool {
  label.size <= header.size and every at in 0..label.size { header[at].text == label[at].text }
}

pub fn are_same(a: [Word], b: [Word]) -> Bool { a.size == b.size and starts_with(a, b) }

// Returns the first place after `size` words that's outside brackets, or else the number of words.
// A label that stopped inside brackets would make its ending continue onto the next line.
pub fn next_outside_brackets(said: [Word], size: Size) -> Size {
  proved require size < said.size and bracket_depth(said[..size]) == 0

  claim size < result <= said.size
  claim result == said.size or bracket_depth(said[..result]) == 0
  claim every place in size + 1..result { bracket_depth(said[..place]) != 0 }

  var brackets = 0
  for at in size..said.size {
    if said[at].kind == :opening_bracket { brackets += 1 }
    if said[at].kind == :closing_bracket { brackets -= 1 }
    if brackets == 0 { return at + 1 }
  }

  said.size
}

// Returns all the words of a line.
pub fn of_tokens(line: [Token]) -> List<Word> {
  claim bytes_of(result) == said_in(line)
  claim if make_words(line) {
    are_words(result) and open_brackets(as_tokens(result)) == open_brackets(line)
  }

  var words = List<Word>()
  for at, token in line {
    invariant if make_words(line) {
      are_words(words) and open_brackets(as_tokens(words)) == open_brackets(line[..at])
    }

    invariant if at > 0 and line[at - 1].is_code() { words.last()?.kind == line[at - 1].kind }

    if not token.is_code() { continue }
    is_spaced = at > 0 and not line[at - 1].is_code()
    words.push(Word { text: on_one_line(token.text), kind: token.kind, is_spaced })
  }

  words
}

// Turns a triple-quoted string into the ordinary one with the same contents, so that an ending can
// repeat it without spanning lines.
fn on_one_line(token: Str) -> Text {
  claim result == as_word(token)

  rest = token.strip_prefix(triple_quote) else return token
  escaped = rest.trim_suffix(triple_quote)
    .replace(`\`, `\\`)
    .replace(`"`, `\"`)
    .replace("\r", `\r`)
    .replace("\n", `\n`)
  "\"{escaped}\""
}

pub fn needs_space(before: Word, word: Word) -> Bool {
  // Without a space, an empty string and the next one's quote would read as a triple quote.
  if before.kind == :string and word.kind == :string { return true }
  word.is_spaced and before.kind != :opening_bracket and word.kind != :closing_bracket
}

// The rest is for claims, and is kept apart from the code that those check.
pub spec fn is_start_of(label: [Word], header: [Word]) -> Bool {
  label.size <= header.size and every at in 0..label.size { label[at].text == header[at].text }
}

pub spec fn is_same(a: [Word], b: [Word]) -> Bool { a.size == b.size and is_start_of(a, b) }

pub spec fn bytes_of(words: [Word]) -> List<List<u8>> { words.map(word => word.text.bytes) }

// What a header says before its colon, or an ending after its `end`.
pub spec fn said_by(line: Line) -> List<List<u8>> {
  all = said_in(line.tokens)
  if all.is_empty() { return [] }
  match line.kind {
    :header | :branch => all[..all.size - 1]
    :ending => all[1..]
    :blank | :comment | :statement => []
  }
}

pub spec fn said_in(line: [Token]) -> List<List<u8>> {
  line.filter(token => token.is_code()).map(token => as_word(token.text))
}

pub spec fn as_word(token: [u8]) -> [u8] {
  if not token.starts_with(triple_quote) { return token }
  rest = token[3..]
  inside = if rest.ends_with(triple_quote) { rest[..rest.size - 3] } else { rest }
  "\"" + inside.replace(`\`, `\\`).replace(`"`, `\"`).replace("\r", `\r`).replace("\n", `\n`) + "\""
}

pub spec fn spelled(words: [Word]) -> [u8] {
  word = words.last() else return []
  before = words[..words.size - 1]
  is_spaced = before.last() is some(last) and needs_space(last, word)
  spelled(before) + (if is_spaced { " " } else { "" }) + word.text
}

pub proof fn compare_by_bytes(label: [Word], header: [Word]) {
  claim is_start_of(label, header) == bytes_of(label).is_prefix_of(bytes_of(header))
  claim is_same(label, header) == (bytes_of(label) == bytes_of(header))
}
