// Why a spelled ending splits into the tokens that it was spelled from.

part of spelling

spec fn ending_tokens(label: [Word]) -> List<Token> {
  word = label.last() else return [Token { kind: :name, text: "end" }]
  before = label[..label.size - 1]
  if is_spaced_after(before, word) {
    ending_tokens(before) + [Token { kind: :space, text: " " }] + [as_token(word)]
  } else {
    ending_tokens(before) + [as_token(word)]
  }
}

spec fn is_spaced_after(before: [Word], word: Word) -> Bool {
  last = before.last() else return true
  words.needs_space(last, word)
}

// Would a word of this kind stop short of what follows it?
spec fn stops_before(kind: TokenKind, after: [u8]) -> Bool {
  next = after.first() else return true
  (kind != :name or (next < 128 and not lexicon.is_in_name(next)))
    and (kind != :string or next != '"')
}

proof fn name_goes_on(text: [u8], after: [u8]) {
  decreases text.size
  require name_size(text) == text.size
  claim name_size(text + after) == text.size + name_size(after)

  if text.size > 0 { name_goes_on(text[utf8_width(text[0])..], after) }
}

proof fn quote_ignores_rest(text: [u8], after: [u8]) {
  decreases text.size
  claim (through_quote(text + after) == text.size) == (through_quote(text) == text.size)

  if text.size > 0 { quote_ignores_rest(text[1..], after) }
  if text.size > 1 { quote_ignores_rest(text[2..], after) }
}

proof fn word_stops(word: Word, after: [u8]) {
  require is_word(word.kind, word.text), stops_before(word.kind, after)
  claim starts(as_token(word), after)

  if word.kind == :name { name_goes_on(word.text, after) }
  if word.kind == :string { quote_ignores_rest(word.text.bytes[1..], after) }
}

proof fn word_shows_its_kind(word: Word) {
  require is_word(word.kind, word.text)
  claim word.text.size > 0 and word.text[0] != ' ' and word.text[0] != '\t'
  claim word.kind == :name or (word.text[0] < 128 and not lexicon.is_in_name(word.text[0]))
  claim word.kind == :string or word.text[0] != '"'
}

proof fn ending_has_tokens(label: [Word], after: [u8]) {
  decreases label.size
  require are_words(label), stops_before(label.last()?.kind else :name, after)
  claim are_tokens(ending_tokens(label), after)

  if label.last() is some(word) {
    before = label[..label.size - 1]
    word_stops(word, after)
    word_shows_its_kind(word)
    if is_spaced_after(before, word) {
      space = Token { kind: :space, text: " " }
      ending_has_tokens(before, " " + (word.text + after))
      lexicon.one_more(ending_tokens(before), space, word.text + after)
    } else {
      ending_has_tokens(before, word.text + after)
    }
  }
}

proof fn ending_has_words(label: [Word]) {
  spec all = ending_tokens(label)

  require are_words(label)

  claim joined(all) == spelled_ending(label)
  claim words.said_in(all) == ["end".bytes] + bytes_of(label)
  claim open_brackets(all) == open_brackets(as_tokens(label))
  claim all.size > 0 and all[0] == Token { kind: :name, text: "end" }
  claim if label.is_empty() { all.size == 1 } else { all.size > 1 and all[1].kind == :space }
  claim every token in all { token.kind is not :line_break | :backslash }

  if not label.is_empty() { ending_has_words(label[..label.size - 1]) }
}

proof fn first_and_rest(all: [Token]) {
  require are_tokens(all, ""), all.size > 0
  claim joined(all) == all[0].text + joined(all[1..]) and are_tokens(all[1..], "")
  claim starts(all[0], joined(all[1..]))
}

proof fn tokens_are_splittable(all: [Token]) {
  require are_tokens(all, "")
  claim lexicon.is_splittable(joined(all))

  if all.size > 0 {
    first_and_rest(all)
    tokens_are_splittable(all[1..])
  }
}

proof fn tokens_are_unique(a: [Token], b: [Token]) {
  require are_tokens(a, ""), are_tokens(b, ""), joined(a) == joined(b)
  claim a == b

  if a.size > 0 { first_and_rest(a) }
  if b.size > 0 { first_and_rest(b) }
  if a.size > 0 and b.size > 0 { tokens_are_unique(a[1..], b[1..]) }
}

proof fn ending_is_lone(label: [Word]) {
  require is_spellable(label)
  claim lexicon.is_splittable(spelled_ending(label))
  claim every all: List<Token> {
    if are_tokens(all, "") and joined(all) == spelled_ending(label) {
      grouping.is_lone_ending(all) and words.said_in(all) == ["end".bytes] + bytes_of(label)
    }
  } by {
    tokens_are_unique(all, ending_tokens(label))
  }

  ending_has_tokens(label, "")
  ending_has_words(label)
  tokens_are_splittable(ending_tokens(label))
}

// From here on, the lemmas are about the words of a real header.

proof fn depth_counts_brackets(said: [Word]) {
  claim if open_brackets(as_tokens(said)) is some(open) { open.size == bracket_depth(said) }

  if not said.is_empty() { depth_counts_brackets(said[..said.size - 1]) }
}

proof fn indent_has_no_bracket(line: [Token]) {
  claim if line.first()?.kind == :space { open_brackets(line[1..]) == open_brackets(line) }

  if line.size > 1 { indent_has_no_bracket(line[..line.size - 1]) }
}

proof fn name_ignores_rest(text: [u8], after: [u8]) {
  decreases text.size
  require name_size(text + after) == text.size
  claim name_size(text) == text.size and name_size(after) == 0

  if text.size > 0 { name_ignores_rest(text[utf8_width(text[0])..], after) }
}

spec fn swapped(text: [u8], byte: u8, by: [u8]) -> [u8] {
  if text.is_empty() {
    []
  } else {
    (if text[0] == byte { by } else { [text[0]] }) + swapped(text[1..], byte, by)
  }
}

proof fn swapped_joins(a: [u8], b: [u8], byte: u8, by: [u8]) {
  claim swapped(a + b, byte, by) == swapped(a, byte, by) + swapped(b, byte, by)
  claim if not a.has(byte) { swapped(a, byte, by) == a }

  if a.size > 0 { swapped_joins(a[1..], b, byte, by) }
}

proof fn replace_swaps(text: [u8], byte: u8, by: [u8]) {
  decreases text.size
  claim text.replace([byte], by) == swapped(text, byte, by)

  if text.find_bytes([byte]) is some(at) {
    replace_swaps(text[at + 1..], byte, by)

    swapped_joins(text[..at], text[at..], byte, by)
  } else {
    swapped_joins(text, [], byte, by)
  }
}

spec fn escaped(text: [u8]) -> [u8] {
  swapped(swapped(swapped(swapped(text, '\\', `\\`), '"', `\"`), '\r', `\r`), '\n', `\n`)
}

proof fn escapes_one(text: [u8]) {
  require text.size > 0
  claim escaped(text) == escaped_byte(text[0]) + escaped(text[1..])
}

spec fn escaped_byte(byte: u8) -> [u8] {
  match byte {
    '\\' | '"' => ['\\', byte]
    '\r' => `\r`
    '\n' => `\n`
    else => [byte]
  }
}

proof fn escaped_text_stays_in_quotes(text: [u8]) {
  claim through_quote(escaped(text) + "\"") == escaped(text).size + 1
  claim escaped(text).first() != '"'

  if text.size > 0 {
    escapes_one(text)
    escaped_text_stays_in_quotes(text[1..])
  }
}

proof fn triple_makes_a_word(text: [u8]) {
  require text.starts_with(triple_quote)
  claim is_word(:string, words.as_word(text))

  rest = text[3..]
  inside = if rest.ends_with(triple_quote) { rest[..rest.size - 3] } else { rest }
  replace_swaps(inside, '\\', `\\`)

  // The four replacements come to escaping each byte once.
  prove words.as_word(text) == "\"" + escaped(inside) + "\""
  escaped_text_stays_in_quotes(inside)
}

proof fn token_makes_a_word(token: Token, after: [u8]) {
  require starts(token, after), token.is_code()
  claim makes_a_word(token)
  claim if token.kind == :name { name_size(after) == 0 and name_size(token.text + after) > 0 }

  if token.text.bytes.starts_with(triple_quote) {
    triple_makes_a_word(token.text)
  } else if token.kind == :string {
    quote_ignores_rest(token.text.bytes[1..], after)
  } else if token.kind == :name {
    name_ignores_rest(token.text, after)
  }
}

proof fn tokens_make_words(all: [Token]) {
  require are_tokens(all, "")
  claim make_words(all)

  if all.size > 0 {
    tokens_make_words(all[1..])
    if all[0].is_code() { token_makes_a_word(all[0], joined(all[1..])) }
  }
}
