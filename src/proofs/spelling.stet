// Why a spelled ending splits into the tokens that it was spelled from.

part of spelling

spec fn ending_tokens(label: [Word]) -> List<Token> {
  word = label.last() else return [Token { kind: :name, text: "end" }]
  before = label[..label.size - 1]
  if is_spaced_after(before, word) {
    ending_tokens(before) + [Token { kind: :space, text: " " }] + [as_token(word)]
  } else {
    ending_tokens(before) + [as_token(word)]
  }
}

spec fn is_spaced_after(before: [Word], word: Word) -> Bool {
  last = before.last() else return true
  words.needs_space(last, word)
}

// Would a word of this kind stop short of what follows it?
spec fn stops_before(kind: TokenKind, after: [u8]) -> Bool {
  next = after.first() else return true
  (kind != :name or (next < 128 and not lexicon.is_in_name(next)))
    and (kind != :string or next != '"')
}

proof fn name_goes_on(text: [u8], after: [u8]) {
  decreases text.size
  require name_size(text) == text.size
  claim name_size(text + after) == text.size + name_size(after)

  if text.size > 0 { name_goes_on(text[utf8_width(text[0])..], after) }
}

proof fn quote_ignores_rest(text: [u8], after: [u8]) {
  decreases text.size
  claim (through_quote(text + after) == text.size) == (through_quote(text) == text.size)

  if text.size > 0 { quote_ignores_rest(text[1..], after) }
  if text.size > 1 { quote_ignores_rest(text[2..], after) }
}

proof fn word_stops(word: Word, after: [u8]) {
  require is_word(word.kind, word.text), stops_before(word.kind, after)
  claim starts(as_token(word), after)

  if word.kind == :name { name_goes_on(word.text, after) }
  if word.kind == :string { quote_ignores_rest(word.text.bytes[1..], after) }
}

proof fn word_shows_its_kind(word: Word) {
  require is_word(word.kind, word.text)
  claim word.text.size > 0 and word.text[0] != ' ' and word.text[0] != '\t'
  claim word.kind == :name or (word.text[0] < 128 and not lexicon.is_in_name(word.text[0]))
  claim word.kind == :string or word.text[0] != '"'
}

proof fn ending_has_tokens(label: [Word], after: [u8]) {
  decreases label.size
  require are_words(label), stops_before(label.last()?.kind else :name, after)
  claim are_tokens(ending_tokens(label), after)

  if label.last() is some(word) {
    before = label[..label.size - 1]
    word_stops(word, after)
    word_shows_its_kind(word)
    if is_spaced_after(before, word) {
      space = Token { kind: :space, text: " " }
      ending_has_tokens(before, " " + (word.text + after))
      lexicon.one_more(ending_tokens(before), space, word.text + after)
      lexicon.one_more(ending_tokens(before) + [space], as_token(word), after)
    } else {
      ending_has_tokens(before, word.text + after)
      lexicon.one_more(ending_tokens(before), as_token(word), after)
    }
  } else {
    word_stops(Word { text: "end", kind: :name, is_spaced: false }, after)
  }
}

proof fn ending_has_words(label: [Word]) {
  spec all = ending_tokens(label)

  require are_words(label)

  claim joined(all) == spelled_ending(label)
  claim words.said_in(all) == ["end".bytes] + bytes_of(label)
  claim open_brackets(all) == open_brackets(as_tokens(label))
  claim all.size > 0 and all[0] == Token { kind: :name, text: "end" }
  claim if label.is_empty() { all.size == 1 } else { all.size > 1 and all[1].kind == :space }
  claim every token in all { token.kind is not :line_break | :backslash }

  if not label.is_empty() { ending_has_words(label[..label.size - 1]) }
}

proof fn first_and_rest(all: [Token]) {
  require are_tokens(all, ""), all.size > 0
  claim joined(all) == all[0].text + joined(all[1..]) and are_tokens(all[1..], "")
  claim starts(all[0], joined(all[1..]))
}

proof fn tokens_are_splittable(all: [Token]) {
  require are_tokens(all, "")
  claim lexicon.is_splittable(joined(all))

  if all.size > 0 {
    first_and_rest(all)
    tokens_are_splittable(all[1..])
  }
}

proof fn tokens_are_unique(a: [Token], b: [Token]) {
  require are_tokens(a, ""), are_tokens(b, ""), joined(a) == joined(b)
  claim a == b

  if a.size > 0 { first_and_rest(a) }
  if b.size > 0 { first_and_rest(b) }
  if a.size > 0 and b.size > 0 { tokens_are_unique(a[1..], b[1..]) }
}

proof fn ending_is_lone(label: [Word]) {
  require is_spellable(label)
  claim lexicon.is_splittable(spelled_ending(label))
  claim every all: List<Token> {
    if are_tokens(all, "") and joined(all) == spelled_ending(label) {
      grouping.is_lone_ending(all) and words.said_in(all) == ["end".bytes] + bytes_of(label)
    }
  } by {
    tokens_are_unique(all, ending_tokens(label))
  }

  ending_has_tokens(label, "")
  ending_has_words(label)
  tokens_are_splittable(ending_tokens(label))
}
