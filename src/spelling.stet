// Says which labels can be spelled, and proves that their endings read back. None of it runs.

import ./grouping { is_balanced, open_brackets }
import ./lexicon { are_tokens, first_token, name_size, starts, through_quote }
import ./lines { Line }
import ./named { spelled_ending }
import ./tokens { Token, TokenKind, joined, triple_quote }
import ./words { Word, bytes_of, said_by }

part proofs/spelling

// Could these words stand on a line of their own?
pub spec fn is_spellable(label: [Word]) -> Bool {
  are_words(label) and is_balanced(as_tokens(label))
}

// Each is one token, and no two names run together.
pub spec fn are_words(label: [Word]) -> Bool {
  (every word in label { is_word(word.kind, word.text) }) and every at in 1..label.size {
    label[at].is_spaced or label[at - 1].kind != :name or label[at].kind != :name
  }
}

pub spec fn is_word(kind: TokenKind, text: [u8]) -> Bool {
  kind is :name | :symbol | :opening_bracket | :closing_bracket | :string
    and first_token(text) is some((found, size))
    and found == kind
    and size == text.size
    and not text.starts_with(triple_quote)
}

pub spec fn as_tokens(label: [Word]) -> List<Token> { label.map(word => as_token(word)) }

spec fn as_token(word: Word) -> Token { Token { kind: word.kind, text: word.text } }

// The library's reader takes a spelled ending for one line, an ending with just the label's words.
pub proof fn ending_reads_back(label: [Word], ending: Str) {
  require is_spellable(label), ending == spelled_ending(label)

  // By their own claims, `split` and `group` don't refuse these.
  claim lexicon.is_splittable(ending)
  claim if tokens.split(ending) returns all { grouping.is_lone_ending(all) }

  claim if tokens.split(ending) returns all and lines.group(all) returns found {
    found.size == 1 and found[0].kind == :ending and said_by(found[0]) == bytes_of(label)
  }

  ending_is_lone(label)
}

// The rest says what a header needs for its labels to be spellable, which every real one has.

pub spec fn is_well_formed(line: Line) -> Bool {
  lexicon.is_indent(line.indent)
    and make_words(line.tokens)
    and is_balanced(line.tokens)
    and grouping.kind_of(line.tokens) == if line.kind == :branch { :header } else { line.kind }
}

pub spec fn make_words(line: [Token]) -> Bool {
  (every token in line {
    if token.is_code() { makes_a_word(token) }
  }) and every at in 1..line.size { line[at - 1].kind != :name or line[at].kind != :name }
}

spec fn makes_a_word(token: Token) -> Bool {
  is_word(token.kind, words.as_word(token.text))
    and (token.kind == :string or words.as_word(token.text) == token.text)
}

pub proof fn real_lines_are_well_formed(all_tokens: [Token], line: Line) {
  require are_tokens(all_tokens, ""), grouping.is_line_of(all_tokens, line)
  claim is_well_formed(line)

  tokens_make_words(all_tokens)
  prove every start in 0..all_tokens.size + 1, end in start..all_tokens.size + 1 {
    if grouping.is_line_at(all_tokens, start, end, line) { is_well_formed(line) }
  } by {
    indent_has_no_bracket(all_tokens[start..end])
  }
}

pub proof fn colon_can_go(line: Line, said: [Word]) {
  require is_well_formed(line), line.kind is :header | :branch
  require bytes_of(said) == words.said_in(line.tokens)
  require is_spellable(said)
  claim said.size > 0 and is_spellable(said[..said.size - 1])
}

// A header may be cut wherever as many brackets have closed as have opened.
pub proof fn cut_is_spellable(header: [Word], size: Int) {
  require 0 <= size <= header.size
  claim if is_spellable(header) and bracket_depth(header[..size]) == 0 {
    is_spellable(header[..size])
  }

  if is_spellable(header) {
    grouping.mistakes_stay(as_tokens(header), size)
    depth_counts_brackets(header[..size])
  }
}

pub spec fn bracket_depth(said: [Word]) -> Int {
  said.count(word => word.kind == :opening_bracket)
    - said.count(word => word.kind == :closing_bracket)
}
