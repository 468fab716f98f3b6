// Says which labels can be spelled, and proves that their endings read back. None of it runs.

import ./grouping { is_balanced, open_brackets }
import ./lexicon { are_tokens, first_token, name_size, starts, through_quote }
import ./lines
import ./named { spelled_ending }
import ./tokens { Token, TokenKind, joined, triple_quote }
import ./words { Word, bytes_of, said_by }

part proofs/spelling

// Could these words stand on a line of their own?
pub spec fn is_spellable(label: [Word]) -> Bool {
  are_words(label) and is_balanced(as_tokens(label))
}

// Each is one token, and no two names run together.
pub spec fn are_words(label: [Word]) -> Bool {
  (every word in label { is_word(word.kind, word.text) }) and every at in 1..label.size {
    label[at].is_spaced or label[at - 1].kind != :name or label[at].kind != :name
  }
}

pub spec fn is_word(kind: TokenKind, text: [u8]) -> Bool {
  kind is :name | :symbol | :opening_bracket | :closing_bracket | :string
    and first_token(text) is some((found, size))
    and found == kind
    and size == text.size
    and not text.starts_with(triple_quote)
}

pub spec fn as_tokens(label: [Word]) -> List<Token> { label.map(word => as_token(word)) }

spec fn as_token(word: Word) -> Token { Token { kind: word.kind, text: word.text } }

// The library's reader takes a spelled ending for one line, an ending with just the label's words.
pub proof fn ending_reads_back(label: [Word], ending: Str) {
  require is_spellable(label), ending == spelled_ending(label)

  // By their own claims, `split` and `group` don't refuse these.
  claim lexicon.is_splittable(ending)
  claim if tokens.split(ending) returns all { grouping.is_lone_ending(all) }

  claim if tokens.split(ending) returns all and lines.group(all) returns found {
    found.size == 1 and found[0].kind == :ending and said_by(found[0]) == bytes_of(label)
  }

  ending_is_lone(label)
}
