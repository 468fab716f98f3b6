// How a header or a label sounds, through a screen reader that skips punctuation.

import unicode
import ./tokens { is_invisible_mark }
import ./words { Word, bytes_of }

// Returns the words that are heard, each with a space after it. So if one sound starts with
// another, it does so in whole words.
pub fn of_word(word: Str) -> Text {
  var sound = ""
  for piece in without_punctuation(as_heard(word)) { sound.add("{piece} ") }
  sound
}

// Sets aside capitals, invisible marks, and how an accent or a ligature was typed.
fn as_heard(word: Str) -> Text {
  if word.is_ascii() { return word.lower_ascii() }

  var visible = ""
  for char in word.chars {
    if not is_invisible_mark(char) { visible.push_char(char) }
  }

  unicode.name_key(unicode.nfkc(visible))
}

fn without_punctuation(word: Str) -> List<Str> {
  unicode
    .split_where(word, char => char.is_space() or is_punctuation(char))
    .filter(piece => not piece.is_empty())
}

fn is_punctuation(char: Char) -> Bool { char is '!'..='/' | ':'..='@' | '['..='`' | '{'..='~' }

// The rest is for claims. They share `of_word` with the code, and that's only tested.

pub spec fn sound_of(said: [List<u8>]) -> [u8] { said.flat_map(word => word_sound(word)) }

spec fn word_sound(word: [u8]) -> [u8] {
  if word.size <= Size.max_items() and word.utf8() is some(text) { of_word(text) } else { [] }
}

pub fn of_words(said: [Word]) -> Text {
  claim result == sound_of(bytes_of(said))

  var sound = ""
  for word in said { sound.add(of_word(word.text)) }
  sound
}
