// How a header or a label sounds, through a screen reader that skips punctuation.

import unicode
import ./tokens { is_invisible_mark }
import ./words { Word, bytes_of }

pub const dot_above = "\u{307}"

// Returns the words that are heard, each with a space after it. So if one sound starts with
// another, it does so in whole words.
pub fn of_words(said: [Word]) -> Text {
  claim result == heard(said)

  var sound = ""
  for word in said { sound.add(of_word(word.text)) }
  sound
}

// The sound of a header, which also knows where each of the header's words begins in it.
pub type Sound { pub readonly header: [Word], pub readonly text: Text, starts: List<Size> }
  claim @text == heard(@header) and @starts.size == @header.size
  claim every at, start in @starts { start == heard(@header[..at]).size }

pub fn Sound.new(header: [Word]) -> Sound {
  claim result.header == header

  var text = "", starts = List<Size>()
  for word in header {
    starts.push(text.size)
    text.add(of_word(word.text))
  }

  Sound { header, text, starts }
}

// Returns how many of the header's words it takes to make `size` bytes, or else all of them.
pub fn Sound.words_to_make(self, size: Int) -> Size {
  claim result <= @header.size
  claim result == @header.size or heard(@header[..result]).size >= size

  @starts.find_where(start => start >= size) else @starts.size
}

pub fn of_word(word: Str) -> Text {
  if word.is_ascii() { return without_punctuation(word).lower_ascii() }

  // This sets aside capitals, invisible marks, and how an accent or a ligature was typed.
  var visible = ""
  for char in word.chars {
    if not is_invisible_mark(char) { visible.push_char(char) }
  }

  without_punctuation(with_plain_i(unicode.name_key(unicode.nfkc(visible))))
}

// Turkish pairs `ı` with `I` and `i` with `İ`, and other languages pair `i` with `I`. So all four
// have one sound. The key has no capitals, and its `İ` has become an `i` with another dot.
fn with_plain_i(take key: Text) -> Text {
  if not (key.contains("ı") or key.contains(dot_above)) { return key }

  var plain = "", is_on_i = false
  for char in unicode.nfd(key).replace("ı", "i").chars {
    if unicode.category(char) != :nonspacing_mark { is_on_i = char == 'i' }
    if not (is_on_i and "{char}" == dot_above) { plain.push_char(char) }
  }

  unicode.nfc(plain)
}

// Keeps what stands between spaces and punctuation, with one space after each piece.
pub fn without_punctuation(word: Str) -> Text {
  var pieces = "", is_in_piece = false
  for char in word.chars {
    is_heard = not (char.is_space() or char is '!'..='/' | ':'..='@' | '['..='`' | '{'..='~')
    if is_heard { pieces.push_char(char) } else if is_in_piece { pieces.push(' ') }
    is_in_piece = is_heard
  }

  if is_in_piece { pieces.push(' ') }
  pieces
}

// The rest is for claims. They share `of_word` with the code, and that's only tested.

pub spec fn heard(said: [Word]) -> [u8] { sound_of(bytes_of(said)) }

pub spec fn sound_of(said: [List<u8>]) -> [u8] { said.flat_map(word => word_sound(word)) }

spec fn word_sound(word: [u8]) -> [u8] {
  if word.size <= Size.max_items() and word.utf8() is some(text) { of_word(text) } else { [] }
}

pub proof fn start_is_heard_first(label: [Word], header: [Word]) {
  claim if words.is_start_of(label, header) { heard(label).is_prefix_of(heard(header)) }
}
