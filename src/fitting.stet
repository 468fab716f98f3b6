// Cuts a label back, so that its ending fits a braille display.

import unicode
import ./spelling { bracket_depth, is_spellable }
import ./words { Word, needs_space, next_outside_brackets, spelled }

// With `end` and a space, this fills 40 cells.
const longest_label = 36

// Returns how many words to keep. A label that's too long is cut at its last stopping place that
// fits, or else its first. Only those that keep at least `fewest` words count.
pub fn fitted_size(label: [Word], fewest: Size = 1) -> Size {
  claim min(1, label.size) <= result <= label.size
  claim is_right_cut_keeping(label, fewest, result)
  claim result == label.size or may_cut(label, fewest, result)
  claim if is_spellable(label) { is_spellable(label[..result]) } by {
    spelling.cut_is_spellable(label, result)
  }

  room = words_that_fit(label)
  if room == label.size { return label.size }

  var kept = next_stop(label, 0)
  while kept < label.size {
    next = next_stop(label, kept)
    if kept >= fewest and next > room { break }
    kept = next
  }

  kept
}

// Returns the first stopping place after `size` words, or else the label's size.
pub fn next_stop(label: [Word], size: Size) -> Size {
  proved require size < label.size and bracket_depth(label[..size]) == 0

  claim size < result <= label.size
  claim result == label.size or is_stopping_place(label, result)
  claim every place in size + 1..result { not is_stopping_place(label, place) }

  var place = next_outside_brackets(label, size)
  while place < label.size and not may_stop(label[place - 1], label[place]) {
    place = next_outside_brackets(label, place)
  }

  place
}

// This is a last resort for the display, so it allows more than `labels.is_pause`, which says why.
fn may_stop(last: Word, next: Word) -> Bool {
  last.kind is :name | :string | :closing_bracket
    and (needs_space(last, next) or next.text == "," or next.kind == :opening_bracket)
}

// Counts the words that are wholly on the display.
fn words_that_fit(label: [Word]) -> Size {
  claim result <= label.size
  claim every size in 0..=label.size { fits(label, size) == (size <= result) }

  text = words.spell(label)
  room = unicode.first_graphemes(text, longest_label).size
  if text.size <= room { return label.size }

  var text_size = 0
  for at, word in label {
    invariant text_size == spelled(label[..at]).size

    if at > 0 and needs_space(label[at - 1], word) { text_size += 1 }
    text_size += word.text.size
    if text_size > room { return at }
  }

  label.size
}

// The rest is for claims, and is kept apart from the code that those check.

// A label stays as it is if it fits or can't be cut, and is otherwise cut at the best place.
pub spec fn is_right_cut(label: [Word], size: Int) -> Bool { is_right_cut_keeping(label, 1, size) }

// The same, if only the places that keep at least `fewest` words count.
pub spec fn is_right_cut_keeping(label: [Word], fewest: Int, size: Int) -> Bool {
  if fits(label, label.size) or every place in 0..label.size { not may_cut(label, fewest, place) } {
    size == label.size
  } else {
    is_best_before(label, fewest, size, label.size)
  }
}

// Of the places before `end`, is it the last that fits, or the first if none does?
spec fn is_best_before(label: [Word], fewest: Int, size: Int, end: Int) -> Bool {
  may_cut(label, fewest, size) and every other in 0..end {
    if may_cut(label, fewest, other) {
      (other <= size or not fits(label, other)) and (other >= size or fits(label, size))
    }
  }
}

spec fn may_cut(label: [Word], fewest: Int, size: Int) -> Bool {
  size >= fewest and is_stopping_place(label, size)
}

// Is there a stopping place after `size` words?
pub spec fn is_stopping_place(label: [Word], size: Int) -> Bool {
  0 < size < label.size
    and label[size - 1].kind is :name | :string | :closing_bracket
    and bracket_depth(label[..size]) == 0
    and (needs_space(label[size - 1], label[size])
      or label[size].text == ","
      or label[size].kind == :opening_bracket)
}

// Are its first `size` words within its first 36 characters?
pub spec fn fits(label: [Word], size: Int) -> Bool {
  spelled(label[..size.clamp(0, label.size)]).size <= bytes_that_fit(spelled(label))
}

spec fn bytes_that_fit(label: [u8]) -> Int {
  if label.size <= Size.max_items() and label.utf8() is some(text) {
    unicode.first_graphemes(text, 36).size
  } else {
    0
  }
}
