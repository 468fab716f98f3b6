// Cuts a label back, so that its ending fits a braille display.

import unicode
import ./sounds
import ./words { Word, needs_space }

// With `end` and a space, this fills 40 cells.
const longest_label = 36

// Returns how many words to keep. A label that's too long is cut at its last stopping place that
// fits, or else its first. Only those that keep `needed` bytes of its sound count.
pub fn fitted_size(label: [Word], needed: Int) -> Size {
  text = words.spell(label)
  room = unicode.first_graphemes(text, longest_label).size
  if text.size <= room { return label.size }

  var kept: Size? = none, text_size = 0, brackets = 0, sound_size = 0
  for at, word in label {
    if at > 0 and brackets == 0 and sound_size >= needed and may_stop(label[at - 1], word) {
      if kept is none or text_size <= room { kept = at }
    }

    if at > 0 and needs_space(label[at - 1], word) { text_size += 1 }
    text_size += word.text.size
    if sound_size < needed { sound_size += sounds.of_word(word.text).size }
    if word.kind == :opening_bracket { brackets += 1 }
    if word.kind == :closing_bracket { brackets -= 1 }
  }

  kept else label.size
}

fn may_stop(last: Word, next: Word) -> Bool {
  last.kind is :name | :string | :closing_bracket
    and (needs_space(last, next) or next.text == "," or next.kind == :opening_bracket)
}
