// Says what to look for when an ending sounds like a header, but doesn't fit it.

import unicode
import ./lines { Line }
import ./problems { Difference }
import ./sounds { dot_above }
import ./words

// Many endings can sound like one long header, so this keeps each header that it has read.
pub type Comparer { headers: Map<Size, Wording> }

pub fn Comparer.new() -> Comparer { Comparer { headers: Map() } }

// Says how an ending differs from the header that it sounds like, given the positions of both.
pub fn Comparer.difference(edit self, all_lines: [Line], ending: Size, header: Size) -> Difference {
  wording = @headers.get_or_insert_by(header, () => Wording(all_lines[header]))
  compare(Wording(all_lines[ending]), wording)
}

// A header or a label, as it's typed and as it is without punctuation.
type Wording { typed: List<Text>, bare: List<Text> }

fn Wording.new(line: Line) -> Wording {
  typed = words.of_line(line).map(word => word.text)
  bare = sounds.without_punctuation(typed.join(" ")).words().map(word => "{word}")
  Wording { typed, bare }
}

// Finds the least that has to be set aside for the label to fit the header.
fn compare(label: Wording, header: Wording) -> Difference {
  if fits_but_for_capitals(label.typed, header.typed) { return :capitals }
  if header.bare.first_items(label.bare.size) == label.bare { return :punctuation }
  if fits_but_for_capitals(label.bare, header.bare) { return :capitals_and_punctuation }
  :typing
}

fn fits_but_for_capitals(label: [Text], header: [Text]) -> Bool {
  label.size <= header.size
    and every at in 0..label.size { are_same_but_for_capitals(label[at], header[at]) }
}

// This goes a letter at a time. Folding the case would blame capitals for `ﬁ` against `fi`, or for
// `ß` against `ss`.
fn are_same_but_for_capitals(a: Str, b: Str) -> Bool {
  // Capitals at most triple a word's size. This saves reading a huge one for each short label.
  if max(a.size, b.size) > 3 * min(a.size, b.size) { return false }

  var rest = (a, b)  // It doesn't matter which is which.
  while not (rest.0.is_empty() or rest.1.is_empty()) {
    rest = skip_letter(rest.0, rest.1) else skip_letter(rest.1, rest.0) else return false
  }

  rest.0 == rest.1
}

// Takes the first letter off `text`, and the same letter in any case off `other`.
fn skip_letter(text: Str, other: Str) -> (Str, Str)? {
  (letter, size) = try text.decode_char(0)
  rest = text[size..]
  if other.strip_prefix(text[..size]) is some(other_rest) { return (rest, other_rest) }

  // A dot after an i may be part of the letter, or an accent that both have.
  for form in cases_of(letter) {
    if other.strip_prefix(form) is some(other_rest) and count_dots(rest) == count_dots(other_rest) {
      return (rest, other_rest)
    }
  }

  none
}

// The ways that some language writes a letter as a capital, or as a small letter.
fn cases_of(letter: Char) -> List<Text> {
  capitals = unicode.upper("{letter}")
  var forms: List<Text> = [capitals, unicode.lower("{letter}"), "{unicode.lower_char(letter)}"]
  if letter == 'i' { forms.push("I{dot_above}") }

  // If it becomes several characters, just the first is a capital at the start of a word.
  chars = capitals.char_list()
  if chars.size > 1 and unicode.is_lower(letter) and unicode.is_upper(chars[0]) {
    forms.push(unicode.nfc("{chars[0]}{unicode.lower(capitals[chars[0].utf8_size()..])}"))
  }

  forms
}

fn count_dots(text: Str) -> Int {
  var count = 0
  while text[count * dot_above.size..].starts_with(dot_above) { count += 1 }
  count
}
