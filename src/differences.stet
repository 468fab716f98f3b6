// Says what to look for when an ending sounds like a header, but doesn't fit it.

import unicode
import ./lines { Line }
import ./matching { Mismatch }
import ./problems { Difference }
import ./sounds
import ./words

// Has an entry for each unknown ending that sounds like an open block.
pub fn find(all_lines: [Line], mismatches: [Mismatch]) -> Map<Mismatch, Difference> {
  // Many endings can sound like one long header, so each header is read just once.
  var found = Map<Mismatch, Difference>(), headers = Map<Size, Wording>()
  for mismatch in mismatches {
    :unknown_ending(ending, _, some(alike)) = mismatch else continue
    header = headers.get_or_insert_by(alike, () => Wording(all_lines[alike]))
    found[mismatch] = compare(Wording(all_lines[ending]), header)
  }

  found
}

// A header or a label, as it's typed and as it is without punctuation.
type Wording { typed: List<Text>, bare: List<Text> }

fn Wording.new(line: Line) -> Wording {
  typed = words.of_line(line).map(word => word.text)
  bare = sounds.without_punctuation(typed.join(" ")).words().map(word => "{word}")
  Wording { typed, bare }
}

// Finds the least that has to be set aside for the label to fit the header.
fn compare(label: Wording, header: Wording) -> Difference {
  if fits_but_for_capitals(label.typed, header.typed) { return :capitals }
  if header.bare.first_items(label.bare.size) == label.bare { return :punctuation }
  if fits_but_for_capitals(label.bare, header.bare) { return :capitals_and_punctuation }
  :typing
}

fn fits_but_for_capitals(label: [Text], header: [Text]) -> Bool {
  label.size <= header.size
    and every at in 0..label.size { are_same_but_for_capitals(label[at], header[at]) }
}

// Folding the case would blame capitals for `ﬁ` against `fi`, or for `ß` against `ss`.
fn are_same_but_for_capitals(a: Str, b: Str) -> Bool {
  // Capitals at most triple a word's size. This saves reading a huge one for each short label.
  if max(a.size, b.size) > 3 * min(a.size, b.size) { return false }

  capitals = unicode.upper(a)
  capitals == unicode.upper(b)
    and (capitals == a or capitals == b or unicode.lower(a) == unicode.lower(b))
}
