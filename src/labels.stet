// Chooses how much of its header each block's ending repeats.

import ./fitting { fitted_size }
import ./sounds { heard }
import ./spelling { bracket_depth, is_spellable }
import ./tree { Block }
import ./words { Word, are_same, is_same, is_start_of, starts_with }

// These count names and strings, and not symbols.
const longest_uncut_header = 5
const usual_label = 3
const usual_label_before_bracket = 2

// Returns a label for each block.
pub fn choose(blocks: [Block]) -> List<List<Word>> {
  // Each label is the start of its own header.
  claim result.size == blocks.size
  claim every at in 0..blocks.size { is_start_of(result[at], blocks[at].header) }
  claim every at in 0..blocks.size { result[at].is_empty() == blocks[at].header.is_empty() }

  // It's never cut where its ending couldn't be read back.
  claim every at in 0..blocks.size {
    if is_spellable(blocks[at].header) { is_spellable(result[at]) }
  }

  // Nested blocks with different headers get different labels.
  claim every outer in 0..blocks.size, inner in 0..blocks.size {
    if are_rivals(blocks, outer, inner) { not is_same(result[outer], result[inner]) }
  }

  // The outer label can't be taken for a shortening of the inner header, unless it's a whole
  // header. And the inner label is never the outer header.
  claim every outer in 0..blocks.size, inner in 0..blocks.size {
    if are_rivals(blocks, outer, inner) {
      (result[outer].size == blocks[outer].header.size
          or not is_start_of(result[outer], blocks[inner].header))
        and not is_same(result[inner], blocks[outer].header)
    }
  }

  // If their headers sound different, so do their labels.
  claim every outer in 0..blocks.size, inner in 0..blocks.size {
    if are_rivals(blocks, outer, inner)
        and heard(blocks[outer].header) != heard(blocks[inner].header) {
      heard(result[outer]) != heard(result[inner])
    }
  }

  all_sounds = header_sounds(blocks)
  needed = needed_sizes(blocks, all_sounds)
  usual = usual_labels(blocks, needed)
  fitted = usual.map(label => label[..fitted_size(label, 0)])
  is_unchanged = every at in 0..blocks.size { fitted[at].size == usual[at].size }
  if is_unchanged { return usual.map(label => copy label) }

  // Telling nested blocks apart matters more than fitting the display.
  has_clash = find_clashes(blocks, all_sounds, fitted)
  List.filled_by(blocks.size, at => {
    copy if has_clash[at] { usual[at][..fitted_size(usual[at], needed[at])] } else { fitted[at] }
  })
}

// The labels that the blocks would have on a display of any width.
fn usual_labels(blocks: [Block], needed: [Int]) -> List<[Word]> {
  from blocks

  all_headers = Set.of(blocks.map(block => texts(block.header)))
  List.filled_by(blocks.size, at => {
    header = blocks[at].header
    header[..label_size(header, needed[at], all_headers)]
  })
}

fn header_sounds(blocks: [Block]) -> List<Text> {
  blocks.map(block => sounds.of_words(block.header))
}

// For each block, says whether these labels would confuse it with one around it or inside it.
fn find_clashes(blocks: [Block], all_sounds: [Text], labels: [[Word]]) -> List<Bool> {
  label_sounds = labels.map(label => sounds.of_words(label))
  var has_clash = List.filled(blocks.size, false)
  for outer in 0..blocks.size {
    for inner in outer + 1..blocks.size {
      if blocks[inner].depth <= blocks[outer].depth { break }
      if are_same(blocks[outer].header, blocks[inner].header) { continue }

      // The outer ending would close an inner block that was left open, or the inner ending would
      // close the outer block.
      is_misread = (labels[outer].size < blocks[outer].header.size
          and starts_with(blocks[inner].header, labels[outer]))
        or are_same(labels[inner], blocks[outer].header)

      // A clash with a third block may give either of these its whole header as its label.
      is_misheard = all_sounds[outer] != all_sounds[inner]
        and (label_sounds[outer] == label_sounds[inner]
          or label_sounds[outer] == all_sounds[inner]
          or label_sounds[inner] == all_sounds[outer])

      if is_misread or is_misheard {
        has_clash[outer] = true
        has_clash[inner] = true
      }
    }
  }

  has_clash
}

// Finds the first natural place to cut a header that keeps at least `needed` bytes of its sound.
fn label_size(header: [Word], needed: Int, all_headers: Set<List<Text>>) -> Size {
  claim min(1, header.size) <= result <= header.size
  claim result == header.size or heard(header[..result]).size >= needed
  claim if is_spellable(header) { is_spellable(header[..result]) } by {
    spelling.cut_is_spellable(header, result)
  }

  if header.count(word => is_spoken(word)) <= longest_uncut_header { return header.size }

  var spoken = 0, brackets = 0, sound_size = 0
  for at, word in header {
    invariant brackets == bracket_depth(header[..at])
    invariant sound_size == heard(header[..at]).size

    // A cut inside brackets would make the ending continue onto the next line.
    if at > 0
        and sound_size >= needed
        and brackets == 0
        and is_pause(header[at - 1], word, spoken) {
      // If a block with just these words lost its ending, it would take this one for its own.
      if not all_headers.has(texts(header[..at])) { return at }
    }

    sound_size += sounds.of_word(word.text).size
    if is_spoken(word) { spoken += 1 }
    if word.kind == :opening_bracket { brackets += 1 }
    if word.kind == :closing_bracket { brackets -= 1 }
  }

  header.size
}

fn texts(said: [Word]) -> List<Text> { said.map(word => word.text) }

// For each block, counts the bytes of its header's sound that it takes to get past what that shares
// with any other header around it or inside it. That may be one more than the sound has.
fn needed_sizes(blocks: [Block], all_sounds: [Text]) -> List<Int> {
  require all_sounds.size == blocks.size
  claim result.size == blocks.size
  claim every a in 0..blocks.size, b in 0..blocks.size {
    is_settled(blocks, all_sounds, result, a, b)
  }

  var needed = List.filled(blocks.size, 0)
  for outer in 0..blocks.size {
    invariant every a in 0..outer, b in 0..blocks.size {
      is_settled(blocks, all_sounds, needed, a, b)
    }

    for inner in outer + 1..blocks.size {
      if blocks[inner].depth <= blocks[outer].depth { break }
      if are_same(blocks[outer].header, blocks[inner].header) { continue }

      size = shared_size(all_sounds[outer], all_sounds[inner]) + 1
      needed[outer] = max(needed[outer], size)
      needed[inner] = max(needed[inner], size)
    }
  }

  needed
}

fn shared_size(a: [u8], b: [u8]) -> Int {
  claim 0 <= result <= min(a.size, b.size)
  claim result == a.size or result == b.size or a[result] != b[result]

  var size = 0
  while size < a.size and size < b.size and a[size] == b[size] { size += 1 }
  size
}

fn is_spoken(word: Word) -> Bool { word.kind is :name | :string }

// Could a label that has said `spoken` words stop between these two?
fn is_pause(last: Word, next: Word, spoken: Int) -> Bool {
  if last.kind == :symbol { return false }
  if next.kind == :opening_bracket { return spoken >= usual_label_before_bracket }
  spoken >= usual_label and (next.is_spaced or next.text == ",")
}

// Is `inner` inside `outer`, at any depth, and with another header?
pub spec fn are_rivals(blocks: [Block], outer: Int, inner: Int) -> Bool {
  0 <= outer < inner < blocks.size
    and (every at in outer + 1..inner + 1 { blocks[at].depth > blocks[outer].depth })
    and not is_same(blocks[outer].header, blocks[inner].header)
}

// Do the first `size` bytes reach a difference between the two, or go past the end of one?
spec fn part_within(a: [u8], b: [u8], size: Int) -> Bool {
  size > min(a.size, b.size) or any at in 0..size { a[at] != b[at] }
}

spec fn is_settled(
  blocks: [Block],
  all_sounds: [Text],
  needed: [Int],
  outer: Int,
  inner: Int,
) -> Bool {
  if are_rivals(blocks, outer, inner) and needed.size == all_sounds.size == blocks.size {
    part_within(all_sounds[outer], all_sounds[inner], min(needed[outer], needed[inner]))
  } else {
    true
  }
}
