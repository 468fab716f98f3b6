// Chooses how much of its header each block's ending repeats.

import ./fitting { fitted_size, is_stopping_place }
import ./sounds { Sound, heard }
import ./spelling { bracket_depth, is_spellable }
import ./tree { Block }
import ./words {
  Word, are_same, bytes_of, is_same, is_start_of, next_outside_brackets, starts_with,
}

part proofs/labels

// These count names and strings, and not symbols.
const longest_uncut_header = 5
const usual_label = 3
const usual_label_before_bracket = 2

// Returns a label for each block.
pub fn choose(blocks: [Block]) -> List<List<Word>> {
  spec needs = distinct_sizes(blocks, header_sounds(blocks))
  spec uncut = usual_labels(blocks, needs, header_set(blocks))
  spec cut = cut_to_fit(uncut)

  // Each label is the start of its own header.
  claim result.size == blocks.size
  claim every at in 0..blocks.size { is_start_of(result[at], blocks[at].header) }
  claim every at in 0..blocks.size { result[at].is_empty() == blocks[at].header.is_empty() }

  // It's never cut where its ending couldn't be read back.
  claim every at in 0..blocks.size {
    if is_spellable(blocks[at].header) { is_spellable(result[at]) }
  }

  // Nested blocks with different headers get different labels.
  claim every outer in 0..blocks.size, inner in 0..blocks.size {
    if are_rivals(blocks, outer, inner) { not is_same(result[outer], result[inner]) }
  }

  // The outer label can't be taken for a shortening of the inner header, unless it's a whole
  // header. And the inner label is never the outer header.
  claim every outer in 0..blocks.size, inner in 0..blocks.size {
    if are_rivals(blocks, outer, inner) {
      (result[outer].size == blocks[outer].header.size
          or not is_start_of(result[outer], blocks[inner].header))
        and not is_same(result[inner], blocks[outer].header)
    }
  }

  // If their headers sound different, so do their labels.
  claim every outer in 0..blocks.size, inner in 0..blocks.size {
    if are_rivals(blocks, outer, inner)
        and heard(blocks[outer].header) != heard(blocks[inner].header) {
      heard(result[outer]) != heard(result[inner])
    }
  }

  // A shortened label is never the whole header of any block, which would take that ending if it
  // lost its own.
  claim every at in 0..blocks.size {
    result[at].size == blocks[at].header.size or not is_a_header(blocks, result[at])
  }

  // A label that fits stays as it is, whatever happens to the others.
  claim every at in 0..blocks.size {
    if fitting.fits(uncut[at], uncut[at].size) { result[at] == uncut[at] }
  }

  // Only a clash with a block around it or inside it, or another block's header, keeps a label from
  // being cut to fit.
  claim every at in 0..blocks.size {
    is_clashing(blocks, cut, at)
      or is_a_header(blocks, cut[at])
      or fitting.is_right_cut(uncut[at], result[at].size)
  }

  all_sounds = header_sounds(blocks)
  all_headers = header_set(blocks)
  needed = distinct_sizes(blocks, all_sounds)
  usual = usual_labels(blocks, needed, all_headers)
  fitted = cut_to_fit(usual)
  if have_same_sizes(fitted, usual) { return usual.map(label => copy label) }

  // Telling blocks apart matters more than fitting the display. Whole headers are avoided last, so
  // that avoiding one changes no other block's label.
  apart = avoid_clashes(blocks, all_sounds, needed, usual, fitted)
  final = avoid_headers(blocks, all_sounds, needed, usual, apart, all_headers)
  proof cuts_are_labels(blocks, needed, usual, final)
  final.map(label => copy label)
}

// Where two cuts would confuse nested blocks, both labels keep enough to sound different.
fn avoid_clashes(
  blocks: [Block],
  all_sounds: [Sound],
  needed: [Size],
  usual: [[Word]],
  cut: [[Word]],
) -> List<[Word]> {
  proved require are_sounds_of(all_sounds, blocks) and say_enough(blocks, needed, usual)
  proved require are_cuts_of(cut, usual)

  claim are_cuts_of(result, usual) and have_no_clash(blocks, result)
  claim every at, label in result {
    if is_clashing(blocks, cut, at) {
      fitting.is_right_cut_keeping(usual[at], needed[at], label.size)
    } else {
      label == cut[at]
    }
  }

  has_clash = find_clashes(blocks, all_sounds, cut)
  apart = List.filled_by(blocks.size, at => {
    if has_clash[at] { usual[at][..fitted_size(usual[at], needed[at])] } else { cut[at] }
  })

  prove are_cuts_of(apart, usual)
  prove every at, label in apart {
    if has_clash[at] { is_long_enough(blocks, needed, label, at) }
  }

  prove every outer in 0..blocks.size, inner in 0..blocks.size {
    not clash(blocks, apart, outer, inner)
  } by {
    if are_rivals(blocks, outer, inner) {
      pair_is_told_apart(blocks, needed, cut, apart[outer], outer, apart[inner], inner)
    }
  }

  apart
}

// Lengthens each cut that's a whole header, and leaves the others as they are.
fn avoid_headers(
  blocks: [Block],
  all_sounds: [Sound],
  needed: [Size],
  usual: [[Word]],
  cut: [[Word]],
  all_headers: Set<List<Str>>,
) -> List<[Word]> {
  proved require are_sounds_of(all_sounds, blocks) and say_enough(blocks, needed, usual)
  proved require are_cuts_of(cut, usual) and have_no_clash(blocks, cut)

  claim are_cuts_of(result, usual) and have_no_clash(blocks, result)
  claim every at, label in result {
    label.size == usual[at].size or not is_among(all_headers, label)
  }

  claim every at, label in result {
    label == cut[at] or (cut[at].size < usual[at].size and is_among(all_headers, cut[at]))
  }

  moved = List.filled_by(blocks.size, at => past_headers(usual[at], cut[at].size, all_headers))
  if have_same_sizes(moved, cut) { return copy cut }

  // A label that has gone on may now sound like a block that it's nested with.
  has_clash = find_clashes(blocks, all_sounds, moved)
  apart = List.filled_by(blocks.size, at => {
    if has_clash[at] and moved[at].size != cut[at].size {
      past_headers(usual[at], fitted_size(usual[at], needed[at]), all_headers)
    } else {
      moved[at]
    }
  })

  prove are_cuts_of(apart, usual)
  prove every at, label in apart {
    if has_clash[at] and moved[at].size != cut[at].size {
      is_long_enough(blocks, needed, label, at)
    }
  }

  prove every outer in 0..blocks.size, inner in 0..blocks.size {
    not clash(blocks, apart, outer, inner)
  } by {
    if clash(blocks, moved, outer, inner) {
      pair_is_told_apart(blocks, needed, cut, apart[outer], outer, apart[inner], inner)
    } else if are_rivals(blocks, outer, inner) {
      pair_is_told_apart(blocks, needed, moved, apart[outer], outer, apart[inner], inner)
    }
  }

  apart
}

// The labels that the blocks would have on a display of any width.
fn usual_labels(blocks: [Block], needed: [Size], all_headers: Set<List<Str>>) -> List<[Word]> {
  from blocks

  proved require are_needed(blocks, needed)

  claim result.size == blocks.size
  claim every at, label in result {
    min(1, blocks[at].header.size) <= label.size <= blocks[at].header.size
      and label == blocks[at].header[..label.size]
  }

  claim every at, label in result {
    if is_spellable(blocks[at].header) { is_spellable(label) }
  }

  claim say_enough(blocks, needed, result)
  claim every at, label in result {
    label.size == blocks[at].header.size or not is_among(all_headers, label)
  }

  // A label goes on through a word that sounds different from each header around it or inside it,
  // or else is its whole header. So it can't be taken for a shortening of one.
  claim every a in 0..blocks.size, b in 0..blocks.size {
    if are_rivals(blocks, a, b) or are_rivals(blocks, b, a) {
      stands_apart(blocks, result[a], a, b)
    }
  } by {
    if are_rivals(blocks, a, b) or are_rivals(blocks, b, a) {
      needed_is_enough(blocks, needed, result[a], a, b)
    }
  }

  List.filled_by(blocks.size, at => {
    header = blocks[at].header
    header[..label_size(header, needed[at], all_headers)]
  })
}

fn cut_to_fit(labels: [[Word]]) -> List<[Word]> { labels.map(label => label[..fitted_size(label)]) }

// Cuts a label after `size` words. If that would leave a whole header, it goes on to the next
// stopping place that wouldn't, or else isn't cut.
fn past_headers(label: [Word], size: Size, all_headers: Set<List<Str>>) -> [Word] {
  from label

  proved require size == label.size or is_stopping_place(label, size)

  claim size <= result.size <= label.size and result == label[..result.size]
  claim result.size == label.size
    or (is_stopping_place(label, result.size) and not is_among(all_headers, result))
  claim every place in size..result.size {
    if is_stopping_place(label, place) { is_among(all_headers, label[..place]) }
  }

  var kept = size
  while kept < label.size and all_headers.has(texts(label[..kept])) {
    invariant size <= kept and (kept == label.size or is_stopping_place(label, kept))
    invariant every place in size..kept {
      if is_stopping_place(label, place) { is_among(all_headers, label[..place]) }
    }

    kept = fitting.next_stop(label, kept)
  }

  label[..kept]
}

fn have_same_sizes(a: [[Word]], b: [[Word]]) -> Bool {
  every at in 0..a.size { a[at].size == b[at].size }
}

fn header_set(blocks: [Block]) -> Set<List<Str>> {
  claim are_headers_of(result, blocks)

  Set.of(blocks.map(block => texts(block.header)))
}

fn header_sounds(blocks: [Block]) -> List<Sound> {
  claim are_sounds_of(result, blocks)

  blocks.map(block => Sound(block.header))
}

// For each block, says whether these labels would confuse it with one around it or inside it.
fn find_clashes(blocks: [Block], all_sounds: [Sound], labels: [[Word]]) -> List<Bool> {
  proved require are_sounds_of(all_sounds, blocks) and labels.size == blocks.size
  claim result.size == blocks.size
  claim every at in 0..blocks.size { result[at] == is_clashing(blocks, labels, at) }

  drafts = List.filled_by(blocks.size, at => Draft {
    header: blocks[at].header,
    header_sound: all_sounds[at].text,
    label: labels[at],
    label_sound: sounds.of_words(labels[at]),
  })

  var has_clash = List.filled(blocks.size, false)
  for outer in 0..blocks.size {
    for inner in outer + 1..blocks.size {
      invariant has_clashes_before(blocks, labels, has_clash, outer, inner)
      invariant every at in outer + 1..inner { blocks[at].depth > blocks[outer].depth }

      if blocks[inner].depth <= blocks[outer].depth { break }

      is_clash = not are_same(blocks[outer].header, blocks[inner].header)
        and would_confuse(drafts[outer], drafts[inner])
      prove is_clash == clash(blocks, labels, outer, inner)
      if is_clash {
        has_clash[outer] = true
        has_clash[inner] = true
      }
    }
  }

  has_clash
}

// A block's header, and a label that it might get.
type Draft { header: [Word], header_sound: Str, label: [Word], label_sound: Text }
  claim @header_sound == heard(@header) and @label_sound == heard(@label)

fn would_confuse(outer: Draft, inner: Draft) -> Bool {
  claim result == are_confusable(outer.header, outer.label, inner.header, inner.label)

  // The outer ending would close the inner block, if that were left open.
  if outer.label.size < outer.header.size and starts_with(inner.header, outer.label) { return true }

  // The inner ending would close the outer block.
  if are_same(inner.label, outer.header) { return true }

  // The headers' sounds count too, since a clash with a third block may keep either one whole.
  outer.header_sound != inner.header_sound
    and (outer.label_sound == inner.label_sound
      or outer.label_sound == inner.header_sound
      or inner.label_sound == outer.header_sound)
}

// Finds the first natural place to cut a header that keeps at least `fewest` words.
fn label_size(header: [Word], fewest: Size, all_headers: Set<List<Str>>) -> Size {
  claim min(1, header.size) <= result <= header.size
  claim result == header.size or result >= fewest
  claim result == header.size or not is_among(all_headers, header[..result])
  claim if is_spellable(header) { is_spellable(header[..result]) } by {
    spelling.cut_is_spellable(header, result)
  }

  if header.count(word => is_spoken(word)) <= longest_uncut_header { return header.size }

  var size = 0, spoken = 0
  loop {
    invariant 0 <= size < header.size and bracket_depth(header[..size]) == 0

    next = next_outside_brackets(header, size)
    if next == header.size { return header.size }

    spoken += header[size..next].count(word => is_spoken(word))
    size = next
    if size >= fewest and is_pause(header[size - 1], header[size], spoken) {
      // If a block with just these words lost its ending, it would take this one for its own.
      if not all_headers.has(texts(header[..size])) { return size }
    }
  }
}

fn texts(said: [Word]) -> List<Str> { said.map(word => word.text[..]) }

// For each block, counts the words that it takes to sound different from each other header around
// it or inside it. That's all of them if they never do.
fn distinct_sizes(blocks: [Block], all_sounds: [Sound]) -> List<Size> {
  proved require are_sounds_of(all_sounds, blocks)
  claim are_needed(blocks, result)

  needed = needed_bytes(blocks, all_sounds)
  List.filled_by(blocks.size, at => all_sounds[at].words_to_make(needed[at]))
}

// For each block, counts the bytes of its header's sound that it takes to get past what that shares
// with any other header around it or inside it. That may be one more than the sound has.
fn needed_bytes(blocks: [Block], all_sounds: [Sound]) -> List<Int> {
  require all_sounds.size == blocks.size
  claim result.size == blocks.size
  claim every a in 0..blocks.size, b in 0..blocks.size {
    is_settled(blocks, all_sounds, result, a, b)
  }

  var needed = List.filled(blocks.size, 0)
  for outer in 0..blocks.size {
    invariant every a in 0..outer, b in 0..blocks.size {
      is_settled(blocks, all_sounds, needed, a, b)
    }

    for inner in outer + 1..blocks.size {
      if blocks[inner].depth <= blocks[outer].depth { break }
      if are_same(blocks[outer].header, blocks[inner].header) { continue }

      size = shared_size(all_sounds[outer].text, all_sounds[inner].text) + 1
      needed[outer] = max(needed[outer], size)
      needed[inner] = max(needed[inner], size)
    }
  }

  needed
}

fn shared_size(a: [u8], b: [u8]) -> Int {
  claim 0 <= result <= min(a.size, b.size)
  claim result == a.size or result == b.size or a[result] != b[result]

  var size = 0
  while size < a.size and size < b.size and a[size] == b[size] { size += 1 }
  size
}

fn is_spoken(word: Word) -> Bool { word.kind is :name | :string }

// Could a label that has said `spoken` words stop between these two? This is where it sounds
// natural to stop, so it's stricter than `fitting.may_stop` in two ways. It waits until a few words
// have been said, where the display may have room for just one. And it goes by the header's own
// spaces, so it isn't between two strings that touch. Making them agree would change the labels.
fn is_pause(last: Word, next: Word, spoken: Int) -> Bool {
  if last.kind == :symbol { return false }
  if next.kind == :opening_bracket { return spoken >= usual_label_before_bracket }
  spoken >= usual_label and (next.is_spaced or next.text == ",")
}

// Is `inner` inside `outer`, at any depth, and with another header?
pub spec fn are_rivals(blocks: [Block], outer: Int, inner: Int) -> Bool {
  0 <= outer < inner < blocks.size
    and (every at in outer + 1..inner + 1 { blocks[at].depth > blocks[outer].depth })
    and not is_same(blocks[outer].header, blocks[inner].header)
}

spec fn is_a_header(blocks: [Block], label: [Word]) -> Bool {
  any block in blocks { bytes_of(block.header) == bytes_of(label) }
}

spec fn is_clashing(blocks: [Block], labels: [[Word]], at: Int) -> Bool {
  any other in 0..blocks.size {
    clash(blocks, labels, at, other) or clash(blocks, labels, other, at)
  }
}

spec fn clash(blocks: [Block], labels: [[Word]], outer: Int, inner: Int) -> Bool {
  are_rivals(blocks, outer, inner)
    and labels.size == blocks.size
    and are_confusable(blocks[outer].header, labels[outer], blocks[inner].header, labels[inner])
}

// Could one's label be read or heard as the other's?
spec fn are_confusable(
  outer_header: [Word],
  outer: [Word],
  inner_header: [Word],
  inner: [Word],
) -> Bool {
  (outer.size < outer_header.size and is_start_of(outer, inner_header))
    or is_same(inner, outer_header)
    or (heard(outer_header) != heard(inner_header)
      and (heard(outer) == heard(inner)
        or heard(outer) == heard(inner_header)
        or heard(inner) == heard(outer_header)))
}

// Is it the whole of its own header, or else unlike any start of the other's, by eye and by ear?
spec fn stands_apart(blocks: [Block], label: [Word], own: Int, other: Int) -> Bool {
  0 <= own < blocks.size
    and 0 <= other < blocks.size
    and (label.size == blocks[own].header.size
      or not (is_start_of(label, blocks[other].header)
        or heard(label).is_prefix_of(heard(blocks[other].header))))
}

// Do the first `size` bytes reach a difference between the two, or go past the end of one?
spec fn part_within(a: [u8], b: [u8], size: Int) -> Bool {
  size > min(a.size, b.size) or any at in 0..size { a[at] != b[at] }
}

spec fn is_settled(
  blocks: [Block],
  all_sounds: [Sound],
  needed: [Int],
  outer: Int,
  inner: Int,
) -> Bool {
  if are_rivals(blocks, outer, inner) and needed.size == all_sounds.size == blocks.size {
    part_within(all_sounds[outer].text, all_sounds[inner].text, min(needed[outer], needed[inner]))
  } else {
    true
  }
}
