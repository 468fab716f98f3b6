// Why nested blocks can still be told apart once their labels are cut to fit.

part of labels

spec fn are_sounds_of(all_sounds: [Sound], blocks: [Block]) -> Bool {
  all_sounds.size == blocks.size
    and every at, block in blocks { all_sounds[at].header == block.header }
}

spec fn are_needed(blocks: [Block], needed: [Size]) -> Bool {
  needed.size == blocks.size and every a in 0..blocks.size, b in 0..blocks.size {
    needed[a] <= blocks[a].header.size
      and if are_rivals(blocks, a, b) or are_rivals(blocks, b, a) {
        stands_apart(blocks, blocks[a].header[..needed[a]], a, b)
      }
  }
}

// Is each mark deserved, and is each clash marked, up to that of `outer` and `inner`?
spec fn has_clashes_before(
  blocks: [Block],
  labels: [[Word]],
  marks: [Bool],
  outer: Int,
  inner: Int,
) -> Bool {
  marks.size == blocks.size
    and (every at, is_marked in marks {
      if is_marked { is_clashing(blocks, labels, at) }
    })
    and every a in 0..blocks.size, b in 0..blocks.size {
      if (a < outer or (a == outer and b < inner)) and clash(blocks, labels, a, b) {
        marks[a] and marks[b]
      }
    }
}

// A start of a header stands apart if it has as many words as are needed.
proof fn needed_is_enough(blocks: [Block], needed: [Size], label: [Word], own: Int, other: Int) {
  require are_needed(blocks, needed),
    are_rivals(blocks, own, other) or are_rivals(blocks, other, own)
  require is_start_of(label, blocks[own].header)
  require label.size >= needed[own]
  claim stands_apart(blocks, label, own, other)

  sounds.start_is_heard_first(blocks[own].header[..needed[own]], label)
}

spec fn are_told_apart(
  outer_header: [Word],
  outer: [Word],
  inner_header: [Word],
  inner: [Word],
) -> Bool {
  not is_same(outer, inner)
    and (outer.size == outer_header.size or not is_start_of(outer, inner_header))
    and not is_same(inner, outer_header)
    and (heard(outer_header) == heard(inner_header) or heard(outer) != heard(inner))
}

// Each label either says all that's needed, or is a cut that doesn't clash with the other's.
proof fn pair_is_told_apart(
  blocks: [Block],
  needed: [Size],
  cut: [[Word]],
  outer_label: [Word],
  outer: Int,
  inner_label: [Word],
  inner: Int,
) {
  require are_needed(blocks, needed), are_rivals(blocks, outer, inner), cut.size == blocks.size
  require is_start_of(outer_label, blocks[outer].header),
    is_start_of(inner_label, blocks[inner].header)
  require is_long_enough(blocks, needed, outer_label, outer)
    or (outer_label == cut[outer] and not clash(blocks, cut, outer, inner))
  require is_long_enough(blocks, needed, inner_label, inner)
    or (inner_label == cut[inner] and not clash(blocks, cut, outer, inner))

  claim not are_confusable(blocks[outer].header, outer_label, blocks[inner].header, inner_label)

  // A label that's long enough stands apart from the other's header, and so from any start of it.
  if is_long_enough(blocks, needed, outer_label, outer) {
    needed_is_enough(blocks, needed, outer_label, outer, inner)
  }

  if is_long_enough(blocks, needed, inner_label, inner) {
    needed_is_enough(blocks, needed, inner_label, inner, outer)
  }

  sounds.start_is_heard_first(outer_label, blocks[outer].header)
}

// Cuts of the usual labels that don't clash can be spelled, and tell nested blocks apart.
proof fn cuts_are_labels(blocks: [Block], needed: [Size], usual: [[Word]], cuts: [[Word]]) {
  require say_enough(blocks, needed, usual), are_cuts_of(cuts, usual), have_no_clash(blocks, cuts)

  claim every at, cut in cuts { is_start_of(cut, blocks[at].header) }
  claim every at, cut in cuts {
    if is_spellable(usual[at]) { is_spellable(cut) }
  } by {
    spelling.cut_is_spellable(usual[at], cut.size)
  }

  claim every outer in 0..blocks.size, inner in 0..blocks.size {
    if are_rivals(blocks, outer, inner) {
      are_told_apart(blocks[outer].header, cuts[outer], blocks[inner].header, cuts[inner])
    }
  }
}

spec fn is_among(all_headers: Set<List<Str>>, label: [Word]) -> Bool {
  all_headers.has(label.map(word => word.text[..]))
}

spec fn are_headers_of(all_headers: Set<List<Str>>, blocks: [Block]) -> Bool {
  every label: List<Word> { is_among(all_headers, label) == is_a_header(blocks, label) }
}

spec fn have_no_clash(blocks: [Block], labels: [[Word]]) -> Bool {
  every outer in 0..blocks.size, inner in 0..blocks.size { not clash(blocks, labels, outer, inner) }
}

// Is each label a start of its header, with as many words as are needed?
spec fn say_enough(blocks: [Block], needed: [Size], labels: [[Word]]) -> Bool {
  are_needed(blocks, needed) and labels.size == blocks.size and every at, label in labels {
    is_start_of(label, blocks[at].header) and is_long_enough(blocks, needed, label, at)
  }
}

spec fn is_long_enough(blocks: [Block], needed: [Size], label: [Word], at: Int) -> Bool {
  0 <= at < min(blocks.size, needed.size) and label.size >= needed[at]
}

// Is each one its usual label, whole or up to a stopping place?
spec fn are_cuts_of(cuts: [[Word]], usual: [[Word]]) -> Bool {
  cuts.size == usual.size and every at, cut in cuts {
    (cut.size == usual[at].size or is_stopping_place(usual[at], cut.size))
      and cut == usual[at][..cut.size]
  }
}
