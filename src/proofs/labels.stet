// Why nested blocks can still be told apart once their labels are cut to fit.

part of labels

spec fn are_sounds_of(all_sounds: [Text], blocks: [Block]) -> Bool {
  all_sounds.size == blocks.size
    and every at, block in blocks { all_sounds[at] == heard(block.header) }
}

spec fn are_needed(blocks: [Block], needed: [Int]) -> Bool {
  needed.size == blocks.size and every a in 0..blocks.size, b in 0..blocks.size {
    if are_rivals(blocks, a, b) {
      part_within(heard(blocks[a].header), heard(blocks[b].header), min(needed[a], needed[b]))
    }
  }
}

// Is each mark deserved, and is each clash marked, up to that of `outer` and `inner`?
spec fn has_clashes_before(
  blocks: [Block],
  labels: [[Word]],
  marks: [Bool],
  outer: Int,
  inner: Int,
) -> Bool {
  marks.size == blocks.size
    and (every at, is_marked in marks {
      if is_marked { is_clashing(blocks, labels, at) }
    })
    and every a in 0..blocks.size, b in 0..blocks.size {
      if (a < outer or (a == outer and b < inner)) and clash(blocks, labels, a, b) {
        marks[a] and marks[b]
      }
    }
}

// A start of a header stands apart if it's whole, or has as much of the sound as is needed.
proof fn needed_is_enough(blocks: [Block], needed: [Int], label: [Word], own: Int, other: Int) {
  require are_needed(blocks, needed),
    are_rivals(blocks, own, other) or are_rivals(blocks, other, own)
  require is_start_of(label, blocks[own].header)
  require label.size == blocks[own].header.size or heard(label).size >= needed[own]
  claim stands_apart(blocks, label, own, other)

  sounds.start_is_heard_first(label, blocks[own].header)
}

spec fn are_told_apart(
  outer_header: [Word],
  outer: [Word],
  inner_header: [Word],
  inner: [Word],
) -> Bool {
  not is_same(outer, inner)
    and (outer.size == outer_header.size or not is_start_of(outer, inner_header))
    and not is_same(inner, outer_header)
    and (heard(outer_header) == heard(inner_header) or heard(outer) != heard(inner))
}

// Each label either stands apart, or is a cut that doesn't clash with the other's.
proof fn pair_is_told_apart(
  blocks: [Block],
  cut: [[Word]],
  outer_label: [Word],
  outer: Int,
  inner_label: [Word],
  inner: Int,
) {
  require are_rivals(blocks, outer, inner), cut.size == blocks.size
  require is_start_of(outer_label, blocks[outer].header),
    is_start_of(inner_label, blocks[inner].header)
  require stands_apart(blocks, outer_label, outer, inner)
    or (outer_label == cut[outer] and not clash(blocks, cut, outer, inner))
  require stands_apart(blocks, inner_label, inner, outer)
    or (inner_label == cut[inner] and not clash(blocks, cut, outer, inner))

  claim are_told_apart(blocks[outer].header, outer_label, blocks[inner].header, inner_label)

  sounds.start_is_heard_first(outer_label, blocks[outer].header)
}
