// Why nested blocks can still be told apart once their labels are cut to fit.

part of labels

spec fn are_sounds_of(all_sounds: [Sound], blocks: [Block]) -> Bool {
  all_sounds.size == blocks.size
    and every at, block in blocks { all_sounds[at].header == block.header }
}

spec fn blocks_of(plans: [Plan]) -> List<Block> { plans.map(plan => plan.block) }

// Does each plan have its header's sound, and a usual label that starts the header and is distinct?
spec fn are_plans_for(blocks: [Block], plans: [Plan]) -> Bool {
  plans.size == blocks.size and every at, plan in plans {
    plan.sound.header == blocks[at].header
      and is_distinct(blocks, at, plan.distinct_size)
      and is_start_of(plan.usual, blocks[at].header)
      and plan.usual.size >= plan.distinct_size
  }
}

// Do the first `size` words of a header stand apart from each header that it's nested with?
spec fn is_distinct(blocks: [Block], own: Int, size: Int) -> Bool {
  0 <= own < blocks.size
    and 0 <= size <= blocks[own].header.size
    and every other in 0..blocks.size {
      if are_rivals(blocks, own, other) or are_rivals(blocks, other, own) {
        stands_apart(blocks, blocks[own].header[..size], own, other)
      }
    }
}

// Do the first `size` bytes reach a difference between the two, or go past the end of one?
spec fn part_within(a: [u8], b: [u8], size: Int) -> Bool {
  size > min(a.size, b.size) or any at in 0..size { a[at] != b[at] }
}

spec fn is_settled(
  blocks: [Block],
  all_sounds: [Sound],
  bytes: [Int],
  outer: Int,
  inner: Int,
) -> Bool {
  if are_rivals(blocks, outer, inner) and bytes.size == all_sounds.size == blocks.size {
    part_within(all_sounds[outer].text, all_sounds[inner].text, min(bytes[outer], bytes[inner]))
  } else {
    true
  }
}

// Is each mark deserved, and is each clash marked, up to that of `outer` and `inner`?
spec fn has_clashes_before(
  blocks: [Block],
  labels: [[Word]],
  marks: [Bool],
  outer: Int,
  inner: Int,
) -> Bool {
  marks.size == blocks.size
    and (every at, is_marked in marks {
      if is_marked { is_clashing(blocks, labels, at) }
    })
    and every a in 0..blocks.size, b in 0..blocks.size {
      if (a < outer or (a == outer and b < inner)) and clash(blocks, labels, a, b) {
        marks[a] and marks[b]
      }
    }
}

// A start of a header stands apart if it has as many words as are needed.
proof fn distinct_is_enough(blocks: [Block], plans: [Plan], label: [Word], own: Int, other: Int) {
  require are_plans_for(blocks, plans),
    are_rivals(blocks, own, other) or are_rivals(blocks, other, own)
  require is_start_of(label, blocks[own].header)
  require label.size >= plans[own].distinct_size
  claim stands_apart(blocks, label, own, other)

  sounds.start_is_heard_first(blocks[own].header[..plans[own].distinct_size], label)
}

spec fn are_told_apart(
  outer_header: [Word],
  outer: [Word],
  inner_header: [Word],
  inner: [Word],
) -> Bool {
  not is_same(outer, inner)
    and (outer.size == outer_header.size or not is_start_of(outer, inner_header))
    and not is_same(inner, outer_header)
    and (heard(outer_header) == heard(inner_header) or heard(outer) != heard(inner))
}

// Each label either says all that's needed, or is a cut that doesn't clash with the other's.
proof fn pair_is_told_apart(
  blocks: [Block],
  plans: [Plan],
  cut: [[Word]],
  outer_label: [Word],
  outer: Int,
  inner_label: [Word],
  inner: Int,
) {
  require are_plans_for(blocks, plans), are_rivals(blocks, outer, inner), cut.size == blocks.size
  require is_start_of(outer_label, blocks[outer].header),
    is_start_of(inner_label, blocks[inner].header)
  require outer_label.size >= plans[outer].distinct_size
    or (outer_label == cut[outer] and not clash(blocks, cut, outer, inner))
  require inner_label.size >= plans[inner].distinct_size
    or (inner_label == cut[inner] and not clash(blocks, cut, outer, inner))

  claim not are_confusable(blocks[outer].header, outer_label, blocks[inner].header, inner_label)

  // A label that's long enough stands apart from the other's header, and so from any start of it.
  if outer_label.size >= plans[outer].distinct_size {
    distinct_is_enough(blocks, plans, outer_label, outer, inner)
  }

  if inner_label.size >= plans[inner].distinct_size {
    distinct_is_enough(blocks, plans, inner_label, inner, outer)
  }

  sounds.start_is_heard_first(outer_label, blocks[outer].header)
}

// Cuts of the usual labels that don't clash can be spelled, and tell nested blocks apart.
proof fn cuts_are_labels(blocks: [Block], plans: [Plan], cuts: [[Word]]) {
  require are_plans_for(blocks, plans), are_cuts_of(cuts, plans), have_no_clash(blocks, cuts)

  claim every at, cut in cuts { is_start_of(cut, blocks[at].header) }
  claim every at, cut in cuts {
    if is_spellable(plans[at].usual) { is_spellable(cut) }
  } by {
    spelling.cut_is_spellable(plans[at].usual, cut.size)
  }

  claim every outer in 0..blocks.size, inner in 0..blocks.size {
    if are_rivals(blocks, outer, inner) {
      are_told_apart(blocks[outer].header, cuts[outer], blocks[inner].header, cuts[inner])
    }
  }
}

spec fn is_among(all_headers: Set<List<Str>>, label: [Word]) -> Bool {
  all_headers.has(label.map(word => word.text[..]))
}

spec fn are_headers_of(all_headers: Set<List<Str>>, blocks: [Block]) -> Bool {
  every label: List<Word> { is_among(all_headers, label) == is_a_header(blocks, label) }
}

spec fn have_no_clash(blocks: [Block], labels: [[Word]]) -> Bool {
  every outer in 0..blocks.size, inner in 0..blocks.size { not clash(blocks, labels, outer, inner) }
}

// Is each one its usual label, whole or up to a stopping place?
spec fn are_cuts_of(cuts: [[Word]], plans: [Plan]) -> Bool {
  cuts.size == plans.size and every at, cut in cuts {
    usual = plans[at].usual
    (cut.size == usual.size or is_stopping_place(usual, cut.size)) and cut == usual[..cut.size]
  }
}
