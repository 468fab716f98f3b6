// Why nested chains can still be told apart once their labels are cut to fit.

part of labels

spec fn are_sounds_of(all_sounds: [Sound], chains: [Chain]) -> Bool {
  all_sounds.size == chains.size
    and every at, chain in chains { all_sounds[at].header == chain.header }
}

spec fn chains_of(plans: [Plan]) -> List<Chain> { plans.map(plan => plan.chain) }

// Does each plan have its header's sound, and a usual label that starts the header and is distinct?
spec fn are_plans_for(chains: [Chain], plans: [Plan]) -> Bool {
  plans.size == chains.size and every at, plan in plans {
    plan.sound.header == chains[at].header
      and is_distinct(chains, at, plan.distinct_size)
      and is_start_of(plan.usual, chains[at].header)
      and plan.usual.size >= plan.distinct_size
  }
}

// Do the first `size` words of a header stand apart from each header that it's nested with?
spec fn is_distinct(chains: [Chain], own: Int, size: Int) -> Bool {
  0 <= own < chains.size
    and 0 <= size <= chains[own].header.size
    and every other in 0..chains.size {
      if are_rivals(chains, own, other) or are_rivals(chains, other, own) {
        stands_apart(chains, chains[own].header[..size], own, other)
      }
    }
}

// Do the first `size` bytes reach a difference between the two, or go past the end of one?
spec fn part_within(a: [u8], b: [u8], size: Int) -> Bool {
  size > min(a.size, b.size) or any at in 0..size { a[at] != b[at] }
}

spec fn is_settled(
  chains: [Chain],
  all_sounds: [Sound],
  bytes: [Int],
  outer: Int,
  inner: Int,
) -> Bool {
  if are_rivals(chains, outer, inner) and bytes.size == all_sounds.size == chains.size {
    part_within(all_sounds[outer].text, all_sounds[inner].text, min(bytes[outer], bytes[inner]))
  } else {
    true
  }
}

// Is each mark deserved, and is each clash marked, up to that of `outer` and `inner`?
spec fn has_clashes_before(
  chains: [Chain],
  labels: [[Word]],
  marks: [Bool],
  outer: Int,
  inner: Int,
) -> Bool {
  marks.size == chains.size
    and (every at, is_marked in marks {
      if is_marked { is_clashing(chains, labels, at) }
    })
    and every a in 0..chains.size, b in 0..chains.size {
      if (a < outer or (a == outer and b < inner)) and clash(chains, labels, a, b) {
        marks[a] and marks[b]
      }
    }
}

// A start of a header stands apart if it has as many words as are needed.
proof fn distinct_is_enough(chains: [Chain], plans: [Plan], label: [Word], own: Int, other: Int) {
  require are_plans_for(chains, plans),
    are_rivals(chains, own, other) or are_rivals(chains, other, own)
  require is_start_of(label, chains[own].header)
  require label.size >= plans[own].distinct_size
  claim stands_apart(chains, label, own, other)

  sounds.start_is_heard_first(chains[own].header[..plans[own].distinct_size], label)
}

spec fn are_told_apart(
  outer_header: [Word],
  outer: [Word],
  inner_header: [Word],
  inner: [Word],
) -> Bool {
  not is_same(outer, inner)
    and (outer.size == outer_header.size or not is_start_of(outer, inner_header))
    and not is_same(inner, outer_header)
    and (heard(outer_header) == heard(inner_header) or heard(outer) != heard(inner))
}

// Each label either says all that's needed, or is a cut that doesn't clash with the other's.
proof fn pair_is_told_apart(
  chains: [Chain],
  plans: [Plan],
  cut: [[Word]],
  outer_label: [Word],
  outer: Int,
  inner_label: [Word],
  inner: Int,
) {
  require are_plans_for(chains, plans), are_rivals(chains, outer, inner), cut.size == chains.size
  require is_start_of(outer_label, chains[outer].header),
    is_start_of(inner_label, chains[inner].header)
  require outer_label.size >= plans[outer].distinct_size
    or (outer_label == cut[outer] and not clash(chains, cut, outer, inner))
  require inner_label.size >= plans[inner].distinct_size
    or (inner_label == cut[inner] and not clash(chains, cut, outer, inner))

  claim not are_confusable(chains[outer].header, outer_label, chains[inner].header, inner_label)

  // A label that's long enough stands apart from the other's header, and so from any start of it.
  if outer_label.size >= plans[outer].distinct_size {
    distinct_is_enough(chains, plans, outer_label, outer, inner)
  }

  if inner_label.size >= plans[inner].distinct_size {
    distinct_is_enough(chains, plans, inner_label, inner, outer)
  }

  sounds.start_is_heard_first(outer_label, chains[outer].header)
}

// Cuts of the usual labels that don't clash can be spelled, and tell nested chains apart.
proof fn cuts_are_labels(chains: [Chain], plans: [Plan], cuts: [[Word]]) {
  require are_plans_for(chains, plans), are_cuts_of(cuts, plans), have_no_clash(chains, cuts)

  claim every at, cut in cuts { is_start_of(cut, chains[at].header) }
  claim every at, cut in cuts {
    if is_spellable(plans[at].usual) { is_spellable(cut) }
  } by {
    spelling.cut_is_spellable(plans[at].usual, cut.size)
  }

  claim every outer in 0..chains.size, inner in 0..chains.size {
    if are_rivals(chains, outer, inner) {
      are_told_apart(chains[outer].header, cuts[outer], chains[inner].header, cuts[inner])
    }
  }
}

spec fn is_among(all_headers: Set<List<Str>>, label: [Word]) -> Bool {
  all_headers.has(label.map(word => word.text[..]))
}

spec fn are_headers_of(all_headers: Set<List<Str>>, chains: [Chain]) -> Bool {
  every label: List<Word> { is_among(all_headers, label) == is_a_header(chains, label) }
}

spec fn have_no_clash(chains: [Chain], labels: [[Word]]) -> Bool {
  every outer in 0..chains.size, inner in 0..chains.size { not clash(chains, labels, outer, inner) }
}

// Is each one its usual label, whole or up to a stopping place?
spec fn are_cuts_of(cuts: [[Word]], plans: [Plan]) -> Bool {
  cuts.size == plans.size and every at, cut in cuts {
    usual = plans[at].usual
    (cut.size == usual.size or is_stopping_place(usual, cut.size)) and cut == usual[..cut.size]
  }
}
