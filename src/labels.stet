// Chooses how much of its header each chain's ending repeats. The stages follow in their order:
//
// 1. Measure how many words each label needs, to sound different from the headers nested with it.
// 2. Choose its usual label, which it would have on a display of any width.
// 3. Cut that back to fit a braille display.
// 4. Lengthen the cuts that would confuse nested chains, which matters more than fitting.
// 5. Lengthen the cuts that are another chain's whole header. This comes last, so that avoiding a
//    header changes no other chain's label.

import ./fitting { fitted_size, is_stopping_place }
import ./sounds { Sound, heard }
import ./spelling { bracket_depth, is_spellable }
import ./tree { Chain }
import ./words {
  Word, are_same, bytes_of, is_same, is_start_of, next_outside_brackets, starts_with,
}

part proofs/labels

// These count names and strings, and not symbols.
const longest_uncut_header = 5
const usual_label = 3
const usual_label_before_bracket = 2

// What the first two stages settle about a chain's label. The others only choose where to cut
// `usual`.
type Plan {
  chain: read Chain,
  sound: Sound,
  // A label of at least this many words can't be confused with any chain that it's nested with.
  distinct_size: Size,
  usual: [Word],
}

// Returns a label for each chain.
pub fn choose(chains: [Chain]) -> List<List<Word>> {
  // Each label is the start of its own header.
  claim result.size == chains.size
  claim every at in 0..chains.size { is_start_of(result[at], chains[at].header) }
  claim every at in 0..chains.size { result[at].is_empty() == chains[at].header.is_empty() }

  // It's never cut where its ending couldn't be read back.
  claim every at in 0..chains.size {
    if is_spellable(chains[at].header) { is_spellable(result[at]) }
  }

  // Nested chains with different headers get different labels.
  claim every outer in 0..chains.size, inner in 0..chains.size {
    if are_rivals(chains, outer, inner) { not is_same(result[outer], result[inner]) }
  }

  // The outer label can't be taken for a shortening of the inner header, unless it's a whole
  // header. And the inner label is never the outer header.
  claim every outer in 0..chains.size, inner in 0..chains.size {
    if are_rivals(chains, outer, inner) {
      (result[outer].size == chains[outer].header.size
          or not is_start_of(result[outer], chains[inner].header))
        and not is_same(result[inner], chains[outer].header)
    }
  }

  // If their headers sound different, so do their labels.
  claim every outer in 0..chains.size, inner in 0..chains.size {
    if are_rivals(chains, outer, inner)
        and heard(chains[outer].header) != heard(chains[inner].header) {
      heard(result[outer]) != heard(result[inner])
    }
  }

  // A shortened label is never the whole header of any chain, which would take that ending if it
  // lost its own.
  claim every at in 0..chains.size {
    result[at].size == chains[at].header.size or not is_a_header(chains, result[at])
  }

  // A label that fits stays as it is, whatever happens to the others.
  claim every at, plan in plan_labels(chains, header_set(chains)) {
    if fitting.fits(plan.usual, plan.usual.size) { result[at] == plan.usual }
  }

  // Only a clash with a chain around it or inside it, or another chain's header, keeps a label from
  // being cut to fit.
  claim every at in 0..chains.size {
    plans = plan_labels(chains, header_set(chains))
    fitted = cut_to_fit(plans)
    is_clashing(chains, fitted, at)
      or is_a_header(chains, fitted[at])
      or fitting.is_right_cut(plans[at].usual, result[at].size)
  }

  all_headers = header_set(chains)
  plans = plan_labels(chains, all_headers)
  fitted = cut_to_fit(plans)

  // The last two stages only undo cuts, so this spares a file with none their search for clashes.
  is_uncut = every at in 0..plans.size { fitted[at].size == plans[at].usual.size }
  if is_uncut { return plans.map(plan => copy plan.usual) }

  apart = avoid_clashes(plans, fitted)
  final = avoid_headers(plans, apart, all_headers)
  proof cuts_are_labels(chains, plans, final)
  final.map(label => copy label)
}

fn header_set(chains: [Chain]) -> Set<List<Str>> {
  claim are_headers_of(result, chains)

  Set.of(chains.map(chain => texts(chain.header)))
}

fn texts(said: [Word]) -> List<Str> { said.map(word => word.text[..]) }

// Runs the first two stages.
fn plan_labels(chains: [Chain], all_headers: Set<List<Str>>) -> List<Plan> {
  from chains

  claim chains_of(result) == chains and are_plans_for(chains, result)
  claim every at, plan in result {
    min(1, chains[at].header.size) <= plan.usual.size <= chains[at].header.size
      and plan.usual == chains[at].header[..plan.usual.size]
  }

  claim every at, plan in result {
    if is_spellable(chains[at].header) { is_spellable(plan.usual) }
  }

  claim every at, plan in result {
    plan.usual.size == chains[at].header.size or not is_among(all_headers, plan.usual)
  }

  // A label goes on through a word that sounds different from each header around it or inside it,
  // or else is its whole header. So it can't be taken for a shortening of one.
  claim every a in 0..chains.size, b in 0..chains.size {
    if are_rivals(chains, a, b) or are_rivals(chains, b, a) {
      stands_apart(chains, result[a].usual, a, b)
    }
  } by {
    if are_rivals(chains, a, b) or are_rivals(chains, b, a) {
      distinct_is_enough(chains, result, result[a].usual, a, b)
    }
  }

  all_sounds = chains.map(chain => Sound(chain.header))
  sizes = distinct_sizes(chains, all_sounds)

  var plans = List<Plan>()
  for at, sound in take all_sounds {
    chain = chains[at]
    usual = chain.header[..usual_size(chain.header, sizes[at], all_headers)]
    plans.push(Plan { chain, sound, distinct_size: sizes[at], usual })
  }

  plans
}

// Stage 1. For each chain, counts the words that it takes to sound different from each other header
// around it or inside it. That's all of them if they never do.
fn distinct_sizes(chains: [Chain], all_sounds: [Sound]) -> List<Size> {
  proved require are_sounds_of(all_sounds, chains)
  claim result.size == chains.size
  claim every at, size in result { is_distinct(chains, at, size) } by {
    prove every other in 0..chains.size {
      if are_rivals(chains, at, other) or are_rivals(chains, other, at) {
        stands_apart(chains, chains[at].header[..size], at, other)
      }
    } by {
      sounds.start_is_heard_first(chains[at].header[..size], chains[at].header)
    }
  }

  // Two headers can divide one sound into different words, so sounds are compared by their bytes.
  bytes = distinct_bytes(chains, all_sounds)
  List.filled_by(chains.size, at => all_sounds[at].words_to_make(bytes[at]))
}

// Does the same in bytes of each header's sound. That may be one more than the sound has.
fn distinct_bytes(chains: [Chain], all_sounds: [Sound]) -> List<Int> {
  require all_sounds.size == chains.size
  claim result.size == chains.size
  claim every a in 0..chains.size, b in 0..chains.size {
    is_settled(chains, all_sounds, result, a, b)
  }

  var bytes = List.filled(chains.size, 0)
  for outer in 0..chains.size {
    invariant every a in 0..outer, b in 0..chains.size {
      is_settled(chains, all_sounds, bytes, a, b)
    }

    for inner in outer + 1..chains.size {
      if chains[inner].depth <= chains[outer].depth { break }
      if are_same(chains[outer].header, chains[inner].header) { continue }

      size = shared_size(all_sounds[outer].text, all_sounds[inner].text) + 1
      bytes[outer] = max(bytes[outer], size)
      bytes[inner] = max(bytes[inner], size)
    }
  }

  bytes
}

fn shared_size(a: [u8], b: [u8]) -> Int {
  claim 0 <= result <= min(a.size, b.size)
  claim result == a.size or result == b.size or a[result] != b[result]

  var size = 0
  while size < a.size and size < b.size and a[size] == b[size] { size += 1 }
  size
}

// Stage 2. Finds the first natural place to cut a header that keeps at least `fewest` words.
fn usual_size(header: [Word], fewest: Size, all_headers: Set<List<Str>>) -> Size {
  claim min(1, header.size) <= result <= header.size
  claim result == header.size or result >= fewest
  claim result == header.size or not is_among(all_headers, header[..result])
  claim if is_spellable(header) { is_spellable(header[..result]) } by {
    spelling.cut_is_spellable(header, result)
  }

  if header.count(word => is_spoken(word)) <= longest_uncut_header { return header.size }

  var size = 0, spoken = 0
  loop {
    invariant 0 <= size < header.size and bracket_depth(header[..size]) == 0

    next = next_outside_brackets(header, size)
    if next == header.size { return header.size }

    spoken += header[size..next].count(word => is_spoken(word))
    size = next
    if size >= fewest and is_pause(header[size - 1], header[size], spoken) {
      // If a chain with just these words lost its ending, it would take this one for its own.
      if not all_headers.has(texts(header[..size])) { return size }
    }
  }
}

fn is_spoken(word: Word) -> Bool { word.kind is :name | :string }

// Could a label that has said `spoken` words stop between these two? This is where it sounds
// natural to stop, so it's stricter than `fitting.may_stop` in two ways. It waits until a few words
// have been said, where the display may have room for just one. And it goes by the header's own
// spaces, so it isn't between two strings that touch. Making them agree would change the labels.
fn is_pause(last: Word, next: Word, spoken: Int) -> Bool {
  if last.kind == :symbol { return false }
  if next.kind == :opening_bracket { return spoken >= usual_label_before_bracket }
  spoken >= usual_label and (next.is_spaced or next.text == ",")
}

// Stage 3.
fn cut_to_fit(plans: [Plan]) -> List<[Word]> {
  plans.map(plan => plan.usual[..fitted_size(plan.usual)])
}

// Stage 4. Where two cuts would confuse nested chains, both labels keep enough to sound different.
fn avoid_clashes(plans: [Plan], fitted: [[Word]]) -> List<[Word]> {
  spec chains = chains_of(plans)

  proved require are_plans_for(chains, plans) and are_cuts_of(fitted, plans)

  claim are_cuts_of(result, plans) and have_no_clash(chains, result)
  claim every at, label in result {
    if is_clashing(chains, fitted, at) {
      fitting.is_right_cut_keeping(plans[at].usual, plans[at].distinct_size, label.size)
    } else {
      label == fitted[at]
    }
  }

  has_clash = find_clashes(plans, fitted)
  apart = List.filled_by(plans.size, at => {
    if has_clash[at] { plans[at].usual[..plans[at].distinct_cut()] } else { fitted[at] }
  })

  prove every at, label in apart {
    if has_clash[at] { label.size >= plans[at].distinct_size }
  }

  prove every outer in 0..chains.size, inner in 0..chains.size {
    not clash(chains, apart, outer, inner)
  } by {
    if are_rivals(chains, outer, inner) {
      pair_is_told_apart(chains, plans, fitted, apart[outer], outer, apart[inner], inner)
    }
  }

  apart
}

// Returns how many words to keep, to come as near to fitting as a label can without any clash.
fn Plan.distinct_cut(self) -> Size { fitted_size(@usual, fewest: @distinct_size) }

// For each chain, says whether these labels would confuse it with one around it or inside it.
fn find_clashes(plans: [Plan], labels: [[Word]]) -> List<Bool> {
  spec chains = chains_of(plans)

  proved require are_plans_for(chains, plans) and labels.size == chains.size
  claim result.size == chains.size
  claim every at in 0..chains.size { result[at] == is_clashing(chains, labels, at) }

  drafts = List.filled_by(plans.size, at => Draft {
    header: plans[at].chain.header,
    header_sound: plans[at].sound.text,
    label: labels[at],
    label_sound: sounds.of_words(labels[at]),
  })

  var has_clash = List.filled(plans.size, false)
  for outer in 0..plans.size {
    for inner in outer + 1..plans.size {
      invariant has_clashes_before(chains, labels, has_clash, outer, inner)
      invariant every at in outer + 1..inner { chains[at].depth > chains[outer].depth }

      if plans[inner].chain.depth <= plans[outer].chain.depth { break }

      is_clash = not are_same(drafts[outer].header, drafts[inner].header)
        and would_confuse(drafts[outer], drafts[inner])
      prove is_clash == clash(chains, labels, outer, inner)
      if is_clash {
        has_clash[outer] = true
        has_clash[inner] = true
      }
    }
  }

  has_clash
}

// A chain's header, and a label that it might get.
type Draft { header: [Word], header_sound: Str, label: [Word], label_sound: Text }
  claim @header_sound == heard(@header) and @label_sound == heard(@label)

fn would_confuse(outer: Draft, inner: Draft) -> Bool {
  claim result == are_confusable(outer.header, outer.label, inner.header, inner.label)

  // The outer ending would close the inner chain, if that were left open.
  if outer.label.size < outer.header.size and starts_with(inner.header, outer.label) { return true }

  // The inner ending would close the outer chain.
  if are_same(inner.label, outer.header) { return true }

  // The headers' sounds count too, since a clash with a third chain may keep either one whole.
  outer.header_sound != inner.header_sound
    and (outer.label_sound == inner.label_sound
      or outer.label_sound == inner.header_sound
      or inner.label_sound == outer.header_sound)
}

// Stage 5. Lengthens each cut that's a whole header, and leaves the others as they are.
fn avoid_headers(plans: [Plan], apart: [[Word]], all_headers: Set<List<Str>>) -> List<[Word]> {
  spec chains = chains_of(plans)

  proved require are_plans_for(chains, plans)
  proved require are_cuts_of(apart, plans) and have_no_clash(chains, apart)

  claim are_cuts_of(result, plans) and have_no_clash(chains, result)
  claim every at, label in result {
    label.size == plans[at].usual.size or not is_among(all_headers, label)
  }

  claim every at, label in result {
    label == apart[at]
      or (apart[at].size < plans[at].usual.size and is_among(all_headers, apart[at]))
  }

  moved =
    List.filled_by(plans.size, at => past_headers(plans[at].usual, apart[at].size, all_headers))

  // Only a label that has gone on can have a new clash, so this spares most files a second search.
  is_unchanged = every at in 0..plans.size { moved[at].size == apart[at].size }
  if is_unchanged { return copy apart }

  has_clash = find_clashes(plans, moved)
  final = List.filled_by(plans.size, at => {
    if has_clash[at] and moved[at].size != apart[at].size {
      past_headers(plans[at].usual, plans[at].distinct_cut(), all_headers)
    } else {
      moved[at]
    }
  })

  prove are_cuts_of(final, plans)
  prove every at, label in final {
    if has_clash[at] and moved[at].size != apart[at].size { label.size >= plans[at].distinct_size }
  }

  prove every outer in 0..chains.size, inner in 0..chains.size {
    not clash(chains, final, outer, inner)
  } by {
    if clash(chains, moved, outer, inner) {
      pair_is_told_apart(chains, plans, apart, final[outer], outer, final[inner], inner)
    } else if are_rivals(chains, outer, inner) {
      pair_is_told_apart(chains, plans, moved, final[outer], outer, final[inner], inner)
    }
  }

  final
}

// Cuts a label after `size` words. If that would leave a whole header, it goes on to the next
// stopping place that wouldn't, or else isn't cut.
fn past_headers(label: [Word], size: Size, all_headers: Set<List<Str>>) -> [Word] {
  from label

  proved require size == label.size or is_stopping_place(label, size)

  claim size <= result.size <= label.size and result == label[..result.size]
  claim result.size == label.size
    or (is_stopping_place(label, result.size) and not is_among(all_headers, result))
  claim every place in size..result.size {
    if is_stopping_place(label, place) { is_among(all_headers, label[..place]) }
  }

  var kept = size
  while kept < label.size and all_headers.has(texts(label[..kept])) {
    invariant size <= kept and (kept == label.size or is_stopping_place(label, kept))
    invariant every place in size..kept {
      if is_stopping_place(label, place) { is_among(all_headers, label[..place]) }
    }

    kept = fitting.next_stop(label, kept)
  }

  label[..kept]
}

// The rest is for claims, and is kept apart from the code that those check.

// Is `inner` inside `outer`, at any depth, and with another header?
pub spec fn are_rivals(chains: [Chain], outer: Int, inner: Int) -> Bool {
  0 <= outer < inner < chains.size
    and (every at in outer + 1..inner + 1 { chains[at].depth > chains[outer].depth })
    and not is_same(chains[outer].header, chains[inner].header)
}

spec fn is_a_header(chains: [Chain], label: [Word]) -> Bool {
  any chain in chains { bytes_of(chain.header) == bytes_of(label) }
}

spec fn is_clashing(chains: [Chain], labels: [[Word]], at: Int) -> Bool {
  any other in 0..chains.size {
    clash(chains, labels, at, other) or clash(chains, labels, other, at)
  }
}

spec fn clash(chains: [Chain], labels: [[Word]], outer: Int, inner: Int) -> Bool {
  are_rivals(chains, outer, inner)
    and labels.size == chains.size
    and are_confusable(chains[outer].header, labels[outer], chains[inner].header, labels[inner])
}

// Could one's label be read or heard as the other's?
spec fn are_confusable(
  outer_header: [Word],
  outer: [Word],
  inner_header: [Word],
  inner: [Word],
) -> Bool {
  (outer.size < outer_header.size and is_start_of(outer, inner_header))
    or is_same(inner, outer_header)
    or (heard(outer_header) != heard(inner_header)
      and (heard(outer) == heard(inner)
        or heard(outer) == heard(inner_header)
        or heard(inner) == heard(outer_header)))
}

// Is it the whole of its own header, or else unlike any start of the other's, by eye and by ear?
spec fn stands_apart(chains: [Chain], label: [Word], own: Int, other: Int) -> Bool {
  0 <= own < chains.size
    and 0 <= other < chains.size
    and (label.size == chains[own].header.size
      or not (is_start_of(label, chains[other].header)
        or heard(label).is_prefix_of(heard(chains[other].header))))
}
