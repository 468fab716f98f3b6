// Pairs each ending with the chain that it names, and each branch with the one that it continues.

import ./accounts { abandoned, found_at, found_in, is_account_of, is_fair, is_fair_step }
import ./hints
import ./lines { Line }
import ./nesting { closes_innermost, is_well_matched, matches_up_to, open_before, said_at }
import ./sounds { heard }
import ./words { Word, are_same, bytes_of, is_same, is_start_of, starts_with }

// Each number is a position in the list of lines.
pub type Mismatch =
  | left_open(header: Size, outer_ending: Size?)
  | unknown_ending(ending: Size, innermost: Size?, sounds_like: Size?)
  | stray_branch(Size)

// The header, the ending or the branch that has no partner.
pub fn Mismatch.position(self) -> Size {
  match self {
    :left_open(at, _) | :unknown_ending(at, _, _) | :stray_branch(at) => at
  }
}

// The labels alone decide whether the endings match. But when an ending names several chains, they
// can blame the wrong one, so the indentation's account is preferred if it's no longer than theirs.
// It has no say in whether a branch has something to continue.
pub fn find_mismatches(all_lines: [Line]) -> List<Mismatch> {
  // A well-matched file gets no report, and any other file gets one.
  claim result.is_empty() == is_well_matched(all_lines)

  // Whichever account is chosen, it has each chain that's left open and each unknown ending.
  claim is_account_of(all_lines, result)

  // Each ending that's missing or spare costs a report, so such a file is never accepted.
  claim result.size >= missing_endings(all_lines).abs()

  by_labels = match_endings(all_lines, uses_hints: false)
  if by_labels.is_empty() or find_stray(by_labels) is not none { return by_labels }

  with_hints = match_endings(all_lines, uses_hints: true)
  is_better = 1 <= with_hints.size <= by_labels.size and find_stray(with_hints) is none
  if is_better { with_hints } else { by_labels }
}

// Finds the first branch that has nothing to continue.
pub fn find_stray(mismatches: [Mismatch]) -> Size? {
  mismatches[try mismatches.find_where(mismatch => mismatch is :stray_branch(_))].position()
}

type OpenChain { at: Size, header: List<Word>, sound: Text, outdent: Size? }

type Matcher { open: List<OpenChain> = [], mismatches: List<Mismatch> = [] }

fn match_endings(all_lines: [Line], uses_hints: Bool) -> List<Mismatch> {
  claim result.size >= missing_endings(all_lines).abs()
  claim if not uses_hints { result.is_empty() == is_well_matched(all_lines) }
  claim is_account_of(all_lines, result)

  var matcher = Matcher {}
  spec var reading: List<List<Size>> = [[]]
  for at, line in all_lines {
    invariant matcher.mismatches.size
      >= (missing_endings(all_lines[..at]) - matcher.open.size).abs()
    invariant if not uses_hints {
      matcher.mismatches.is_empty() == matches_up_to(all_lines, at)
    }

    invariant if matcher.mismatches.is_empty() {
      positions(matcher.open) == open_before(all_lines, at)
    }

    invariant reading.size == at + 1 and reading[at] == positions(matcher.open)
    invariant is_fair(all_lines, reading) and matcher.mismatches == found_in(all_lines, reading)

    match line.kind {
      :header => {
        outdent = if uses_hints { hints.find_outdent(all_lines, at, row => row) } else { none }
        header = words.of_line(line)
        sound = sounds.of_words(header)
        matcher.open.push(OpenChain { at, header, sound, outdent })
      }
      :ending => matcher.read_ending(all_lines, at, words.of_line(line), uses_hints)
      :branch => matcher.read_branch(all_lines, at)
      :blank | :comment | :statement => {}
    }

    spec reading = reading + [positions(matcher.open)]
  }

  matcher.abandon_from(0, none)
  take matcher.mismatches
}

fn Matcher.read_ending(edit self, all_lines: [Line], at: Size, label: [Word], uses_hints: Bool) {
  spec was_open = positions(old @open)

  proved require at < all_lines.size and all_lines[at].kind == :ending
  proved require knows_headers(@open, all_lines) and bytes_of(label) == said_at(all_lines, at)

  // It closes a chain that it names and reports each one inside that, or else is reported itself.
  claim @open.size <= was_open.size and @open == (old @open)[..@open.size]
  claim is_fair_step(all_lines, at, was_open, positions(@open))
  claim @mismatches == old @mismatches + found_at(all_lines, at, was_open, positions(@open))

  // Those leave open which chain it closes if it names several. By the labels alone, a whole header
  // closes the innermost that has it, and there's no report just if it names the innermost of all.
  claim if not uses_hints {
    every position, chain in old @open {
      if is_same(label, chain.header) {
        position <= @open.size < was_open.size and is_same(label, (old @open)[@open.size].header)
      }
    }
  }

  claim if not uses_hints {
    (@mismatches.size == (old @mismatches).size) == closes_innermost(all_lines, at, was_open)
  }

  prove every chain in @open {
    is_start_of(label, chain.header) == nesting.fits(all_lines, at, chain.at)
      and is_same(label, chain.header) == nesting.repeats(all_lines, at, chain.at)
  } by {
    words.compare_by_bytes(label, chain.header)
  }

  if find_named(@open, label) is some(innermost) {
    likely = if uses_hints { find_likely(@open[..=innermost], label, all_lines, at) } else { none }
    position = likely else innermost
    @abandon_from(position + 1, at)
    @open.truncate(position)
  } else {
    // It closes nothing, since if it's a spare one, that would put every later ending out of step.
    alike = find_sound_alike(@open, sounds.of_words(label))
    @mismatches.push(:unknown_ending(at, @open.last()?.at, alike))
  }
}

fn Matcher.read_branch(edit self, all_lines: [Line], at: Size) {
  spec was_open = positions(old @open)

  proved require at < all_lines.size and all_lines[at].kind == :branch

  // It continues the innermost chain that it may, and reports each one inside that.
  claim @open.size <= was_open.size and @open == (old @open)[..@open.size]
  claim is_fair_step(all_lines, at, was_open, positions(@open))
  claim @mismatches == old @mismatches + found_at(all_lines, at, was_open, positions(@open))

  branch = all_lines[at]
  if @open.find_last_where(chain => branch.may_continue(all_lines[chain.at])) is some(level) {
    @abandon_from(level + 1, at)
  } else {
    @mismatches.push(:stray_branch(at))
  }
}

// Reports and closes the open chains from position `first` inward, the innermost first.
fn Matcher.abandon_from(edit self, first: Size, outer_ending: Size?) {
  require first <= @open.size
  claim @open == (old @open)[..first]
  claim @mismatches == old @mismatches + abandoned(positions(old @open)[first..], outer_ending)

  for inner in reverse first..@open.size {
    @mismatches.push(:left_open(@open[inner].at, outer_ending))
  }

  @open.truncate(first)
}

// A whole header beats the start of one. Otherwise `end loop` could never name `loop:` from inside
// `loop over rows:`, and a forgotten ending would be blamed on the wrong chain.
fn find_named(open: [OpenChain], label: [Word]) -> Size? {
  innermost = try open.find_last_where(chain => starts_with(chain.header, label))
  open[..=innermost].find_last_where(chain => are_same(chain.header, label)) else innermost
}

// Does the same by ear, and returns the position of the header among the lines.
fn find_sound_alike(open: [OpenChain], sound: Str) -> Size? {
  if sound.is_empty() { return none }

  innermost = try open.find_last_where(chain => chain.sound.starts_with(sound))
  open[open[..=innermost].find_last_where(chain => chain.sound == sound) else innermost].at
}

// The label names the last of these chains. Of those that it names just as well, this finds the
// innermost that doesn't look as if it was over already.
fn find_likely(open: [OpenChain], label: [Word], all_lines: [Line], ending: Size) -> Size? {
  is_whole = are_same(open[open.size - 1].header, label)
  open.find_last_where(chain => {
    is_named = if is_whole {
      are_same(chain.header, label)
    } else {
      starts_with(chain.header, label)
    }

    is_named and not hints.looks_over(all_lines, chain.at, chain.outdent, ending)
  })
}

spec fn missing_endings(all_lines: [Line]) -> Int {
  all_lines.count(line => line.kind == :header) - all_lines.count(line => line.kind == :ending)
}

spec fn positions(open: [OpenChain]) -> List<Size> { open.map(chain => chain.at) }

spec fn knows_headers(open: [OpenChain], all_lines: [Line]) -> Bool {
  every chain in open {
    bytes_of(chain.header) == said_at(all_lines, chain.at) and chain.sound == heard(chain.header)
  }
}
