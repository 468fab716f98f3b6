// Says what it takes for a list of mismatches to be a full and true account of a file, for claims.
// None of it runs. It leaves open which chain an ending closes if it names several.

import ./lines { Line }
import ./matching { Mismatch }
import ./nesting { continues, continues_innermost, fits, names, open_before, said_at }
import ./problems { Problem }
import ./sounds { sound_of }

// A reading of a file lists the headers that are open before each line, and after the last.
pub spec data Reading { open: List<List<Size>> }

// Are these the problems of a true account, one for each of its mismatches that's reported?
pub spec fn is_told_by(all_lines: [Line], problems: [Problem]) -> Bool {
  any mismatches: List<Mismatch> {
    is_account_of(all_lines, mismatches) and tell_each(all_lines, reported(mismatches), problems)
  }
}

// The first branch with nothing to continue is reported alone.
pub spec fn reported(mismatches: [Mismatch]) -> [Mismatch] {
  first = mismatches.find_where(mismatch => mismatch is :stray_branch(_)) else return mismatches
  [mismatches[first]]
}

pub spec fn tell_each(all_lines: [Line], mismatches: [Mismatch], problems: [Problem]) -> Bool {
  problems.size == mismatches.size
    and every at, mismatch in mismatches { tells(all_lines, mismatch, problems[at]) }
}

// Is the problem of the right kind, and does it give the right lines?
spec fn tells(all_lines: [Line], mismatch: Mismatch, problem: Problem) -> Bool {
  match mismatch {
    :left_open(header, outer_ending) => problem.line == number_of(all_lines, header)
      and problem.kind is :left_open(chain)
      and chain.outer_ending?.line == number_of(all_lines, outer_ending)
      and any at in header..min(outer_ending else all_lines.size, all_lines.size) {
        chain.after_line == all_lines[at].last_number
      }
    :unknown_ending(ending, innermost, alike) => problem.line == number_of(all_lines, ending)
      and problem.kind is :unknown_ending(unknown)
      and unknown.innermost?.line == number_of(all_lines, innermost)
      and unknown.sounds_like?.header.line == number_of(all_lines, alike)
    :stray_branch(branch) =>
      problem.line == number_of(all_lines, branch) and problem.kind is :stray_branch(_)
  }
}

spec fn number_of(all_lines: [Line], at: Size?) -> Size? { all_lines.get(try at)?.number }

// Are these just the mismatches that some fair reading comes upon, in order?
pub spec fn is_account_of(all_lines: [Line], mismatches: [Mismatch]) -> Bool {
  any reading: Reading { explains(all_lines, reading.open, mismatches) }
}

spec fn explains(all_lines: [Line], open: [List<Size>], mismatches: [Mismatch]) -> Bool {
  open.size == all_lines.size + 1
    and is_fair(all_lines, open)
    and mismatches == found_in(all_lines, open) + abandoned(open[all_lines.size], none)
}

pub spec fn is_fair(all_lines: [Line], open: [List<Size>]) -> Bool {
  1 <= open.size <= all_lines.size + 1
    and open[0].is_empty()
    and every at in 0..open.size - 1 { is_fair_step(all_lines, at, open[at], open[at + 1]) }
}

// An ending closes a chain that it names and all those inside it, unless it fits none. A branch
// closes just those inside the innermost that it may continue, if there is one.
pub spec fn is_fair_step(all_lines: [Line], at: Int, before: [Size], after: [Size]) -> Bool {
  line = all_lines.get(at) else return false
  match line.kind {
    :header =>
      after.size == before.size + 1 and before.is_prefix_of(after) and after[before.size] == at
    :ending if before.any(header => fits(all_lines, at, header)) => after.size < before.size
      and after.is_prefix_of(before)
      and names(all_lines, at, before, before[after.size])
    :branch if before.any(header => continues(all_lines, at, header)) => after.is_prefix_of(before)
      and continues_innermost(all_lines, at, after)
      and not before[after.size..].any(header => continues(all_lines, at, header))
    else => after == before
  }
}

pub spec fn found_in(all_lines: [Line], open: [List<Size>]) -> List<Mismatch> {
  at = Size.of(open.size - 2) else return []
  found_in(all_lines, open[..at + 1]) + found_at(all_lines, at, open[at], open[at + 1])
}

pub spec fn found_at(all_lines: [Line], at: Size, before: [Size], after: [Size]) -> List<Mismatch> {
  if all_lines.get(at)?.kind == :branch {
    if not continues_innermost(all_lines, at, after) { return [:stray_branch(at)] }
    return abandoned(before[min(after.size, before.size)..], at)
  }

  if all_lines.get(at)?.kind != :ending { return [] }
  if after.size >= before.size {
    return [:unknown_ending(at, before.last(), sounds_like(all_lines, at, before))]
  }

  abandoned(before[after.size + 1..], at)
}

// The innermost open chain whose whole header sounds like the label, or else the innermost whose
// header starts with that sound. A label with no word to hear sounds like none.
pub spec fn sounds_like(all_lines: [Line], ending: Int, open: [Size]) -> Size? {
  label = sound_at(all_lines, ending)
  if label.is_empty() { return none }

  level = open.find_last_where(header => label == sound_at(all_lines, header))
    else open.find_last_where(header => label.is_prefix_of(sound_at(all_lines, header)))
  open[try level]
}

pub spec fn sound_at(all_lines: [Line], at: Int) -> [u8] { sound_of(said_at(all_lines, at)) }

pub spec fn abandoned(headers: [Size], outer_ending: Size?) -> List<Mismatch> {
  headers.reversed().map(header => Mismatch.left_open(header, outer_ending))
}

// An ending that names an outer chain reports each open chain that's inside all those it names.
// This needs no mention of a reading, since each earlier ending has only one meaning.
pub proof fn inner_chains_are_reported(
  all_lines: [Line],
  mismatches: [Mismatch],
  ending: Size,
  level: Size,
) {
  spec open = open_before(all_lines, ending)

  require all_lines.size <= Size.max_items() and is_account_of(all_lines, mismatches)
  require all_lines.get(ending)?.kind == :ending and is_plain_up_to(all_lines, ending)
  require level < open.size and open.any(header => fits(all_lines, ending, header))
  require not open[level..].any(header => names(all_lines, ending, open, header))

  claim mismatches.any(
    mismatch => mismatch is :left_open(header, outer_ending)
      and header == open[level]
      and outer_ending == ending
  )

  prove every reading: Reading {
    if explains(all_lines, reading.open, mismatches) {
      mismatches.any(
        mismatch => mismatch is :left_open(header, outer_ending)
          and header == open[level]
          and outer_ending == ending
      )
    }
  } by {
    follows_nesting(all_lines, reading.open, ending)
    keeps_reports(all_lines, reading.open, ending)
    prove found_at(all_lines, ending, reading.open[ending], reading.open[ending + 1])
      .has(:left_open(reading.open[ending][level], ending))
  }
}

// Does each ending so far fit the innermost open chain and no other, and each branch continue it?
spec fn is_plain_up_to(all_lines: [Line], end: Int) -> Bool {
  every at in 0..min(end, all_lines.size) {
    if all_lines[at].kind == :ending {
      open = open_before(all_lines, at)
      not open.is_empty()
        and every level, header in open { fits(all_lines, at, header) == (level == open.size - 1) }
    } else if all_lines[at].kind == :branch {
      continues_innermost(all_lines, at, open_before(all_lines, at))
    } else {
      true
    }
  }
}

proof fn follows_nesting(all_lines: [Line], open: [List<Size>], end: Int) {
  require is_fair(all_lines, open), 0 <= end < open.size, is_plain_up_to(all_lines, end)
  claim open[end] == open_before(all_lines, end)

  if end > 0 { follows_nesting(all_lines, open, end - 1) }
}

proof fn keeps_reports(all_lines: [Line], open: [List<Size>], at: Size) {
  require at + 1 < open.size <= 1 << 56
  claim every mismatch in found_at(all_lines, at, open[at], open[at + 1]) {
    found_in(all_lines, open).has(mismatch)
  }

  if at + 2 < open.size { keeps_reports(all_lines, open[..open.size - 1], at) }
}

// So a mismatch can be looked up by its line.
pub proof fn each_line_is_reported_once(all_lines: [Line], mismatches: [Mismatch]) {
  require is_account_of(all_lines, mismatches)
  claim are_on_separate_lines(all_lines, mismatches)

  prove every reading: Reading {
    if explains(all_lines, reading.open, mismatches) {
      are_on_separate_lines(all_lines, mismatches)
    }
  } by {
    reported_lines_are_closed(all_lines, reading.open)
  }
}

// Do no two differ but have the same line, and is each that's left open at a header?
pub spec fn are_on_separate_lines(all_lines: [Line], mismatches: [Mismatch]) -> Bool {
  every mismatch in mismatches {
    (mismatch is not :left_open(_, _) or all_lines.get(mismatch.position())?.kind == :header)
      and every other in mismatches { other == mismatch or other.position() != mismatch.position() }
  }
}

// A line that has been reported is behind the reading and isn't open, so it can't come up again.
proof fn reported_lines_are_closed(all_lines: [Line], open: [List<Size>]) {
  spec end = open.size - 1

  require is_fair(all_lines, open)

  claim every header in open[end] { header < end and all_lines[header].kind == :header }
  claim are_on_separate_lines(all_lines, found_in(all_lines, open))
  claim every mismatch in found_in(all_lines, open) {
    mismatch.position() < end and not open[end].has(mismatch.position())
  }

  claim every outer in 0..open[end].size, inner in outer + 1..open[end].size {
    open[end][outer] < open[end][inner]
  }

  if end > 0 { reported_lines_are_closed(all_lines, open[..end]) }
}
