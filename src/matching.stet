// Pairs each ending with the block that it names.

import ./hints
import ./lines { Line }
import ./words { Word, are_same, starts_with }

// Each number is a position in the list of lines.
pub type Mismatch =
  | left_open(header: Size, outer_ending: Size?)
  | unknown_ending(ending: Size, innermost: Size?)

// The labels alone decide whether the endings match. But when an ending fits several blocks, they
// can blame the wrong one, so the indentation's account is preferred if it's no longer than theirs.
pub fn find_mismatches(all_lines: [Line]) -> List<Mismatch> {
  by_labels = match_endings(all_lines, uses_hints: false)
  if by_labels.is_empty() { return by_labels }

  with_hints = match_endings(all_lines, uses_hints: true)
  if 1 <= with_hints.size <= by_labels.size { with_hints } else { by_labels }
}

type OpenBlock { at: Size, header: List<Word>, outdent: Size? }

type Matcher { open: List<OpenBlock> = [], mismatches: List<Mismatch> = [] }

fn match_endings(all_lines: [Line], uses_hints: Bool) -> List<Mismatch> {
  var matcher = Matcher {}
  for at, line in all_lines {
    match line.kind {
      :header => {
        outdent = if uses_hints { hints.find_outdent(all_lines, at) } else { none }
        matcher.open.push(OpenBlock { at, header: words.of_line(line), outdent })
      }
      :ending => {
        label = words.of_line(line)
        likely = if uses_hints { find_likely(matcher.open, label, all_lines, at) } else { none }
        matcher.read_ending(at, likely else find_named(matcher.open, label, _ => true))
      }
      :blank | :comment | :statement => {}
    }
  }

  matcher.abandon_from(0, none)
  take matcher.mismatches
}

// `named` is the position among the open blocks of the one that the ending names.
fn Matcher.read_ending(edit self, at: Size, named: Size?) {
  if named is some(position) {
    @abandon_from(position + 1, at)
    @open.truncate(position)
  } else {
    // It closes nothing, since if it's a spare one, that would put every later ending out of step.
    @mismatches.push(:unknown_ending(at, @open.last()?.at))
  }
}

// Reports and closes the open blocks from position `first` inward, the innermost first.
fn Matcher.abandon_from(edit self, first: Size, outer_ending: Size?) {
  for inner in reverse first..@open.size {
    @mismatches.push(:left_open(@open[inner].at, outer_ending))
  }

  @open.truncate(first)
}

// A whole header beats the start of one. Otherwise `end loop` could never name `loop:` from inside
// `loop over rows:`, and a forgotten ending would be blamed on the wrong block.
fn find_named(open: [OpenBlock], label: [Word], is_eligible: pure fn(OpenBlock) -> Bool) -> Size? {
  open.find_last_where(block => are_same(block.header, label) and is_eligible(block))
    else open.find_last_where(block => starts_with(block.header, label) and is_eligible(block))
}

fn find_likely(open: [OpenBlock], label: [Word], all_lines: [Line], ending: Size) -> Size? {
  find_named(open, label, block => not hints.looks_over(all_lines, block.at, block.outdent, ending))
}
