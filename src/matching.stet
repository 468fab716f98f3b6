// Pairs each ending with the block that it names.

import ./lines { Line }
import ./words { Word, are_same, starts_with }

// Each number is a position in the list of lines.
pub type Mismatch =
  | left_open(header: Size, outer_ending: Size?)
  | unknown_ending(ending: Size, innermost: Size?)

pub fn find_mismatches(all_lines: [Line]) -> List<Mismatch> {
  var matcher = Matcher {}
  for at, line in all_lines {
    match line.kind {
      :header => matcher.open.push(OpenBlock { at, header: words.of_line(line) })
      :ending => matcher.read_ending(at, words.of_line(line))
      :blank | :comment | :statement => {}
    }
  }

  matcher.abandon_from(0, none)
  take matcher.mismatches
}

type OpenBlock { at: Size, header: List<Word> }

type Matcher { open: List<OpenBlock> = [], mismatches: List<Mismatch> = [] }

fn Matcher.read_ending(edit self, at: Size, label: [Word]) {
  if find_named(@open, label) is some(named) {
    @abandon_from(named + 1, at)
    @open.truncate(named)
  } else {
    // It closes nothing, since if it's a spare one, that would put every later ending out of step.
    @mismatches.push(:unknown_ending(at, @open.last()?.at))
  }
}

// Reports and closes the open blocks from position `first` inward, the innermost first.
fn Matcher.abandon_from(edit self, first: Size, outer_ending: Size?) {
  for inner in reverse first..@open.size {
    @mismatches.push(:left_open(@open[inner].at, outer_ending))
  }

  @open.truncate(first)
}

// A whole header beats the start of one. Otherwise `end loop` could never name `loop:` from inside
// `loop over rows:`, and a forgotten ending would be blamed on the wrong block.
fn find_named(open: [OpenBlock], label: [Word]) -> Size? {
  open.find_last_where(block => are_same(block.header, label))
    else open.find_last_where(block => starts_with(block.header, label))
}
