// Explains the mismatches of a file in the named form, as the problems that its caller is told of.

import ./accounts { is_account_of, reported, tell_each }
import ./branches
import ./colons
import ./differences { Comparer }
import ./hints
import ./lines { Line }
import ./matching { Mismatch }
import ./pairing { Pairing }
import ./problems { LeftOpen, Problem, ProblemKind, Quote, Refusal, SoundAlike, UnknownEnding }
import ./words

// Reports every mismatch, in the order that a reader would come upon them. But the first branch
// with nothing to continue is reported alone.
pub fn explain(all_lines: [Line], mismatches: [Mismatch]) -> Refusal {
  proved require is_account_of(all_lines, mismatches)
  claim tell_each(all_lines, reported(mismatches), result.problems)

  if matching.find_stray(mismatches) is some(at) { return branches.stray_branch(all_lines[at]) }

  proof accounts.each_line_is_reported_once(all_lines, mismatches)
  pairing = Pairing(all_lines, mismatches)
  last_lines = hints.guess_last_lines(all_lines, pairing)
  lost_colons = colons.find_lost(all_lines, pairing)

  var reporter = Reporter { all_lines }
  var found = List<Problem>()
  for at, mismatch in mismatches {
    invariant reporter.all_lines == all_lines and tell_each(all_lines, mismatches[..at], found)

    kind: ProblemKind = match mismatch {
      :left_open(header, outer_ending) =>
        :left_open(reporter.left_open(header, outer_ending, last_lines[header]))
      :unknown_ending(ending, innermost, alike) =>
        :unknown_ending(reporter.unknown_ending(ending, innermost, alike, lost_colons.get(ending)))
      :stray_branch(_) => panic("it's reported alone")
    }

    found.push(Problem { line: all_lines[mismatch.position()].number, kind })
  }

  Refusal { problems: found }
}

// Turns positions in the list of lines into what a problem says of them. Many problems can name one
// long line, so it keeps what it has worked out about each.
type Reporter {
  all_lines: [Line],
  quoted: Map<Size, Text> = Map(),
  comparer: Comparer = Comparer(),
}

fn Reporter.left_open(edit self, header: Size, outer_ending: Size?, last: Size) -> LeftOpen {
  LeftOpen {
    header: spell_line(@all_lines[header]),
    outer_ending: outer_ending.map(at => @quote(at)),
    after_line: @all_lines[last].last_number,
  }
}

fn Reporter.unknown_ending(
  edit self,
  ending: Size,
  innermost: Size?,
  alike: Size?,
  lost_colon: Size?,
) -> UnknownEnding {
  UnknownEnding {
    ending: spell_line(@all_lines[ending]),
    innermost: innermost.map(at => @quote(at)),
    sounds_like: alike.map(header => SoundAlike {
      header: @quote(header),
      difference: @comparer.difference(@all_lines, ending, header),
    }),
    lost_colon: lost_colon.map(at => @quote(at)),
  }
}

fn Reporter.quote(edit self, at: Size) -> Quote {
  line = @all_lines[at]
  Quote {
    line: line.number,
    text: @quoted.get_or_insert_by(at, () => problems.shorten(spell_line(line))),
  }
}

// Writes a line's code on one line, and leaves off the colon of a header or a branch.
fn spell_line(line: Line) -> Text {
  if line.kind is :header | :branch {
    words.spell(words.of_line(line))
  } else {
    words.spell_code(line)
  }
}
