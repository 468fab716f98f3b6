// The form in which a closing line names the block that it ends.

import ./accounts { is_told_by, tells }
import ./hints
import ./labels
import ./lines { Line, ending_word }
import ./matching { Mismatch }
import ./nesting { is_well_matched, open_before }
import ./problems { LeftOpen, Problem, Quote, Refusal, UnknownEnding }
import ./tree { Row, has_lines, is_tree }
import ./words { Word }

// Reports every mismatch, in the order that a reader would come upon them.
pub fn read_rows(take all_lines: List<Line>) -> List<Row> {
  spec given = old all_lines

  claim succeeds == is_well_matched(given)
  claim if fails refusal {
    not refusal.problems.is_empty() and is_told_by(given, refusal.problems)
  }

  // A line is in just the blocks that are open both before it and after it.
  claim if succeeds {
    has_lines(result, given) and is_tree(result) and shows_endings(result, given)
  }

  mismatches = matching.find_mismatches(all_lines)
  if not mismatches.is_empty() {
    fail Refusal { problems: mismatches.map(mismatch => describe(all_lines, mismatch)) }
  }

  var rows = List<Row>(), depth: Size = 0
  for at, line in take all_lines {
    invariant depth == open_before(given, at).size and has_lines(rows, given[..at])
    invariant every row in 0..at { rows[row].depth == depth_of(given, row) }

    if line.kind == :ending { depth -= 1 }
    rows.push(Row { line, depth })
    if line.kind == :header { depth += 1 }
  }

  proof depths_show_endings(rows, given)
  rows
}

// Adds an ending to each block of rows that have none, and changes nothing else.
pub fn write(rows: [Row]) -> Text {
  chosen = labels.choose(tree.blocks(rows))
  line_break = if rows.size > 1 { rows[1].line.line_break } else { "\n" }

  var text = "", headers_written = 0
  var endings = List<Text>()  // These are for the open blocks, outermost first.
  for Row { line, depth } in rows {
    while endings.size > depth and endings.pop() is some(ending) { text.add(ending) }

    text.add(line.line_break)
    text.add(line.indent)
    for token in line.tokens { text.add(token.text) }

    if line.kind == :header {
      endings.push("{line_break}{line.indent}{spell_ending(chosen[headers_written])}")
      headers_written += 1
    }
  }

  while endings.pop() is some(ending) { text.add(ending) }
  text
}

fn spell_ending(label: [Word]) -> Text {
  if label.is_empty() { ending_word } else { "{ending_word} {words.spell(label)}" }
}

fn describe(all_lines: [Line], mismatch: Mismatch) -> Problem {
  claim tells(all_lines, mismatch, result)

  match mismatch {
    :left_open(header, outer_ending) => {
      block = LeftOpen {
        header: quote(all_lines[header]).text,
        outer_ending: outer_ending.map(at => quote(all_lines[at])),
        after_line: hints.guess_last_line(all_lines, header, outer_ending else all_lines.size),
      }

      Problem { line: all_lines[header].number, kind: :left_open(block) }
    }
    :unknown_ending(ending, innermost) => {
      unknown = UnknownEnding {
        ending: quote(all_lines[ending]).text,
        innermost: innermost.map(at => quote(all_lines[at])),
      }

      Problem { line: all_lines[ending].number, kind: :unknown_ending(unknown) }
    }
  }
}

fn quote(line: Line) -> Quote {
  said = words.of_line(line)
  text = if line.kind == :ending { spell_ending(said) } else { words.spell(said) }
  Quote { line: line.number, text }
}

pub spec fn shows_endings(rows: [Row], all_lines: [Line]) -> Bool {
  every header in 0..rows.size, at in 0..rows.size {
    tree.is_inside(rows, header, at)
      == (open_before(all_lines, at).has(header) and open_before(all_lines, at + 1).has(header))
  }
}

spec fn depth_of(all_lines: [Line], at: Int) -> Int {
  min(open_before(all_lines, at).size, open_before(all_lines, at + 1).size)
}

proof fn depths_show_endings(rows: [Row], all_lines: [Line]) {
  require has_lines(rows, all_lines), every at, row in rows { row.depth == depth_of(all_lines, at) }
  claim is_tree(rows) and shows_endings(rows, all_lines)

  prove every header in 0..rows.size, at in 0..rows.size {
    tree.is_inside(rows, header, at)
      == (open_before(all_lines, at).has(header) and open_before(all_lines, at + 1).has(header))
  } by {
    stays_open(rows, all_lines, header, at)
    stays_open(rows, all_lines, header, at + 1)
  }
}

proof fn stays_open(rows: [Row], all_lines: [Line], header: Int, end: Int) {
  spec open = open_before(all_lines, end)

  require has_lines(rows, all_lines), every at, row in rows { row.depth == depth_of(all_lines, at) }
  require 0 <= header < rows.size, 0 <= end <= rows.size

  claim open.has(header)
    == (rows[header].line.kind == :header
      and (header == end - 1 or tree.is_inside(rows, header, end - 1)))
  claim every level, at in open { rows[at].depth == level }

  if end > 0 { stays_open(rows, all_lines, header, end - 1) }
}
