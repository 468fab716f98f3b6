// The form in which a closing line names the chain that it ends.

import ./accounts { is_told_by }
import ./labels
import ./lines { Line, ending_word }
import ./matching
import ./nesting { is_well_matched, open_before }
import ./reports
import ./sounds { heard, sound_of }
import ./tree { Row, chain_number, has_lines, is_inside, is_tree }
import ./words { Word, bytes_of, said_by }

part proofs/named

// Refuses a file whose endings or branches don't match.
pub fn read_rows(take all_lines: List<Line>) -> List<Row> {
  spec given = old all_lines

  claim succeeds == is_well_matched(given)
  claim if fails refusal {
    not refusal.problems.is_empty() and is_told_by(given, refusal.problems)
  }

  // A line is in just the chains that are open both before it and after it.
  claim if succeeds {
    has_lines(result, given) and is_tree(result) and shows_endings(result, given)
  }

  mismatches = matching.find_mismatches(all_lines)
  if not mismatches.is_empty() { fail reports.explain(all_lines, mismatches) }

  var rows = List<Row>(), depth: Size = 0
  for at, line in take all_lines {
    invariant depth == open_before(given, at).size and has_lines(rows, given[..at])

    if line.kind == :ending { depth -= 1 }
    rows.push(Row { line, depth })
    if line.kind == :header { depth += 1 }
  }

  proof depths_show_endings(rows, given)
  rows
}

// Adds an ending to each chain of rows that have none, and changes nothing else.
pub fn write(rows: [Row]) -> Text {
  proved require is_tree(rows)

  // Each chain gets its own label, just after its last row.
  claim result == written(rows, labels.choose(tree.chains(rows)))
  claim name_their_chains(rows, labels.choose(tree.chains(rows)))
  claim sound_apart(rows, labels.choose(tree.chains(rows)))
  claim avoid_other_headers(rows, labels.choose(tree.chains(rows)))

  chosen = labels.choose(tree.chains(rows))
  proof labels_name_their_chains(rows, tree.chains(rows), chosen)
  proof labels_sound_apart(rows, tree.chains(rows), chosen)
  proof labels_avoid_other_headers(rows, tree.chains(rows), chosen)
  line_break = if rows.size > 1 { rows[1].line.line_break } else { "\n" }

  var text = "", headers_written = 0
  var endings = List<Text>()  // These are for the open chains, outermost first.
  for at, Row { line, depth } in rows {
    invariant text == with_endings(rows, chosen, at) and headers_written == chain_number(rows, at)
    invariant endings.map(ending => ending.bytes) == waiting(rows, chosen, at)

    proof closes_what_ends(rows, chosen, at)
    close_chains(edit text, edit endings, depth)
    add_line(edit text, line)

    if line.kind == :header {
      endings.push("{line_break}{line.indent}{spell_ending(chosen[headers_written])}")
      headers_written += 1
    }
  }

  proof closes_what_ends(rows, chosen, rows.size)
  close_chains(edit text, edit endings, 0)
  text
}

fn add_line(edit text: Text, line: Line) {
  claim text == old text + lines.text_of(line)

  text.add(line.line_break)
  text.add(line.indent)
  for token in line.tokens { text.add(token.text) }
}

// Writes the endings of all but the outermost `depth` chains, the innermost first.
fn close_chains(edit text: Text, edit endings: List<Text>, depth: Size) {
  spec kept = min(depth, (old endings).size)

  claim endings == (old endings)[..kept]
  claim text == old text + inside_out((old endings).map(ending => ending.bytes)[kept..])

  while endings.size > depth and endings.pop() is some(ending) { text.add(ending) }
}

fn spell_ending(label: [Word]) -> Text {
  claim result == spelled_ending(label)

  if label.is_empty() { ending_word } else { "{ending_word} {words.spell(label)}" }
}

// The rest is for claims.

pub spec fn shows_endings(rows: [Row], all_lines: [Line]) -> Bool {
  every header in 0..rows.size, at in 0..rows.size {
    is_inside(rows, header, at)
      == (open_before(all_lines, at).has(header) and open_before(all_lines, at + 1).has(header))
  }
}

// The rows as they were, each after the endings of the chains that stop short of it.
pub spec fn written(rows: [Row], chosen: [List<Word>]) -> [u8] {
  with_endings(rows, chosen, rows.size) + endings_before(rows, chosen, rows.size)
}

spec fn with_endings(rows: [Row], chosen: [List<Word>], end: Int) -> [u8] {
  row = rows.get(end - 1) else return []
  with_endings(rows, chosen, end - 1)
    + endings_before(rows, chosen, end - 1)
    + lines.text_of(row.line)
}

// The endings of the chains whose last row is just before `at`, the innermost first.
spec fn endings_before(rows: [Row], chosen: [List<Word>], at: Int) -> [u8] {
  ended = range_list(0, at)
    .filter(header => lasts_until(rows, header, at) and not is_inside(rows, header, at))
  inside_out(ended.map(header => ending_of(rows, chosen, header)))
}

spec fn lasts_until(rows: [Row], header: Int, end: Int) -> Bool {
  (header == end - 1 and rows.get(header)?.line.kind == :header) or is_inside(rows, header, end - 1)
}

// A chain's ending is a line of its own, which lines up with its header and has its label.
spec fn ending_of(rows: [Row], chosen: [List<Word>], header: Int) -> [u8] {
  line_break = rows.get(1)?.line.line_break else "\n"
  line_break
    + (rows.get(header)?.line.indent else "")
    + spelled_ending(label_of(rows, chosen, header))
}

// Does each label close its own chain, and differ from that of any other header around it?
pub spec fn name_their_chains(rows: [Row], chosen: [List<Word>]) -> Bool {
  every header in 0..rows.size {
    if rows[header].line.kind == :header { names_its_chain(rows, chosen, header) }
  }
}

spec fn names_its_chain(rows: [Row], chosen: [List<Word>], header: Int) -> Bool {
  row = rows.get(header) else return false
  said = said_by(row.line)
  label = bytes_of(label_of(rows, chosen, header))
  label.is_prefix_of(said) and label.is_empty() == said.is_empty() and every outer in 0..header {
    if is_inside(rows, outer, header) and said_by(rows[outer].line) != said {
      label != said_by(rows[outer].line) and label != bytes_of(label_of(rows, chosen, outer))
    }
  }
}

// If one chain is inside another and their headers sound different, do their labels too?
pub spec fn sound_apart(rows: [Row], chosen: [List<Word>]) -> Bool {
  every outer in 0..rows.size, inner in 0..rows.size {
    if is_inside(rows, outer, inner)
        and rows[inner].line.kind == :header
        and sound_of(said_by(rows[outer].line)) != sound_of(said_by(rows[inner].line)) {
      heard(label_of(rows, chosen, outer)) != heard(label_of(rows, chosen, inner))
    }
  }
}

// Is a label the whole header of a chain, anywhere in the file, only if its own header is the same?
pub spec fn avoid_other_headers(rows: [Row], chosen: [List<Word>]) -> Bool {
  every own in 0..rows.size, other in 0..rows.size {
    if rows[own].line.kind == :header
        and rows[other].line.kind == :header
        and said_by(rows[own].line) != said_by(rows[other].line) {
      bytes_of(label_of(rows, chosen, own)) != said_by(rows[other].line)
    }
  }
}

pub spec fn label_of(rows: [Row], chosen: [List<Word>], header: Int) -> [Word] {
  chosen.get(chain_number(rows, header)) else []
}

pub spec fn spelled_ending(label: [Word]) -> [u8] {
  if label.is_empty() { "end" } else { "end " + words.spelled(label) }
}

spec fn inside_out(endings: [List<u8>]) -> [u8] {
  if endings.is_empty() { [] } else { inside_out(endings[1..]) + endings[0] }
}
