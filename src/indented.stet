// The form in which indentation says where a block ends.

import ./branches { stray_branch }
import ./grouping
import ./indentation {
  first_code, holds, is_allowed, is_branch_at, is_open, is_under, is_well_indented, keeps_comments,
  reaches, stays_in,
}
import ./lexicon { is_indent }
import ./lines { Line, is_deeper }
import ./problems { refusal }
import ./tree { Row, has_lines, is_inside, is_tree }

part proofs/indented

const usual_step = "    "

// Stops at the first problem, since one missing colon would otherwise be reported on every line.
pub fn read_rows(take all_lines: List<Line>) -> List<Row> {
  spec given = old all_lines

  claim succeeds == is_well_indented(given)
  claim if fails refusal {
    refusal.problems is [problem]
      and any at, line in given { line.number == problem.line and not is_allowed(given, at) }
  }

  // A line is in just the chains that hold it.
  claim if succeeds {
    has_lines(result, given) and is_tree(result) and shows_indentation(result, given)
  }

  var rows = List<Row>(), open = List<OpenChain>()
  var comment_depth: Size = 0  // Once a comment has left a chain, the next can't go back in.
  for at, line in take all_lines {
    invariant has_lines(rows, given[..at]) and every row in 0..at { is_allowed(given, row) }
    invariant open == open_chains(given, at) and comment_depth == commented_depth(given, at)

    // The lemmas take it from here, and show that these depths are the right ones.
    invariant every row in 0..at { rows[row].depth == reached_depth(given, row) }

    proof lines_up_as_allowed(given, at)
    match line.kind {
      :blank => rows.push(Row { line, depth: 0 })
      :comment => {
        comment_depth = depth_by_indent(open[..comment_depth], line)
        rows.push(Row { line, depth: comment_depth })
      }
      :statement | :header | :branch => {
        line_up(edit open, line)
        rows.push(Row { line, depth: open.size })
        if line.kind == :header { open.push(OpenChain { header: line }) }
        comment_depth = open.size
      }
      :ending => fail refusal(line.number, :unexpected_ending)
    }
  }

  spec reached = rows
  bridge_gaps(edit rows)
  proof bridged_rows_are_right(reached, rows, given)
  rows
}

// A comment or a blank line can't end a chain that goes on after it.
fn bridge_gaps(edit rows: List<Row>) {
  claim is_bridged(old rows, rows, 0)

  for at in reverse 1..rows.size {
    if not rows[at - 1].line.is_code() {
      rows[at - 1].depth = max(rows[at - 1].depth, rows[at].depth)
    }
  }
}

// Drops the endings. Indentation that already shows the tree is kept, and the rest is mended.
pub fn write(rows: [Row]) -> Text {
  spec has_indents = every row in rows { is_indent(row.line.indent) }

  claim if has_indents { is_reindented(rows, result) }

  next_code = next_code_rows(rows)
  default_step = first_step(rows, next_code) else usual_step

  var text = "", bodies: List<Body> = [Body { indent: "", is_moved: false }]
  var follows_ending = false
  spec var layout = Layout { indents: [] }
  for at, Row { line, depth } in rows {
    invariant layout.indents.size == at and text == with_indents(rows, layout.indents)
    invariant if has_indents {
      layout.indents.all(indent => is_indent(indent)) and bodies.all(body => is_indent(body.indent))
    }

    // A branch is inside its chain, but lines up with the first header.
    level = if line.kind == :branch { depth - 1 } else { depth }
    spec var used: Text = line.indent
    match line.kind {
      :blank => add_line(edit text, line, line.indent)
      :comment => {
        precedes_ending = next_code[at] is some(next) and rows[next].line.kind == :ending
        indent = comment_indent(line, bodies, follows_ending, precedes_ending)
        add_line(edit text, line, indent)
        spec used = indent
      }
      :statement => add_line(edit text, line, bodies[level].indent)
      :header | :branch => {
        bodies.truncate(level + 1)
        add_line(edit text, line, bodies[level].indent)
        first = first_in_body(rows, next_code, at)
        bodies.push(plan_body(line, bodies[level].indent, first, default_step))
      }
      :ending => {
        bodies.truncate(level + 1)
        add_comments(edit text, line, bodies[level].indent)
      }
    }

    spec layout = Layout {
      indents: layout.indents
        + [if line.is_code() { bodies[level].indent.bytes } else { used.bytes }],
    }

    if line.kind != :blank { follows_ending = line.kind == :ending }
  }

  text
}

// Each branch starts a new body, which may have an indentation of its own.
type OpenChain { header: Line, body_indent: Str? = none }

fn depth_by_indent(open: [OpenChain], line: Line) -> Size {
  claim result == chains_over(open, line)

  innermost = open.find_last_where(chain => {
    is_deeper(line.indent, chain.header.indent) or is_branch_of(line, chain)
  }) else return 0

  innermost + 1
}

fn is_branch_of(line: Line, chain: OpenChain) -> Bool {
  line.kind == :branch and line.indent == chain.header.indent
}

// Closes the chains that a line of code has left, and checks that it lines up with its neighbors.
fn line_up(edit open: List<OpenChain>, line: Line) {
  from line
  claim succeeds == lines_up(old open, line)
  claim if succeeds { open == around_code(old open, line) }
  claim if fails refusal {
    refusal.problems is [problem] and problem.line == line.number
  }

  depth = depth_by_indent(open, line)
  open.truncate(depth)

  var expected: Str = ""
  if depth > 0 {
    edit chain = open[depth - 1]
    if is_branch_of(line, chain) {
      if not line.may_continue(chain.header) { fail stray_branch(line) }
      chain.body_indent = none
      return
    }

    expected = chain.body_indent else line.indent
    chain.body_indent = expected
  }

  if line.indent != expected {
    is_step_in = is_deeper(line.indent, expected)
    fail refusal(line.number, if is_step_in { :unexpected_indent } else { :uneven_indent })
  }

  if line.kind == :branch { fail stray_branch(line) }
}

// How a block's lines are written. It's moved if they don't keep the indentation that they had.
type Body { indent: Text, is_moved: Bool }

// For each row, finds the next one that has code.
fn next_code_rows(rows: [Row]) -> List<Size?> {
  var next = List<Size?>.filled(rows.size, none)
  for at in reverse 1..rows.size {
    next[at - 1] = if rows[at].line.is_code() { at } else { next[at] }
  }

  next
}

// Returns the indentation of the first code in a block, or none if the block has no code.
fn first_in_body(rows: [Row], next_code: [Size?], header: Size) -> Str? {
  from rows

  next = try next_code[header]
  if rows[next].line.kind is :branch | :ending { none } else { rows[next].line.indent }
}

// Returns what `indent` adds to `outer`, if it's deeper.
fn step_between(outer: Str, indent: Str) -> Str? {
  from indent

  if is_deeper(indent, outer) { indent.strip_prefix(outer) } else { none }
}

fn first_step(rows: [Row], next_code: [Size?]) -> Str? {
  from rows
  claim if result is some(step) and rows.all(row => is_indent(row.line.indent)) { is_indent(step) }

  for at, row in rows {
    first = first_in_body(rows, next_code, at) else continue
    if row.line.kind is :header | :branch and step_between(row.line.indent, first) is some(step) {
      return step
    }
  }

  none
}

fn plan_body(header: Line, header_indent: Str, first: Str?, default_step: Str) -> Body {
  if first is some(old_indent) {
    indent = header_indent + (step_between(header.indent, old_indent) else default_step)
    Body { indent, is_moved: indent != old_indent }
  } else {
    Body { indent: header_indent + default_step, is_moved: header_indent != header.indent }
  }
}

// A comment stays where its author put it, unless its block has moved, or it would be read back as
// part of another block.
fn comment_indent(
  comment: Line,
  bodies: [Body],
  follows_ending: Bool,
  precedes_ending: Bool,
) -> Str {
  body = bodies[bodies.size - 1]
  would_fall_in = follows_ending and is_deeper(comment.indent, body.indent)
  would_fall_out = precedes_ending and not is_deeper(comment.indent, bodies[bodies.size - 2].indent)
  if body.is_moved or would_fall_in or would_fall_out { body.indent } else { comment.indent }
}

// Continued lines move with their first line. A line break inside a string is part of that token,
// so what follows it never moves.
fn add_line(edit text: Text, line: Line, indent: Str) {
  claim text == old text + moved(line, indent)

  text.add(line.line_break)
  text.add(indent)

  for at, token in line.tokens {
    starts_a_line = at > 0 and line.tokens[at - 1].kind == :line_break
    if starts_a_line
        and token.kind != :line_break
        and token.text.strip_prefix(line.indent) is some(rest) {
      text.add(indent)
      text.add(rest)
    } else {
      text.add(token.text)
    }
  }
}

// Gives each comment on an ending a line of its own.
fn add_comments(edit text: Text, ending: Line, indent: Str) {
  claim text == old text + comments_on(ending, indent)

  for token in ending.tokens {
    if token.kind == :comment { text.add("{ending.line_break}{indent}{token.text}") }
  }
}

// The rest is for claims.

// Is the text these rows, with other indentation perhaps, and with just the comments of the
// endings?
pub spec fn is_reindented(rows: [Row], text: [u8]) -> Bool {
  any layout: Layout {
    layout.indents.size == rows.size
      and layout.indents.all(indent => is_indent(indent))
      and text == with_indents(rows, layout.indents)
  }
}

spec data Layout { indents: List<List<u8>> }

spec fn with_indents(rows: [Row], indents: [List<u8>]) -> [u8] {
  indent = indents.last() else return []
  row = rows.get(indents.size - 1) else return []
  with_indents(rows, indents[..indents.size - 1])
    + if row.line.kind == :ending { comments_on(row.line, indent) } else { moved(row.line, indent) }
}

spec fn comments_on(ending: Line, indent: [u8]) -> [u8] {
  ending.tokens
    .filter(token => token.kind == :comment)
    .flat_map(token => ending.line_break.bytes + indent + token.text)
}

spec fn moved(line: Line, indent: [u8]) -> [u8] {
  line.line_break + indent + moved_tokens(line, indent, line.tokens.size)
}

// Only the start of a continued line changes, and then only by the same change of indentation.
spec fn moved_tokens(line: Line, indent: [u8], end: Int) -> [u8] {
  token = line.tokens.get(end - 1) else return []
  moves = line.tokens.get(end - 2)?.kind == :line_break
    and token.kind != :line_break
    and token.text.starts_with(line.indent)
  moved_tokens(line, indent, end - 1)
    + if moves { indent + token.text.bytes[line.indent.size..] } else { token.text.bytes }
}

pub spec fn shows_indentation(rows: [Row], all_lines: [Line]) -> Bool {
  every header in 0..rows.size, at in 0..rows.size {
    is_inside(rows, header, at) == holds(all_lines, header, at)
  }
}
