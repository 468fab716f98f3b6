// Why the reader of the indented form puts each line in the right chains. First come the reader's
// steps as functions, and then the lemmas that tie those to indentation.stet, which has no stack.

part of indented

spec fn chains_over(open: [OpenChain], line: Line) -> Int {
  claim 0 <= result <= open.size
  claim result == 0 or stays_in(line, open[result - 1].header.indent)
  claim every level in result..open.size { not stays_in(line, open[level].header.indent) }

  (open.find_last_where(chain => stays_in(line, chain.header.indent)) else -1) + 1
}

spec fn lines_up(open: [OpenChain], line: Line) -> Bool {
  innermost =
    open.get(chains_over(open, line) - 1) else return line.kind != :branch and line.indent == ""
  if line.kind == :branch {
    line.indent == innermost.header.indent and grouping.may_continue(line, innermost.header)
  } else {
    line.indent == (innermost.body_indent else line.indent)
  }
}

spec fn around_code(open: [OpenChain], line: Line) -> List<OpenChain> {
  claim result.size == chains_over(open, line)

  depth = chains_over(open, line)
  innermost = open.get(depth - 1) else return []
  body_indent: Str? = if is_branch_at(line, innermost.header.indent) {
    none
  } else {
    innermost.body_indent else line.indent
  }

  open[..depth - 1] + [OpenChain { ..innermost, body_indent }]
}

spec fn open_chains(all_lines: [Line], end: Int) -> List<OpenChain> {
  line = all_lines.get(end - 1) else return []
  open = open_chains(all_lines, end - 1)
  if not line.is_code() { return open }
  around_code(open, line) + if line.kind == :header { [OpenChain { header: line }] } else { [] }
}

spec fn open_headers(all_lines: [Line], end: Int) -> List<Int> {
  claim result.size == open_chains(all_lines, end).size
  claim every header in result { 0 <= header < min(end, all_lines.size) }

  line = all_lines.get(end - 1) else return []
  headers = open_headers(all_lines, end - 1)
  if not line.is_code() { return headers }
  headers[..chains_over(open_chains(all_lines, end - 1), line)]
    + if line.kind == :header { [end - 1] } else { [] }
}

spec fn commented_depth(all_lines: [Line], end: Int) -> Int {
  claim 0 <= result <= open_chains(all_lines, end).size

  line = all_lines.get(end - 1) else return 0
  open = open_chains(all_lines, end)
  if line.is_code() { return open.size }
  depth = commented_depth(all_lines, end - 1)
  if line.kind == :blank { depth } else { chains_over(open[..depth], line) }
}

// A line's depth before the gaps are bridged.
spec fn reached_depth(all_lines: [Line], at: Int) -> Int {
  line = all_lines.get(at) else return 0
  if line.is_code() { return chains_over(open_chains(all_lines, at), line) }
  if line.kind == :blank { 0 } else { commented_depth(all_lines, at + 1) }
}

// From `start` on, a row with no code is as deep as the next. The rest are as they were.
spec fn is_bridged(before: [Row], after: [Row], start: Int) -> Bool {
  before.size == after.size and every at, row in before {
    is_raised = start <= at < before.size - 1 and not row.line.is_code()
    after[at].line == row.line
      and after[at].depth == if is_raised { max(row.depth, after[at + 1].depth) } else { row.depth }
  }
}

proof fn stack_has_indents(all_lines: [Line], end: Int) {
  spec open = open_chains(all_lines, end)

  claim every level, header in open_headers(all_lines, end) {
    open[level].header == all_lines[header] and reached_depth(all_lines, header) == level
  }

  claim every outer in 0..open.size, inner in outer + 1..open.size {
    is_under(open[inner].header.indent, open[outer].header.indent)
  }

  if end > 0 { stack_has_indents(all_lines, end - 1) }
}

// A line that stays in one open chain stays in all those outside it.
proof fn depth_is_a_cut(all_lines: [Line], end: Int, size: Int, line: Line) {
  spec headers = open_headers(all_lines, end)

  require 0 <= size <= headers.size

  claim every level in 0..size {
    stays_in(line, all_lines[headers[level]].indent)
      == (level < chains_over(open_chains(all_lines, end)[..size], line))
  }

  stack_has_indents(all_lines, end)
}

proof fn stack_has_open_chains(all_lines: [Line], end: Int, header: Int) {
  require 0 <= end <= all_lines.size
  claim is_open(all_lines, header, end)
    == (open_headers(all_lines, end).get(reached_depth(all_lines, header)) == header)

  if end > 0 {
    stack_has_open_chains(all_lines, end - 1, header)
    depth_is_a_cut(all_lines, end - 1, open_headers(all_lines, end - 1).size, all_lines[end - 1])
  }
}

proof fn stack_is_in_order(all_lines: [Line], end: Int) {
  spec headers = open_headers(all_lines, end)

  claim every outer in 0..headers.size, inner in outer + 1..headers.size {
    headers[outer] < headers[inner]
  }
}

proof fn stack_has_bodies(all_lines: [Line], end: Int) {
  spec open = open_chains(all_lines, end)

  claim every level, header in open_headers(all_lines, end) {
    open[level].body_indent == all_lines.get(first_code(all_lines, header, end) else -1)?.indent
  }

  claim every level in 0..open.size - 1 { open[level].body_indent is not none }

  if end > 0 {
    stack_has_bodies(all_lines, end - 1)
    stack_has_indents(all_lines, end - 1)
  }
}

proof fn lines_up_as_allowed(all_lines: [Line], at: Int) {
  require 0 <= at < all_lines.size
  claim if all_lines[at].kind is :statement | :header | :branch {
    is_allowed(all_lines, at) == lines_up(open_chains(all_lines, at), all_lines[at])
  }

  if all_lines[at].is_code() {
    stack_is_in_order(all_lines, at + 1)
    stack_has_indents(all_lines, at + 1)
    stack_has_bodies(all_lines, at)
    found = indentation.innermost(all_lines, at, at)
    last = open_headers(all_lines, at).get(reached_depth(all_lines, at) - 1)
    stack_has_open_chains(all_lines, at + 1, found else -1)
    stack_has_open_chains(all_lines, at + 1, last else -1)
  }
}

proof fn comments_stay(all_lines: [Line], header: Int, end: Int) {
  require is_open(all_lines, header, end)
  claim keeps_comments(all_lines, header, end)
    == (reached_depth(all_lines, header) < commented_depth(all_lines, end))

  stack_has_open_chains(all_lines, end, header)
  if not all_lines[end - 1].is_code() {
    comments_stay(all_lines, header, end - 1)
    depth_is_a_cut(all_lines, end, commented_depth(all_lines, end - 1), all_lines[end - 1])
  }
}

proof fn depth_shows_reach(all_lines: [Line], header: Int, at: Int) {
  require is_open(all_lines, header, at), at < all_lines.size
  claim reaches(all_lines, header, at)
    == (reached_depth(all_lines, at) > reached_depth(all_lines, header))

  if all_lines[at].is_code() {
    stack_has_open_chains(all_lines, at, header)
  } else {
    comments_stay(all_lines, header, at + 1)
  }
}

spec fn are_final(reached: [Row], rows: [Row], all_lines: [Line]) -> Bool {
  has_lines(reached, all_lines)
    and is_bridged(reached, rows, 0)
    and every at, row in reached { row.depth == reached_depth(all_lines, at) }
}

proof fn depth_shows_hold(reached: [Row], rows: [Row], all_lines: [Line], header: Int, at: Int) {
  decreases all_lines.size - at
  require are_final(reached, rows, all_lines), is_open(all_lines, header, at), at < all_lines.size
  claim holds(all_lines, header, at) == (rows[at].depth > rows[header].depth)

  depth_shows_reach(all_lines, header, at)
  if not all_lines[at].is_code() and at + 1 < all_lines.size {
    depth_shows_hold(reached, rows, all_lines, header, at + 1)
  }
}

proof fn inside_is_held(reached: [Row], rows: [Row], all_lines: [Line], header: Int, at: Int) {
  require are_final(reached, rows, all_lines), 0 <= header < at < all_lines.size
  claim is_inside(rows, header, at) == holds(all_lines, header, at)

  if at > header + 1 { inside_is_held(reached, rows, all_lines, header, at - 1) }
  if is_open(all_lines, header, at) { depth_shows_hold(reached, rows, all_lines, header, at) }
}

proof fn depth_is_open(reached: [Row], rows: [Row], all_lines: [Line], at: Int) {
  decreases all_lines.size - at
  require are_final(reached, rows, all_lines), 0 <= at < all_lines.size
  claim rows[at].depth <= open_chains(all_lines, at).size

  if at + 1 < all_lines.size { depth_is_open(reached, rows, all_lines, at + 1) }
}

proof fn bridged_rows_are_right(reached: [Row], rows: [Row], all_lines: [Line]) {
  require are_final(reached, rows, all_lines)
  claim is_tree(rows) and shows_indentation(rows, all_lines)

  prove every at in 0..rows.size { rows[at].depth <= tree.depth_after(rows, at - 1) } by {
    depth_is_open(reached, rows, all_lines, at)
  }

  prove every at in 0..rows.size, header in 0..at {
    is_inside(rows, header, at) == holds(all_lines, header, at)
  } by {
    inside_is_held(reached, rows, all_lines, header, at)
  }
}
