// Says which lines a chain of the indented form holds, for claims. None of it runs, and it keeps no
// stack of open chains as the reader does. Each number is a position in the list of lines.

import ./grouping { may_continue }
import ./lines { Line }

// A chain holds each line that it reaches, and any comments and blank lines on the way there.
pub spec fn holds(all_lines: [Line], header: Int, at: Int) -> Bool {
  header < at and any last in at..all_lines.size { reaches(all_lines, header, last) }
}

// Does all of the code stay in the chain, and are the comments after it deeper than the header?
pub spec fn reaches(all_lines: [Line], header: Int, last: Int) -> Bool {
  header < last < all_lines.size
    and is_open(all_lines, header, last + 1)
    and all_lines[last].kind != :blank
    and keeps_comments(all_lines, header, last + 1)
}

// Is it a header, and does all of the code from there up to `end` stay in its chain?
pub spec fn is_open(all_lines: [Line], header: Int, end: Int) -> Bool {
  0 <= header < end <= all_lines.size
    and all_lines[header].kind == :header
    and every at in header + 1..end {
      if all_lines[at].is_code() { stays_in(all_lines[at], all_lines[header].indent) }
    }
}

// Is it deeper than the header, or a branch that lines up with it?
pub spec fn stays_in(line: Line, header_indent: [u8]) -> Bool {
  is_under(line.indent, header_indent) or is_branch_at(line, header_indent)
}

pub spec fn is_branch_at(line: Line, indent: [u8]) -> Bool {
  line.kind == :branch and line.indent == indent
}

// Are the comments between the last code and `end` all deeper than the header?
pub spec fn keeps_comments(all_lines: [Line], header: Int, end: Int) -> Bool {
  line = all_lines.get(end - 1) else return true
  outer = all_lines.get(header) else return false
  line.is_code()
    or (keeps_comments(all_lines, header, end - 1)
      and (line.kind == :blank or is_under(line.indent, outer.indent)))
}

pub spec fn is_under(indent: [u8], outer: [u8]) -> Bool {
  outer.is_prefix_of(indent) and outer.size != indent.size
}

pub spec fn is_well_indented(all_lines: [Line]) -> Bool {
  every at in 0..all_lines.size { is_allowed(all_lines, at) }
}

// Code starts at the margin, or else lines up with the first code of the innermost block it's in.
// A branch lines up with its chain's first header, and has to be one that may continue it.
pub spec fn is_allowed(all_lines: [Line], at: Int) -> Bool {
  line = all_lines.get(at) else return false
  if line.kind == :ending { return false }
  if not line.is_code() { return true }
  header = innermost(all_lines, at, at) else return line.kind != :branch and line.indent.is_empty()
  if line.kind == :branch {
    return line.indent == all_lines[header].indent and may_continue(line, all_lines[header])
  }

  line.indent == all_lines[first_code(all_lines, header, at) else at].indent
}

// The last header before `end` whose chain holds the code at `at`.
pub spec fn innermost(all_lines: [Line], at: Int, end: Int) -> Int? {
  claim if result is some(header) { 0 <= header < end and is_open(all_lines, header, at + 1) }
  claim every later in (result else -1) + 1..end { not is_open(all_lines, later, at + 1) }

  if end <= 0 { return none }
  if is_open(all_lines, end - 1, at + 1) { end - 1 } else { innermost(all_lines, at, end - 1) }
}

// The first code between a header and `end`, or if it has branches, between the last and `end`.
pub spec fn first_code(all_lines: [Line], header: Int, end: Int) -> Int? {
  claim if result is some(at) { 0 <= at < all_lines.size }

  if not 0 <= header < end - 1 < all_lines.size { return none }
  if is_branch_at(all_lines[end - 1], all_lines[header].indent) { return none }
  first_code(all_lines, header, end - 1)
    else if all_lines[end - 1].is_code() { end - 1 } else { none }
}
