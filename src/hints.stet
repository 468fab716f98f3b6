// What the indentation of the named form suggests about where a block was meant to end. It only
// helps to explain a mismatch, and never decides whether there is one.

import ./lines { Line }

// Finds the first line of code that steps back out of a header's indented body. Returns none if the
// body isn't indented, or runs to the end of the file.
pub fn find_outdent(all_lines: [Line], header: Size) -> Size? {
  var has_body = false
  for at in header + 1..all_lines.size {
    line = all_lines[at]
    if line.kind == :blank { continue }

    if is_right_of(line, all_lines[header]) {
      has_body = true
    } else if line.is_code() {
      return if has_body { at } else { none }
    }
  }

  none
}

// Does a block look as if it was over before this ending came?
pub fn looks_over(all_lines: [Line], header: Size, outdent: Size?, ending: Size) -> Bool {
  is_right_of(all_lines[header], all_lines[ending]) or (outdent is some(at) and at < ending)
}

// Guesses the number of the line that a block's missing ending should follow. `limit` is the
// position of the line that showed it to be missing.
pub fn guess_last_line(all_lines: [Line], header: Size, limit: Size) -> Size {
  end = min(find_outdent(all_lines, header) else limit, limit)
  last = all_lines[header..end].last_where(line => {
    line.is_code() or (line.kind == :comment and is_right_of(line, all_lines[header]))
  })

  (last else panic("the header is code")).last_number
}

fn is_right_of(line: Line, other: Line) -> Bool { line.indent.size > other.indent.size }
