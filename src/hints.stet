// What the indentation of the named form suggests about where a block was meant to end. It only
// helps to explain a mismatch, and never decides whether there is one.

import ./lines { Line }
import ./matching { Mismatch }

// Finds the first line of code that steps back out of a header's indented body. Returns none if the
// body isn't indented, or runs to the end of the file. It skips each inner block whose header has
// an entry in `endings`.
pub fn find_outdent(all_lines: [Line], header: Size, endings: Map<Size, Size>) -> Size? {
  var has_body = false, at = header + 1
  while all_lines.get(at) is some(line) {
    if line.kind != :blank and is_right_of(line, all_lines[header]) {
      has_body = true
    } else if line.is_code() {
      return if has_body { at } else { none }
    }

    at = (endings.get(at) else at) + 1
  }

  none
}

// Does a block look as if it was over before this ending came?
pub fn looks_over(all_lines: [Line], header: Size, outdent: Size?, ending: Size) -> Bool {
  is_right_of(all_lines[header], all_lines[ending]) or (outdent is some(at) and at < ending)
}

// For each block that's left open, guesses the position of the line that its ending should follow.
// The guesses nest, with each other and with the blocks that have endings.
pub fn guess_last_lines(all_lines: [Line], mismatches: [Mismatch]) -> Map<Mismatch, Size> {
  claim are_in_range(all_lines, result)

  endings = pair_endings(all_lines, mismatches)
  var guesses = Map<Mismatch, Size>()
  var around = List<Size>()  // The guesses for the blocks around this one, outermost first.
  for mismatch in mismatches.sorted_by(each => each.position()) {
    :left_open(header, outer_ending) = mismatch else continue
    while around.last() is some(last) and last < header { _ = around.pop() }

    var end: Size = outer_ending else all_lines.size
    if around.last() is some(last) { end = min(end, last + 1) }
    if find_outdent(all_lines, header, endings) is some(outdent) { end = min(end, outdent) }

    guess = last_in_block(all_lines, header, end)
    guesses[mismatch] = guess
    around.push(guess)
  }

  guesses
}

// Maps each header that has an ending to that ending.
fn pair_endings(all_lines: [Line], mismatches: [Mismatch]) -> Map<Size, Size> {
  unpaired = Set.of(mismatches.map(mismatch => mismatch.position()))
  var endings = Map<Size, Size>(), open = List<Size>()
  for at, line in all_lines {
    if unpaired.has(at) { continue }
    if line.kind == :header { open.push(at) }
    if line.kind == :ending { endings[open.pop() else panic("it closed a block")] = at }
  }

  endings
}

// Finds the last line before `end` that's code, or a comment that's indented under the header.
fn last_in_block(all_lines: [Line], header: Size, end: Size) -> Size {
  claim header <= result < min(end, all_lines.size)

  last = all_lines[header..end].find_last_where(line => {
    line.is_code() or (line.kind == :comment and is_right_of(line, all_lines[header]))
  })

  header + (last else panic("the header is code"))
}

fn is_right_of(line: Line, other: Line) -> Bool { line.indent.size > other.indent.size }

// Is each guess at or after its header, and before what showed its ending to be missing?
pub spec fn are_in_range(all_lines: [Line], guesses: Map<Mismatch, Size>) -> Bool {
  every mismatch, last in guesses {
    mismatch is :left_open(header, outer_ending)
      and header <= last < min(outer_ending else all_lines.size, all_lines.size)
  }
}
