// What the indentation of the named form suggests about where a chain was meant to end. It only
// helps to explain a mismatch, and never decides whether there is one.

import ./lines { Line }
import ./pairing { Pairing }

// Finds the first line of code that steps back out of a header's indented body. Returns none if the
// body isn't indented, or runs to the end of the file. A branch that lines up doesn't step out, and
// nor does anything up to the line that `lasts_until` gives for this header or an inner one.
pub fn find_outdent(all_lines: [Line], header: Size, lasts_until: fn(Size) -> Size) -> Size? {
  last_kept = lasts_until(header)
  var leftmost = header, has_body = false, at = header + 1
  while all_lines.get(at) is some(line) {
    if line.kind != :blank and is_right_of(line, all_lines[leftmost]) {
      has_body = true
    } else if line.is_code() and at > last_kept and not is_branch_under(line, all_lines[leftmost]) {
      return if has_body { at } else { none }
    }

    if line.kind == :header { at = lasts_until(at) }

    // If a branch has to stay although it's further left, so does its body.
    if all_lines[at].kind == :branch and is_right_of(all_lines[leftmost], all_lines[at]) {
      leftmost = at
    }

    at += 1
  }

  none
}

// Does a chain look as if it was over before this ending came?
pub fn looks_over(all_lines: [Line], header: Size, outdent: Size?, ending: Size) -> Bool {
  is_right_of(all_lines[header], all_lines[ending]) or (outdent is some(at) and at < ending)
}

// For each first header, gives the position of its chain's last line, and for any other line, its
// own. For a chain that's left open, that's a guess at the line that its ending should follow. The
// guesses nest, with each other and with the chains that have endings, and they leave each branch
// directly inside a chain that it may continue.
pub fn guess_last_lines(all_lines: [Line], pairing: Pairing) -> List<Size> {
  // Each guess is at or after its header, and before what showed its ending to be missing.
  claim result.size == all_lines.size
  claim every header, last in result { is_in_range(all_lines, pairing, header, last) }

  chains = find_chains(all_lines, pairing)
  var last_lines = List<Size>()
  var around = List<Extent>()  // The chains around this one once they're mended, outermost first.
  for header, line in all_lines {
    if line.kind != :header {
      last_lines.push(header)
      continue
    }

    while around.last() is some(outer) and outer.last < header { _ = around.pop() }

    last = if pairing.unpaired.get(header) is some(:left_open(_, outer_ending)) {
      var limit: Size = outer_ending else all_lines.size
      if around.last() is some(outer) { limit = min(limit, outer.last + 1) }

      lost = LostEnding { header, limit, outer_header: around.last()?.header }
      last_in_chain(all_lines, header, min(limit, lost.find_end(all_lines, chains) else limit))
    } else {
      chains.endings.get(header) else panic("it has an ending")
    }

    last_lines.push(last)
    around.push(Extent { header, last })
  }

  last_lines
}

type Extent { header: Size, last: Size }

// The ending and the branches of each first header, as the file was read.
type Chains { endings: Map<Size, Size> = Map(), branches: Map<Size, List<Size>> = Map() }

fn Chains.branches_of(self, header: Size) -> [Size] {
  from self

  if @branches.get(header) is some(found) { found } else { [] }
}

fn find_chains(all_lines: [Line], pairing: Pairing) -> Chains {
  var chains = Chains {}
  for at, line in all_lines {
    if line.kind is not :branch | :ending or pairing.unpaired.has(at) { continue }

    header = pairing.owners[at] else panic("it continued or closed a chain")
    if line.kind == :branch {
      chains.branches.get_or_insert(header, []).push(at)
    } else {
      chains.endings[header] = at
    }
  }

  chains
}

// The chain at `header` has to end before `limit`. Any of its branches that come after its ending
// go to the chain around it, and so do those of the inner chains that end with it.
type LostEnding { header: Size, limit: Size, outer_header: Size? }

// Finds the first line that looks as if it comes after the chain.
fn LostEnding.find_end(self, all_lines: [Line], chains: Chains) -> Size? {
  outdent = find_outdent(all_lines, @header, at => {
    chains.endings.get(at) else @last_kept_branch(all_lines, chains, at) else at
  })

  // A branch that's further left is a hint even if the body isn't indented.
  last_kept = @last_kept_branch(all_lines, chains, @header) else @header
  branch = chains.branches_of(@header).first_where(at => at > last_kept) else return outdent
  min(branch, outdent else branch)
}

// Of the branches of this chain or an inner one, finds the last that can't come after the ending.
fn LostEnding.last_kept_branch(self, all_lines: [Line], chains: Chains, header: Size) -> Size? {
  chains.branches_of(header).last_where(at => {
    branch = all_lines[at]
    looks_inside =
      is_branch_under(branch, all_lines[header]) or is_branch_under(branch, all_lines[@header])
    can_move = @outer_header is some(outer) and branch.may_continue(all_lines[outer])
    at < @limit and (looks_inside or not can_move)
  })
}

// Finds the last line before `end` that's code, or a comment that's indented under the header.
fn last_in_chain(all_lines: [Line], header: Size, end: Size) -> Size {
  claim header <= result < min(end, all_lines.size)

  last = all_lines[header..end].find_last_where(line => {
    line.is_code() or (line.kind == :comment and is_right_of(line, all_lines[header]))
  })

  header + (last else panic("the header is code"))
}

// Is it a branch that's no further left than the header?
fn is_branch_under(line: Line, header: Line) -> Bool {
  line.kind == :branch and not is_right_of(header, line)
}

fn is_right_of(line: Line, other: Line) -> Bool { line.indent.size > other.indent.size }

spec fn is_in_range(all_lines: [Line], pairing: Pairing, header: Size, last: Int) -> Bool {
  if all_lines.get(header)?.kind == :header
      and pairing.unpaired.get(header) is some(:left_open(_, outer_ending)) {
    header <= last < min(outer_ending else all_lines.size, all_lines.size)
  } else {
    true
  }
}
