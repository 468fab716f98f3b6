// Says when the endings of the named form match, for claims. None of it runs, and none of it looks
// at indentation. Each number is a position in the list of lines.

import ./grouping { may_continue }
import ./lines { Line }
import ./words { said_by }

// Does every ending close the innermost open chain, every branch continue it, and every chain get
// closed?
pub spec fn is_well_matched(all_lines: [Line]) -> Bool {
  matches_up_to(all_lines, all_lines.size) and open_before(all_lines, all_lines.size).is_empty()
}

pub spec fn matches_up_to(all_lines: [Line], end: Int) -> Bool {
  every at in 0..min(end, all_lines.size) {
    match all_lines[at].kind {
      :ending => closes_innermost(all_lines, at, open_before(all_lines, at))
      :branch => continues_innermost(all_lines, at, open_before(all_lines, at))
      :blank | :comment | :statement | :header => true
    }
  }
}

// The headers of the chains that are open, outermost first, if each ending closes just one.
pub spec fn open_before(all_lines: [Line], end: Int) -> List<Int> {
  claim every header in result { 0 <= header < min(end, all_lines.size) }

  line = all_lines.get(end - 1) else return []
  open = open_before(all_lines, end - 1)
  match line.kind {
    :header => open + [end - 1]
    :ending => open[..max(open.size - 1, 0)]
    :blank | :comment | :statement | :branch => open
  }
}

pub spec fn closes_innermost(all_lines: [Line], ending: Int, open: [Int]) -> Bool {
  innermost = open.last() else return false
  names(all_lines, ending, open, innermost)
}

pub spec fn continues_innermost(all_lines: [Line], branch: Int, open: [Int]) -> Bool {
  innermost = open.last() else return false
  continues(all_lines, branch, innermost)
}

// May the branch continue that header's chain?
pub spec fn continues(all_lines: [Line], branch: Int, header: Int) -> Bool {
  all_lines.get(branch) is some(line)
    and all_lines.get(header) is some(first)
    and may_continue(line, first)
}

// An ending names the open chains whose whole header it repeats, or if there are none, all it fits.
pub spec fn names(all_lines: [Line], ending: Int, open: [Int], header: Int) -> Bool {
  repeats(all_lines, ending, header)
    or (fits(all_lines, ending, header) and not open.any(at => repeats(all_lines, ending, at)))
}

pub spec fn fits(all_lines: [Line], ending: Int, header: Int) -> Bool {
  said_at(all_lines, ending).is_prefix_of(said_at(all_lines, header))
}

pub spec fn repeats(all_lines: [Line], ending: Int, header: Int) -> Bool {
  said_at(all_lines, ending) == said_at(all_lines, header)
}

pub spec fn said_at(all_lines: [Line], at: Int) -> List<List<u8>> {
  if all_lines.get(at) is some(line) { said_by(line) } else { [] }
}

// Two files whose lines say the same, however they're laid out, both match or both don't.
pub proof fn layout_is_ignored(a: [Line], b: [Line]) {
  require a.size == b.size
  require every at in 0..a.size {
    a[at].kind == b[at].kind and said_by(a[at]) == said_by(b[at])
  }

  require every at in 0..a.size, header in 0..at {
    if a[at].kind == :branch { continues(a, at, header) == continues(b, at, header) }
  }

  claim is_well_matched(a) == is_well_matched(b)

  prove every end in 0..=a.size { open_before(a, end) == open_before(b, end) }
}
