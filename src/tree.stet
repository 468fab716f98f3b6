// The block tree, which both forms are read into and written from. It's kept as a flat list of
// lines with depths, so that no nesting is too deep for the caller's stack.

import ./lines { Line }
import ./words { Word }

pub data Row {
  line: Line,
  // How many blocks the line is inside. A header and an ending are outside their own block.
  depth: Size,
}

pub data Block {
  header: List<Word>,
  depth: Size,
  first_line: Size,
  // The last of its lines that isn't blank, which in the named form is its ending.
  last_line: Size,
}

// Lists the blocks in the order of their headers.
pub fn blocks(rows: [Row]) -> List<Block> {
  var found = List<Block>(), open = List<Size>(), previous_line: Size = 0
  for Row { line, depth } in rows {
    if line.kind == :blank { continue }

    while open.size > depth and open.pop() is some(closed) {
      found[closed].last_line = if line.kind == :ending { line.last_number } else { previous_line }
    }

    if line.kind == :header {
      open.push(found.size)
      first_line = line.number
      found.push(Block { header: words.of_line(line), depth, first_line, last_line: first_line })
    }

    previous_line = line.last_number
  }

  for closed in open { found[closed].last_line = previous_line }
  found
}

// The rest is for claims.

// Is the row at `at` inside the block that the row at `header` opens?
pub spec fn is_inside(rows: [Row], header: Int, at: Int) -> Bool {
  0 <= header < at < rows.size
    and rows[header].line.kind == :header
    and every row in header + 1..at + 1 { rows[row].depth > rows[header].depth }
}

// Do the depths start at 0, and rise only by one, just after a header?
pub spec fn is_tree(rows: [Row]) -> Bool {
  every at in 0..rows.size { rows[at].depth <= depth_after(rows, at - 1) }
}

pub spec fn depth_after(rows: [Row], at: Int) -> Int {
  row = rows.get(at) else return 0
  if row.line.kind == :header { row.depth + 1 } else { row.depth }
}

pub spec fn has_lines(rows: [Row], all_lines: [Line]) -> Bool {
  rows.size == all_lines.size and every at, row in rows { row.line == all_lines[at] }
}
