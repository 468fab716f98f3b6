// The block tree, which both forms are read into and written from. It's kept as a flat list of
// lines with depths, so that no nesting is too deep for the caller's stack.
//
// In this tree, a chain counts as one block. Its first header opens it, and each of its branches is
// one of the lines inside it.

import ./lines { Line }
import ./spelling { is_sound, is_spellable }
import ./words { Word, bytes_of, said_by }

pub data Row {
  line: Line,
  // How many blocks the line is inside. A header and an ending are outside their own block.
  depth: Size,
}

pub data Block {
  header: List<Word>,
  depth: Size,
  first_line: Size,
  // The last of its lines that isn't blank, which in the named form is its ending.
  last_line: Size,
}

// Lists the blocks in the order of their headers.
pub fn blocks(rows: [Row]) -> List<Block> {
  claim are_blocks_of(result, rows)
  claim if are_sound(rows) {
    every block in result { is_spellable(block.header) }
  }

  var found = List<Block>(), open = List<Size>(), previous_line: Size = 0
  for Row { line, depth } in rows {
    // Each header so far could be spelled in an ending.
    invariant if are_sound(rows) {
      every block in found { is_spellable(block.header) }
    }

    if line.kind == :blank { continue }

    while open.size > depth and open.pop() is some(closed) {
      found[closed].last_line = if line.kind == :ending { line.last_number } else { previous_line }
    }

    if line.kind == :header {
      open.push(found.size)
      first_line = line.number
      found.push(Block { header: words.of_line(line), depth, first_line, last_line: first_line })
    }

    previous_line = line.last_number
  }

  for closed in open { found[closed].last_line = previous_line }
  found
}

// The rest is for claims.

// Is the row at `at` inside the block that the row at `header` opens?
pub spec fn is_inside(rows: [Row], header: Int, at: Int) -> Bool {
  0 <= header < at < rows.size
    and rows[header].line.kind == :header
    and every row in header + 1..at + 1 { rows[row].depth > rows[header].depth }
}

// Do the depths start at 0, and rise only by one, just after a header?
pub spec fn is_tree(rows: [Row]) -> Bool {
  every at in 0..rows.size { rows[at].depth <= depth_after(rows, at - 1) }
}

pub spec fn depth_after(rows: [Row], at: Int) -> Int {
  row = rows.get(at) else return 0
  if row.line.kind == :header { row.depth + 1 } else { row.depth }
}

pub spec fn has_lines(rows: [Row], all_lines: [Line]) -> Bool {
  rows.size == all_lines.size and every at, row in rows { row.line == all_lines[at] }
}

// Is there a block for each header, in order, with its words, its depth and its first line?
pub spec fn are_blocks_of(found: [Block], rows: [Row]) -> Bool {
  headers = rows.filter(row => row.line.kind == :header)
  found.size == headers.size and every at, block in found {
    bytes_of(block.header) == said_by(headers[at].line)
      and block.depth == headers[at].depth
      and block.first_line == headers[at].line.number
  }
}

// Where the block that a row opens comes in the list of blocks.
pub spec fn block_number(rows: [Row], header: Int) -> Int {
  rows[..header.clamp(0, rows.size)].count(row => row.line.kind == :header)
}

pub spec fn are_sound(rows: [Row]) -> Bool {
  every row in rows { is_sound(row.line) }
}

pub spec fn text_of(rows: [Row]) -> [u8] { rows.flat_map(row => lines.text_of(row.line)) }
