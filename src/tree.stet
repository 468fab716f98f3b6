// The block tree, which both forms are read into and written from. It's kept as a flat list of
// lines with depths, so that no nesting is too deep for the caller's stack.
//
// In this tree, a chain counts as one block. Its first header opens it, and each of its branches is
// one of the lines inside it.

import ./lines { Line }
import ./spelling { is_well_formed, is_spellable }
import ./words { Word, bytes_of, said_by }

pub data Row {
  line: Line,
  // How many blocks the line is inside. A header and an ending are outside their own block.
  depth: Size,
}

pub data Block { header: List<Word>, depth: Size }

// Lists the blocks in the order of their headers.
pub fn blocks(rows: [Row]) -> List<Block> {
  claim are_blocks_of(result, rows)
  claim if are_well_formed(rows) {
    every block in result { is_spellable(block.header) }
  }

  var found = List<Block>()
  for Row { line, depth } in rows {
    // Each header so far could be spelled in an ending.
    invariant if are_well_formed(rows) {
      every block in found { is_spellable(block.header) }
    }

    if line.kind == :header { found.push(Block { header: words.of_line(line), depth }) }
  }

  found
}

// A header or a branch, and the lines that follow it until its chain's next branch or its end.
pub data Span {
  // The positions of its own row, and of its chain's first header.
  start: Size,
  chain_start: Size,
  // Where its chain comes in the list of blocks.
  block: Size,
  // The last of its lines that isn't blank, which may be its chain's ending.
  last_line: Size,
}

// Lists the spans in the order that they start.
pub fn spans(rows: [Row]) -> List<Span> {
  proved require is_tree(rows)
  claim result.map(span => Int(span.start)) == span_starts(rows, rows.size)
  claim every span in result { knows_its_chain(rows, span) }

  var found = List<Span>(), open = List<Size>(), chains: Size = 0, previous_line: Size = 0
  for at, Row { line, depth } in rows {
    invariant every span in found { knows_its_chain(rows, span) }
    invariant chains == block_number(rows, at) and open.size == depth_after(rows, at - 1)
    invariant are_latest(rows, at, found, open)

    while open.size > depth and open.pop() is some(closed) {
      invariant every span in found { knows_its_chain(rows, span) }
      invariant open.size >= depth and are_latest(rows, at, found, open)

      found[closed].last_line = if line.kind == :ending { line.last_number } else { previous_line }
    }

    if line.kind == :header {
      open.push(found.size)
      found.push(Span { start: at, chain_start: at, block: chains, last_line: line.number })
      chains += 1
    } else if line.kind == :branch {
      before = replace(edit open[depth - 1], found.size)
      found[before].last_line = previous_line
      found.push(Span { ..found[before], start: at })
    }

    if line.kind != :blank { previous_line = line.last_number }
  }

  for closed in open {
    invariant every span in found { knows_its_chain(rows, span) }

    found[closed].last_line = previous_line
  }

  found
}

// The rest is for claims.

// Is the row at `at` inside the block that the row at `header` opens?
pub spec fn is_inside(rows: [Row], header: Int, at: Int) -> Bool {
  0 <= header < at < rows.size
    and rows[header].line.kind == :header
    and every row in header + 1..at + 1 { rows[row].depth > rows[header].depth }
}

// Do the depths start at 0, and rise only by one, just after a header?
pub spec fn is_tree(rows: [Row]) -> Bool {
  every at in 0..rows.size { rows[at].depth <= depth_after(rows, at - 1) }
}

pub spec fn depth_after(rows: [Row], at: Int) -> Int {
  row = rows.get(at) else return 0
  if row.line.kind == :header { row.depth + 1 } else { row.depth }
}

pub spec fn has_lines(rows: [Row], all_lines: [Line]) -> Bool {
  rows.size == all_lines.size and every at, row in rows { row.line == all_lines[at] }
}

// Is there a block for each header, in order, with its words and its depth?
pub spec fn are_blocks_of(found: [Block], rows: [Row]) -> Bool {
  headers = rows.filter(row => row.line.kind == :header)
  found.size == headers.size and every at, block in found {
    bytes_of(block.header) == said_by(headers[at].line) and block.depth == headers[at].depth
  }
}

// Where the block that a row opens comes in the list of blocks.
pub spec fn block_number(rows: [Row], header: Int) -> Int {
  rows[..header.clamp(0, rows.size)].count(row => row.line.kind == :header)
}

// The positions of the headers and the branches before `end`.
pub spec fn span_starts(rows: [Row], end: Int) -> List<Int> {
  range_list(0, end).filter(at => rows.get(at)?.line.kind is some(:header | :branch))
}

// With no branches, each span starts at a block's header, and they come in the same order.
pub proof fn spans_are_blocks(rows: [Row], end: Int) {
  spec starts = span_starts(rows, end)
  spec headers = rows[..end].filter(row => row.line.kind == :header)

  require 0 <= end <= rows.size, every row in rows { row.line.kind != :branch }

  claim starts.size == headers.size
  claim every at, start in starts {
    rows.get(start) == headers[at] and block_number(rows, start) == at
  }

  if end > 0 { spans_are_blocks(rows, end - 1) }
}

// A header starts its own chain. A branch is in that of the last header that's one level out.
pub spec fn chain_start_of(rows: [Row], at: Int) -> Int? {
  row = try rows.get(at)
  if row.line.kind == :header { at } else { last_header(rows, at, row.depth - 1) }
}

spec fn last_header(rows: [Row], end: Int, depth: Int) -> Int? {
  claim if result is some(at) { 0 <= at < min(end, rows.size) }

  row = try rows.get(end - 1)
  if row.line.kind == :header and row.depth == depth {
    end - 1
  } else {
    last_header(rows, end - 1, depth)
  }
}

// Is each open span in the chain that started last at its level?
spec fn are_latest(rows: [Row], end: Int, found: [Span], open: [Size]) -> Bool {
  every level, at in open {
    at < found.size and last_header(rows, end, level) == found[at].chain_start
  }
}

spec fn knows_its_chain(rows: [Row], span: Span) -> Bool {
  chain_start_of(rows, span.start) == span.chain_start
    and span.block == block_number(rows, span.chain_start)
}

pub spec fn are_well_formed(rows: [Row]) -> Bool {
  every row in rows { is_well_formed(row.line) }
}

pub spec fn text_of(rows: [Row]) -> [u8] { rows.flat_map(row => lines.text_of(row.line)) }
