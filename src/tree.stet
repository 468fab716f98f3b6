// The tree of chains, which both forms are read into and written from. It's kept as a flat list of
// lines with depths, so that no nesting is too deep for the caller's stack.

import ./lines { Line }
import ./spelling { is_well_formed, is_spellable }
import ./words { Word, bytes_of, said_by }

pub data Row {
  line: Line,
  // How many chains the line is inside. A first header and an ending are outside their own chain.
  depth: Size,
}

// A first header, the branches that continue it if there are any, and all that they hold. It has
// one ending, and each of its branches is one of the lines inside it.
pub data Chain { header: List<Word>, depth: Size }

// Lists the chains in the order of their headers.
pub fn chains(rows: [Row]) -> List<Chain> {
  claim are_chains_of(result, rows)
  claim if are_well_formed(rows) {
    every chain in result { is_spellable(chain.header) }
  }

  var found = List<Chain>()
  for Row { line, depth } in rows {
    // Each header so far could be spelled in an ending.
    invariant if are_well_formed(rows) {
      every chain in found { is_spellable(chain.header) }
    }

    if line.kind == :header { found.push(Chain { header: words.of_line(line), depth }) }
  }

  found
}

// A first header or a branch, and the lines that follow it until its chain's next branch or its
// end. The exported Block describes the same thing, in text and line numbers.
pub data Block {
  // The positions of its own row, and of its chain's first header.
  start: Size,
  chain_start: Size,
  // Where its chain comes in the list of chains.
  chain: Size,
  // The last of its lines that isn't blank, which may be its chain's ending.
  last_line: Size,
}

// Lists the blocks in the order that they start.
pub fn blocks(rows: [Row]) -> List<Block> {
  proved require is_tree(rows)
  claim result.map(block => Int(block.start)) == block_starts(rows, rows.size)
  claim every block in result { knows_its_chain(rows, block) }

  var found = List<Block>(), open = List<Size>(), chain_count: Size = 0, previous_line: Size = 0
  for at, Row { line, depth } in rows {
    invariant every block in found { knows_its_chain(rows, block) }
    invariant chain_count == chain_number(rows, at) and open.size == depth_after(rows, at - 1)
    invariant are_latest(rows, at, found, open)

    while open.size > depth and open.pop() is some(closed) {
      invariant every block in found { knows_its_chain(rows, block) }
      invariant open.size >= depth and are_latest(rows, at, found, open)

      found[closed].last_line = if line.kind == :ending { line.last_number } else { previous_line }
    }

    if line.kind == :header {
      open.push(found.size)
      found.push(Block { start: at, chain_start: at, chain: chain_count, last_line: line.number })
      chain_count += 1
    } else if line.kind == :branch {
      before = replace(edit open[depth - 1], found.size)
      found[before].last_line = previous_line
      found.push(Block { ..found[before], start: at })
    }

    if line.kind != :blank { previous_line = line.last_number }
  }

  for closed in open {
    invariant every block in found { knows_its_chain(rows, block) }

    found[closed].last_line = previous_line
  }

  found
}

// The rest is for claims.

// Is the row at `at` inside the chain that the row at `header` opens?
pub spec fn is_inside(rows: [Row], header: Int, at: Int) -> Bool {
  0 <= header < at < rows.size
    and rows[header].line.kind == :header
    and every row in header + 1..at + 1 { rows[row].depth > rows[header].depth }
}

// Do the depths start at 0, and rise only by one, just after a header?
pub spec fn is_tree(rows: [Row]) -> Bool {
  every at in 0..rows.size { rows[at].depth <= depth_after(rows, at - 1) }
}

pub spec fn depth_after(rows: [Row], at: Int) -> Int {
  row = rows.get(at) else return 0
  if row.line.kind == :header { row.depth + 1 } else { row.depth }
}

pub spec fn has_lines(rows: [Row], all_lines: [Line]) -> Bool {
  rows.size == all_lines.size and every at, row in rows { row.line == all_lines[at] }
}

// Is there a chain for each header, in order, with its words and its depth?
pub spec fn are_chains_of(found: [Chain], rows: [Row]) -> Bool {
  headers = rows.filter(row => row.line.kind == :header)
  found.size == headers.size and every at, chain in found {
    bytes_of(chain.header) == said_by(headers[at].line) and chain.depth == headers[at].depth
  }
}

// Where the chain that a row opens comes in the list of chains.
pub spec fn chain_number(rows: [Row], header: Int) -> Int {
  rows[..header.clamp(0, rows.size)].count(row => row.line.kind == :header)
}

// The positions of the headers and the branches before `end`.
pub spec fn block_starts(rows: [Row], end: Int) -> List<Int> {
  range_list(0, end).filter(at => rows.get(at)?.line.kind is some(:header | :branch))
}

// With no branches, each block starts at a chain's first header, and they come in the same order.
pub proof fn blocks_are_chains(rows: [Row], end: Int) {
  spec starts = block_starts(rows, end)
  spec headers = rows[..end].filter(row => row.line.kind == :header)

  require 0 <= end <= rows.size, every row in rows { row.line.kind != :branch }

  claim starts.size == headers.size
  claim every at, start in starts {
    rows.get(start) == headers[at] and chain_number(rows, start) == at
  }

  if end > 0 { blocks_are_chains(rows, end - 1) }
}

// A header starts its own chain. A branch is in that of the last header that's one level out.
pub spec fn chain_start_of(rows: [Row], at: Int) -> Int? {
  row = try rows.get(at)
  if row.line.kind == :header { at } else { last_header(rows, at, row.depth - 1) }
}

spec fn last_header(rows: [Row], end: Int, depth: Int) -> Int? {
  claim if result is some(at) { 0 <= at < min(end, rows.size) }

  row = try rows.get(end - 1)
  if row.line.kind == :header and row.depth == depth {
    end - 1
  } else {
    last_header(rows, end - 1, depth)
  }
}

// Is each open block in the chain that started last at its level?
spec fn are_latest(rows: [Row], end: Int, found: [Block], open: [Size]) -> Bool {
  every level, at in open {
    at < found.size and last_header(rows, end, level) == found[at].chain_start
  }
}

spec fn knows_its_chain(rows: [Row], block: Block) -> Bool {
  chain_start_of(rows, block.start) == block.chain_start
    and block.chain == chain_number(rows, block.chain_start)
}

pub spec fn are_well_formed(rows: [Row]) -> Bool {
  every row in rows { is_well_formed(row.line) }
}

pub spec fn text_of(rows: [Row]) -> [u8] { rows.flat_map(row => lines.text_of(row.line)) }
