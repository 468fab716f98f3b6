// Why the named form is read into the right chains, and why each ending is written in its place.

part of named

spec fn depth_of(all_lines: [Line], at: Int) -> Int {
  min(open_before(all_lines, at).size, open_before(all_lines, at + 1).size)
}

proof fn depths_show_endings(rows: [Row], all_lines: [Line]) {
  require has_lines(rows, all_lines), every at, row in rows { row.depth == depth_of(all_lines, at) }
  claim is_tree(rows) and shows_endings(rows, all_lines)

  prove every header in 0..rows.size, at in 0..rows.size {
    is_inside(rows, header, at)
      == (open_before(all_lines, at).has(header) and open_before(all_lines, at + 1).has(header))
  } by {
    stays_open(rows, all_lines, header, at)
  }
}

proof fn stays_open(rows: [Row], all_lines: [Line], header: Int, end: Int) {
  spec open = open_before(all_lines, end)

  require has_lines(rows, all_lines), every at, row in rows { row.depth == depth_of(all_lines, at) }
  require 0 <= header < rows.size, 0 <= end <= rows.size

  claim open.has(header)
    == (rows[header].line.kind == :header
      and (header == end - 1 or is_inside(rows, header, end - 1)))
  claim every level, at in open { rows[at].depth == level }

  if end > 0 { stays_open(rows, all_lines, header, end - 1) }
}

// The headers of the chains that are open as the writer comes to row `end`.
spec fn unended(rows: [Row], end: Int) -> List<Int> {
  row = rows.get(end - 1) else return []
  open = unended(rows, end - 1)
  open[..min(row.depth, open.size)] + if row.line.kind == :header { [end - 1] } else { [] }
}

spec fn waiting(rows: [Row], chosen: [List<Word>], end: Int) -> List<List<u8>> {
  unended(rows, end).map(header => ending_of(rows, chosen, header))
}

proof fn unended_has_depths(rows: [Row], end: Int) {
  require is_tree(rows), 0 <= end <= rows.size
  claim unended(rows, end).size == tree.depth_after(rows, end - 1)
  claim every level, header in unended(rows, end) { rows.get(header)?.depth == level }

  if end > 0 { unended_has_depths(rows, end - 1) }
}

proof fn cut_by_depth(rows: [Row], headers: [Int], first: Int, depth: Int) {
  spec cut = (depth - first).clamp(0, headers.size)

  require every level, header in headers { rows.get(header)?.depth == first + level }

  claim headers.filter(header => (rows.get(header)?.depth else 0) < depth) == headers[..cut]
  claim headers.filter(header => (rows.get(header)?.depth else 0) >= depth) == headers[cut..]

  if headers.size > 0 {
    cut_by_depth(rows, headers[..headers.size - 1], first, depth)
  }
}

proof fn split_by_row(rows: [Row], at: Int, end: Int) {
  spec depth = rows.get(at)?.depth else 0
  spec open = range_list(0, end).filter(header => lasts_until(rows, header, at))

  require 0 <= end <= at <= rows.size

  claim range_list(0, end).filter(header => lasts_until(rows, header, at + 1))
    == open.filter(header => (rows.get(header)?.depth else 0) < depth)
  claim range_list(0, end)
      .filter(header => lasts_until(rows, header, at) and not is_inside(rows, header, at))
    == open.filter(header => (rows.get(header)?.depth else 0) >= depth)

  if end > 0 { split_by_row(rows, at, end - 1) }
}

proof fn unended_are_open(rows: [Row], end: Int) {
  require is_tree(rows), 0 <= end <= rows.size
  claim unended(rows, end) == range_list(0, end).filter(header => lasts_until(rows, header, end))

  if end > 0 {
    unended_are_open(rows, end - 1)
    unended_has_depths(rows, end - 1)
    split_by_row(rows, end - 1, end - 1)
    cut_by_depth(rows, unended(rows, end - 1), 0, rows[end - 1].depth)
  }
}

proof fn closes_what_ends(rows: [Row], chosen: [List<Word>], at: Int) {
  spec depth = rows.get(at)?.depth else 0

  require is_tree(rows), 0 <= at <= rows.size

  claim depth <= unended(rows, at).size
  claim endings_before(rows, chosen, at) == inside_out(waiting(rows, chosen, at)[depth..])

  unended_are_open(rows, at)
  unended_has_depths(rows, at)
  split_by_row(rows, at, at)
  cut_by_depth(rows, unended(rows, at), 0, depth)
}

spec fn header_rows(rows: [Row]) -> List<Row> { rows.filter(row => row.line.kind == :header) }

proof fn header_has_a_chain(rows: [Row], header: Int) {
  require rows.get(header)?.line.kind == :header
  claim header_rows(rows).get(chain_number(rows, header)) == rows[header]
}

proof fn chains_between_are_deeper(rows: [Row], outer: Int, last: Int) {
  require last == outer or is_inside(rows, outer, last)
  require rows.get(outer)?.line.kind == :header
  claim chain_number(rows, outer) < chain_number(rows, last + 1) <= header_rows(rows).size
  claim every at in chain_number(rows, outer) + 1..chain_number(rows, last + 1) {
    header_rows(rows)[at].depth > rows[outer].depth
  }

  if last > outer { chains_between_are_deeper(rows, outer, last - 1) }
  if rows[last].line.kind == :header { header_has_a_chain(rows, last) }
}

proof fn nested_rows_are_rivals(rows: [Row], chains: [tree.Chain], outer: Int, inner: Int) {
  require tree.are_chains_of(chains, rows), is_inside(rows, outer, inner)
  require rows[inner].line.kind == :header, said_by(rows[outer].line) != said_by(rows[inner].line)
  claim labels.are_rivals(chains, chain_number(rows, outer), chain_number(rows, inner))

  header_has_a_chain(rows, inner)
  chains_between_are_deeper(rows, outer, inner - 1)
}

proof fn labels_name_their_chains(rows: [Row], chains: [tree.Chain], chosen: [List<Word>]) {
  require tree.are_chains_of(chains, rows), chosen == labels.choose(chains)
  claim name_their_chains(rows, chosen)

  prove every header in 0..rows.size {
    if rows[header].line.kind == :header { names_its_chain(rows, chosen, header) }
  } by {
    header_has_a_chain(rows, header)
    at = chain_number(rows, header)
    prove every outer in 0..header {
      if is_inside(rows, outer, header)
          and said_by(rows[outer].line) != said_by(rows[header].line) {
        bytes_of(chosen[at]) != said_by(rows[outer].line)
          and bytes_of(chosen[at]) != bytes_of(label_of(rows, chosen, outer))
      }
    } by {
      nested_rows_are_rivals(rows, chains, outer, header)
      words.compare_by_bytes(chosen[at], chains[chain_number(rows, outer)].header)
      words.compare_by_bytes(chosen[chain_number(rows, outer)], chosen[at])
    }
  }
}

proof fn labels_sound_apart(rows: [Row], chains: [tree.Chain], chosen: [List<Word>]) {
  require tree.are_chains_of(chains, rows), chosen == labels.choose(chains)
  claim sound_apart(rows, chosen)

  prove every outer in 0..rows.size, inner in 0..rows.size {
    if is_inside(rows, outer, inner)
        and rows[inner].line.kind == :header
        and sound_of(said_by(rows[outer].line)) != sound_of(said_by(rows[inner].line)) {
      heard(label_of(rows, chosen, outer)) != heard(label_of(rows, chosen, inner))
    }
  } by {
    header_has_a_chain(rows, outer)
    header_has_a_chain(rows, inner)
    nested_rows_are_rivals(rows, chains, outer, inner)
  }
}

proof fn labels_avoid_other_headers(rows: [Row], chains: [tree.Chain], chosen: [List<Word>]) {
  require tree.are_chains_of(chains, rows), chosen == labels.choose(chains)
  claim avoid_other_headers(rows, chosen)

  prove every own in 0..rows.size, other in 0..rows.size {
    if rows[own].line.kind == :header
        and rows[other].line.kind == :header
        and said_by(rows[own].line) != said_by(rows[other].line) {
      bytes_of(label_of(rows, chosen, own)) != said_by(rows[other].line)
    }
  } by {
    header_has_a_chain(rows, own)
    words.compare_by_bytes(chosen[chain_number(rows, own)], chains[chain_number(rows, own)].header)
  }
}
