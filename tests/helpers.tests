// Short ways to ask the library about a source, which the tests of several modules share.

import ../endings { Block, Form, check_with, outline_with }
import ../src/branches { BranchRules, no_rules }
import ../src/indented
import ../src/lines
import ../src/named
import ../src/tokens
import ./language { rules_of, usual_rules }

// The sentence of each problem. There are none if the source is accepted.
pub fn sentences(source: Str, form: Form, rules: BranchRules = no_rules) -> List<Text> {
  check_with(source, form, rules).map(problem => problem.text())
}

// How many chains each line is inside, under the usual branch rules.
pub fn depths(source: Str, form: Form) -> List<Int> {
  all_tokens = tokens.split(source)
  all_lines = branches.mark(lines.group(all_tokens), usual_rules())
  rows = match form {
    :indented => indented.read_rows(all_lines)
    :named => named.read_rows(all_lines)
  }

  rows.map(row => Int(row.depth))
}

// Each chain's first block, with its last line moved on to the chain's ending.
pub fn chains_of(source: Str, pairs: [(Text, Text)]) -> List<Block> {
  blocks = outline_with(source, :named, rules_of(pairs))
  blocks.filter(block => block.branch_of is none).map(first => {
    last_line = blocks.last_where(block => block.branch_of == first.first_line)?.last_line
    Block { ..first, last_line: last_line else first.last_line }
  })
}
