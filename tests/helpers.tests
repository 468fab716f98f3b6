// Short ways to ask the library about a source, which the tests of several modules share.

import ../endings { Form, check_with }
import ../src/branches { BranchRules, no_rules }
import ../src/indented
import ../src/lines
import ../src/named
import ../src/tokens
import ./language { usual_rules }

// The sentence of each problem. There are none if the source is accepted.
pub fn sentences(source: Str, form: Form, rules: BranchRules = no_rules) -> List<Text> {
  check_with(source, form, rules).map(problem => problem.text())
}

// How many chains each line is inside, under the usual branch rules.
pub fn depths(source: Str, form: Form) -> List<Int> {
  all_tokens = tokens.split(source)
  all_lines = branches.mark(lines.group(all_tokens), usual_rules())
  rows = match form {
    :indented => indented.read_rows(all_lines)
    :named => named.read_rows(all_lines)
  }

  rows.map(row => Int(row.depth))
}
