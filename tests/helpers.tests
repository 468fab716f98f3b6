// Short ways to ask the library about a source, which the tests of several modules share.

import ../endings { Form, check_with }
import ../src/branches { BranchRules, no_rules }

// The sentence of each problem. There are none if the source is accepted.
pub fn sentences(source: Str, form: Form, rules: BranchRules = no_rules) -> List<Text> {
  check_with(source, form, rules).map(problem => problem.text())
}
