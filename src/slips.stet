// Refuses the lines that sound like an ending or a branch, but would be read as other code.

import ./branches { BranchRules }
import ./grouping
import ./lines { Line }
import ./problems { refusal }
import ./words

// Reports the first one alone.
pub fn check(all_lines: [Line], rules: BranchRules) {
  claim succeeds == not all_lines.any(line => is_slip(line, rules))
  claim if fails refused {
    refused.problems is [problem]
      and problem.line == all_lines.first_where(line => is_slip(line, rules))?.number
  }

  for line in all_lines {
    if line.has_capital_end() {
      fail refusal(line.number, :capital_end(words.spell_code(line)))
    }

    if not rules.opening_words(line.first_word()).is_empty() and not line.has_colon() {
      fail refusal(line.number, :colonless_branch(words.spell_code(line)))
    }
  }
}

// The rest is for claims.

// Is it an ending with a capital in its `end`, or a branch with no colon outside brackets and
// strings?
pub spec fn is_slip(line: Line, rules: BranchRules) -> Bool {
  grouping.has_capital_end(line.tokens)
    or (not rules.opening_words(line.first_word()).is_empty()
      and not grouping.has_colon(line.tokens))
}
