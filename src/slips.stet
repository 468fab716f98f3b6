// Lines that sound like a branch, but would be read as other code.

import ./branches { BranchRules }
import ./grouping
import ./lines { Line }

// Does it start with a branch word, and have no colon outside brackets and strings?
pub spec fn is_slip(line: Line, rules: BranchRules) -> Bool {
  not rules.opening_words(line.first_word()).is_empty() and not grouping.has_colon(line.tokens)
}
