// The branch rules that the tests use.

import ../src/branches { BranchRule, BranchRules }

pub const usual_pairs: List<(Text, Text)> = [("if", "elif"), ("if", "else"), ("try", "except")]

pub fn rules_of(pairs: [(Text, Text)]) -> BranchRules {
  BranchRules(pairs.map(((opening, branch)) => BranchRule { opening, branch }))
}

pub fn usual_rules() -> BranchRules {
  rules_of(usual_pairs) catch e { panic("{e}") }
}
