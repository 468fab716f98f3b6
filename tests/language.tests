// The branch rules that the tests use.

import ../src/branches { BranchRule, BranchRules }

pub const usual_pairs: List<(Text, Text)> = [("if", "elif"), ("if", "else"), ("try", "except")]

// Here `else` may continue two kinds of chain, which don't share their other branches.
pub const shared_pairs: List<(Text, Text)> = usual_pairs + [("try", "else")]

pub fn rules_of(pairs: [(Text, Text)]) -> BranchRules {
  BranchRules(pairs.map(((opening, branch)) => BranchRule { opening, branch })) catch e {
    panic("{e}")
  }
}

pub fn usual_rules() -> BranchRules { rules_of(usual_pairs) }

// With no rules, and with some.
pub const languages: List<List<(Text, Text)>> = [[], shared_pairs]
