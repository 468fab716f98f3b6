// The editor's rules for which headers, such as `else`, continue the block before them.

import ./lexicon
import ./lines { Line, ending_word }
import ./problems { Refusal, refusal, shorten }
import ./tokens
import ./words

// Lets a header that starts with `branch` continue a chain that starts with `opening`.
pub data BranchRule { opening: Text, branch: Text }

// A language's branch rules, which have been checked.
pub type BranchRules {
  // The opening words of each branch word.
  openings: Map<Text, List<Text>>,
}

// Why branch rules were refused.
pub type BadRule =
  | not_a_name(Text)
  // One of the words is `end`.
  | reserved_word
  | both_opening_and_branch(Text)

pub BadRule is Shown {
  fn text(self) -> Text {
    match self {
      :not_a_name(word) =>
        "\"{shorten(word)}\" cannot be in a branch rule, since it is not one name."
      :reserved_word => "\"{ending_word}\" cannot be in a branch rule, since it starts an ending."
      :both_opening_and_branch(word) =>
        "\"{shorten(word)}\" cannot be both an opening word and a branch word."
    }
  }
}

pub const no_rules = BranchRules { openings: Map() }

// Checks the rules. A word may be in several of them.
export fn BranchRules.new(pairs: [BranchRule]) -> BranchRules fails BadRule {
  claim succeeds == are_allowed(pairs)

  // It has just the pairs that were given.
  claim if succeeds {
    every opening: Text, branch: Text {
      result.opening_words(branch).has(opening) == pairs.has(BranchRule { opening, branch })
    }
  }

  var openings = Map<Text, List<Text>>()
  for at, pair in pairs {
    invariant every word: Text {
      openings.has(word) == pairs[..at].any(done => done.branch == word)
    }

    check_word(pair.opening)
    check_word(pair.branch)
    openings.get_or_insert(pair.branch, []).push(pair.opening)
  }

  if pairs.first_where(pair => openings.has(pair.opening)) is some(pair) {
    fail BadRule.both_opening_and_branch(pair.opening)
  }

  BranchRules { openings }
}

// Turns each header whose first word is a branch word into a branch.
pub fn mark(take all_lines: List<Line>, rules: BranchRules) -> List<Line> {
  claim result == marked(old all_lines, rules)

  if rules.openings.is_empty() { return all_lines }

  for edit line in all_lines {
    if line.kind != :header { continue }
    opening_words = rules.opening_words(line.first_word())
    if not opening_words.is_empty() { line = Line { ..line, kind: :branch, opening_words } }
  }

  all_lines
}

// Refuses a file for a branch that has nothing to continue.
pub fn stray_branch(branch: Line) -> Refusal {
  refusal(branch.number, :stray_branch(words.spell(words.of_line(branch))))
}

// There are none unless `word` is a branch word.
pub fn BranchRules.opening_words(self, word: Str) -> [Text] {
  from self

  if @openings.get(word) is some(found) { found } else { [] }
}

fn check_word(word: Str) {
  claim succeeds == is_allowed(word)

  found = tokens.split(word) catch _ { fail BadRule.not_a_name(word) }
  if found.size != 1 or found[0].kind != :name { fail BadRule.not_a_name(word) }
  if word == ending_word { fail BadRule.reserved_word }
}

// The rest is for claims.

pub spec fn marked(all_lines: [Line], rules: BranchRules) -> List<Line> {
  all_lines.map(line => {
    opening_words = rules.opening_words(line.first_word())
    is_branch = line.kind == :header and not opening_words.is_empty()
    if is_branch { Line { ..line, kind: :branch, opening_words } } else { line }
  })
}

// The calls that take no rules share `no_rules` with their claims, so this says what it means.
pub proof fn no_rules_make_no_branch(all_lines: [Line]) {
  claim marked(all_lines, no_rules) == all_lines
}

spec fn are_allowed(pairs: [BranchRule]) -> Bool {
  every pair in pairs {
    is_allowed(pair.opening)
      and is_allowed(pair.branch)
      and every other in pairs { other.branch != pair.opening }
  }
}

// Is it one name, and not `end`?
spec fn is_allowed(word: [u8]) -> Bool {
  lexicon.first_token(word) is some((:name, size)) and size == word.size and word != "end"
}
