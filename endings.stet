// Converts a program between indentation and named closing lines, such as `end loop over rows`.

import ./src/accounts { is_told_by }
import ./src/branches { BranchRules, no_rules }
import ./src/contents { comments, kept_in, shape, strings }
import ./src/indentation { is_well_indented }
import ./src/indented
import ./src/labels
import ./src/lexicon
import ./src/lines { Line }
import ./src/named
import ./src/nesting { is_well_matched }
import ./src/problems { Problem, Refusal }
import ./src/slips { is_slip }
import ./src/spelling
import ./src/tokens { Token }
import ./src/tree { Row }
import ./src/words

// How a program shows where its blocks end.
pub type Form = indented | named

// One block of a program's outline.
pub data Block {
  // Its header, on one line and without the colon.
  header: Text,
  // What `to_named` would write after `end`. All the blocks of a chain have the same one.
  label: Text,
  // How many blocks it's inside.
  depth: Size,
  first_line: Size,
  // The last of its lines that isn't blank, which in the named form is its ending, unless a branch
  // follows it.
  last_line: Size,
  // If it's a branch, the line of its chain's first header.
  branch_of: Size? = none,
}

// Converts an indented program to the named form, by adding an ending to each block.
export fn to_named(source: Str) -> Text fails Refusal {
  claim succeeds == is_valid(source, :indented, no_rules)
  claim if fails refusal { refusal.problems == check(source, :indented) }
  claim if succeeds { is_same_program(source, :indented, result, :named, no_rules) }
  claim if succeeds { only_adds_endings(source, result, no_rules) }

  to_named_with(source, no_rules)
}

// Does the same for a language with branches, and adds one ending to each chain.
export fn to_named_with(source: Str, rules: BranchRules) -> Text fails Refusal {
  claim succeeds == is_valid(source, :indented, rules)
  claim if fails refusal { refusal.problems == check_with(source, :indented, rules) }
  claim if succeeds { is_same_program(source, :indented, result, :named, rules) }
  claim if succeeds { only_adds_endings(source, result, rules) }

  convert(source, :indented, :named, rules)
}

// Converts a program with named endings to the indented form. Its own indentation doesn't have to
// be right. A comment on an ending gets a line of its own.
export fn to_indented(source: Str) -> Text fails Refusal {
  claim succeeds == is_valid(source, :named, no_rules)
  claim if fails refusal { refusal.problems == check(source, :named) }
  claim if succeeds { is_same_program(source, :named, result, :indented, no_rules) }
  claim if succeeds { only_drops_endings(source, result, no_rules) }

  // That leaves the choice of indentation open, so this ties it down.
  claim if succeeds { result == to_indented_with(source, no_rules) }

  to_indented_with(source, no_rules)
}

// Does the same for a language with branches.
export fn to_indented_with(source: Str, rules: BranchRules) -> Text fails Refusal {
  claim succeeds == is_valid(source, :named, rules)
  claim if fails refusal { refusal.problems == check_with(source, :named, rules) }
  claim if succeeds { is_same_program(source, :named, result, :indented, rules) }
  claim if succeeds { only_drops_endings(source, result, rules) }

  convert(source, :named, :indented, rules)
}

// Lists what's wrong with a program. The list is empty if the program can be converted.
export fn check(source: Str, form: Form) -> List<Problem> {
  claim result.is_empty() == is_valid(source, form, no_rules)
  claim if form == :named { tells_of_mismatches(source, result, no_rules) }

  // This covers the other problems, and the guesses.
  claim result == check_with(source, form, no_rules)

  check_with(source, form, no_rules)
}

// Does the same for a language with branches.
export fn check_with(source: Str, form: Form, rules: BranchRules) -> List<Problem> {
  // A file gets a problem only if it has a mistake, and then it always does.
  claim result.is_empty() == is_valid(source, form, rules)
  claim if form == :named { tells_of_mismatches(source, result, rules) }

  _ = Program(source).read_rows(form, rules) catch refusal { return refusal.problems }
  []
}

// Lists a program's blocks, in the order of their headers.
export fn outline(source: Str, form: Form) -> List<Block> fails Refusal {
  claim succeeds == is_valid(source, form, no_rules)
  claim if fails refusal { refusal.problems == check(source, form) }

  // It has each block, with the label that `to_named` writes for it, and none is a branch.
  claim if succeeds and rows_of(source, form, no_rules) is some(rows) {
    headers = rows.filter(row => row.line.kind == :header)
    written = labels.choose(tree.chains(rows))
    result.size == headers.size and every at, block in result {
      block.depth == headers[at].depth
        and block.first_line == headers[at].line.number
        and block.label == words.spelled(written[at])
        and block.branch_of is none
    }
  } by {
    if rows_of(source, form, no_rules) is some(rows) { tree.blocks_are_chains(rows, rows.size) }
  }

  // This covers the headers' text and the last lines.
  claim if succeeds { result == outline_with(source, form, no_rules) }

  outline_with(source, form, no_rules)
}

// Does the same for a language with branches, and lists each branch as a block.
export fn outline_with(source: Str, form: Form, rules: BranchRules) -> List<Block> fails Refusal {
  claim succeeds == is_valid(source, form, rules)
  claim if fails refusal { refusal.problems == check_with(source, form, rules) }

  // It has each block, with its chain's depth and the label that `to_named` writes for that.
  claim if succeeds and rows_of(source, form, rules) is some(rows) {
    starts = tree.block_starts(rows, rows.size)
    written = labels.choose(tree.chains(rows))
    result.size == starts.size and every at, block in result {
      tree.chain_start_of(rows, starts[at]) is some(first)
        and block.depth == rows[first].depth
        and block.first_line == rows[starts[at]].line.number
        and block.label == words.spelled(named.label_of(rows, written, first))
        and block.branch_of == if first == starts[at] { none } else { rows[first].line.number }
    }
  }

  program = Program(source)
  rows = program.read_rows(form, rules)
  chains = tree.chains(rows)
  chosen = labels.choose(chains)
  tree.blocks(rows).map(block => {
    (line, first) = (rows[block.start].line, rows[block.chain_start])
    is_branch = line.kind == :branch
    Block {
      header: if is_branch {
        words.spell(words.of_line(line))
      } else {
        words.spell(chains[block.chain].header)
      },
      label: words.spell(chosen[block.chain]),
      depth: first.depth,
      first_line: line.number,
      last_line: block.last_line,
      branch_of: if is_branch { first.line.number } else { none },
    }
  })
}

// Says that a program is in the named form if it has an ending. A named program that has lost all
// of its endings looks indented, so an editor that knows the form shouldn't ask.
export fn guess_form(source: Str) -> Form fails Refusal {
  claim succeeds == (lines_of(source, no_rules) is not none)
  claim if succeeds and lines_of(source, no_rules) is some(all_lines) {
    (result == :named) == any line in all_lines { line.kind == :ending }
  }

  has_ending = Program(source).read_lines(no_rules).any(line => line.kind == :ending)
  if has_ending { :named } else { :indented }
}

fn convert(source: Str, old_form: Form, new_form: Form, rules: BranchRules) -> Text {
  claim if succeeds { is_same_program(source, old_form, result, new_form, rules) }

  program = Program(source)
  rows = program.read_rows(old_form, rules)
  converted = program.mark + match new_form {
    :indented => indented.write(rows)
    :named => named.write(rows)
  }

  // The editor will save this over someone's work, so a bug here must stop the call.
  if not reads_back(converted, new_form, rows, rules) {
    panic("converting would change the program")
  }

  proof contents.nothing_is_lost(rows, rows_of(converted, new_form, rules) else [])
  converted
}

fn reads_back(converted: Str, form: Form, original: [Row], rules: BranchRules) -> Bool {
  contents.are_same(original, Program(converted).read_rows(form, rules)) catch _ { false }
}

// A source in tokens, with its byte order mark set aside. Every call starts by making one, and the
// lines and rows that are read from it borrow its tokens.
type Program { mark: Str, tokens: List<Token> }

fn Program.new(source: Str) -> Program {
  (mark, text) = split_byte_order_mark(source)
  Program { mark, tokens: tokens.split(text) }
}

// Reads as far as both forms are alike.
fn Program.read_lines(self, rules: BranchRules) -> List<Line> {
  claim if fails refusal { not refusal.problems.is_empty() }
  claim if succeeds {
    result.flat_map(line => lines.text_of(line)) == tokens.joined(@tokens)
  }

  claim if succeeds and lexicon.are_tokens(@tokens, "") {
    every line in result { spelling.is_well_formed(line) }
  }

  grouped = lines.group(@tokens)
  slips.check(grouped, rules)
  spec unmarked = grouped
  prove every line in unmarked {
    if lexicon.are_tokens(@tokens, "") { spelling.is_well_formed(line) }
  } by {
    spelling.real_lines_are_well_formed(@tokens, line)
  }

  marked = branches.mark(grouped, rules)
  proof flat_map_same(marked, line => lines.text_of(line), unmarked, line => lines.text_of(line))
  marked
}

fn Program.read_rows(self, form: Form, rules: BranchRules) -> List<Row> {
  claim if fails refusal { not refusal.problems.is_empty() }
  claim if succeeds { tree.text_of(result) == tokens.joined(@tokens) }
  claim if succeeds and lexicon.are_tokens(@tokens, "") { tree.are_well_formed(result) }

  all_lines = @read_lines(rules)
  spec given = all_lines
  rows = match form {
    :indented => indented.read_rows(all_lines)
    :named => named.read_rows(all_lines)
  }

  proof flat_map_same(rows, row => lines.text_of(row.line), given, line => lines.text_of(line))
  rows
}

fn split_byte_order_mark(source: Str) -> (Str, Str) {
  mark = "\u{FEFF}"
  if source.strip_prefix(mark) is some(rest) { (mark, rest) } else { ("", source) }
}

// The rest is for claims.

// The source's logical lines, or none if one can't be read, as with an unclosed string or a slip.
spec fn lines_of(source: Str, rules: BranchRules) -> List<Line>? {
  (_, text) = split_byte_order_mark(source)
  if tokens.split(text) returns all_tokens
      and lines.group(all_tokens) returns all_lines
      and not all_lines.any(line => is_slip(line, rules)) {
    branches.marked(all_lines, rules)
  } else {
    none
  }
}

// In the named form, this is decided by the labels alone.
spec fn is_valid(source: Str, form: Form, rules: BranchRules) -> Bool {
  all_lines = lines_of(source, rules) else return false
  match form {
    :indented => is_well_indented(all_lines)
    :named => is_well_matched(all_lines)
  }
}

// Are both valid, with the same tree, comments, strings and other code?
spec fn is_same_program(
  source: Str,
  old_form: Form,
  converted: Str,
  new_form: Form,
  rules: BranchRules,
) -> Bool {
  before = rows_of(source, old_form, rules) else return false
  after = rows_of(converted, new_form, rules) else return false
  shape(before) == shape(after)
    and comments(before) == comments(after)
    and strings(before) == strings(after)
    and kept_in(before) == kept_in(after)
}

// Is it the source with an ending added after each chain, and no other change? Each label has to
// name its own chain, be told apart from the others by eye and by ear, and read back as it's
// written.
spec fn only_adds_endings(source: Str, converted: Str, rules: BranchRules) -> Bool {
  rows = rows_of(source, :indented, rules) else return false
  (mark, _) = split_byte_order_mark(source)
  chosen = labels.choose(tree.chains(rows))
  source == mark + tree.text_of(rows)
    and converted == mark + named.written(rows, chosen)
    and named.name_their_chains(rows, chosen)
    and named.sound_apart(rows, chosen)
    and named.avoid_other_headers(rows, chosen)
    and every label in chosen { spelling.is_spellable(label) }
}

// Is it the source without its endings, and with no other change but to its indentation?
spec fn only_drops_endings(source: Str, converted: Str, rules: BranchRules) -> Bool {
  rows = rows_of(source, :named, rules) else return false
  (mark, _) = split_byte_order_mark(source)
  source == mark + tree.text_of(rows)
    and converted.starts_with(mark)
    and indented.is_reindented(rows, converted.bytes[mark.size..])
}

// If the lines can be read but the endings don't match, do the problems tell of each chain that's
// left open and each unknown ending, or else of the first branch that has nothing to continue?
spec fn tells_of_mismatches(source: Str, found: [Problem], rules: BranchRules) -> Bool {
  all_lines = lines_of(source, rules) else return true
  found.is_empty() or is_told_by(all_lines, found)
}

// The reader's rows, which are those that the language's rules call for.
spec fn rows_of(source: Str, form: Form, rules: BranchRules) -> List<Row>? {
  claim if result is some(rows) {
    is_valid(source, form, rules)
      and lines_of(source, rules) is some(all_lines)
      and tree.has_lines(rows, all_lines)
      and tree.is_tree(rows)
      and match form {
        :indented => indented.shows_indentation(rows, all_lines)
        :named => named.shows_endings(rows, all_lines)
      }
  }

  all_lines = lines_of(source, rules) else return none
  match form {
    :indented => if indented.read_rows(all_lines) returns rows { rows } else { none }
    :named => if named.read_rows(all_lines) returns rows { rows } else { none }
  }
}
