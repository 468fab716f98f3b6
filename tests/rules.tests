// Tries the rules in NOTES.md on generated programs.

import random
import unicode
import ../endings {
  Block, Form, check, check_with, outline, outline_with, to_indented, to_indented_with, to_named,
  to_named_with,
}
import ../src/problems { LeftOpen }
import ./agreement { expect_converted_or_refused, expect_model_agrees }
import ./language { languages, rules_of, shared_pairs }
import ./model
import ./samples { Sample, header_pieces }

fn expect_preserved(sample: Sample, text: Str, form: Form, pairs: [(Text, Text)]) {
  blocks = outline_with(text, form, rules_of(pairs))
  expect blocks.map(block => (block.header, block.depth))
    == sample.blocks.map(block => (block.header, block.depth))

  for at, block in sample.blocks {
    first = blocks[block.chain]
    expect blocks[at].label == first.label
    expect blocks[at].branch_of == if block.chain == at { none } else { first.first_line }
  }

  var rest = text
  for keepsake in sample.keepsakes {
    (_, after) = rest.cut_text(keepsake)
    rest = after else panic("{keepsake} is lost or out of order")
  }
}

test "nested blocks whose headers sound different get endings that sound different" (seed: Int) {
  var rng = random.new(seed), source = "", depth = 0
  var header = List.filled_by(8, _ => header_pieces[rng.below(header_pieces.size)])
  for _ in 0..8 {
    header[rng.below(header.size)] = header_pieces[rng.below(header_pieces.size)]
    source.add("{" ".repeat(depth)}{header[..5 + rng.below(4)].join(" ")}:\n")
    depth = max(depth + 1 - rng.below(3), 0)
  }

  expect check(source, :indented) == []
  expect_model_agrees(source, :indented)
}

test "long nested headers get endings that read back, and that name their own blocks" (seed: Int) {
  source = samples.long_headers(seed)
  expect_converted_or_refused(source)

  // With no indentation to help, an outer ending still reports the block that was left open in it.
  named = to_named(source)
  blocks = outline(named, :named)
  for inner in blocks {
    outer = blocks.first_where(block => block.last_line == inner.last_line + 1) else continue
    var lines = named.lines().map(line => line.trim())
    _ = lines.remove(inner.last_line - 1)
    if outer.header != inner.header {
      expect check(lines.join("\n"), :named).first()?.line == inner.first_line
    }
  }
}

test "a plain reader finds the same program before and after a conversion" (seed: Int) {
  pairs = each(languages)
  sample = samples.make(seed, pairs)
  program = model.read_indented(sample.indented, pairs) else panic("the sample is valid")
  expect model.read_named(sample.scrambled, pairs)?.items == program.items
  expect_model_agrees(sample.indented, :indented, pairs)
  expect_model_agrees(sample.scrambled, :named, pairs)
}

test "converting keeps the tree, the comments and the strings" (seed: Int) {
  pairs = each(languages)
  (sample, rules) = (samples.make(seed, pairs), rules_of(pairs))
  expect_preserved(sample, to_named_with(sample.indented, rules), :named, pairs)
  expect_preserved(sample, to_indented_with(sample.scrambled, rules), :indented, pairs)
}

test "an indented file comes back byte for byte" (seed: Int) {
  pairs = each(languages)
  (source, rules) = (samples.make(seed, pairs).indented, rules_of(pairs))
  expect to_indented_with(to_named_with(source, rules), rules) == source
}

test "a file with an ending for each branch moves over through the indented form" (seed: Int) {
  (sample, rules) = (samples.make(seed, shared_pairs), rules_of(shared_pairs))
  old_file = to_named(sample.indented)
  has_branch = any at, block in sample.blocks { block.chain != at }
  expect check_with(old_file, :named, rules).is_empty() == not has_branch
  expect to_named_with(to_indented(old_file), rules) == to_named_with(sample.indented, rules)
}

// Each chain as one block, from its first header to its ending.
fn chains_of(named: Str, pairs: [(Text, Text)]) -> List<Block> {
  blocks = outline_with(named, :named, rules_of(pairs))
  blocks.filter(block => block.branch_of is none).map(first => {
    last_line = blocks.last_where(block => block.branch_of == first.first_line)?.last_line
    Block { ..first, last_line: last_line else first.last_line }
  })
}

test "nested chains with different headers are written with different endings" (seed: Int) {
  pairs = each(languages)
  named = to_named_with(samples.make(seed, pairs).indented, rules_of(pairs))
  lines = named.lines()
  chains = chains_of(named, pairs)
  for outer in chains {
    expect lines[outer.last_line - 1].trim() == "end {outer.label}"
    for inner in chains {
      if outer.first_line < inner.first_line < outer.last_line and outer.header != inner.header {
        expect outer.label != inner.label
      }
    }
  }
}

test "a forgotten ending is traced to its chain and its place" (seed: Int, choice: u16) {
  pairs = each(languages)
  sample = samples.make(seed, pairs)
  named = to_named_with(sample.indented, rules_of(pairs))
  chains = chains_of(named, pairs)
  if chains.is_empty() { return }

  chain = chains[choice % chains.size]
  var lines = named.split_inclusive('\n')
  _ = lines.remove(chain.last_line - 1)
  (line, report) = only_report(lines.join(""), pairs)
  expect line == chain.first_line

  // A chain with no code may have no indentation to show where it ended.
  at = outline_with(named, :named, rules_of(pairs)).find_where(block => block.first_line == line)
  if sample.blocks.any(block => block.chain == at and block.has_code) {
    expect report.after_line == chain.last_line - 1
  }

  // With no indentation at all, the labels still single out the header.
  (_, flat_report) = only_report(lines.map(text => text.trim_start_chars(blanks)).join(""), pairs)
  expect flat_report.header == chain.header
}

const blanks = ascii_set(" \t")

fn only_report(source: Str, pairs: [(Text, Text)]) -> (Size, LeftOpen) {
  [problem] =
    check_with(source, :named, rules_of(pairs)) else panic("there should be just one problem")
  :left_open(report) = problem.kind else panic("{problem}")
  (problem.line, report)
}

test "an ending that names the outermost block reports all of the others" (picks: List<u8>) {
  headers = picks.map(pick => ["a", "a b", "outer b", "c"][pick % 4])
  source = "outer:\n" + headers.map(header => "{header}:\n").join("") + "end outer"
  expect check(source, :named).map(problem => Int(problem.line))
    == List.filled_by(picks.size, at => picks.size + 1 - at)
}

const scraps = (
  "\n|\n|\n|\r\n|\n |\n  |\n\t|:\n |:\n  |:\n|\nend|\n end|a:\nend\n| |a|a|b c d |end|:|,"
    + "|#| # c|\\|\\\n|(|)|(a)|(\n)|\"|\"\"|\"\"\"|\"\"\"\n\\\"\"\"|é|\u{FEFF}|\r"
).split('|').map(scrap => "{scrap}")

test "any text is either converted or refused at one of its lines" (seed: Int) {
  var rng = random.new(seed), readable = ""
  for _ in 0..60 {
    var source = copy readable
    at = rng.below(source.size + 1)
    for _ in 0..=rng.below(3) {
      source.insert(source.first_bytes(at).size, scraps[rng.below(scraps.size)])
    }

    expect_converted_or_refused(source)

    // Building only on what could be read gets further than starting afresh.
    if Form.all.any(form => check(source, form).is_empty()) { readable = source }
  }
}

test "so is every file of four short lines" {
  var lines: List<Text> = [""]
  for indent in ["", " ", "  "] {
    for text in ["a:", "b", "end", "# c"] { lines.push(indent + text) }
  }

  for a in lines {
    for b in lines {
      for c in lines {
        for d in lines { expect_converted_or_refused("{a}\n{b}\n{c}\n{d}") }
      }
    }
  }
}

test "so is a file that's grown a line at a time, with branches anywhere" (seed: Int) {
  choices = [
    "if a:", "try:", "b:", "else:", "else: # c", "except:", "x", "# d", "", "end", "end if",
  ]
  var rng = random.new(seed), readable = List<Text>()
  (form, rules) = (each(Form.all), rules_of(shared_pairs))
  for _ in 0..30 {
    var lines = copy readable
    for _ in 0..=rng.below(2) {
      line = " ".repeat(rng.below(3)) + choices[rng.below(choices.size)]
      lines.insert(rng.below(lines.size + 1), line)
      if form == :named and line.ends_with(":") and rng.chance(0.5) { lines.push("end") }
    }

    expect_converted_or_refused(lines.join("\n"), shared_pairs)
    if check_with(lines.join("\n"), form, rules).is_empty() { readable = lines }
  }
}

test "so is every chain with three more short lines" {
  var lines: List<Text> = [""]
  for indent in ["", " ", "  "] {
    for text in ["if a:", "else:", "b", "end", "# c"] { lines.push(indent + text) }
  }

  for a in lines {
    for b in lines {
      for c in lines {
        expect_converted_or_refused("if a:\n{a}\n{b}\n{c}", shared_pairs)
        expect_converted_or_refused("if a:\n{a}\n{b}\n{c}\nelse:", shared_pairs)
        expect_converted_or_refused("if a:\n{a}\n{b}\n{c}\nelse:\nend", shared_pairs)
      }
    }
  }
}

const indents: List<Text> = ["", " ", "  ", "\t", " \t"]

// Labels here fit several headers, and comments stand next to endings at every indentation.
test "so is a longer file whose headers and endings are equal in number" (seed: Int) {
  var rng = random.new(seed)
  for _ in 0..20 {
    var source = "", depth = 0
    while depth > 0 or rng.chance(0.8) {
      step = if depth > 0 and rng.chance(0.3) { 3 } else { rng.below(3) }
      choices: List<Text> = match step {
        0 => ["a:", "a b:", "a b c d e f:", "a b c d e g: # h", "b (\n  c\n):"]
        1 => ["# d", "# e", ""]
        2 => ["x", "# f", "\\\n y"]
        else => ["end", "end", "end # g", "end a", "end a b"]
      }

      source.add("{indents[rng.below(indents.size)]}{choices[rng.below(choices.size)]}\n")
      if step == 0 { depth += 1 }
      if step == 3 { depth -= 1 }
    }

    expect_converted_or_refused(source)
  }
}

// Adds each missing ending where it's said to belong, and takes out each unknown one.
fn follow_advice(source: Str, pairs: [(Text, Text)] = []) -> Text {
  var lines = source.split('\n').map(line => "{line}"), added = List<Text>.filled(lines.size, "")
  for problem in check_with(source, :named, rules_of(pairs)) {
    match problem.kind {
      :left_open(block) => added[block.after_line - 1].add("\nend {block.header}")
      :unknown_ending(_) => lines[problem.line - 1] = ""
      else => panic("{problem}")
    }
  }

  List.filled_by(lines.size, at => lines[at] + added[at]).join("\n")
}

test "doing what the reports say mends a file, however it's indented" (seed: Int) {
  choices = ["a:", "a b:", "a c:", "d (\n):", "x", "# y", "", "end", "end a", "end a b", "end d"]
  var rng = random.new(seed)
  for _ in 0..50 {
    var source = ""
    for _ in 0..rng.below(16) {
      source.add("{indents[rng.below(indents.size)]}{choices[rng.below(choices.size)]}\n")
    }

    expect model.read_named(follow_advice(source)) is not none
  }
}

test "it does so with branches too, unless one has nothing to continue" (seed: Int) {
  choices = [
    "if a:", "if a:", "if a b:", "try:", "c:", "else:", "else:", "elif d:", "except:", "x", "# y",
    "", "end", "end if", "end if a", "end try", "end c", "end else",
  ]

  var rng = random.new(seed), lines = List<Text>()
  for _ in 0..100 {
    if lines.size == 16 { lines.clear() }
    at = rng.below(lines.size + 1)
    lines.insert(at, " ".repeat(rng.below(4)) + choices[rng.below(choices.size)])
    source = lines.join("\n")

    problems = check_with(source, :named, rules_of(shared_pairs))
    strays = problems.filter(problem => problem.kind is :stray_branch(_))
    expect strays.first()?.line == model.first_stray_branch(source, shared_pairs)
    if strays.is_empty() {
      expect model.read_named(follow_advice(source, shared_pairs), shared_pairs) is not none
    } else {
      expect problems.size == 1
      _ = lines.remove(at)
    }
  }
}

test "every report is short, however long the lines that it quotes" {
  piece = each("word ", "w", "é", "e\u{301}", "(a,\n b)", "\"\"\"\n\"\"\" ")
  long = piece.repeat(each(20, 1_000))
  problems = check("outer {long}:\ninner {long}:\nend {long}\nend outer {long}\n{long}:", :named)
  expect problems.size == 3

  for problem in problems {
    expect unicode.grapheme_count(problem.text()) <= 300

    // Any number of reports can have the same quote, so a long one would fill the caller's memory.
    repeated = match problem.kind {
      :left_open(block) => block.outer_ending
      :unknown_ending(unknown) => unknown.innermost
      else => panic("{problem}")
    }

    expect (repeated?.text.size else 0) <= 400
  }
}
