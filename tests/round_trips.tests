// Converts generated programs both ways, and checks what has to be kept.

import random
import ../endings {
  Form, check, check_with, outline_with, to_indented, to_indented_with, to_named, to_named_with,
}
import ./agreement { expect_converted_or_refused, expect_model_agrees }
import ./language { languages, rules_of, shared_pairs }
import ./model
import ./samples { Sample, indents }

fn expect_preserved(sample: Sample, text: Str, form: Form, pairs: [(Text, Text)]) {
  blocks = outline_with(text, form, rules_of(pairs))
  expect blocks.map(block => (block.header, block.depth))
    == sample.blocks.map(block => (block.header, block.depth))

  for at, block in sample.blocks {
    first = blocks[block.chain]
    expect blocks[at].label == first.label
    expect blocks[at].branch_of == if block.chain == at { none } else { first.first_line }
  }

  var rest = text
  for keepsake in sample.keepsakes {
    (_, after) = rest.cut_text(keepsake)
    rest = after else panic("{keepsake} is lost or out of order")
  }
}

test "a plain reader finds the same program before and after a conversion" (seed: Int) {
  pairs = each(languages)
  sample = samples.make(seed, pairs)
  program = model.read_indented(sample.indented, pairs) else panic("the sample is valid")
  expect model.read_named(sample.scrambled, pairs)?.items == program.items
  expect_model_agrees(sample.indented, :indented, pairs)
  expect_model_agrees(sample.scrambled, :named, pairs)
}

test "converting keeps the tree, the comments and the strings" (seed: Int) {
  pairs = each(languages)
  (sample, rules) = (samples.make(seed, pairs), rules_of(pairs))
  expect_preserved(sample, to_named_with(sample.indented, rules), :named, pairs)
  expect_preserved(sample, to_indented_with(sample.scrambled, rules), :indented, pairs)
}

test "an indented file comes back byte for byte" (seed: Int) {
  pairs = each(languages)
  (source, rules) = (samples.make(seed, pairs).indented, rules_of(pairs))
  expect to_indented_with(to_named_with(source, rules), rules) == source
}

test "a file with an ending for each branch moves over through the indented form" (seed: Int) {
  (sample, rules) = (samples.make(seed, shared_pairs), rules_of(shared_pairs))
  old_file = to_named(sample.indented)
  has_branch = any at, block in sample.blocks { block.chain != at }
  expect check_with(old_file, :named, rules).is_empty() == not has_branch
  expect to_named_with(to_indented(old_file), rules) == to_named_with(sample.indented, rules)
}

// Most of the texts that these make are broken, and the rest are odd.
const scraps = (
  "\n|\n|\n|\r\n|\n |\n  |\n\t|:\n |:\n  |:\n|\nend|\n end|a:\nend\n| |a|a|b c d |end|:|,"
    + "|#| # c|\\|\\\n|(|)|(a)|(\n)|\"|\"\"|\"\"\"|\"\"\"\n\\\"\"\"|é|\u{FEFF}|\r"
).split('|').map(scrap => "{scrap}")

test "any text is either converted or refused at one of its lines" (seed: Int) {
  var rng = random.new(seed), readable = ""
  for _ in 0..60 {
    var source = copy readable
    at = rng.below(source.size + 1)
    for _ in 0..=rng.below(3) {
      source.insert(source.first_bytes(at).size, scraps[rng.below(scraps.size)])
    }

    expect_converted_or_refused(source)

    // Building only on what could be read gets further than starting afresh.
    if Form.all.any(form => check(source, form).is_empty()) { readable = source }
  }
}

test "every file of four short lines is converted or refused" {
  var lines: List<Text> = [""]
  for indent in ["", " ", "  "] {
    for text in ["a:", "b", "end", "# c"] { lines.push(indent + text) }
  }

  for a in lines {
    for b in lines {
      for c in lines {
        for d in lines { expect_converted_or_refused("{a}\n{b}\n{c}\n{d}") }
      }
    }
  }
}

test "a file that's grown with branches anywhere is converted or refused" (seed: Int) {
  choices = [
    "if a:", "try:", "b:", "else:", "else: # c", "except:", "x", "# d", "", "end", "end if",
  ]
  var rng = random.new(seed), readable = List<Text>()
  (form, rules) = (each(Form.all), rules_of(shared_pairs))
  for _ in 0..30 {
    var lines = copy readable
    for _ in 0..=rng.below(2) {
      line = " ".repeat(rng.below(3)) + choices[rng.below(choices.size)]
      lines.insert(rng.below(lines.size + 1), line)
      if form == :named and line.ends_with(":") and rng.chance(0.5) { lines.push("end") }
    }

    expect_converted_or_refused(lines.join("\n"), shared_pairs)
    if check_with(lines.join("\n"), form, rules).is_empty() { readable = lines }
  }
}

test "every chain with three more short lines is converted or refused" {
  var lines: List<Text> = [""]
  for indent in ["", " ", "  "] {
    for text in ["if a:", "else:", "b", "end", "# c"] { lines.push(indent + text) }
  }

  for a in lines {
    for b in lines {
      for c in lines {
        expect_converted_or_refused("if a:\n{a}\n{b}\n{c}", shared_pairs)
        expect_converted_or_refused("if a:\n{a}\n{b}\n{c}\nelse:", shared_pairs)
        expect_converted_or_refused("if a:\n{a}\n{b}\n{c}\nelse:\nend", shared_pairs)
      }
    }
  }
}

// Labels here fit several headers, and comments stand next to endings at every indentation.
test "a longer file with as many endings as headers is converted or refused" (seed: Int) {
  var rng = random.new(seed)
  for _ in 0..20 {
    var source = "", depth = 0
    while depth > 0 or rng.chance(0.8) {
      step = if depth > 0 and rng.chance(0.3) { 3 } else { rng.below(3) }
      choices: List<Text> = match step {
        0 => ["a:", "a b:", "a b c d e f:", "a b c d e g: # h", "b (\n  c\n):"]
        1 => ["# d", "# e", ""]
        2 => ["x", "# f", "\\\n y"]
        else => ["end", "end", "end # g", "end a", "end a b"]
      }

      source.add("{indents[rng.below(indents.size)]}{choices[rng.below(choices.size)]}\n")
      if step == 0 { depth += 1 }
      if step == 3 { depth -= 1 }
    }

    expect_converted_or_refused(source)
  }
}
