// Makes up programs whose trees are known, without using any of the library's code.

import random

pub data SampleBlock {
  header: Text,
  depth: Size,
  // Where its chain's first block comes in the list.
  chain: Size,
  has_code: Bool = false,
}

pub data Sample {
  indented: Text = "",
  // The same program with endings, indented at random.
  scrambled: Text = "",
  blocks: List<SampleBlock> = [],
  // Each comment and string, in order. No two are alike.
  keepsakes: List<Text> = [],
}

// Most of these share their first words, so that labels have to grow.
const headers: List<Text> = [
  "else",
  "loop",
  "loop over rows",
  "loop over Rows",
  "loop over rows of the table",
  "loop over rows of the table again",
  "loop over rows of the other table",
  "loop over rows (a, b) of the table",
  "loop over rows \"# :\" of the table",
  "loop over rows < é of the table",
  "loop over rows > é of the table",
]

const steps: List<Text> = [" ", "  ", "    ", "\t"]

// Each of the rules is an opening word and a branch word.
pub fn make(seed: Int, rules: [(Text, Text)]) -> Sample {
  var writer = Writer { rng: random.new(seed), rules: copy rules }
  writer.line_break = writer.pick(["\n", "\r\n"])
  _ = writer.add_body("", 0)
  writer.sample
}

// Many of these sound the same, and a few of them fill a braille display.
const long_pieces = (
  "if|if|a|A|a,|<|>|a.b|(a)|f(a, b)|\"a, b\"|cafe\u{301}s|customer_balance|customer.balance"
    + "|customer_balances|(first + second, third)|\"the connection was closed\"|- - - - - - - -"
    + "|recalculate_all_outstanding_customer_balances"
).split('|').map(piece => "{piece}")

// An indented program of headers alone, each of which differs little from the one before.
pub fn long_headers(seed: Int) -> Text {
  var rng = random.new(seed), source = "", depth = 0
  var header = List.filled_by(7, _ => long_pieces[rng.below(long_pieces.size)])
  for _ in 0..5 {
    header[rng.below(header.size)] = long_pieces[rng.below(long_pieces.size)]
    source.add("{" ".repeat(depth)}{header[..=rng.below(header.size)].join(" ")}:\n")
    depth = max(depth + 1 - rng.below(3), 0)
  }

  source
}

type Writer {
  rng: random.Rng,
  rules: List<(Text, Text)>,
  sample: Sample = Sample {},
  line_break: Text = "\n",
}

fn Writer.pick(edit self, choices: [Text]) -> Text { choices[@rng.below(choices.size)] }

// Returns whether it wrote any code.
fn Writer.add_body(edit self, indent: Str, depth: Size) -> Bool {
  // Branches make each level larger, and the plain reader is slow.
  deepest = if @rules.is_empty() { 5 } else { 3 }

  var has_code = false
  for _ in 0..(if depth == 0 { 6 } else { @rng.below(5) }) {
    choice = @rng.below(if depth < deepest { 10 } else { 5 })
    match choice {
      0 => @add_line("", "")
      1 => @add_line(indent, @comment())
      2 => @add_line(indent, "say {@keep("\"", ` \" # end: "`)} {@comment()}")
      3 => @add_line(indent, "say {@keep("\"\"\"", "\r\nend loop\n\t # \\\n  \"\"\"")}")
      4 => @add_line(indent, "say [a: {@comment()}{@line_break}end ] \\{@line_break}  end")
      else => @add_chain(indent, depth)
    }

    if choice >= 2 { has_code = true }
  }

  has_code
}

fn Writer.add_chain(edit self, indent: Str, depth: Size) {
  var header = @pick(headers)
  if not @rules.is_empty() {
    opening = @pick(@rules.map(rule => rule.0) + ["loop"])
    header = header.replace_first(header.cut(' ').0, opening)
  }

  chain = @sample.blocks.size
  @add_block(header, indent, depth, chain)

  branch_words = @rules.filter(rule => rule.0 == header.cut(' ').0).map(rule => rule.1)
  while not branch_words.is_empty() and @rng.chance(0.4) {
    if @rng.chance(0.3) { @add_line(@pick(["", "{indent}"]), @comment()) }
    @add_block(@pick(branch_words) + @pick(["", " over rows"]), indent, depth, chain)
  }

  ending = @pick(["end", "end {header}"])
  @sample.scrambled.add("{@random_indent()}{ending}{@line_break}")
}

fn Writer.add_block(edit self, header: Str, indent: Str, depth: Size, chain: Size) {
  at = @sample.blocks.size
  @sample.blocks.push(SampleBlock { header, depth, chain })

  written = header.replace_first(" ", @pick([" ", "  ", " \\\n"]))
  @add_line(indent, if @rng.chance(0.3) { "{written}: {@comment()}" } else { "{written}:" })
  has_code = @add_body(indent + @pick(steps), depth + 1)
  @sample.blocks[at].has_code = has_code
}

fn Writer.add_line(edit self, indent: Str, text: Str) {
  @sample.indented.add("{indent}{text}{@line_break}")
  @sample.scrambled.add("{@random_indent()}{text}{@line_break}")
}

fn Writer.random_indent(edit self) -> Text { @pick(steps).repeat(@rng.below(3)) }

fn Writer.comment(edit self) -> Text { @keep("#", " end \"loop\": (\\ ") }

fn Writer.keep(edit self, start: Str, end: Str) -> Text {
  keepsake = "{start}{@sample.keepsakes.size}{end}"
  @sample.keepsakes.push(keepsake)
  keepsake
}

// Many of these sound the same, alone or run together, and some make no sound.
pub const header_pieces = (
  "a|a|a|b|A|_a|a_b|a,|a.b|<|_|(a)|[a, b]|\"a,\"|\"a  b\"|\"\"|\"\"\"a\nb\"\"\"|a\u{200E}|a\u{FF0C}"
    + "|\u{E9}|e\u{301}|\u{C9}|a\u{2264}b"
).split('|').map(piece => "{piece}")

pub const indents: List<Text> = ["", " ", "  ", "\t", " \t"]

// Two small chains, in the indented form.
pub const paid_order =
  "if order is paid:\n    ship order\nelif order is late:\n    remind customer\n"
    + "else:\n    wait\n"

pub const commented_branch = "if a:\n    x\n# otherwise\nelse if b:  # rare\n    y"
