// The labels that the exports write. src/labels.tests has the finer points of choosing them.

import random
import ../endings { Block, check, outline, outline_with, to_indented_with, to_named, to_named_with }
import ./agreement { expect_converted_or_refused, expect_model_agrees }
import ./helpers { chains_of, sentences }
import ./language { languages, rules_of }
import ./samples { header_pieces }

test "nested chains with different headers are written with different endings" (seed: Int) {
  pairs = each(languages)
  named = to_named_with(samples.make(seed, pairs).indented, rules_of(pairs))
  lines = named.lines()
  chains = chains_of(named, pairs)
  for outer in chains {
    expect lines[outer.last_line - 1].trim() == "end {outer.label}"
    for inner in chains {
      if outer.first_line < inner.first_line < outer.last_line and outer.header != inner.header {
        expect outer.label != inner.label
      }
    }
  }
}

test "nested blocks whose headers sound different get endings that sound different" (seed: Int) {
  var rng = random.new(seed), source = "", depth = 0
  var header = List.filled_by(8, _ => header_pieces[rng.below(header_pieces.size)])
  for _ in 0..8 {
    header[rng.below(header.size)] = header_pieces[rng.below(header_pieces.size)]
    source.add("{" ".repeat(depth)}{header[..5 + rng.below(4)].join(" ")}:\n")
    depth = max(depth + 1 - rng.below(3), 0)
  }

  expect check(source, :indented) == []
  expect_model_agrees(source, :indented)
}

test "long nested headers get endings that read back, and that name their own blocks" (seed: Int) {
  source = samples.long_headers(seed)
  expect_converted_or_refused(source)

  // With no indentation to help, an outer ending still reports the block that was left open in it.
  named = to_named(source)
  blocks = outline(named, :named)
  for inner in blocks {
    outer = blocks.first_where(block => block.last_line == inner.last_line + 1) else continue
    var lines = named.lines().map(line => line.trim())
    _ = lines.remove(inner.last_line - 1)
    if outer.header != inner.header {
      expect check(lines.join("\n"), :named).first()?.line == inner.first_line
    }
  }
}

test "an ending fits in 40 characters, and an outline has its label and the whole header" {
  (header, label) = ("def _parse_datetime(date_str, time_str=None)", "def _parse_datetime")
  source = "{header}:\n    pass\n"
  expect to_named(source) == "{source}end {label}\n"
  expect outline(source, :indented)
    == [Block { header, label, depth: 0, first_line: 1, last_line: 2 }]
}

test "a chain's ending fits in 40 characters, and indentation isn't counted" {
  (label, inner) = ("if customer.outstanding_balance", "loop over unacknowledged sales order")
  first_block = "{label} exceeds limit:\n    {inner}:\n        hold order\n"
  source = "{first_block}else:\n    ship\n"
  named_text = "{first_block}    end {inner}\nelse:\n    ship\nend {label}\n"

  rules = rules_of([("if", "else")])
  expect to_named_with(source, rules) == named_text
  expect to_indented_with(named_text, rules) == source
  expect outline_with(source, :indented, rules).map(block => block.label) == [label, inner, label]
}

test "a long ending is still read, and a problem still quotes a long header" {
  header = "loop over unacknowledged sales orders"
  source = "{header}:\n    say order\n"
  expect check("{source}end {header}\n", :named) == []
  expect check(source, :named).map(problem => problem.text()) == [
    "Line 1: \"{header}\" is still open when the file ends. Its ending probably belongs after line 2.",
  ]
}

const long_parse = "def parse(date_string, time_string, zone=None)"

test "a label that's cut to fit doesn't hide another block's forgotten ending" {
  (first, second) = ("def parse:\n    read\n", "{long_parse}:\n    read all\n")
  expect to_named(first + second) == "{first}end def parse\n{second}end {long_parse}\n"
  expect sentences("{first}{second}end {long_parse}\n", :named) == [
    `Line 1: "def parse" is still open when the file ends. Its ending probably belongs after line 2.`,
  ]

  expect to_named(second) == "{second}end def parse\n"
  expect check("{first}end def parse\n{second}end def parse\n", :named) == []
}

test "a cut that's a whole header goes on to its next stopping place, whichever block is first" {
  short = "if customer.outstanding_balance"
  (other, long) = ("{short}:\n    remind\n", "{short} exceeds limit:\n    hold\n")
  expect to_named(other + long) == "{other}end {short}\n{long}end {short} exceeds\n"
  expect to_named(long + other) == "{long}end {short} exceeds\n{other}end {short}\n"
  expect outline(other + long, :indented).map(block => block.label) == [short, "{short} exceeds"]
}

test "a cut label doesn't get two lost endings blamed on the intact blocks that follow them" {
  long = "if self._datawritten == self._datalength"
  first = "def a:\n    if self._datawritten:\n        x\n"
  second = "def b:\n    {long}:\n        y\n"
  second_named = "{second}    end {long}\nend def b\n"
  expect to_named(first + second)
    == "{first}    end if self._datawritten\nend def a\n{second_named}"

  still_open = "is still open when the file ends. Its ending probably belongs after line 3."
  expect sentences(first + second_named, :named)
    == ["Line 2: \"if self._datawritten\" {still_open}", "Line 1: \"def a\" {still_open}"]
}
