import random
import ./indented
import ./lines
import ./tokens
import ../endings { check }
import ../tests/label_model { Plain, sound }
import ../tests/samples

fn chains_of(source: Str) -> List<Chain> {
  all_tokens = tokens.split(source)
  tree.chains(indented.read_rows(lines.group(all_tokens)))
}

fn labels_of(source: Str) -> List<Text> {
  choose(chains_of(source)).map(label => words.spell(label))
}

fn usual_labels_of(source: Str) -> List<Text> {
  chains = chains_of(source)
  plan_labels(chains, header_set(chains)).map(plan => words.spell(plan.usual))
}

test "a short header is repeated whole" {
  header = each("else", "loop over rows", "while queue is not empty", "define area(width, height)")
  expect labels_of("{header}:") == [header]
}

test "a long header is cut at a natural place" {
  expect labels_of("for each row in the big table:") == ["for each row"]
  expect labels_of("define render(page, width, height, margin):") == ["define render"]
  expect labels_of("if row.total.cents > limit and row.is_open:") == ["if row.total.cents"]
  expect labels_of("if (a or b or c) and d:") == ["if (a or b or c)"]
  expect labels_of("with a, b, c, d, e:") == ["with a, b"]
}

test "nested labels go on until they differ, however far apart the blocks are" {
  source = "for each row in the old table today:\n if a:\n  for each row in the new table today:"
  expect labels_of(source) == ["for each row in the old", "if a", "for each row in the new"]
}

test "an outer label differs from each of the blocks inside it" {
  expect labels_of("a b c d e f g:\n a b c d e x y:\n a b c x y z:")
    == ["a b c d e f", "a b c d e x", "a b c x"]
}

test "a header that begins another is said whole, and the other says more" {
  expect labels_of("a b c d e f:\n a b c d e f g h:") == ["a b c d e f", "a b c d e f g"]
  expect labels_of("a b c d e f g h:\n a b c d e f:") == ["a b c d e f g", "a b c d e f"]
}

test "neighbors and equal headers don't lengthen a label" {
  expect labels_of("a b c d e f:\na b c d e x:") == ["a b c", "a b c"]
  expect labels_of("a b c d e f:\n a b c d e f:") == ["a b c", "a b c"]
}

test "a label doesn't stop at a difference of case" {
  expect labels_of("a b É d e f:\n a b é d x y:") == ["a b É d e", "a b é d x"]
  expect labels_of("a b c d e f:\n A b c d e f:") == ["a b c d e f", "A b c d e f"]
}

test "a label doesn't stop at a Turkish capital" {
  expect labels_of("for each Işık in the north room:\n for each ışık in the south room:\n  x")
    == ["for each Işık in the north", "for each ışık in the south"]
}

test "a label doesn't stop at how an accent was typed, or at an invisible mark" {
  expect labels_of("for each caf\u{E9} in the old town:\n for each cafe\u{301} on the new map:")
    == ["for each caf\u{E9} in", "for each cafe\u{301} on"]
  expect labels_of("for each row\u{200E} in the old town:\n for each row on the new map:")
    == ["for each row\u{200E} in", "for each row on"]
}

test "a label doesn't stop at a difference of punctuation" {
  expect labels_of("for each row, x in the left table:\n for each row x in the right table:")
    == ["for each row, x in the left", "for each row x in the right"]
  expect labels_of("if _row is in the left table:\n if row is in the right table:")
    == ["if _row is in the left", "if row is in the right"]
  expect labels_of("if x < limit and the row is ready:\n if x > limit and the cell is empty:")
    == ["if x < limit and the row", "if x > limit and the cell"]
  expect labels_of("if name is \"a,\" in the left table:\n if name is \"a\" in the right table:")
    == [`if name is "a," in the left`, `if name is "a" in the right`]
}

test "headers that sound the same are repeated whole, but only if they're nested" {
  expect labels_of("a b c < d e f:\n a b c > d e f:") == ["a b c < d e f", "a b c > d e f"]
  expect labels_of("a b c < d e f:\na b c > d e f:") == ["a b c", "a b c"]
}

test "a header whose sound begins another's is said whole, to its last mark" {
  expect labels_of("a b c d e f ():\n a b c_d e f g h:") == ["a b c d e f ()", "a b c_d e f g"]
}

test "a label goes on from the word that sounds different to a natural place" {
  expect labels_of("a b c_d_e f g h:\n a b c (d, x) g h:") == ["a b c_d_e", "a b c (d, x)"]
}

// Each list has ways to write one word, which a screen reader says alike.
const spellings: List<List<Text>> = [
  ["row", "Row", "r\u{200D}ow", "ro\u{AD}w", "row\u{200F}", "\u{FF52}ow"],
  ["caf\u{E9}", "cafe\u{301}", "CAF\u{C9}", "cafe\u{34F}\u{301}"],
  ["file", "FILE", "\u{FB01}le"],
  ["stra\u{DF}e", "STRASSE"],
  ["ışık", "IŞIK", "işik", "İŞİK", "I\u{307}şık"],
  ["\u{D55C}", "\u{1112}\u{1161}\u{11AB}"],
  ["\"\u{2764}\"", "\"\u{2764}\u{FE0F}\""],
  ["x y", "x_y", "x, y", "x.y", "x < y", "x(y)", "_x y!", "x\u{FF0C}y", `"x  y"`, `x "" y`],
]

test "nested labels go on until a difference that can be heard" (seed: Int) {
  var rng = random.new(seed), outer = "", inner = ""
  for _ in 0..3 + rng.below(3) {
    ways = spellings[rng.below(spellings.size)]
    outer.add("{ways[rng.below(ways.size)]} ")
    inner.add("{ways[rng.below(ways.size)]} ")
  }

  source = "{outer}left a b:\n {inner}right a b:"
  expected = ["{outer}left", "{inner}right"]
  expect usual_labels_of(source) == expected

  // One that's too long for the display may be cut, but the two still sound different.
  written = labels_of(source)
  expect sound(written[0]) != sound(written[1])
  for at, label in expected {
    if label_model.fits(label) { expect written[at] == label }
  }
}

test "a cut label is never the whole header of another block" {
  expect labels_of("a b c:\nx:\n a b c d e f:") == ["a b c", "x", "a b c d"]
}

test "a label that's too long is cut back, even if its header has few words" {
  (header, label) = each(
    ("def _parse_datetime(date_str, time_str=None)", "def _parse_datetime"),
    ("loop over unacknowledged sales orders", "loop over unacknowledged sales"),
    ("if self.network_address > other.network_address", "if self.network_address"),
    ("for longest_waiting_customer_name, age in queue", "for longest_waiting_customer_name"),
    (`when message is "the connection was closed by the server"`, "when message is"),
    ("while (next_record := reader.read_record())", "while"),
    (
      "(first_measurement + second_measurement) exceeds limit",
      "(first_measurement + second_measurement)",
    ),
  )

  expect labels_of("{header}:") == [label]
}

test "a label that fits, or has no stopping place, stays as it is" {
  header = each(
    "loop over unacknowledged sales order",
    "loop over unacknowledged cafe\u{301}s order",
    "recalculate_all_outstanding_customer_balances",
  )

  expect labels_of("{header}:") == [header]
  expect labels_of("for each cell in the visible columns of row:") == ["for each cell"]
}

const above = "if self.network_address > other.network_address"
const reading = "while (next_record := reader.read_record())"

test "nested labels are cut to fit if they can still be told apart" {
  expect labels_of("{above}:\n if self.broadcast_address > other.broadcast_address:")
    == ["if self.network_address", "if self.broadcast_address"]
  expect labels_of("while busy:\n {reading}:") == ["while busy", "while"]
  expect labels_of("{above}:\n if self.network_address_is_set:")
    == ["if self.network_address", "if self.network_address_is_set"]
}

test "neighbors and equal headers don't stop a label from fitting" {
  short = "if self.network_address"
  expect labels_of("{above}:\n {above}:") == [short, short]
  expect labels_of("{above}:\n{short} > other.broadcast_address:") == [short, short]
}

test "a label that's cut to fit goes past each stopping place that's a whole header" {
  (short, below) = ("if self.network_address", "if self.network_address > other.broadcast_address")
  expect labels_of("{short}:\n{above}:\n{below}:") == [short, above, below]

  (call, more) = ("f(first_measurement, last_measurement)", "(a b)")
  expect labels_of("f:\n{call}{more}:") == ["f", call]
  expect labels_of("f:\n{call}{more}:\na:\n {call}:") == ["f", call + more, "a", call]
}

test "a cut label goes on only for a header that has just its words" {
  short = "if self.network_address"
  expect labels_of("{above}:\nif  self . network_address:")[0] == above
  expect labels_of("{above}:\n{each("If self.network_address", "if self")}:")[0] == short
}

test "a label that goes on doesn't stop where it sounds like a block that it's nested with" {
  (start, dashes) = ("if a", " -".repeat(16))
  (outer, inner) = ("if a_b recalculate_all_outstanding_customer_balances", "{start}{dashes} b c d")
  expect labels_of("{outer}:\n {inner}:") == ["if a_b", start]
  expect labels_of("{outer}:\n {inner}:\n{start}:") == ["if a_b", "{start}{dashes} b c", start]
}

test "nested labels aren't cut to the same words or the same sound" {
  other = each(
    "if self.network_address",
    "if self.Network_Address",
    "if self.network_address > other.broadcast_address",
    "if self.network_address < other.network_address",
    "if self._network_address > other.broadcast_address",
  )

  expect labels_of("{above}:\n {other}:") == [above, other]
  expect labels_of("{other}:\n a:\n  {above}:") == [other, "a", above]
}

test "an outer label isn't cut to what would close a block inside it" {
  expect labels_of("{reading}:\n while busy:") == [reading, "while busy"]
}

test "a label that can't fit stops as soon as it sounds different" {
  start = "for unacknowledged_customer_orders"
  expect labels_of("{start} today(a, b):\n {start} earlier(a, b):")
    == ["{start} today", "{start} earlier"]
}

test "a label isn't cut to the sound of a header that a third block keeps whole" {
  (outer, middle) =
    ("a - - - - - - - - - - - - - - - - - - b", "a - - - - - - - - - - - - - - - - - - c")
  inner = "A b recalculate_all_outstanding_customer_balances"
  expect labels_of("{outer}:\n {middle}:\n {inner}:") == [outer, middle, inner]
}

test "a label that fits isn't changed when another is cut" {
  expect labels_of(
    "for each row in the old table today:\n for each row in (rows_of_the_other_table):"
  ) == ["for each row in the", "for each row in"]
}

test "labels are cut just as a plain version cuts them" (seed: Int) {
  source = samples.long_headers(seed)
  (chains, usual) = (chains_of(source), usual_labels_of(source))
  plain = List.filled_by(chains.size, at => {
    Plain { header: words.spell(chains[at].header), depth: chains[at].depth, usual: usual[at] }
  })

  expect labels_of(source) == label_model.cut_labels(plain)
}

test "a file with the labels that were written before they were cut is accepted" (seed: Int) {
  source = samples.long_headers(seed)
  (chains, usual) = (chains_of(source), usual_labels_of(source))

  // The last lines so far are the endings of the chains around the next one.
  var old_file = List<Text>()
  for at, chain in chains {
    place = old_file.size - chain.depth
    old_file.insert(place, "end {usual[at]}")
    old_file.insert(place, "{words.spell(chain.header)}:")
  }

  expect check(old_file.join("\n"), :named) == []
}
