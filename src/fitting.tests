import ./lines
import ./tokens

fn fitted(label: Str, fewest: Size = 1) -> Text {
  header = "{label}:"
  all_tokens = tokens.split(header)
  said = words.of_line(lines.group(all_tokens)[0])
  words.spell(said[..fitted_size(said, fewest)])
}

const long_name = "recalculate_all_outstanding_customer_balances"

test "a label of up to 36 characters stays as it is, and a longer one is cut" {
  letter = each("e", "\u{E9}", "e\u{301}", "e" + "\u{301}".repeat(200), "\u{1F1EB}\u{1F1F7}")
  full = "a {letter.repeat(34)}"
  expect fitted(full) == full
  expect fitted("{full} b") == full
  expect fitted("{full}b") == "a"
}

test "a label is measured as it's spelled" {
  name = "b".repeat(33)
  expect fitted("a(  {name}  # why\n)") == "a({name})"
  expect fitted("a \"\"\"{name[..30]}\n\"\"\"") == "a \"{name[..30]}\\n\""
  expect fitted("a \"\"\"{name[..31]}\n\"\"\"") == "a"
}

test "a cut may stop after a name, a string or a closing bracket" {
  start = each("a b", `a "b c"`, "a (b c)", "a[b]", "a \{b\}")
  rest = each(" {long_name}", ",{long_name}", "({long_name})", "[{long_name}]", " < {long_name}")
  expect fitted(start + rest) == start
}

test "a cut may stop between two strings, since a label puts a space there" {
  expect fitted("a \"b\"\"{long_name}\"") == `a "b"`
}

test "a cut doesn't stop after a symbol, inside brackets or a string, or where words run on" {
  rest = each(
    "< {long_name}",
    "-({long_name})",
    "(b c, (d) {long_name})",
    "\"b c, {long_name}\"",
    "b.{long_name}",
    "b<{long_name}",
    "b\"{long_name}\"",
  )

  expect fitted("a {rest}") == "a"
}

test "if no stopping place fits, a cut uses the first" {
  expect fitted("{long_name}(a) b c") == long_name
}

test "with no stopping place, a long label stays as it is" {
  label = each(long_name, "a.{long_name}", "(a b {long_name})", "- {long_name}")
  expect fitted(label) == label
}

test "a cut passes over the stopping places that say too little" {
  expect fitted("a b {long_name} c", fewest: 2) == "a b"
  expect fitted("a b {long_name} c", fewest: 3) == "a b {long_name}"
  expect fitted("a b {long_name} c", fewest: 4) == "a b {long_name} c"
}
