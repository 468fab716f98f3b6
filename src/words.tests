fn words_in(source: Str) -> List<Word> { of_line(lines.group(tokens.split(source))[0]) }

fn respelled(source: Str) -> Text { spell(words_in(source)) }

test "a header and its ending have the same words" {
  expect respelled("  loop  over\trows :  # why") == "loop over rows"
  expect respelled("end loop over rows # why") == "loop over rows"
  expect words_in("end").is_empty()
}

test "a continued header is spelled on one line, without its comments" {
  expect respelled("define f(\n  a,  # first\n  b\n) \\\n  quickly:") == "define f(a, b) quickly"
}

test "a triple-quoted string is spelled as an ordinary one" {
  expect respelled("on \"\"\"a\r\n\"b\" \\n\"\"\":") == `on "a\r\n\"b\" \\n"`
  expect respelled(`on """""""a":`) == `on "" "a"`
}

test "between words, spacing doesn't count, but case and the inside of a string do" {
  expect are_same(words_in("if a+b:"), words_in("end if a + b"))
  expect not are_same(words_in("if a:"), words_in("end if A"))
  expect not are_same(words_in(`on "a b":`), words_in(`end on "a  b"`))
}

test "a label fits a header by whole words" {
  header = words_in("define area(width):")
  expect starts_with(header, words_in(each("end", "end define area", "end define area(width)")))
  expect not starts_with(header, words_in(each("end def", "end area", "end define area(width) x")))
}

test "the next place outside brackets is after a word, or after all that a bracket holds" {
  said = words_in("f(a, [b]) c:")
  expect next_outside_brackets(said, 0) == 1
  expect spell(said[..next_outside_brackets(said, 1)]) == "f(a, [b])"
  expect next_outside_brackets(said, said.size - 1) == said.size
}
