fn words_in(source: Str) -> List<Word> { of_line(lines.group(tokens.split(source))[0]) }

fn respelled(source: Str) -> Text { spell(words_in(source)) }

test "a header and its ending have the same words" {
  expect respelled("  loop  over\trows :  # why") == "loop over rows"
  expect respelled("end loop over rows # why") == "loop over rows"
  expect words_in("end").is_empty()
}

test "a continued header is spelled on one line, without its comments" {
  expect respelled("define f(\n  a,  # first\n  b\n) \\\n  quickly:") == "define f(a, b) quickly"
}

test "a triple-quoted string is spelled as an ordinary one" {
  expect respelled("on \"\"\"a\r\n\"b\" \\n\"\"\":") == `on "a\r\n\"b\" \\n"`
  expect respelled(`on """""""a":`) == `on "" "a"`
}

test "spacing doesn't count, but case and the inside of a string do" {
  expect are_same(words_in("if a+b:"), words_in("end if a + b"))
  expect not are_same(words_in("if a:"), words_in("end if A"))
  expect not are_same(words_in(`on "a b":`), words_in(`end on "a  b"`))
}

test "a label fits a header by whole words" {
  header = words_in("define area(width):")
  expect starts_with(header, words_in(each("end", "end define area", "end define area(width)")))
  expect not starts_with(header, words_in(each("end def", "end area", "end define area(width) x")))
}
