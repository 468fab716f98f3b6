test "each ASCII punctuation mark counts as a space, and no other visible one does" {
  char = Char(u8(each(0x21..0x7F)))
  is_heard = unicode.is_letter(char) or char.is_digit()
  expect of_word("a{char}b") == if is_heard { "a{char.lower_ascii()}b " } else { "a b " }
  expect of_word("é{char}b") == if is_heard { "é{char.lower_ascii()}b " } else { "é b " }
}

test of_word {
  "__Row__count_"   => "row count "
  `"a,  b\n"`       => "a b n "
  "\"a\u{A0}b\tc\"" => "a b c "
  "_\u{200D}_"      => ""
  "CAFE\u{301}"     => "caf\u{E9} "
  "a\u{FF0C}b"      => "a b "
  "a\u{2264}b"      => "a\u{2264}b "
}
