import ../tests/helpers { sentences }

fn texts(source: Str) -> List<Str> { split(source).map(token => token.text) }

fn kinds(source: Str) -> List<TokenKind> { split(source).map(token => token.kind) }

test "each kind of token is recognized" {
  source = "größe_2 <(\"a\")\\# note\r\n"
  expect texts(source) == ["größe_2", " ", "<", "(", "\"a\"", ")", "\\", "# note", "\r\n"]
  expect kinds(source) == [
    :name,
    :space,
    :symbol,
    :opening_bracket,
    :string,
    :closing_bracket,
    :backslash,
    :comment,
    :line_break,
  ]
}

test "a string hides a comment, and a comment hides a string" {
  expect texts(`"a # b" # "c`) == [`"a # b"`, " ", `# "c`]
}

test "a backslash escapes one character of an ordinary string" {
  expect texts(`"a\"b""c\\"d`) == [`"a\"b"`, `"c\\"`, "d"]
}

test "a triple-quoted string spans lines, and has no escapes" {
  string = "\"\"\"one \"\r\n  # two:\n\\\"\"\""
  expect texts("{string}x") == [string, "x"]
}

test "an unclosed string is reported where it starts" {
  source = each("a\nb = \"c\nd\"", "a\n\"\"\"b\nc\"\"", "a\n\"b\\", "a\n\"b\\\nc\"")
  expect sentences(source, :named) == ["Line 2: This string is never closed."]
}

test "a problem's line counts the lines inside earlier strings" {
  expect sentences("\"\"\"a\n\r\nb\"\"\"\n\"c", :named) == ["Line 4: This string is never closed."]
}

test "an unusual space is refused in code, and allowed in a string or a comment" {
  expect sentences("a:\n\u{A0}b", :named)
    == ["Line 2: There is an unusual space, U+00A0. Retype it or remove it."]
  expect sentences("# a\rb", :named)
    == ["Line 1: There is an unusual space, U+000D. Retype it or remove it."]
  expect sentences("\"\u{A0}\" # \u{A0}", :named) == []
}

test "an invisible mark is refused before indentation, and allowed inside a name" {
  expect sentences("a:\n\u{200F}  b", :named)
    == ["Line 2: There is an unusual space, U+200F. Retype it or remove it."]
  expect kinds("a\u{200C}b") == [:name]
}

test "a control character or a blank braille cell can't pass for indentation, or hide a colon" {
  expect sentences("a:\n  b\n\u{1B}  c", :named)
    == ["Line 3: There is an unusual space, U+001B. Retype it or remove it."]
  expect sentences("a:\n\u{2800}\u{2800}b", :named)
    == ["Line 2: There is an unusual space, U+2800. Retype it or remove it."]
  expect sentences("a:\u{7F}", :named)
    == ["Line 1: There is an unusual space, U+007F. Retype it or remove it."]
}

// This goes by Unicode's categories, and not by a list like the library's.
fn is_unseen(char: Char) -> Bool {
  match unicode.category(char) {
    :control | :space_separator | :line_separator | :paragraph_separator => true
    // These few are signs that are drawn over or under a number or an abbreviation.
    :format =>
      Int(char) is not 0x600..=0x8E2 | 0x110BD | 0x110CD or unicode.is_default_ignorable(char)
    else => unicode.is_default_ignorable(char) or char == '\u{2800}'
  }
}

fn can_split(source: Str) -> Bool {
  _ = split(source) catch _ { return false }
  true
}

test "a line may start with any character that can be seen, and with no other but plain layout" {
  for point in 0..=0x10FFFF {
    char = Char.of(u32(point)) else continue
    if char is ' ' | '\t' | '\n' | '"' { continue }
    is_refused = not can_split("{char} a")
    expect (point, is_refused) == (point, is_unseen(char))
  }
}

test "the tokens add up to the source" (source: Text) {
  parts = texts(source) catch _ { return }
  expect parts.join("") == source
}
