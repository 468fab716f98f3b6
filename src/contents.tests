import ./indented
import ./lines
import ./named
import ./tokens

fn agree(indented_text: Str, named_text: Str) -> Bool {
  are_same(
    indented.read_rows(lines.group(tokens.split(indented_text))),
    named.read_rows(lines.group(tokens.split(named_text))),
  )
}

const original = "a:\n  b \"c d\"\n  # e\n# f"

test "endings and layout may differ" { expect agree(original, "a:\n\nb  \"c d\" # e\n  end a # f") }

test "a change to the tree, the code, a string or a comment is noticed" {
  expect not agree(
    original,
    each(
      "a:\nend\nb \"c d\"\n# e\n# f",
      "a:\nb\n\"c d\"\n# e\nend\n# f",
      "a:\nx \"c d\"\n# e\nend\n# f",
      "a:\nb \"c  d\"\n# e\nend\n# f",
      "a:\nb \"c d\"\nend\n# e\n# f",
      "a:\nb \"c d\"\n# e\nend",
    ),
  )
}
