import random
import ./indented
import ./lines
import ./tokens

fn labels_of(source: Str) -> List<Text> {
  all_tokens = tokens.split(source)
  choose(tree.blocks(indented.read_rows(lines.group(all_tokens)))).map(label => words.spell(label))
}

test "a short header is repeated whole" {
  header = each("else", "loop over rows", "while queue is not empty", "define area(width, height)")
  expect labels_of("{header}:") == [header]
}

test "a long header is cut at a natural place" {
  expect labels_of("for each row in the big table:") == ["for each row"]
  expect labels_of("define render(page, width, height, margin):") == ["define render"]
  expect labels_of("if row.total.cents > limit and row.is_open:") == ["if row.total.cents"]
  expect labels_of("if (a or b or c) and d:") == ["if (a or b or c)"]
  expect labels_of("with a, b, c, d, e:") == ["with a, b"]
}

test "nested labels go on until they differ, however far apart the blocks are" {
  source = "for each row in the old table today:\n if a:\n  for each row in the new table today:"
  expect labels_of(source) == ["for each row in the old", "if a", "for each row in the new"]
}

test "an outer label differs from each of the blocks inside it" {
  expect labels_of("a b c d e f g:\n a b c d e x y:\n a b c x y z:")
    == ["a b c d e f", "a b c d e x", "a b c x"]
}

test "a header that begins another is said whole, and the other says more" {
  expect labels_of("a b c d e f:\n a b c d e f g h:") == ["a b c d e f", "a b c d e f g"]
  expect labels_of("a b c d e f g h:\n a b c d e f:") == ["a b c d e f g", "a b c d e f"]
}

test "neighbors and equal headers don't lengthen a label" {
  expect labels_of("a b c d e f:\na b c d e x:") == ["a b c", "a b c"]
  expect labels_of("a b c d e f:\n a b c d e f:") == ["a b c", "a b c"]
}

test "a label doesn't stop at a difference of case" {
  expect labels_of("a b É d e f:\n a b é d x y:") == ["a b É d e", "a b é d x"]
  expect labels_of("a b c d e f:\n A b c d e f:") == ["a b c d e f", "A b c d e f"]
}

test "a label doesn't stop at how an accent was typed, or at an invisible mark" {
  expect labels_of("for each caf\u{E9} in the old town:\n for each cafe\u{301} on the new map:")
    == ["for each caf\u{E9} in", "for each cafe\u{301} on"]
  expect labels_of("for each row\u{200E} in the old town:\n for each row on the new map:")
    == ["for each row\u{200E} in", "for each row on"]
}

test "a label doesn't stop at a difference of punctuation" {
  expect labels_of("for each row, x in the left table:\n for each row x in the right table:")
    == ["for each row, x in the left", "for each row x in the right"]
  expect labels_of("if _row is in the left table:\n if row is in the right table:")
    == ["if _row is in the left", "if row is in the right"]
  expect labels_of("if x < limit and the row is ready:\n if x > limit and the cell is empty:")
    == ["if x < limit and the row", "if x > limit and the cell"]
  expect labels_of("if name is \"a,\" in the left table:\n if name is \"a\" in the right table:")
    == [`if name is "a," in the left`, `if name is "a" in the right`]
}

test "headers that sound the same are repeated whole, but only if they're nested" {
  expect labels_of("a b c < d e f:\n a b c > d e f:") == ["a b c < d e f", "a b c > d e f"]
  expect labels_of("a b c < d e f:\na b c > d e f:") == ["a b c", "a b c"]
}

test "a header whose sound begins another's is said whole, to its last mark" {
  expect labels_of("a b c d e f ():\n a b c_d e f g h:") == ["a b c d e f ()", "a b c_d e f g"]
}

test "a label goes on from the word that sounds different to a natural place" {
  expect labels_of("a b c_d_e f g h:\n a b c (d, x) g h:") == ["a b c_d_e", "a b c (d, x)"]
}

// Each list has ways to write one word, which a screen reader says alike.
const spellings: List<List<Text>> = [
  ["row", "Row", "r\u{200D}ow", "ro\u{AD}w", "row\u{200F}", "\u{FF52}ow"],
  ["caf\u{E9}", "cafe\u{301}", "CAF\u{C9}", "cafe\u{34F}\u{301}"],
  ["file", "FILE", "\u{FB01}le"],
  ["stra\u{DF}e", "STRASSE"],
  ["\u{D55C}", "\u{1112}\u{1161}\u{11AB}"],
  ["\"\u{2764}\"", "\"\u{2764}\u{FE0F}\""],
  ["x y", "x_y", "x, y", "x.y", "x < y", "x(y)", "_x y!", "x\u{FF0C}y", `"x  y"`, `x "" y`],
]

test "nested labels go on until a difference that can be heard" (seed: Int) {
  var rng = random.new(seed), outer = "", inner = ""
  for _ in 0..3 + rng.below(3) {
    ways = spellings[rng.below(spellings.size)]
    outer.add("{ways[rng.below(ways.size)]} ")
    inner.add("{ways[rng.below(ways.size)]} ")
  }

  expect labels_of("{outer}left a b:\n {inner}right a b:") == ["{outer}left", "{inner}right"]
}

test "a cut label is never the whole header of another block" {
  expect labels_of("a b c:\nx:\n a b c d e f:") == ["a b c", "x", "a b c d"]
}
