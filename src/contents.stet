// What a conversion has to preserve.

import ./tree { Row }

// Do the two programs have the same code, strings and comments, in the same order and the same
// blocks? Only endings and layout may differ.
pub fn are_same(a: [Row], b: [Row]) -> Bool { pieces(a) == pieces(b) }

type Piece = start_of_code(depth: Size) | code(Str) | comment(depth: Size, text: Str)

fn pieces(rows: [Row]) -> List<Piece> {
  var found = List<Piece>()
  for Row { line, depth } in rows {
    keeps_code = line.kind is :statement | :header
    if keeps_code { found.push(:start_of_code(depth)) }

    for token in line.tokens {
      if token.kind == :comment { found.push(:comment(depth, token.text)) }
      if keeps_code and token.is_code() { found.push(:code(token.text)) }
    }
  }

  found
}
