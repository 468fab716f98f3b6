// What a conversion has to preserve.

import ./lines { LineKind }
import ./tokens { Token, TokenKind }
import ./tree { Row }

// Do the two programs have the same code, strings and comments, in the same order and the same
// blocks? Only endings and layout may differ. A branch is code, so it has to stay in its chain.
pub fn are_same(a: [Row], b: [Row]) -> Bool {
  claim result == (kept_in(a) == kept_in(b))

  pieces(a) == pieces(b)
}

pub type Piece =
  | start_of_code(kind: LineKind, depth: Size)
  | code(Token)
  | comment(depth: Size, text: Str)

fn pieces(rows: [Row]) -> List<Piece> {
  claim result == kept_in(rows)

  var found = List<Piece>()
  for at, Row { line, depth } in rows {
    invariant found == kept_in(rows[..at])

    keeps_code = line.kind is :statement | :header | :branch
    if keeps_code { found.push(:start_of_code(line.kind, depth)) }

    spec start = found
    for done, token in line.tokens {
      invariant found == start + line.tokens[..done].flat_map(each => kept_of(rows[at], each))

      if token.kind == :comment { found.push(:comment(depth, token.text)) }
      if keeps_code and token.is_code() { found.push(:code(token)) }
    }
  }

  found
}

// The rest is for claims, and is kept apart from the code that those check.

// Each statement, header and branch with its depth and its words, and each comment with its depth.
pub spec fn kept_in(rows: [Row]) -> List<Piece> {
  rows.flat_map(row => start_of(row) + row.line.tokens.flat_map(token => kept_of(row, token)))
}

spec fn start_of(row: Row) -> List<Piece> {
  if says_something(row) { [:start_of_code(row.line.kind, row.depth)] } else { [] }
}

spec fn kept_of(row: Row, token: Token) -> List<Piece> {
  match token.kind {
    :comment => [:comment(row.depth, token.text)]
    :space | :line_break | :backslash => []
    else => if says_something(row) { [:code(token)] } else { [] }
  }
}

spec fn says_something(row: Row) -> Bool { row.line.kind is :statement | :header | :branch }

// Each statement, header and branch, with how many chains it's in. That settles which chains those
// are, and which of their blocks.
pub spec fn shape(rows: [Row]) -> List<(LineKind, Size)> {
  rows.filter(row => says_something(row)).map(row => (row.line.kind, row.depth))
}

pub spec fn comments(rows: [Row]) -> List<List<u8>> {
  rows.flat_map(row => texts_of(row.line.tokens, :comment))
}

// A string in a label only repeats one in the header.
pub spec fn strings(rows: [Row]) -> List<List<u8>> {
  rows.filter(row => says_something(row)).flat_map(row => texts_of(row.line.tokens, :string))
}

spec fn texts_of(line: [Token], kind: TokenKind) -> List<List<u8>> {
  line.filter(token => token.kind == kind).map(token => token.text.bytes)
}

// Programs that pass the check have the same tree, comments and strings.
pub proof fn nothing_is_lost(a: [Row], b: [Row]) {
  require kept_in(a) == kept_in(b)
  claim shape(a) == shape(b) and comments(a) == comments(b) and strings(a) == strings(b)

  pieces_have_all(a)
  pieces_have_all(b)
}

proof fn pieces_have_all(rows: [Row]) {
  claim shape(rows) == shape_in(kept_in(rows))
  claim comments(rows) == comments_in(kept_in(rows))
  claim strings(rows) == strings_in(kept_in(rows))

  if rows.last() is some(row) {
    pieces_have_all(rows[..rows.size - 1])
    row_has_all(row, row.line.tokens)
  }
}

proof fn row_has_all(row: Row, line: [Token]) {
  spec found = line.flat_map(token => kept_of(row, token))

  claim shape_in(found) == []
  claim comments_in(found) == texts_of(line, :comment)
  claim strings_in(found) == if says_something(row) { texts_of(line, :string) } else { [] }

  if not line.is_empty() { row_has_all(row, line[..line.size - 1]) }
}

spec fn shape_in(found: [Piece]) -> List<(LineKind, Size)> {
  found.flat_map(piece => if piece is :start_of_code(kind, depth) { [(kind, depth)] } else { [] })
}

spec fn comments_in(found: [Piece]) -> List<List<u8>> {
  found.flat_map(piece => if piece is :comment(_, text) { [text.bytes] } else { [] })
}

spec fn strings_in(found: [Piece]) -> List<List<u8>> {
  found.flat_map(piece => if piece is :code(token) and token.kind == :string {
    [token.text.bytes]
  } else {
    []
  })
}
