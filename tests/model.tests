// A slow, plain reader, written from README.md and NOTES.md. It uses none of the library's code, so
// it can see a mistake that the library's reader and its writers share.

import unicode

// A word of code or a comment, and the headers of the blocks that it's in, outermost first. A
// branch's header comes after its chain's first.
pub data Item { text: Text, starts_line: Bool, inside: List<List<Text>> }

// The words of an ending's label, and the first headers of the chain that it closes and those
// around it.
pub data Ending { label: List<Text>, inside: List<List<Text>> }

pub data Program { items: List<Item> = [], endings: List<Ending> = [] }

// Each of these returns none if the source has a mistake. A rule is an opening word and a branch
// word.
pub fn read_indented(source: Str, rules: [(Text, Text)] = []) -> Program? {
  lines = (try split_lines(source)).filter(line => not line.parts.is_empty())
  var program = Program {}
  for at, line in lines {
    if line.is_ending or line.is_slip(rules) { return none }

    if line.is_branch(rules)
        and not line.may_continue(lines[try chain_of(lines, at, rules)].header(), rules) {
      return none
    }

    headers = headers_around(lines, at, rules)
    if line.has_code() {
      var indent = ""
      if headers.last() is some(header) {
        indent = (try lines[header + 1..].first_where(other => other.has_code())).indent
      }

      if line.indent != indent { return none }
    }

    var inside = List<List<Text>>()
    for header in headers {
      first = try chain_of(lines, header, rules)
      inside.push(lines[first].header() + if first == header { [] } else { lines[header].words() })
    }

    program.add(line, inside)
  }

  program
}

pub fn read_named(source: Str, rules: [(Text, Text)] = []) -> Program? {
  var program = Program {}, open = List<List<Text>>(), blocks = List<List<Text>>()
  for line in try split_lines(source) {
    if line.is_slip(rules) { return none }

    if line.is_branch(rules) {
      first = try open.last()
      if not line.may_continue(first, rules) { return none }

      _ = blocks.pop()
      program.add(line, blocks)
      blocks.push(first + line.words())
      continue
    }

    if line.is_ending {
      label = copy line.words()[1..]
      innermost = try open.last()
      if label != innermost and (open.has(label) or innermost.first_items(label.size) != label) {
        return none
      }

      program.endings.push(Ending { label, inside: open })
      _ = open.pop()
      _ = blocks.pop()
    }

    program.add(line, blocks)
    if line.is_header() {
      open.push(line.header())
      blocks.push(line.header())
    }
  }

  if open.is_empty() { program } else { none }
}

// An ending that names no open block. It has the line of the block that it sounds like, or else of
// the statement that may have been its header, if there is one.
pub data Unknown { line: Int, sounds_like: (Int, Text)? = none, lost_colon: Int? = none }

// The source has no indentation, which might suggest another reading, and no continued lines. Each
// branch has a chain to continue.
pub fn unknown_endings(source: Str, rules: [(Text, Text)] = []) -> List<Unknown> {
  var found = List<Unknown>(), open = List<(Int, List<Text>)>()
  var colonless = List<(Int, List<Text>, Int?)>()  // Each has the line of the header around it.
  for at, line in split_lines(source) else panic("it has no unclosed string or bracket") {
    if line.is_branch(rules) {
      level = open.find_last_where(block => line.may_continue(block.1, rules)) else panic("stray")
      open.truncate(level + 1)
    } else if line.is_header() {
      open.push((at + 1, line.header()))
    } else if not line.is_ending and not line.has_colon() {
      colonless.push((at + 1, line.words(), open.last()?.0))
    }

    if not line.is_ending { continue }

    label = copy line.words()[1..]
    if find_named(open.map(block => block.1), label) is some(level) {
      open.truncate(level)
    } else if find_named(open.map(block => sound(block.1)), sound(label)) is some(level)
        and sound(label) != [] {
      found.push(Unknown {
        line: at + 1,
        sounds_like: (open[level].0, difference(label, open[level].1)),
      })
    } else {
      statement = colonless.last_where(((_, said, around)) => {
        label != [] and said.starts_with(label) and around == open.last()?.0
      })

      found.push(Unknown { line: at + 1, lost_colon: statement?.0 })
    }
  }

  found
}

// The line of the first branch with nothing to continue. The source has no continued lines.
pub fn first_stray_branch(source: Str, rules: [(Text, Text)]) -> Size? {
  var open = List<List<Text>>()
  for at, line in split_lines(source) else panic("it has no unclosed string or bracket") {
    if line.is_branch(rules) {
      level = open.find_last_where(first => line.may_continue(first, rules)) else return at + 1
      open.truncate(level + 1)
    } else if line.is_header() {
      open.push(line.header())
    } else if line.is_ending and find_named(open, line.words()[1..]) is some(level) {
      open.truncate(level)
    }
  }

  none
}

fn find_named(headers: [List<Text>], label: [Text]) -> Size? {
  headers.find_last_where(header => header == label)
    else headers.find_last_where(header => header.first_items(label.size) == label)
}

fn difference(label: [Text], header: [Text]) -> Text {
  for aside in ["capitals", "punctuation", "capitals and punctuation"] {
    start = set_aside(label, aside)
    if set_aside(header, aside).first_items(start.size) == start { return aside }
  }

  "how its letters are typed"
}

fn set_aside(words: [Text], what: Str) -> List<Text> {
  cased = if what.contains("capitals") {
    words.map(word => unicode.lower(word))
  } else {
    copy words
  }

  if what.contains("punctuation") { split_at_punctuation(cased.join(" ")) } else { cased }
}

pub fn words_in(label: Str) -> List<Text> {
  (split_parts(label) else panic("it has no unclosed string")).filter(part => is_word(part))
}

// The words that are heard in a header or a label.
pub fn sound(words: [Text]) -> List<Text> {
  visible = words.join(" ").chars.filter(char => not is_mark(char)).map(char => "{char}").join("")

  // An i has one sound with its dot or without, whatever other accents it has.
  var undotted = "", letter: Char = ' '
  for char in unicode.nfkd(visible).replace("\u{131}", "i").chars {
    if unicode.category(char) != :nonspacing_mark { letter = char }
    if not (char == '\u{307}' and letter is 'i' | 'I') { undotted.push_char(char) }
  }

  split_at_punctuation(unicode.name_key(undotted))
}

fn split_at_punctuation(text: Str) -> List<Text> {
  var spaced = "{text}"
  for mark in (`!"#$%&'()*+,-./:;<=>?@[\]^_{|}~` + "`").chars {
    spaced = spaced.replace("{mark}", " ")
  }

  unicode.words(spaced).map(word => "{word}")
}

fn Program.add(edit self, line: Line, inside: [List<Text>]) {
  var is_first = true
  for text in line.parts {
    is_code = not text.starts_with("#")
    if is_code and line.is_ending { continue }
    @items.push(Item { text, starts_line: is_code and is_first, inside: copy inside })
    if is_code { is_first = false }
  }
}

// A line is in a block if the block reaches it, or any line after it. So is a comment between the
// block and the next branch.
fn headers_around(lines: [Line], at: Int, rules: [(Text, Text)]) -> List<Int> {
  var ended: Int? = none
  if lines[at..].find_where(line => line.has_code()) is some(gap)
      and gap > 0
      and lines[at + gap].is_branch(rules) {
    ended = block_before(lines, at + gap)
  }

  var headers = List<Int>()
  for header in 0..at {
    if not lines[header].is_header() { continue }
    if header == ended or any last in at..lines.size { reaches(lines[header..=last]) } {
      headers.push(header)
    }
  }

  headers
}

// The header of the block just before a line, at the same depth.
fn block_before(lines: [Line], at: Int) -> Int? {
  last_code = try lines[..at].find_last_where(line => line.has_code())
  header =
    try lines[..at].find_last_where(line => line.has_code() and line.indent == lines[at].indent)
  if lines[header].is_header() and reaches(lines[header..=last_code]) { header } else { none }
}

// The first header of a block's chain.
fn chain_of(lines: [Line], header: Int, rules: [(Text, Text)]) -> Int? {
  var first = header
  while lines[first].is_branch(rules) { first = try block_before(lines, first) }
  first
}

// Are all of the code, and the comments that follow the last of it, deeper than the first line?
fn reaches(lines: [Line]) -> Bool {
  last_code = lines.find_last_where(line => line.has_code()) else panic("a header is code")
  every at in 1..lines.size {
    (at < last_code and not lines[at].has_code())
      or (lines[at].indent != lines[0].indent and lines[at].indent.starts_with(lines[0].indent))
  }
}

// Its parts are its words and its comments.
type Line { indent: Text = "", parts: List<Text> = [], is_ending: Bool = false }

fn Line.has_code(self) -> Bool { @parts.any(part => not part.starts_with("#")) }

fn Line.words(self) -> List<Text> {
  @parts.filter(part => not part.starts_with("#")).map(part => as_word(part))
}

fn Line.is_header(self) -> Bool { not @is_ending and @words().last() == ":" }

fn Line.is_branch(self, rules: [(Text, Text)]) -> Bool {
  rules.any(rule => @is_header() and rule.1 == @words()[0])
}

fn Line.is_slip(self, rules: [(Text, Text)]) -> Bool {
  rules.any(rule => @words().first() == rule.1) and not @has_colon()
}

fn Line.has_colon(self) -> Bool {
  said = @words()
  any at, word in said { word == ":" and is_outside_brackets(said[..at]) }
}

pub fn is_outside_brackets(said: [Text]) -> Bool {
  said.count(word => word is "(" | "[" | "\{") == said.count(word => word is ")" | "]" | "\}")
}

fn Line.may_continue(self, first_header: [Text], rules: [(Text, Text)]) -> Bool {
  rules.has((first_header[0], @words()[0]))
}

fn Line.header(self) -> List<Text> { copy @words()[..@words().size - 1] }

fn as_word(part: Str) -> Text {
  if not part.starts_with("\"\"\"") { return part }

  var word = "\""
  for char in part[3..part.size - 3].chars {
    word.add(match char {
      '\\' | '"' => "\\{char}"
      '\r' => `\r`
      '\n' => `\n`
      else => "{char}"
    })
  }

  word + "\""
}

fn split_lines(source: Str) -> List<Line>? {
  parts = try split_parts(source.trim_prefix("\u{FEFF}"))
  var lines: List<Line> = [Line {}], brackets = "", at_start = true
  var needs_code = false, needs_break = false  // A backslash needs a line break, and then code.
  for at, part in parts {
    edit line = lines[lines.size - 1]
    if is_break(part) and brackets == "" and not needs_code {
      lines.push(Line {})
      at_start = true
      continue
    }

    if is_blank(part) and at_start { line.indent.add(part) } else { at_start = false }
    if is_break(part) { needs_break = false }
    if part == `\` { (needs_code, needs_break) = (true, true) }
    if is_word(part) {
      if needs_break { return none }
      needs_code = false
      stands_apart = not is_word(parts.get(at + 1) else " ")
      if stands_apart and not line.has_code() and unicode.lower(part) == "end" {
        if part != "end" { return none }
        line.is_ending = true
      }

      if part is "(" | "[" | "\{" { brackets.add(part) }
      if part is ")" | "]" | "\}" and "{try brackets.pop()}{part}" is not "()" | "[]" | "\{\}" {
        return none
      }
    }

    if is_word(part) or part.starts_with("#") { line.parts.push(part) }
  }

  if brackets != "" or needs_code or lines.any(line => line.words() == [":"]) { return none }
  lines
}

fn is_break(part: Str) -> Bool { part is "\n" | "\r\n" }

fn is_blank(part: Str) -> Bool { part is " " | "\t" }

fn is_word(part: Str) -> Bool {
  not (is_break(part) or is_blank(part) or part == `\` or part.starts_with("#"))
}

// Each part is the shortest start of what's left that makes a whole one.
pub fn split_parts(source: Str) -> List<Text>? {
  var parts = List<Text>(), part = "", at = 0
  for char in source.chars {
    part.push_char(char)
    at += char.utf8_size()
    if is_whole(part, source[at..]) { parts.push(replace(edit part, "")) }
  }

  if part == "" { parts } else { none }
}

fn is_whole(part: Str, rest: Str) -> Bool {
  if part.starts_with("#") { return rest == "" or rest[0] is '\r' | '\n' }
  if "{part}{rest.first_bytes(2)}".starts_with("\"\"\"") {
    return part.size >= 6 and part.ends_with("\"\"\"")
  }

  if part.starts_with("\"") {
    bare = part.replace(`\\`, "xx").replace(`\"`, "xx")
    return bare.size >= 2 and bare.ends_with("\"") and not (bare.has('\n') or bare.has('\r'))
  }

  chars = part.char_list()
  if is_in_name(chars[0]) and not is_mark(chars[0]) {
    return not (rest.first_bytes(4).char_list().first() is some(next) and is_in_name(next))
  }

  is_break(part) or is_blank(part) or (part.size == 1 and chars[0] is '!'..='~')
}

pub fn is_in_name(char: Char) -> Bool {
  if Int(char) < 128 { return char is 'a'..='z' | 'A'..='Z' | '0'..='9' | '_' }
  Int(char) > 0xA0 and not char.is_space() and char is not '\u{200B}' | '\u{2800}' | '\u{FEFF}'
}

fn is_mark(char: Char) -> Bool {
  unicode.is_default_ignorable(char) or Int(char) is 0xFFF9..=0xFFFB | 0x13430..=0x1343F
}
