// What can be wrong with a program, and the short sentences that explain it.

import unicode

// How many characters of a header or an ending a sentence repeats.
const longest_quote = 80

// Something that's wrong with a program.
pub data Problem {
  // The line to move the cursor to. The first line is 1.
  line: Size,
  kind: ProblemKind,
}

// What's wrong at a problem's line.
pub type ProblemKind =
  // A string starts here, and has no closing quote.
  | unclosed_string
  // The code has this character, which is invisible, but isn't a space, a tab or a line break.
  | unusual_space(Char)
  // A bracket opens here, and the file ends before it's closed.
  | unclosed_bracket
  // A bracket closes here, and none is open.
  | unopened_bracket
  // A bracket closes here, and the open one is of another shape.
  | mismatched_bracket(opening_line: Size)
  // A backslash has more code after it on its line, or no code after it at all.
  | stray_backslash
  // The line is just a colon.
  | empty_header
  // In the indented form, the line is deeper than the one before, which isn't a header.
  | unexpected_indent
  // In the indented form, the line's indentation is that of no open block.
  | uneven_indent
  // In the indented form, the line starts with `end`.
  | unexpected_ending
  // In the named form, the chain that starts here has no ending.
  | left_open(LeftOpen)
  // In the named form, this ending names none of the open chains.
  | unknown_ending(UnknownEnding)
  // This branch has no block to continue. The text is its header.
  | stray_branch(Text)
  // The line starts with a branch word, and has no colon outside brackets and strings. The text is
  // its code.
  | colonless_branch(Text)
  // The line would be an ending if its first word were in small letters. The text is its code.
  | capital_end(Text)

// A header without its colon, an ending or a statement, spelled on one line. A long one is cut, and
// ends in "…".
pub data Quote { line: Size, text: Text }

// A chain whose ending was probably forgotten. A block with no branches is a chain of one.
pub data LeftOpen {
  // The chain's first header. `end`, a space and this text make an ending for it.
  header: Text,
  // The ending that named an outer chain, or the branch that continued one. It's none if the file
  // ended first.
  outer_ending: Quote?,
  // A guess at the line that the missing ending should follow.
  after_line: Size,
}

// An ending that's misspelled, out of date or spare.
pub data UnknownEnding {
  ending: Text,
  // The first header of the innermost open chain, if there is one.
  innermost: Quote?,
  // The open chain that it sounds as if it names, if there is one.
  sounds_like: SoundAlike?,
  // Otherwise, a guess at a statement that was meant to be its header, but has no colon.
  lost_colon: Quote?,
}

// A header that an ending would fit, if it weren't for a difference that can't be heard.
pub data SoundAlike { header: Quote, difference: Difference }

// The first of these that's enough to set aside for an ending to fit a header.
pub type Difference =
  | capitals
  | punctuation
  | capitals_and_punctuation
  // A letter was typed another way, or there's an invisible mark. The others may differ too.
  | typing

// Why a program couldn't be read.
pub data Refusal {
  // There is at least one.
  problems: List<Problem>,
}

pub fn refusal(line: Size, take kind: ProblemKind) -> Refusal {
  Refusal { problems: [Problem { line, kind }] }
}

// Cuts a long text, between two words unless that would lose too much.
pub fn shorten(text: Str) -> Text {
  // One character can have any number of accents, so the bytes have a limit too.
  start = unicode.first_graphemes(text.first_bytes(4 * longest_quote), longest_quote)
  if start.size == text.size { return text }

  (whole_words, _) = start.cut_last(' ')
  "{if whole_words.size >= start.size / 2 { whole_words } else { start }}…"
}

pub Problem is Shown {
  fn text(self) -> Text { "Line {@line}: {explain(@kind)}" }
}

pub Refusal is Shown {
  fn text(self) -> Text { @problems.map(problem => problem.text()).join("\n") }
}

// These are meant to be heard, so they use words where a compiler might draw a caret.
fn explain(kind: ProblemKind) -> Text {
  match kind {
    :unclosed_string => "This string is never closed."
    :unusual_space(char) =>
      "There is an unusual space, U+{Int(char).hex(4).upper_ascii()}. Retype it or remove it."
    :unclosed_bracket => "This bracket is never closed."
    :unopened_bracket => "This closing bracket has no opening bracket."
    :mismatched_bracket(opening_line) =>
      "This closing bracket does not match the opening one on line {opening_line}."
    :stray_backslash => "A backslash must end its line, and more code must follow."
    :empty_header => "This colon has no header before it."
    :unexpected_indent => "This line is indented, but no header comes just before it."
    :uneven_indent => "This line does not line up with any open block. Check its spaces and tabs."
    :unexpected_ending => "This line starts with end, which only the named form allows."
    :left_open(chain) => {
      event = match chain.outer_ending {
        some(ending) => "line {ending.line} says \"{ending.text}\""
        none => "the file ends"
      }

      "\"{shorten(chain.header)}\" is still open when {event}. "
        + "Its ending probably belongs after line {chain.after_line}."
    }
    :unknown_ending(UnknownEnding { ending, sounds_like: some(alike), .. }) =>
      "\"{shorten(ending)}\" sounds like \"{alike.header.text}\", on line {alike.header.line}, "
        + "but differs in {in_words(alike.difference)}."
    :unknown_ending(UnknownEnding { ending, lost_colon: some(statement), .. }) =>
      "\"{shorten(ending)}\" names no open block. "
        + "Line {statement.line} says \"{statement.text}\", but has no colon."
    :unknown_ending(UnknownEnding { ending, innermost, .. }) => match innermost {
      some(header) => "\"{shorten(ending)}\" names no open block. "
        + "The innermost is \"{header.text}\", on line {header.line}."
      none => "\"{shorten(ending)}\" has no open block to close."
    }
    :stray_branch(header) => "\"{shorten(header)}\" has no block to continue."
    :colonless_branch(code) => "\"{shorten(code)}\" starts with a branch word, but has no colon."
    :capital_end(code) =>
      "\"{shorten(code)}\" sounds like an ending, but \"end\" must be in small letters."
  }
}

table in_words(difference: Difference) -> Str {
  :capitals                 => "capitals"
  :punctuation              => "punctuation"
  :capitals_and_punctuation => "capitals and punctuation"
  :typing                   => "how its letters are typed"
}
