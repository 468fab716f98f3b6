// Converts a program between indentation and named closing lines, such as `end loop over rows`.

import ./src/indented
import ./src/lines
import ./src/named
import ./src/problems { Refusal }
import ./src/tokens

// Converts an indented program to the named form, by adding an ending to each block.
export fn to_named(source: Str) -> Text fails Refusal {
  (mark, program) = split_byte_order_mark(source)
  all_tokens = tokens.split(program)
  mark + named.write(indented.read_rows(lines.group(all_tokens)))
}

// Converts a program with named endings to the indented form. Its own indentation doesn't have to
// be right. A comment on an ending gets a line of its own.
export fn to_indented(source: Str) -> Text fails Refusal {
  (mark, program) = split_byte_order_mark(source)
  all_tokens = tokens.split(program)
  mark + indented.write(named.read_rows(lines.group(all_tokens)))
}

fn split_byte_order_mark(source: Str) -> (Str, Str) {
  mark = "\u{FEFF}"
  if source.strip_prefix(mark) is some(rest) { (mark, rest) } else { ("", source) }
}
