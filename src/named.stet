// The form in which a closing line names the block that it ends.

import ./labels
import ./lines { ending_word }
import ./tree { Row }
import ./words { Word }

// Adds an ending to each block of rows that have none, and changes nothing else.
pub fn write(rows: [Row]) -> Text {
  chosen = labels.choose(tree.blocks(rows))
  line_break = if rows.size > 1 { rows[1].line.line_break } else { "\n" }

  var text = "", headers_written = 0
  var endings = List<Text>()  // These are for the open blocks, outermost first.
  for Row { line, depth } in rows {
    while endings.size > depth and endings.pop() is some(ending) { text.add(ending) }

    text.add(line.line_break)
    text.add(line.indent)
    for token in line.tokens { text.add(token.text) }

    if line.kind == :header {
      endings.push("{line_break}{line.indent}{spell_ending(chosen[headers_written])}")
      headers_written += 1
    }
  }

  while endings.pop() is some(ending) { text.add(ending) }
  text
}

pub fn spell_ending(label: [Word]) -> Text {
  if label.is_empty() { ending_word } else { "{ending_word} {words.spell(label)}" }
}
