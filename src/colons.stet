// Guesses which statement an unknown ending was meant to close, if that has lost its colon.

import ./lines { Line }
import ./pairing { Pairing }
import ./words

// For each unknown ending that sounds like no open chain, finds the latest statement before it that
// starts with its label, has no colon, and is directly in the same chain. The result maps the
// ending's position to the statement's.
pub fn find_lost(all_lines: [Line], pairing: Pairing) -> Map<Size, Size> {
  var word_tree = WordTree {}, wanted = Map<Size, Start>()
  for _, mismatch in pairing.unpaired {
    :unknown_ending(ending, innermost, none) = mismatch else continue
    wanted[ending] = word_tree.add(innermost, all_lines[ending])
  }

  var found = Map<Size, Size>()
  if wanted.is_empty() { return found }

  var latest = Map<Start, Size>()
  for at, line in all_lines {
    if line.kind == :statement and not line.has_colon() {
      for start in word_tree.starts_of(pairing.owners[at], line) { latest[start] = at }
    }

    label = wanted.get(at) else continue
    if latest.get(label) is some(statement) { found[at] = statement }
  }

  found
}

// The first words of a label in one chain. With no words, it's just the chain, or none outside all.
type Start = chain(Size?) | words(id: Size)

// The labels as a tree of their words, so that a statement is read once and not for each ending.
type WordTree { next: Map<(Start, Text), Start> = Map() }

fn WordTree.add(edit self, chain: Size?, ending: Line) -> Start {
  var start = Start.chain(chain)
  for word in words.of_line(ending) {
    start = @next.get_or_insert((start, word.text), :words(@next.size))
  }

  start
}

// Lists the starts of labels that a statement begins with. Each has at least one word.
fn WordTree.starts_of(self, chain: Size?, statement: Line) -> List<Start> {
  var found = List<Start>(), start = Start.chain(chain)
  for word in words.of_tokens(statement.tokens) {
    start = @next.get((start, word.text)) else break
    found.push(start)
  }

  found
}
