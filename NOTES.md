# Notes

## Rules that must always hold
1. Converting never moves a line or a comment into another block, or a branch to another chain, and
   never adds or drops a block.
2. Converting never loses, changes or reorders a comment, and never changes a byte of a string.
3. My indented file comes back byte for byte after a trip through the named form.
4. A file with a mistake in it is refused with a line number, and never converted by a guess. A
   colonless branch and a capital in an `end` are such mistakes.
5. A named file with neither of those two is accepted, under the branch rules that it was written
   with, whichever version of the library wrote its labels.
6. If one chain is inside another and their first headers differ, their endings differ too. If those
   headers sound different, so do the endings.
7. A usual label is cut only if it's over 36 characters, and no shortened label is another chain's
   whole header.
8. When an ending names an outer chain, or a branch continues one, I'm told of every inner chain that
   it left open.
9. When an unknown ending sounds as if it names an open chain, I'm told which, and what kind of
   difference to look for. If only the capitals differ, I'm told just that.
10. If I'm told only of missing and unknown endings, and I add the missing ones where I'm told to, in
    the order given, and remove the unknown ones, the file is accepted.

## Other rules that a user would notice
**Reading**
- A header's first word is its first name, symbol, bracket or string, so `else(x):` is a branch too.
- Labels are compared word by word. Case and spelling count, and spacing between words doesn't.
- A tab has no width. A line is deeper than another if its indentation starts with all of the other's.
- In the indented form, a comment after a block's last code is inside it while comments stay deeper
  than its header. A written ending goes after those, and before any blank lines that follow.
- Outside strings and comments, an unusual space such as U+00A0 or a blank braille cell is refused.
  So is a control character, and an invisible mark unless it continues a name. A lone CR is refused
  outside triple-quoted strings.

**Writing**
- Line breaks may be LF or CR LF, and are kept, as are a byte order mark and a missing final break.
  A new ending uses the break that follows the file's first logical line.
- A comment on an ending moves to a line of its own, just after the block.
- A block with no indentation gets the first step that the file uses, or else four spaces. Continued
  lines move with their first line, unless they start to the left of it.

**Labels**
- Labels aren't remembered, so a trip through the indented form replaces hand-written ones.
- A label spells a triple-quoted string as the ordinary string with the same contents, and is compared,
  measured and heard that way. So a line break in it counts as the two characters of `\n`, and is heard
  as `n`.
- A flag, a joined emoji or joined consonants such as `क्ष` count as one character.
- No label stops inside brackets or a string, however long that is, or after a symbol.
- Nested chains with the same first header may get the same label. Two with different ones clash if
  cutting to fit would make the outer label a start of the inner header, or the inner label the outer
  header. If their headers sound different, they also clash if one's label would sound like the other's
  label or header. Each then uses only the stopping places after its first word that sounds different
  from each header that it's nested with. So `while (next_record := reader.read_record())` is repeated
  whole if `while busy` is inside it.
- Cuts that are whole headers are lengthened once clashes are settled. If one then clashes, it alone
  goes on, by the rule for clashes and past any more whole headers.

**Sounds**
- How a character was typed is set aside before punctuation, so the wide comma `，` and the ellipsis
  `…` count as spaces in a sound. Other marks beyond ASCII, such as `≤`, `—` and curly quotes, are
  heard. So is an accent that's left off a capital, and `ΟΔΟΣ` doesn't sound like `οδός`.
- The chain that an ending sounds like is chosen by sound alone. So inside `if a < b:` and then
  `if a > b:`, `end IF a < b` is compared with the inner one.
- An ending differs from that header in the first of these that's enough to set aside for it to fit:
  capitals, punctuation, or both. Failing those, it's in how its letters are typed. Spacing inside a
  string counts as punctuation.
- Each letter is compared by itself with its capital and small forms, by Unicode's rules or Turkish
  ones. So `STRASSE` differs from `straße` in capitals, and `strasse` in typing. `I` and `İ` both differ
  from `i` in capitals, but from each other in typing, as `ı` does from `i`.

**Reports**
- Every mismatched ending is reported, in the order found, with inner chains first. Any other problem
  stops the reading, and is reported alone, so rules 8 and 9 wait until it's mended. Of several unclosed
  brackets, that's the innermost.
- A colonless branch and a capital in `end` are looked for once strings, brackets, backslashes and lone
  colons are in order, and before anything else. The first line with either is reported, and one with
  both, as under `if=End`, for its capital.
- A misspelled ending gets two reports: one for itself, and one for the chain that's left open.
- In the named form, the labels alone decide whether a file is accepted, and whether a branch has
  nothing to continue. Once a file is refused, indentation helps to choose among the chains that an
  ending names, and to guess where a missing ending belongs. With no such hint, the guess is the last
  code before the outer ending or the end of the file.
- A chain's lost ending is guessed to come before one of its branches only if that branch and those
  after it are further left than its first header, and may continue the chain just around it. Otherwise
  the guess comes after the branch, whatever the indentation suggests, so that rule 10 holds.
- In the indented form, a branch that lines up with no open block is reported for its indentation.
- The search for a header that has lost its colon covers all of the innermost chain's blocks so far,
  since a branch between the two may have been that header's own. Several endings may name one line.
- A sentence quotes at most 80 characters of a line's code, and so does a `Quote`. A problem still has
  the whole of its own line's.
- Bad branch rules get one sentence. A word that isn't a name, or is `end`, is reported before one
  that's both an opening word and a branch word. A pair may be given twice.

**The small caller**
- It answers an unknown option, or a form given to a conversion, with its usage and exit code 2. A last
  argument that starts with `-` counts as an option unless a file has that name.
- Bad branch rules get their sentence and exit code 2, before the file is read.
