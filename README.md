# Spoken Block Endings

A library for Rust that converts a program between indentation and named closing lines. It keeps
every comment and string, runs nothing, and says which ending was probably forgotten. The caller
keeps the files and the screen reader.

This is the named form. The indented form is the same without the two endings.

    loop over rows:
        for each cell in the visible columns of row:
            say cell  # one at a time
        end for each cell
    end loop over rows

## Try it
Build the crate, and then run the small command in caller/:

    stet release endings.stet --lib rust -o dist/rust
    cargo build --manifest-path caller/Cargo.toml
    caller/target/debug/endings to-named examples/indented.txt
    caller/target/debug/endings to-indented examples/named.txt
    caller/target/debug/endings outline examples/named.txt
    caller/target/debug/endings check examples/forgotten.txt

The last one says:

    Line 2: "loop over columns" is still open when line 5 says "end loop over rows". Its ending probably belongs after line 3.

`check` and `outline` guess the form, unless `--named` or `--indented` comes before the file. Give it
if you know it, since a named file that has lost its only ending can pass for an indented one:

    caller/target/debug/endings check --named examples/unended.txt

All four commands take the language's branch rules, anywhere between the command and the file:

    caller/target/debug/endings to-named --branch if=elif --branch if=else examples/branches.txt

test/hosts.sh builds the crate and runs the caller's tests.

## Call it from Rust
Add `stet_endings = { path = "dist/rust" }` to your dependencies, with the path from your crate.

```rust
use stet_endings::{check, to_indented, to_named, Form};

fn main() -> Result<(), Box<dyn std::error::Error>> {
    let source = "loop over rows:\n    say row\n";
    let named = to_named(source)?;
    assert_eq!(named, "loop over rows:\n    say row\nend loop over rows\n");
    assert_eq!(to_indented(&named)?, source);

    for problem in check("loop over rows:\nif ready:\nend loop", Form::Named)? {
        println!("{problem}"); // Speak this, and move the cursor to problem.line.
    }
    Ok(())
}
```

- `to_named(source)` adds the endings, and changes nothing else.
- `to_indented(source)` removes them, and mends the indentation where it doesn't show the tree.
- `check(source, form)` lists the problems. Each has a line, a kind to match on, and text to speak.
- `outline(source, form)` lists the blocks, with their headers, labels, depths and lines.
- `guess_form(source)` says that a file is in the named form if it has an ending.

The first four have no branch rules. To give some, make them once, and call `to_named_with`,
`to_indented_with`, `check_with` or `outline_with`. Bad rules fail with a `BadRule`, which prints as a
sentence.

```rust
let rules = BranchRules::new(&[BranchRule { opening: "if".into(), branch: "else".into() }])?;
let named = to_named_with("if paid:\n    ship\nelse:\n    wait\n", &rules)?;
assert_eq!(named, "if paid:\n    ship\nelse:\n    wait\nend if paid\n");
assert_eq!(outline_with(&named, Form::Named, &rules)?[1].branch_of, Some(1));
```

Apart from `check`, a call that can't read its source returns `stet::Error::Failed(refusal)`, which
holds the problems. No size or depth is refused. A 22 MB file converts in about a second, in about 1 GB
of memory. Time grows with the lines times their depth, which counts blocks that were left open. So
checking 10,000 blocks whose endings are all misspelled takes about a second too, and 40,000 take
ten to thirty, depending on the machine.

## The language
- A **comment** runs from `#` to the end of the line.
- A **string** is `"…"`, on one line and with backslash escapes, or `"""…"""`, which may span lines
  and has no escapes.
- A **name** is a run of ASCII letters, digits, underscores and visible characters beyond ASCII. So
  one limit is that `≤` is part of a name, and not a symbol: `a≤b` is one word, `end if a ≤ b` doesn't
  close `if a≤b:`, and a label may stop just after `≤`.
- A line is **continued** while a `(`, `[` or `{` is open, or if its code ends in a backslash.
- A **header** is a line whose code ends in a colon. It opens a block, which may be empty.
- In the **indented form**, a block holds the lines that are indented further than its header.
- In the **named form**, an **ending** closes each block, and indentation is free. An ending is the
  word `end` and then a **label**: the header, its first words, or nothing. It closes the innermost
  block whose whole header is the label, or else the innermost whose header starts with it.
- A line that would be an ending if its first word were in small letters is refused, in either form.
  So `End`, `END = 1` and a header such as `End of day:` can't be written. `End(x)` and `End.x` can.

The **sound** of a header or a label is its run of words, once every ASCII punctuation mark counts as
a space. That includes symbols, brackets, quotes and underscores, also within strings. Capitals,
invisible marks and how a letter was typed are set aside. So that no language has to be chosen, `I`,
`ı`, `İ` and `i` have one sound.

A block's **usual label** repeats a header of up to five words whole, and cuts a longer one to about
three. But if a block around it or inside it has another header, the label goes on through its first
word that sounds different from that header's. With no such word, it's the whole header.

A written ending should fit a braille display of 40 cells, not counting indentation. So a usual label
of more than 36 characters is cut back to its last **stopping place** that fits, or to its first if
none does. With no stopping place, it stays as it is. One comes after a name, a string or a closing
bracket, outside any brackets, where the label goes on with a space, a comma or an opening bracket. A
letter with its accents is one character, and nothing marks the cut. You may still type a long ending.

    def _parse_datetime(date_str, time_str=None):
        pass
    end def _parse_datetime

Telling nested blocks apart comes first. Where that cut would let one's ending be read or heard as the
other's, the label is cut only where it already sounds different, or not at all, even if it then
doesn't fit. NOTES.md says just when.

Nor is a label cut to the whole header of another chain, anywhere in the file, since that chain would
take the ending if it lost its own. The label goes on to its next stopping place that isn't such a
header, or else is the whole usual label, even if it then doesn't fit. So in a file that also has
`def _parse_datetime:`, the ending above repeats its whole header.

An ending has to be typed as its header is. If it names no open block, but has a word to hear, the
library looks for the innermost whose whole header sounds like the label, or else the innermost whose
header starts with that sound. The ending still closes nothing, and its report says:

    Line 3: "end loop over Rows" sounds like "loop over rows", on line 1, but differs in capitals.

The editor gets that header, its line and the kind of difference in `UnknownEnding.sounds_like`.

If an unknown ending has a label and sounds like no open block, its header may have lost its colon. So
the library looks at the earlier statements directly in the innermost open block, or outside all blocks
if none is open. It takes the latest that starts with the label's words, and has no colon outside
brackets and strings:

    Line 4: "end if late" names no open block. Line 2 says "if late", but has no colon.

The editor gets that statement and its line in `UnknownEnding.lost_colon`. It's a guess, since an
ordinary statement can start with those words. The ending still closes nothing.

## Branches
A **branch rule** pairs an opening word with a branch word, such as `if` and `else`. A word may be in
several pairs. Each must be one name other than `end`, and none may be both an opening word and a
branch word.

- A **branch** is a header whose first word is exactly a branch word. A **chain** is any other block,
  with the branches that continue it. A branch may continue a chain whose first header starts with
  one of its opening words. The order and number of branches aren't checked.
- In the indented form, a branch continues the chain just before it at the same depth, with only
  blank lines and comments between.
- In the named form, it continues the innermost open chain that it may, whatever the indentation,
  and reports each chain that's still open inside that one.
- A line whose first word is a branch word is refused if it has no colon outside brackets and strings,
  since a lost colon can't be heard. So under `if=else`, statements such as `else`, `else = 1` and
  `else(x)` can't be written, in either form. `else: wait` is still a statement.
- A chain has one ending, after its last branch. For labels, endings and problems it counts as one
  block, with its first header. So `end else` names nothing.
- A comment between a block and the next branch is inside that block, even at the margin.
- The first branch with nothing to continue is reported alone, even if a mismatch comes before it.
- An outline lists each branch as a block, with its chain's depth and label. `branch_of` is the line
  of the chain's first header. A block that's followed by a branch ends at its last line that isn't
  blank.

**Moving a file over.** A named file with an ending for each branch is refused under the rules.
Convert it to the indented form with no rules, and then back with them:

    caller/target/debug/endings to-indented old.txt > indented.txt
    caller/target/debug/endings to-named --branch if=elif --branch if=else indented.txt > new.txt

Don't just remove the endings that are reported. After an inner `end if`, an `else` is read as a
branch of the `if` around it, so that can leave a valid file that means something else.

A file with a colonless branch or a capital in an `end` is refused even if an earlier version accepted
it or wrote it. Mend or rename those lines first.

## What's proved, checked and tested
The proofs cover every call that returns, with any branch rules or with none. They don't rule out a
call stopping with an internal error. The claims on the exports are in endings.stet. In the two lists
of what's proved, a chain counts as one block.

The proofs rely on a few small helpers that are only tested, such as those that say what counts as
code, say how one word sounds, number the lines and set a byte order mark aside.

**Proved about reading**
- Comments, strings and other tokens start and stop where the language says. A line goes on just
  while it's continued, and is a header or an ending just if it should be. No byte is lost or added.
- Branch rules are accepted just if they should be, and a header is a branch just if they say so.
- A line that starts with a branch word can't be read if it has no colon outside brackets and strings.
  Nor can one that would be an ending but for a capital in its `end`. No call converts such a file.
- In both forms, each line is put in just the blocks that hold it.
- Once each line can be read, an indented file is accepted just if its indentation lines up, it has no
  ending, and each branch may continue the chain before it.
- Once each line can be read, a named file is accepted just if each ending closes the innermost block,
  each branch may continue the innermost, and no ending is missing. Indentation has no say.
- If the endings don't match, `check`, `to_indented` and `outline` report each block that's left open
  and each ending that names no open block, in order, and nothing else. That includes each block
  that's still open when an ending names an outer one, or a branch continues an outer one. But if a
  branch has nothing to continue, they report just the first such branch.
- If an ending names no open block but sounds like one, its problem has that block's line. Otherwise
  it has no such line.

These reports go by the labels, so they may not name the block whose ending you forgot. If `except:`
loses its ending, and a later `except (…):` ends in `end except`, the later block is the one reported.
`to_named` doesn't write such a label, but you may have typed it, or an earlier version written it.

**Proved about writing**
- `to_named` adds one ending just after each block's last line, and changes no other byte.
- Each ending names its own block. Its label is the start of that block's header. It's never the label
  of a block around it, or the whole header of any block in the file, unless the two have the same
  header.
- Each ending, read by itself, is one line with just its label's words. So nested blocks whose
  headers have different words get different endings.
- Nested blocks whose headers sound different get labels that sound different.
- A usual label that fits is written as it is. Any other is cut at the stopping place given above,
  unless that would confuse it with a block around it or inside it, or leave another block's whole
  header. Its length and its stopping places depend on its spaces, and it's only tested that those
  match the header's. Stet's Unicode library counts the characters. These claims are in src/labels.stet
  and src/fitting.stet.
- `to_indented` drops the endings, keeps their comments, and changes nothing else but indentation.
- `outline` has each first header and each branch, with its chain's depth and the label that `to_named`
  would write. A branch has the line of its chain's first header.
- `guess_form` says named just if there's an ending.

**Checked on every conversion:** that the result, read as a whole, is valid and has the same code,
strings and comments, in the same order and the same blocks, with each branch in the same chain. If it
didn't, the call would return an error and no text. It's proved that neither conversion can skip this
check, and that the check compares all of those. It alone guarantees that the indentation chosen by
`to_indented` shows the tree.

**Only tested**
- That a valid file always passes that check, and that an indented file comes back byte for byte.
- That a file is refused for its brackets, its backslashes or a lone colon just when it should be.
- The wording of problems and the text that they quote, and an outline's header text and last lines.
- Which block is reported when an ending names several equally, as a bare `end` does.
- Which problem a file gets if it has several that stop the reading, and which sentence bad rules get.
- Which statement an unknown ending is told of, as a header that may have lost its colon.
- Which kind of difference an ending has from the header that it sounds like. Each letter that has
  another case is tried against it.
- How short a usual label or a sentence is, and how short a label is when it's kept long to tell nested
  blocks apart or to avoid a whole header.
- The guesses at which ending was forgotten and where it belongs, and that following them gets the
  file accepted, with branches or without. A wrong guess can put lines in a block that you didn't mean,
  so check the result.

The tests use examples, generated programs whose trees are known, and a plain reader that shares no
code with the library (tests/model.tests). That reader has to accept the same files, and find each
word and comment in the same blocks before and after a conversion.
