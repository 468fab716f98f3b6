# Spoken Block Endings

This library is for blind programmers who are designing a language, and for the people who work with
them. Someone who uses a screen reader wants to hear `end loop over rows` where a block ends, while a
collaborator may prefer indentation. The library converts a program from either form to the other, so
each can work in their own. When an ending is missing, it says in a short sentence which one.

It keeps every comment and string, and never runs the program. It's written in Stet, and an editor
written in Rust calls it. The editor looks after the files and the screen reader.

## Try it
You need `stet` and `cargo`. From the top of this project, build the library as a crate, and then the
small command in caller/ that stands in for an editor:

    stet release endings.stet --lib rust -o dist/rust
    cargo build --manifest-path caller/Cargo.toml

The file examples/unended.txt is a program in the indented form:

    loop over rows:
        say row

This command converts it to the named form:

    caller/target/debug/endings to-named examples/unended.txt

It prints:

    loop over rows:
        say row
    end loop over rows

The file examples/forgotten.txt has two loops, and the inner one has no ending. This command checks it:

    caller/target/debug/endings check examples/forgotten.txt

It says:

    Line 2: "loop over columns" is still open when line 5 says "end loop over rows". Its ending probably belongs after line 3.

The other two commands convert back to the indented form, and list a program's blocks:

    caller/target/debug/endings to-indented examples/named.txt
    caller/target/debug/endings outline examples/named.txt

`check` and `outline` guess the form, unless `--named` or `--indented` comes before the file. All four
commands take the language's branch rules, anywhere between the command and the file:

    caller/target/debug/endings check --named examples/unended.txt
    caller/target/debug/endings to-named --branch if=elif --branch if=else examples/branches.txt

## Call it from Rust
Add `stet_endings = { path = "dist/rust" }` to your dependencies, with the path from your crate.

```rust
use stet_endings::{check, to_indented, to_named, Form};

fn main() -> Result<(), Box<dyn std::error::Error>> {
    let source = "loop over rows:\n    say row\n";
    let named = to_named(source)?;
    assert_eq!(named, "loop over rows:\n    say row\nend loop over rows\n");
    assert_eq!(to_indented(&named)?, source);

    for problem in check("loop over rows:\nif ready:\nend loop", Form::Named)? {
        println!("{problem}"); // Speak this, and move the cursor to problem.line.
    }
    Ok(())
}
```

- `to_named(source)` adds the endings, and changes nothing else.
- `to_indented(source)` removes them, and mends the indentation where it doesn't show the tree.
- `check(source, form)` lists the problems. Each has a line, a kind to match on, and text to speak.
- `outline(source, form)` lists the blocks, with their headers, labels, depths and lines.
- `guess_form(source)` says that a file is in the named form if it has an ending.

The first four have no branch rules. To give some, make them once, and call `to_named_with`,
`to_indented_with`, `check_with` or `outline_with`. Bad rules fail with a `BadRule`, which prints as a
sentence.

```rust
let rules = BranchRules::new(&[BranchRule { opening: "if".into(), branch: "else".into() }])?;
let named = to_named_with("if paid:\n    ship\nelse:\n    wait\n", &rules)?;
assert_eq!(named, "if paid:\n    ship\nelse:\n    wait\nend if paid\n");
assert_eq!(outline_with(&named, Form::Named, &rules)?[1].branch_of, Some(1));
```

Apart from `check`, a call that can't read its source returns `stet::Error::Failed(refusal)`, which
holds the problems.

## The language
The library knows no keywords but `end`. It only needs to find the blocks.

- A **header** is a line whose code ends in a colon. It opens a **block**, which may be empty.
- In the **indented form**, a block holds the lines that are indented further than its header.
- In the **named form**, an **ending** closes each block, and indentation is free. An ending is the
  word `end` and then a **label**, which is the header, its first words, or nothing. It closes the
  innermost block whose whole header is the label, or else the innermost whose header starts with it.
- A **comment** runs from `#` to the end of the line.
- A **string** is `"…"`, on one line and with backslash escapes, or `"""…"""`, which may span lines
  and has no escapes.
- A **name** is a run of ASCII letters, digits, underscores and visible characters beyond ASCII.
- A line is **continued** while a `(`, `[` or `{` is open, or if its code ends in a backslash.

This program is in the named form. The indented form is the same without the two endings.

    loop over rows:
        for each cell in the visible columns of row:
            say cell  # one at a time
        end for each cell
    end loop over rows

## Branches
With no branch rules, `else:` opens a block like any other, and has its own `end else`. A **branch
rule** lets it share the ending of the block before it. A rule pairs an opening word with a branch word,
such as `if` and `else`. A word may be in several pairs. Each must be one name other than `end`, and
none may be both an opening word and a branch word.

- A **branch** is a header whose first word is exactly a branch word. A **chain** is any other block,
  with the branches that continue it, so a block with no branches is a chain of one. A branch may
  continue a chain whose first header starts with one of its opening words.
- A chain has one ending, after its last branch. Its label and its problems go by its first header, so
  `end else` names nothing. The library's sentences call a chain a block.
- In the indented form, a branch continues the chain just before it at the same depth, with only
  blank lines and comments between.
- In the named form, it continues the innermost open chain that it may, whatever the indentation,
  and reports each chain that's still open inside that one.
- A comment between a block and the next branch is inside that block, even at the margin.
- The first branch with nothing to continue is reported alone, even if a mismatch comes before it.
- An outline lists each branch as a block, with its chain's depth and label. `branch_of` is the line
  of the chain's first header. A block that's followed by a branch ends at its last line that isn't
  blank.

**Moving a file over.** A named file with an ending for each branch is refused under the rules.
Convert it to the indented form with no rules, and then back with them:

    caller/target/debug/endings to-indented old.txt > indented.txt
    caller/target/debug/endings to-named --branch if=elif --branch if=else indented.txt > new.txt

Don't just remove the endings that are reported. After an inner `end if`, an `else` is read as a
branch of the `if` around it, so that can leave a valid file that means something else.

## How labels are chosen
A label should be short, and should still tell a listener which chain has ended.

The **sound** of a header or a label is its run of words, once every ASCII punctuation mark counts as
a space. That includes symbols, brackets, quotes and underscores, also within strings. Capitals,
invisible marks and how a letter was typed are set aside. So that no language has to be chosen, `I`,
`ı`, `İ` and `i` have one sound.

A chain's **usual label** repeats a header of up to five words whole, and cuts a longer one to about
three. But if a chain around it or inside it has another header, the label goes on through its first
word that sounds different from that header's. With no such word, it's the whole header.

A written ending should fit a braille display of 40 cells, not counting indentation. So a usual label
of more than 36 characters is cut back to its last **stopping place** that fits, or to its first if
none does. With no stopping place, it stays as it is. One comes after a name, a string or a closing
bracket, outside any brackets, where the label goes on with a space, a comma or an opening bracket. A
letter with its accents is one character, and nothing marks the cut. You may still type a long ending.

    def _parse_datetime(date_str, time_str=None):
        pass
    end def _parse_datetime

Telling nested chains apart comes first. Where that cut would let one's ending be read or heard as the
other's, the label is cut only where it already sounds different, or not at all, even if it then
doesn't fit. NOTES.md says just when.

Nor is a label cut to the whole header of another chain, anywhere in the file, since that chain would
take the ending if it lost its own. The label goes on to its next stopping place that isn't such a
header, or else is the whole usual label, even if it then doesn't fit. So in a file that also has
`def _parse_datetime:`, the ending above repeats its whole header.

## Reports on endings
An ending that names an outer chain reports each inner chain that's still open, with a guess at where
its ending belongs. An ending that names no open chain is reported too, and closes nothing.

An ending has to be typed as its header is. If it names no open chain, but has a word to hear, the
library looks for the innermost whose whole header sounds like the label, or else the innermost whose
header starts with that sound. Its report then says:

    Line 3: "end loop over Rows" sounds like "loop over rows", on line 1, but differs in capitals.

The editor gets that header, its line and the kind of difference in `UnknownEnding.sounds_like`.

If an unknown ending has a label and sounds like no open chain, its header may have lost its colon. So
the library looks at the earlier statements directly in the innermost open chain, or outside all chains
if none is open. It takes the latest that starts with the label's words, and has no colon outside
brackets and strings:

    Line 4: "end if late" names no open block. Line 2 says "if late", but has no colon.

The editor gets that statement and its line in `UnknownEnding.lost_colon`. It's a guess, since an
ordinary statement can start with those words.

## Limits
**Some lines can't be written.** A file with a capital in an `end` or a colonless branch is refused in
either form, even if an earlier version accepted it or wrote it. Mend or rename those lines first.
- A line's first word can't be `end` unless it's an ending, so `end = 1` is refused. `end(x)` and
  `end.x` are ordinary code.
- A line that would be an ending if its first word were in small letters is refused. So `End`,
  `END = 1` and a header such as `End of day:` can't be written. `End(x)` and `End.x` can.
- A line whose first word is a branch word is refused if it has no colon outside brackets and strings,
  since a lost colon can't be heard. So under `if=else`, statements such as `else`, `else = 1` and
  `else(x)` can't be written. `else: wait` is still a statement.

**Some files aren't read as you might expect.**
- Single quotes aren't strings. So a header can say `the user's rows`, but an ending may be written
  between `'''` and `'''`, and `if c == '#':` isn't a header, since a comment starts at its `#`.
- A branch that's typed just after an ending joins the chain around it, however it's indented. So if
  `end if late` is inside `if paid:`, an `else:` on the next line belongs to `if paid`, with no warning.
- The order and number of a chain's branches aren't checked.
- A backslash carries a line over blank lines and comments, so the next code is part of that line even
  if it's at the margin.
- Changing a file's line breaks can break a label that spells one. If a header has a string that spans
  CR LF lines, its ending spells the break as `\r\n`, and names no open block once the file has LF.
- A symbol beyond ASCII, such as `≤`, is part of a name. So `a≤b` is one word, `end if a ≤ b` doesn't
  close `if a≤b:`, and a label may stop just after `≤`.

**Some answers are guesses.**
- A named file that has lost its only ending passes for an indented one. So give the form if you know it.
- A wrong guess at where an ending belongs can put lines in a block that you didn't mean, so check the
  result. That's likeliest when the block is empty or isn't indented. A doubled ending can likewise be
  blamed on a later one that's right.
- Reports go by the labels, so they may not name the block whose ending you forgot. If `except:` loses
  its ending, and a later `except (…):` ends in `end except`, the later block is the one reported.
  `to_named` doesn't write such a label, but you may have typed it, or an earlier version written it.

**Large files take time and memory.** No size or depth is refused. A 22 MB file converts in about a
second, in about 1 GB of memory. Time grows with the lines times their depth, which counts blocks that
were left open. So checking 10,000 blocks whose endings are all misspelled takes about a second too,
and 40,000 take ten to thirty, depending on the machine.

## What's proved, checked and tested
The proofs cover every call that returns, with any branch rules or with none. They don't rule out a
call stopping with an internal error. The claims on the exports are in endings.stet.

The proofs rely on a few small helpers that are only tested, such as those that say what counts as
code, say how one word sounds, number the lines and set a byte order mark aside.

**Proved about reading**
- Comments, strings and other tokens start and stop where the language says. A line goes on just
  while it's continued, and is a header or an ending just if it should be. No byte is lost or added.
- Branch rules are accepted just if they should be, and a header is a branch just if they say so.
- A line that starts with a branch word can't be read if it has no colon outside brackets and strings.
  Nor can one that would be an ending but for a capital in its `end`. No call converts such a file.
- In both forms, each line is put in just the chains that hold it.
- Once each line can be read, an indented file is accepted just if its indentation lines up, it has no
  ending, and each branch may continue the chain before it.
- Once each line can be read, a named file is accepted just if each ending closes the innermost chain,
  each branch may continue the innermost, and no ending is missing. Indentation has no say.
- If the endings don't match, `check`, `to_indented` and `outline` report each chain that's left open
  and each ending that names no open chain, in order, and nothing else. That includes each chain
  that's still open when an ending names an outer one, or a branch continues an outer one. But if a
  branch has nothing to continue, they report just the first such branch.
- If an ending names no open chain but sounds like one, its problem has that chain's line. Otherwise
  it has no such line.

**Proved about writing**
- `to_named` adds one ending just after each chain's last line, and changes no other byte.
- Each ending names its own chain. Its label is the start of that chain's header. It's never the label
  of a chain around it, or the whole header of any chain in the file, unless the two have the same
  header.
- Each ending, read by itself, is one line with just its label's words. So nested chains whose
  headers have different words get different endings.
- Nested chains whose headers sound different get labels that sound different.
- A usual label that fits is written as it is. Any other is cut at the stopping place given above,
  unless that would confuse it with a chain around it or inside it, or leave another chain's whole
  header. Its length and its stopping places depend on its spaces, and it's only tested that those
  match the header's. Stet's Unicode library counts the characters. These claims are in src/labels.stet
  and src/fitting.stet.
- `to_indented` drops the endings, keeps their comments, and changes nothing else but indentation.
- `outline` has each first header and each branch, with its chain's depth and the label that `to_named`
  would write. A branch has the line of its chain's first header.
- `guess_form` says named just if there's an ending.

**Checked on every conversion:** that the result, read as a whole, is valid and has the same code,
strings and comments, in the same order and the same blocks, with each branch in the same chain. If it
didn't, the call would return an error and no text. It's proved that neither conversion can skip this
check, and that the check compares all of those. It alone guarantees that the indentation chosen by
`to_indented` shows the tree.

**Only tested**
- That a valid file always passes that check, and that an indented file comes back byte for byte.
- That a file is refused for its brackets, its backslashes or a lone colon just when it should be.
- The wording of problems and the text that they quote, and an outline's header text and last lines.
- Which chain is reported when an ending names several equally, as a bare `end` does.
- Which problem a file gets if it has several that stop the reading, and which sentence bad rules get.
- Which statement an unknown ending is told of, as a header that may have lost its colon.
- Which kind of difference an ending has from the header that it sounds like. Each letter that has
  another case is tried against it.
- How short a usual label or a sentence is, and how short a label is when it's kept long to tell nested
  chains apart or to avoid a whole header.
- The guesses at which ending was forgotten and where it belongs, and that following them gets the
  file accepted, with branches or without.

The tests use examples, generated programs whose trees are known, and a plain reader that shares no
code with the library (tests/model.tests). That reader has to accept the same files, and find each
word and comment in the same blocks before and after a conversion.

To run the proofs and the tests, use `stet prove --thorough` and `stet test --thorough --scripts`. The
second includes test/hosts.sh, which builds the crate and runs the caller's tests.
