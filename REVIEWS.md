# Reviews

## 2027-01-09, at b1b88dc
I found one small bug, and seven gaps for the owner to decide. No call panicked, and no conversion
lost text or changed a block tree.

In the examples, a slash with a space on each side separates lines. Each line is indented four spaces
for each block that it's in, unless the example says otherwise.

### What I tried
All of it went through the released crate, from Rust.
- 252 real Python files, with branch rules and without. Each came back byte for byte. I then took out
  each ending in turn, about 21,000 times in all. The right block was always reported, and the place
  was wrong only for three empty blocks (gap 4).
- 40,000 generated programs with known trees, and with written, whole, one-word or bare labels. I
  lost, misspelled or doubled endings, and followed the advice. Unless the report was of a stray
  branch, the result was always accepted, but it wasn't always the same program (gaps 1, 4 and 5).
- About 380,000 odd but valid files, with tabs, mixed line breaks, a byte order mark, backslashes,
  comments on endings, and `end` inside strings and comments. All converted, and came back.
- The capital, small, composed and decomposed forms of each letter up to U+1FFFF, in an ending.
- Chains of 40,000 branches, 40,000 lost endings, and 80,000 accents on one letter. The slowest took
  4 s. A 22 MB file took 2.6 s and 1 GB.
- The caller on README.md's examples, an empty file, a folder, bad UTF-8 and its own output.

### Bug: the Turkish capitals `I` and `İ` count as a different sound
README.md says that a sound sets capitals aside. That fails for `ı` and its capital `I`, and for `i`
and its Turkish capital `İ`. It's small, since no wrong file is accepted, but a listener can't hear
what to mend.

- **Input:** `check --named` on `if ışık:` / `x` / `end if IŞIK`.
  **Right answer,** by rule 9 in NOTES.md:
  `Line 3: "end if IŞIK" sounds like "if ışık", on line 1, but differs in capitals.`
  That's the kind of report that `if çay:` and `end if Çay` get.
  **It said:** `Line 3: "end if IŞIK" names no open block. The innermost is "if ışık", on line 1.`
  The same happens with `if işlem:` and `end if İşlem`.
- **Input:** `to-named` on `for each Işık in the north room:` / `for each ışık in the south room:` / `x`.
  **Right answer,** by rule 4: labels that go on to `north` and `south`, as they do for `Çay` and `çay`.
  **It wrote:** `end for each ışık` and `end for each Işık`, which differ only in a capital.

### Gaps for the owner to decide
Each follows README.md or NOTES.md, and each could hurt a user. The worst is first.

1. **A cut label can hide a forgotten ending.** This is the second open question in NOTES.md, and it
   costs more than that says. Both files below are as `to-named` wrote them, less the ending after
   line 2. Before labels were cut to fit, both got the right report, for line 1 and after line 2.

       if customer.outstanding_balance:
           remind
       if customer.outstanding_balance exceeds limit:
           hold
       end if customer.outstanding_balance

   This reports only line 3, with its ending after line 4. Following that gives an accepted file with
   the second `if` inside the first.

       if customer.outstanding_balance:
           remind
       try:
           if customer.outstanding_balance exceeds limit:
               hold
           end if customer.outstanding_balance
       except:
           log
       end try

   With `try=except`, this gets only `Line 7: "except" has no block to continue.` Nothing says that an
   ending is missing. Should a cut label avoid the whole header of any other block, as a usual one does?
2. **A branch that has lost its colon passes in the named form.** With `if=else`, the file `if paid:` /
   `ship` / `else` / `wait` / `end if paid` has no problems, with `else` at the margin. `to-indented`
   then indents `else` as a statement between `ship` and `wait`. The indented form refuses the same
   slip. Should a line that's just a branch word be reported?
3. **Single quotes aren't strings, and nothing warns of it.** `to-named` on `say '''` / `Note:` / `x` /
   `'''` writes `end Note` between the quotes. And `if c == '#':` isn't a header. The owner has settled
   this, but only NOTES.md says so, and README.md's account of the language doesn't.
4. **With no indented body to go by, the advice takes in the code that follows.** With no indentation,
   `loop over rows:` / `say row` / `end loop over Rows` / `say total` is told that line 3 sounds like
   line 1, and then that the ending belongs after line 4. Following that puts `say total` in the loop.
   An empty block that has lost its ending gets such advice even in a well-indented file. Should the
   guess be the place of the misspelled ending, when there is one?
5. **A doubled ending can be blamed on a good one.** In `if a:` / `if a:` / `x` / `end if a` /
   `end if a` / `y` / `end if a`, lines 4 and 5 both line up with the inner `if`. Only line 7 is
   reported, and removing it moves `y` out of the outer block.
6. **Two nested endings can sound the same, or be too long.** `if a < b:` around `if a > b:` gets two
   endings that sound like "end if a b". And 6 of 9,577 real endings were over 40 characters, which is
   the first open question in NOTES.md.
7. **A named file that has lost its only ending passes,** if the form is guessed. `check` on
   examples/unended.txt says `No problems in the indented form.` README.md warns of this.

## 2027-01-09, a second review, at 85020f2
I looked where the first review didn't, and found one more small bug and seven more gaps. The code
hasn't changed, so the first review's findings still stand. No call panicked, and no conversion lost
text or changed a block tree. The examples are written as above.

### What I tried
All of it went through the released crate, from Rust.
- Several lost or misspelled endings at once, in 491 real Python files, with their strings put in
  double quotes and `end` renamed. In about 9,500 tries, the advice nearly always gave the program
  back. I traced 28 failures, and all were gap 8. It always did in 650,000 generated, well-indented
  files with short headers, no empty blocks, and up to three endings lost.
- 2.8 million random runs of headers, branches and endings, with random indentation. Unless the report
  was of a stray branch, following it always got the file accepted.
- The last lines of 38,200 blocks in outlines, against Python's own parser. They agreed, apart from the
  comments that a block keeps. README.md's way of moving a file over worked on all 491 files.
- Use as in an editor: 90,000 rounds of calls, 15,000 short threads, 16 threads sharing one set of
  rules, and small stacks. Memory didn't grow. A 32 KB stack was enough, and 16 KB got an error.
- A named file cut short at each of its 6,754 characters. None passed with a block still open.
- 9 MB of real code with all its endings lost, with no indentation, in Cyrillic or under the wrong
  rules. Each took under a second. 92 MB took 7 s and 2.6 GB.
- The kind of difference for each letter against its capital, alone and inside a longer name.

### Bug: a difference in capitals is reported as another kind
This happens with `ß`, and with about 120 rarer letters. It's small, since the right block is named
and no wrong file is accepted. But it breaks rule 9 in NOTES.md, and sends a listener looking for a
difference that isn't there.

- **Input:** `check --named` on `if straße_nr:` / `x` / `end if STRASSE_nr`.
  **Right answer:** `… but differs in capitals.` The punctuation is the same, and NOTES.md says that
  `STRASSE` differs from `straße` in capitals. `end if STRASSE_NR` does get that answer.
  **It said:** `Line 3: "end if STRASSE_nr" sounds like "if straße_nr", on line 1, but differs in capitals and punctuation.`
  The same happens with `when "Größe in cm":` and `end when "GRÖSSE in cm"`.
- **Input:** `check --named` on `if straße:` / `x` / `end if STRAẞE`, with the capital `ẞ`, U+1E9E.
  **Right answer:** `… but differs in capitals.` Each letter is the capital of the header's.
  **It said:** `… but differs in how its letters are typed.`

### Gaps for the owner to decide
These go on from the first review's numbers. The worst is first.

8. **A cut label can blame sound blocks far from the mistake.** This is more of gap 1, and it
   happened in real code. Take this file as `to-named` wrote it, less the two endings after line 3.

       def a:
           if self._datawritten:
               x
       def b:
           if self._datawritten == self._datalength:
               y
           end if self._datawritten
       end def b

   It's told that lines 5 and 4 are still open, that `end def b` names no open block, and that `def a`
   ends after line 7. Line 2 isn't reported. Following that puts `def b` inside the first `if`. With
   the whole label on line 7, the reports are right. In one real file, the advice moved 541 lines.
9. **A branch typed just after its block's ending joins the chain around it, with no warning.** With
   `if=else`, this has no problems, and `to-indented` moves `else` to the margin. So `ship` runs when
   the order isn't paid. README.md warns of this only for moving an old file over, but it's an easy
   slip whenever an `else` is added. Should a branch that lines up with the ending before it be noted?

       if paid:
           if late:
               remind
           end if late
           else:
               ship
       end if paid

10. **A header that has lost its colon is blamed on its ending.** `if paid:` / `if late` / `remind` /
    `end if late` / `ship` / `end if paid` gets only
    `Line 4: "end if late" names no open block. The innermost is "if paid", on line 1.` A listener who
    skips punctuation can't hear what's wrong with line 2. Removing the ending, as in rule 8, gets the
    file accepted with `remind` no longer in a block of its own. Should the report name line 2?
11. **`End` with a capital is a statement, though it sounds like an ending.** `check --named` on
    `if a:` / `x` / `End if a` says that `if a` is still open, and that its ending belongs after line
    2. Nothing mentions line 3, and following the advice leaves it in the program as code. If the
    form is guessed, the file has no problems.
12. **A backslash carries a line over blank lines and comments.** In `if paid:` / `ship \` / a blank
    line / `# always` / `log`, with the last two at the margin, `log` is part of line 2. So `to-named`
    writes `end if paid` after it. Neither README.md nor NOTES.md says that a backslash reaches so far.
13. **Changing a file's line breaks can break a written ending.** In a CR LF file, the header
    `when """a` / `b""":` gets `end when "a\r\nb"`. If git or an editor then changes the breaks to
    LF, the file is refused, since that ending names no open block.
14. **Joined Hindi consonants count as one character.** The ticket counts a letter with its accents as
    one, and NOTES.md adds only flags and emoji. But `क्ष` counts as one too. So the header
    `यदि ग्राहक_की_प्रतिक्रिया_संख्या स्वीकृत_प्रक्रिया_संख्या से_ज्यादा` is repeated whole, though it has 41
    characters even without its vowel signs and other marks.
