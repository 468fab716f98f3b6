# Reviews

## 2027-01-09, at b1b88dc
I found one small bug, and seven gaps for the owner to decide. No call panicked, and no conversion
lost text or changed a block tree.

In the examples, a slash with a space on each side separates lines. Each line is indented four spaces
for each block that it's in, unless the example says otherwise.

### What I tried
All of it went through the released crate, from Rust.
- 252 real Python files, with branch rules and without. Each came back byte for byte. I then took out
  each ending in turn, about 21,000 times in all. The right block was always reported, and the place
  was wrong only for three empty blocks (gap 4).
- 40,000 generated programs with known trees, and with written, whole, one-word or bare labels. I
  lost, misspelled or doubled endings, and followed the advice. Unless the report was of a stray
  branch, the result was always accepted, but it wasn't always the same program (gaps 1, 4 and 5).
- About 380,000 odd but valid files, with tabs, mixed line breaks, a byte order mark, backslashes,
  comments on endings, and `end` inside strings and comments. All converted, and came back.
- The capital, small, composed and decomposed forms of each letter up to U+1FFFF, in an ending.
- Chains of 40,000 branches, 40,000 lost endings, and 80,000 accents on one letter. The slowest took
  4 s. A 22 MB file took 2.6 s and 1 GB.
- The caller on README.md's examples, an empty file, a folder, bad UTF-8 and its own output.

### Bug: the Turkish capitals `I` and `İ` count as a different sound
README.md says that a sound sets capitals aside. That fails for `ı` and its capital `I`, and for `i`
and its Turkish capital `İ`. It's small, since no wrong file is accepted, but a listener can't hear
what to mend.

- **Input:** `check --named` on `if ışık:` / `x` / `end if IŞIK`.
  **Right answer,** by rule 9 in NOTES.md:
  `Line 3: "end if IŞIK" sounds like "if ışık", on line 1, but differs in capitals.`
  That's the kind of report that `if çay:` and `end if Çay` get.
  **It said:** `Line 3: "end if IŞIK" names no open block. The innermost is "if ışık", on line 1.`
  The same happens with `if işlem:` and `end if İşlem`.
- **Input:** `to-named` on `for each Işık in the north room:` / `for each ışık in the south room:` / `x`.
  **Right answer,** by rule 4: labels that go on to `north` and `south`, as they do for `Çay` and `çay`.
  **It wrote:** `end for each ışık` and `end for each Işık`, which differ only in a capital.

### Gaps for the owner to decide
Each follows README.md or NOTES.md, and each could hurt a user. The worst is first.

1. **A cut label can hide a forgotten ending.** This is the second open question in NOTES.md, and it
   costs more than that says. Both files below are as `to-named` wrote them, less the ending after
   line 2. Before labels were cut to fit, both got the right report, for line 1 and after line 2.

       if customer.outstanding_balance:
           remind
       if customer.outstanding_balance exceeds limit:
           hold
       end if customer.outstanding_balance

   This reports only line 3, with its ending after line 4. Following that gives an accepted file with
   the second `if` inside the first.

       if customer.outstanding_balance:
           remind
       try:
           if customer.outstanding_balance exceeds limit:
               hold
           end if customer.outstanding_balance
       except:
           log
       end try

   With `try=except`, this gets only `Line 7: "except" has no block to continue.` Nothing says that an
   ending is missing. Should a cut label avoid the whole header of any other block, as a usual one does?
2. **A branch that has lost its colon passes in the named form.** With `if=else`, the file `if paid:` /
   `ship` / `else` / `wait` / `end if paid` has no problems, with `else` at the margin. `to-indented`
   then indents `else` as a statement between `ship` and `wait`. The indented form refuses the same
   slip. Should a line that's just a branch word be reported?
3. **Single quotes aren't strings, and nothing warns of it.** `to-named` on `say '''` / `Note:` / `x` /
   `'''` writes `end Note` between the quotes. And `if c == '#':` isn't a header. The owner has settled
   this, but only NOTES.md says so, and README.md's account of the language doesn't.
4. **With no indented body to go by, the advice takes in the code that follows.** With no indentation,
   `loop over rows:` / `say row` / `end loop over Rows` / `say total` is told that line 3 sounds like
   line 1, and then that the ending belongs after line 4. Following that puts `say total` in the loop.
   An empty block that has lost its ending gets such advice even in a well-indented file. Should the
   guess be the place of the misspelled ending, when there is one?
5. **A doubled ending can be blamed on a good one.** In `if a:` / `if a:` / `x` / `end if a` /
   `end if a` / `y` / `end if a`, lines 4 and 5 both line up with the inner `if`. Only line 7 is
   reported, and removing it moves `y` out of the outer block.
6. **Two nested endings can sound the same, or be too long.** `if a < b:` around `if a > b:` gets two
   endings that sound like "end if a b". And 6 of 9,577 real endings were over 40 characters, which is
   the first open question in NOTES.md.
7. **A named file that has lost its only ending passes,** if the form is guessed. `check` on
   examples/unended.txt says `No problems in the indented form.` README.md warns of this.
