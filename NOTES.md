# Notes

## Open questions about the spec
- **What is the language's syntax?** SPEC.md gives none, so README.md defines a small one. It has
  one reserved word, `end`, and a header is any line that ends in a colon.
- **Should `else:` share an ending with its `if`?** For now it's a block of its own, with its own
  `end else`, since the library knows no keywords.
- **How short should a label be?** `end loop` would often be enough, but SPEC.md asks to hear
  `end loop over rows`. So a short header is repeated whole, and only a long one is cut.
- **Are single quotes strings?** For now they aren't, so that a header can say `the user's rows`.

## Rules that must always hold
1. Converting never moves a line into another block, and never adds or drops a block.
2. Converting never loses, changes or reorders a comment.
3. Converting never changes a byte of a string.
4. If one block is inside another and their headers differ, their endings differ too.
5. When an ending names an outer block, I'm told of every inner block that it left open.
6. A file with a mistake in it is refused with a line number, and never converted by a guess.
7. My indented file comes back byte for byte after a trip through the named form.
