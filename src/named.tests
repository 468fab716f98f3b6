import ../tests/helpers { depths, sentences }

test "endings make the tree, whatever the indentation" {
  expect depths("  a:\nb:\n      c\n end b\n# note\n    end a\nd", :named) == [0, 1, 2, 1, 1, 0, 0]
}

test "a label may be any start of its header, or be left out" {
  expect sentences("loop over rows:\n{each("end", "end loop", "end  loop over rows # x")}", :named)
    == []
}

test "labels that are too short to tell apart by ear still close their blocks" {
  headers = "for each row, x in the left table:\n  for each row x in the right table:"
  expect sentences("{headers}\n    say x\n  end for each row x\nend for each row, x", :named) == []
}

test "a label that fits several blocks closes the innermost" {
  expect sentences("loop over rows:\nloop over cells:\nend loop\nend loop over rows", :named) == []
}

test "a branch continues the innermost open chain that it may, whatever the indentation" {
  expect depths("if a:\nif b:\nx\nend if b\n    else:\ny\nend if a", :named)
    == [0, 1, 2, 1, 1, 1, 0]
  expect depths("if a:\n  if b:\n    x\nelse:\ny\nend if b\nend if a", :named)
    == [0, 1, 2, 2, 2, 1, 0]
}
