# Reads a table aloud.
loop over rows:
    for each cell in the visible columns of row:
        say cell  # one at a time
    say """
end of row
"""
