# Reads a table aloud.
loop over rows:
    for each cell in the visible columns of row:
        say cell  # one at a time
    end for each cell
    say """
end of row
"""
end loop over rows
