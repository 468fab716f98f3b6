loop over rows:
    say row
