loop over rows:
    loop over columns:
        say cell
    say "next row"
end loop over rows
