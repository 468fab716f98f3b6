// Converts a program between indentation and named closing lines, such as `end loop over rows`.
