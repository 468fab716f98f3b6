# Spoken Block Endings

A library for Rust that converts a program between indentation and named closing lines.
