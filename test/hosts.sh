#!/bin/sh
# Builds the library as a crate, and runs the Rust caller's tests. It runs in the package's folder.
set -e

stet build --lib rust endings.stet -o dist/rust
cargo test --offline --quiet --manifest-path caller/Cargo.toml
