[package]
name = "endings"
version = "0.1.0"
edition = "2021"

[dependencies]
stet_endings = { path = "../dist/rust" }
