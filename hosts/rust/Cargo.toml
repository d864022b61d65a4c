[package]
name = "theme"
version = "0.1.0"
edition = "2021"

[dependencies]
stet_tint = { path = "../../dist/rust" }
