#!/bin/sh
# Builds the library as a Rust crate, and runs the theme builder's tests against it.
set -eu

stet build --lib rust tint.stet -o dist/rust
cargo test --offline --quiet --manifest-path hosts/rust/Cargo.toml
