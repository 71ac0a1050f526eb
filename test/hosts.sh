#!/bin/sh
# Builds the library as a crate, and runs the Rust caller's tests.
set -eu

stet build --lib rust talktime.stet -o dist/rust
cargo test --offline --quiet --manifest-path hosts/rust/Cargo.toml
