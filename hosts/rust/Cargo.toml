[package]
name = "lesson_review"
version = "0.1.0"
edition = "2021"

[dependencies]
stet_talktime = { path = "../../dist/rust" }

# The tests make minutes of audio, which is slow without this.
[profile.dev]
opt-level = 2
