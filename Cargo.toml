# files: engine

[package]
name = "glue"
edition = "2024"

# This lets cargo and your editor find the glue.
[lib]
path = "src/engine.rs"

[workspace]

[dependencies]
handler_table = { path = "engine" }
