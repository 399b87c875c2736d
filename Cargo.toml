# files: legacy/Cargo.toml legacy/src
[package]
name = "glue"
edition = "2024"

[lib]
path = "src/old_model.rs"

[workspace]
exclude = ["legacy"]

[dependencies]
old_dunes = { path = "legacy" }
