[package]
name = "old_dunes"
version = "1.0.0"
edition = "2021"
description = "The team's older dune model: slabs of sand, moved by seasonal wind tables"
publish = false
