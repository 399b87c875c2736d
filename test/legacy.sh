#!/bin/sh
# Runs the older Rust model's own tests.
set -e
CARGO_TARGET_DIR="$PWD/target" cargo test --quiet --offline --locked \
  --manifest-path "$(dirname "$0")/../legacy/Cargo.toml"
