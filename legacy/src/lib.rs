//! The team's older dune model. Its winds and terrain are invented.
//!
//! A cell is 2 m square and a slab is 25 cm thick, so a slab is a cubic meter of sand. Cells are
//! numbered row by row from the north-west corner, and seasons from 0.

pub mod dice;
pub mod model;
pub mod terrain;
pub mod wind;
