//! Erosion, transport and slumping. Chances are in thousandths, and heights in slabs.

use crate::dice::{self, Dice};
use crate::wind::{self, Storm};

const FENCE_HEIGHT: i64 = 6;
const STEEPEST_STEP: i64 = 5;
const THRESHOLD_SPEED: i64 = 5;

/// What stays the same from season to season. Each list has an item for each cell.
pub struct Land<'a> {
    pub columns: i64,
    pub rows: i64,
    /// The sand as it lay when the fences were built.
    pub first_heights: &'a [i64],
    pub crops: &'a [bool],
    pub fences: &'a [bool],
}

#[derive(Debug, PartialEq)]
pub struct Season {
    pub heights: Vec<i64>,
    pub blown_in: i64,
    pub blown_out: i64,
}

/// A slab in the air, and the first cell that it may land on.
struct Flight {
    x: i64,
    y: i64,
    dice: Dice,
}

impl Land<'_> {
    pub fn run_season(&self, heights: &[i64], seed: u64, season: u64) -> Season {
        let mut state = Season {
            heights: heights.to_vec(),
            blown_in: 0,
            blown_out: 0,
        };
        let dice = Dice::new(seed).fork(dice::SAND).fork(season);
        for (number, storm) in wind::storms(seed, season).into_iter().enumerate() {
            self.run_storm(&mut state, storm, dice.fork(number as u64));
        }
        state
    }

    fn run_storm(&self, state: &mut Season, storm: Storm, dice: Dice) {
        let before = state.heights.clone();
        let step = downwind(storm.bearing);
        let sheltered: Vec<bool> = self
            .cells()
            .map(|(x, y)| self.is_sheltered(&before, x, y, step))
            .collect();
        let lift = storm.speed * storm.speed * (storm.speed - THRESHOLD_SPEED).max(0);

        let mut flights = Vec::new();
        for (cell, (x, y)) in self.cells().enumerate() {
            let dice = dice.fork(cell as u64);
            let held = sheltered[cell] || self.fence_stands(&before, cell);
            let chance = if self.crops[cell] {
                lift.min(1000) / 4
            } else {
                lift
            };
            if before[cell] > 0 && !held && dice.fork(0).chance(chance) {
                state.heights[cell] -= 1;
                flights.push(Flight {
                    x: x + step.0,
                    y: y + step.1,
                    dice: dice.fork(1),
                });
            }
            if self.cell(x - step.0, y - step.1).is_none() && dice.fork(2).chance(lift) {
                state.blown_in += 1;
                flights.push(Flight {
                    x,
                    y,
                    dice: dice.fork(3),
                });
            }
        }

        for flight in flights {
            for hop in 0.. {
                let Some(cell) = self.cell(flight.x + hop * step.0, flight.y + hop * step.1) else {
                    state.blown_out += 1;
                    break;
                };
                if sheltered[cell]
                    || flight
                        .dice
                        .fork(hop as u64)
                        .chance(self.grip(&before, cell))
                {
                    state.heights[cell] += 1;
                    break;
                }
            }
        }

        while self.slump_once(&mut state.heights) {}
    }

    /// Looks upwind for anything whose shadow, which drops a slab a cell, is above this cell's sand.
    fn is_sheltered(&self, heights: &[i64], x: i64, y: i64, step: (i64, i64)) -> bool {
        let here = heights[(y * self.columns + x) as usize];
        let mut distance = 1;
        while let Some(cell) = self.cell(x - distance * step.0, y - distance * step.1) {
            let top = if self.fence_stands(heights, cell) {
                // A fence sinks with the sand that slides from under it.
                self.first_heights[cell].min(heights[cell]) + FENCE_HEIGHT
            } else {
                heights[cell]
            };
            if top - distance > here {
                return true;
            }
            distance += 1;
        }
        false
    }

    fn fence_stands(&self, heights: &[i64], cell: usize) -> bool {
        self.fences[cell] && heights[cell] < self.first_heights[cell] + FENCE_HEIGHT
    }

    /// The chance that a slab passing over an unsheltered cell lands on it.
    fn grip(&self, heights: &[i64], cell: usize) -> i64 {
        if self.fence_stands(heights, cell) {
            800
        } else if self.crops[cell] {
            500
        } else if heights[cell] > 0 {
            300
        } else {
            150
        }
    }

    /// Slides one slab off each cell that's too steep, to its lowest neighbor. False if none was.
    fn slump_once(&self, heights: &mut [i64]) -> bool {
        let mut moved = false;
        for (cell, (x, y)) in self.cells().enumerate() {
            let lowest = [(x, y - 1), (x + 1, y), (x, y + 1), (x - 1, y)]
                .into_iter()
                .filter_map(|(x, y)| self.cell(x, y))
                .min_by_key(|&neighbor| heights[neighbor]);
            if let Some(lowest) = lowest.filter(|&to| heights[cell] - heights[to] > STEEPEST_STEP) {
                heights[cell] -= 1;
                heights[lowest] += 1;
                moved = true;
            }
        }
        moved
    }

    fn cells(&self) -> impl Iterator<Item = (i64, i64)> + '_ {
        (0..self.rows).flat_map(|y| (0..self.columns).map(move |x| (x, y)))
    }

    fn cell(&self, x: i64, y: i64) -> Option<usize> {
        ((0..self.columns).contains(&x) && (0..self.rows).contains(&y))
            .then(|| (y * self.columns + x) as usize)
    }
}

/// One step with the wind, as cells to the east and to the south.
fn downwind(bearing: i64) -> (i64, i64) {
    let radians = (bearing as f64).to_radians();
    (-radians.sin().round() as i64, radians.cos().round() as i64)
}

#[cfg(test)]
mod tests {
    use super::*;
    use crate::terrain;

    #[test]
    fn the_harmattan_blows_to_the_south_west() {
        assert_eq!(downwind(45), (-1, 1));
        assert_eq!(downwind(270), (1, 0));
    }

    #[test]
    fn sand_is_accounted_for() {
        let first_heights = &terrain::invent(3, 30, 20);
        let fences: Vec<bool> = (0..600).map(|cell| cell % 30 == 12).collect();
        let land = Land {
            columns: 30,
            rows: 20,
            first_heights,
            crops: &[false; 600],
            fences: &fences,
        };
        let mut heights = first_heights.clone();
        for season in 0..8 {
            let end = land.run_season(&heights, 3, season);
            assert_ne!(end.heights, heights);
            assert_eq!(
                end.heights.iter().sum::<i64>(),
                heights.iter().sum::<i64>() + end.blown_in - end.blown_out
            );
            heights = end.heights;
        }
    }

    #[test]
    fn a_fence_shelters_five_cells() {
        let fences: Vec<bool> = (0..8).map(|cell| cell == 0).collect();
        let land = Land {
            columns: 8,
            rows: 1,
            first_heights: &[0; 8],
            crops: &[false; 8],
            fences: &fences,
        };
        let sheltered: Vec<i64> = (0..8)
            .filter(|&x| land.is_sheltered(&[0; 8], x, 0, (1, 0)))
            .collect();
        assert_eq!(sheltered, [1, 2, 3, 4, 5]);
    }

    #[test]
    fn a_tower_slumps() {
        let mut heights = [0, 12, 0];
        let land = Land {
            columns: 3,
            rows: 1,
            first_heights: &[0; 3],
            crops: &[false; 3],
            fences: &[false; 3],
        };
        while land.slump_once(&mut heights) {}
        assert_eq!(heights, [2, 7, 3]);
    }
}
