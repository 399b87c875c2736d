//! Invented terrain: a dune field in the north-east, thinning out to bare ground in the south-west.

use crate::dice::{self, Dice};

const CELLS_PER_DUNE: usize = 70;

/// The slabs of sand in each cell.
pub fn invent(seed: u64, columns: usize, rows: usize) -> Vec<i64> {
    let (width, height) = (columns as i64, rows as i64);
    let mut heights = vec![0; columns * rows];
    for dune in 0..columns * rows / CELLS_PER_DUNE + 1 {
        let dice = Dice::new(seed).fork(dice::TERRAIN).fork(dune as u64);
        let (crest_x, crest_y) = (dice.fork(0).below(width), dice.fork(1).below(height));

        // This runs from 100 in the north-east corner to -100 in the south-west.
        let north_east = 100 * crest_x / width - 100 * crest_y / height;
        if north_east < 15 {
            continue;
        }

        let crest = 4 + north_east / 20 + dice.fork(2).below(4);
        for y in (crest_y - crest).max(0)..(crest_y + crest).min(height) {
            for x in (crest_x - crest).max(0)..(crest_x + crest).min(width) {
                // A dune is long across the harmattan, and short along it.
                let (east, south) = (x - crest_x, y - crest_y);
                let (along, across) = (east - south, east + south);
                let drop = ((8 * along * along + 2 * across * across) / 4).isqrt();
                let cell = &mut heights[(y * width + x) as usize];
                *cell = (*cell).max(crest - drop);
            }
        }
    }
    heights
}

#[cfg(test)]
mod tests {
    use super::*;

    #[test]
    fn dunes_lie_to_the_north_east() {
        let heights = invent(1, 40, 40);
        let quarter = |left: usize, top: usize| -> i64 {
            (0..400)
                .map(|i| heights[(top + i / 20) * 40 + left + i % 20])
                .sum()
        };
        assert!(quarter(20, 0) > 400);
        assert_eq!(quarter(0, 20), 0);
    }

    #[test]
    fn one_cell_is_a_map() {
        assert_eq!(invent(1, 1, 1), [0]);
    }
}
