//! Seasonal wind tables. Only storms are listed, since calmer days move no sand.

use crate::dice::{self, Dice};

#[derive(Clone, Copy, Debug, PartialEq)]
pub struct Storm {
    /// Where the wind comes from, in degrees clockwise from north.
    pub bearing: i64,
    /// In meters a second.
    pub speed: i64,
}

struct Table {
    storms: u64,
    /// Each row is a share of the storms in percent, a bearing, and the lowest and highest speed.
    rows: &'static [(i64, i64, i64, i64)],
}

const YEAR: [Table; 4] = [
    // The harmattan blows steadily off the desert.
    Table {
        storms: 12,
        rows: &[(60, 45, 8, 13), (25, 90, 7, 12), (15, 0, 7, 11)],
    },
    // In the hot season it weakens and wanders.
    Table {
        storms: 7,
        rows: &[(40, 45, 7, 12), (40, 90, 7, 12), (20, 135, 6, 10)],
    },
    // The rains bring a mild monsoon from the south-west, and hard squalls from the east.
    Table {
        storms: 6,
        rows: &[
            (45, 225, 6, 9),
            (15, 180, 6, 9),
            (10, 270, 6, 9),
            (30, 90, 11, 16),
        ],
    },
    // Harvest is nearly still.
    Table {
        storms: 3,
        rows: &[(60, 45, 6, 10), (20, 0, 6, 9), (20, 315, 5, 8)],
    },
];

/// The storms of a season, in order.
pub fn storms(seed: u64, season: u64) -> Vec<Storm> {
    let table = &YEAR[(season % 4) as usize];
    let dice = Dice::new(seed).fork(dice::WIND).fork(season);
    (0..table.storms)
        .map(|storm| draw(table, dice.fork(storm)))
        .collect()
}

fn draw(table: &Table, dice: Dice) -> Storm {
    let mut percent = dice.fork(0).below(100);
    for &(share, bearing, lowest, highest) in table.rows {
        if percent < share {
            let speed = lowest + dice.fork(1).below(highest - lowest + 1);
            return Storm { bearing, speed };
        }
        percent -= share;
    }
    unreachable!("a table's shares add up to 100")
}

#[cfg(test)]
mod tests {
    use super::*;

    #[test]
    fn shares_add_up() {
        for table in &YEAR {
            assert_eq!(table.rows.iter().map(|row| row.0).sum::<i64>(), 100);
        }
    }

    #[test]
    fn a_seed_repeats_and_years_differ() {
        assert_eq!(storms(7, 0), storms(7, 0));
        assert_ne!(storms(7, 0), storms(7, 4));
        assert_ne!(storms(7, 0), storms(8, 0));
    }

    #[test]
    fn the_harmattan_is_mostly_north_easterly() {
        let all: Vec<Storm> = (0..100).flat_map(|year| storms(1, year * 4)).collect();
        let north_easterly = all.iter().filter(|storm| storm.bearing == 45).count();
        assert!((660..780).contains(&north_easterly), "{north_easterly}");
    }
}
