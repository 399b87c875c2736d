// How many weathers are run and with which seeds, their averages, and the warning about just one.
import /src/testing/command { report_on, run_on, saved_maps, village }
import /src/testing/sites {
  Draft, amina, hamlet, one_cell, small_plot, south, two_cells, two_walls, wall,
}

with command

test "no weathers, or more than 100, are refused" {
  expect run_on(two_walls(each(0, 101)).source()) == 2 and Stdout.out == ""
  expect Log.lines[0].contains("weathers")
}

test "one weather gives the same report and maps as leaving weathers out" {
  expect report_on(two_walls(1).source()) == """
    The Stet and Rust models agreed in every cell, each season for 4 seasons.

    Sand on the fields at the end, in cubic meters:
    Plan       Rank  Brush  Amina's millet  Issa's millet  In all  Kept off
    Near wall     1     13              13             64      77        75
    Far wall      2     11              20             72      92        60
    No fences            0              74             78     152         0

    Recommended: Near wall.
    Warning: only one weather was tried, and another may bury a place or a field. Before you build, set "weathers" to 20 or more.

    All of the sand, in cubic meters:
    Plan       At first  Blown in  Blown out  At the end
    Near wall       224       303        109         418
    Far wall        224       303        111         416
    No fences       224       303        112         415

    """

  maps = saved_maps()
  expect run_on(two_walls(none).source()) == 0 and saved_maps() == maps
  expect not maps.contains("seed") and maps.count("weather") == 2  // Both are in the warning.
}

// The example, with only enough brush for Field's edge. That buries the school with seed 80.
fn village_from_seed_79() -> List<u8> {
  village.replace(`"brush": 36`, `"brush": 15`).replace(`"seed": 2027`, `"seed": 79`)
}

test "one weather's advice comes with a warning" {
  expect report_on(village_from_seed_79()) == """
    The Stet and Rust models agreed in every cell, each season for 12 seasons.

    Sand on the fields at the end, in cubic meters:
    Plan          Rank  Brush  Amina's millet  Issa's millet  In all  Kept off
    Field's edge     1     15              91             30     121         1
    Great wall       -     44               6              9      15       107
    Close hook       -     34               9             25      34        88
    North wall       -     23               8             34      42        80
    Long slant       -     36              22             27      49        73
    No fences               0              87             35     122         0

    Recommended: Field's edge.
    Ruled out: Great wall needs 44 cells of brush, and there's enough for 15.
    Ruled out: Close hook buries the well.
    Ruled out: Close hook needs 34 cells of brush, and there's enough for 15.
    Ruled out: North wall needs 23 cells of brush, and there's enough for 15.
    Ruled out: Long slant buries the well.
    Ruled out: Long slant needs 36 cells of brush, and there's enough for 15.
    Warning: only one weather was tried, and another may bury a place or a field. Before you build, set "weathers" to 20 or more.

    All of the sand, in cubic meters:
    Plan          At first  Blown in  Blown out  At the end
    Field's edge      1192      2378        998        2572
    Great wall        1192      2378        914        2656
    Close hook        1192      2378        972        2598
    North wall        1192      2378        991        2579
    Long slant        1192      2378        963        2607
    No fences         1192      2378       1027        2543

    """
}

test "a second weather can overturn the first one's advice, and then there's no warning" {
  source = village_from_seed_79().replace(`"seasons"`, `"weathers": 2, "seasons"`)
  expect report_on(source) == """
    The Stet and Rust models agreed in every cell, each season for 12 seasons, in 2 weathers (seeds 79 to 80).

    Sand on the fields at the end, averaged over 2 weathers, in cubic meters:
    Plan          Rank  Brush  Amina's millet  Issa's millet  In all  Kept off  At least  Burials
    Great wall       -     44             6.0           10.0    16.0      94.0        81        0
    Close hook       -     34             8.0           22.0    30.0      80.0        72        1
    Long slant       -     36            14.0           25.5    39.5      70.5        68        1
    North wall       -     23            11.0           30.5    41.5      68.5        57        0
    Field's edge     -     15            78.0           25.0   103.0       7.0         1        1
    No fences               0            77.0           33.0   110.0       0.0         0        0
    At least: the least kept off in any weather. Burials: weathers that bury a place or a field.

    No plan is recommended, as every one is ruled out.
    Ruled out: Great wall needs 44 cells of brush, and there's enough for 15.
    Ruled out: Close hook leaves the well buried in 1 of 2 weathers, first with seed 79.
    Ruled out: Close hook needs 34 cells of brush, and there's enough for 15.
    Ruled out: Long slant leaves the well buried in 1 of 2 weathers, first with seed 79.
    Ruled out: Long slant needs 36 cells of brush, and there's enough for 15.
    Ruled out: North wall needs 23 cells of brush, and there's enough for 15.
    Ruled out: Field's edge leaves the school buried in 1 of 2 weathers, first with seed 80.

    All of the sand, added up over 2 weathers, in cubic meters:
    Plan          At first  Blown in  Blown out  At the end
    Great wall        2384      4446       1743        5087
    Close hook        2384      4446       1844        4986
    Long slant        2384      4446       1822        5008
    North wall        2384      4446       1876        4954
    Field's edge      2384      4446       1916        4914
    No fences         2384      4446       1973        4857

    """
}

test "plans whose averages look the same are ranked by the exact ones" {
  draft = Draft { ..small_plot, weathers: 100, plans: [one_cell, two_cells, south] }
  expect report_on(draft.source()) == """
    The Stet and Rust models agreed in every cell, each season for 1 season, in 100 weathers (seeds 20 to 119).

    Sand on the fields at the end, averaged over 100 weathers, in cubic meters:
    Plan       Rank  Brush  Amina's millet  In all  Kept off  At least  Burials
    Two cells     1      2            45.3    45.3       0.7        -1        0
    One cell      2      1            45.3    45.3       0.7        -1        0
    South         3      1            46.1    46.1       0.0        -1        0
    No fences            0            46.0    46.0       0.0         0        0
    At least: the least kept off in any weather. Burials: weathers that bury a place or a field.

    Recommended: Two cells.

    All of the sand, added up over 100 weathers, in cubic meters:
    Plan       At first  Blown in  Blown out  At the end
    Two cells     15300      9659       4426       20533
    One cell      15300      9659       4983       19976
    South         15300      9659       5261       19698
    No fences     15300      9659       5424       19535

    """
}

test "the seeds go on from 0, and a plan that's worse on average isn't recommended" {
  draft = Draft {
    ..hamlet,
    seed: u64.max_value() - 1,
    weathers: 4,
    seasons: 2,
    fields: [amina],
    plans: [wall("Stub", (2, 6), (4, 6))],
  }

  expect report_on(draft.source()) == """
    The Stet and Rust models agreed in every cell, each season for 2 seasons, in 4 weathers (seeds 18446744073709551614 to 1).

    Sand on the fields at the end, averaged over 4 weathers, in cubic meters:
    Plan       Rank  Brush  Amina's millet  In all  Kept off  At least  Burials
    Stub          1      3            81.8    81.8      -0.5        -1        0
    No fences            0            81.3    81.3       0.0         0        0
    At least: the least kept off in any weather. Burials: weathers that bury a place or a field.

    No plan is recommended, as none that's allowed does better than no fences.

    All of the sand, added up over 4 weathers, in cubic meters:
    Plan       At first  Blown in  Blown out  At the end
    Stub            896       939        380        1455
    No fences       896       939        391        1444

    """
}
