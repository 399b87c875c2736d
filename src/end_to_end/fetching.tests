// The "Fetch" line, which `extra_brush` may add to the report and the page.
import /src/testing/command { report_on, run_on, saved_maps, village, village_report }
import /src/testing/sites {
  Draft, Place, Plan, hamlet, one_cell, small_plot, two_cells, two_walls, wall, well,
}

with command

fn village_with_extra(cells: Int) -> List<u8> {
  village.replace(`"brush"`, "\"extra_brush\": {cells}, \"brush\"")
}

test "on the example, Great wall is worth fetching brush for, and the page gains just that line" {
  expect report_on(village_with_extra(each(8, 10))) == """
    The Stet and Rust models agreed in every cell, each season for 12 seasons.

    Sand on the fields at the end, in cubic meters:
    Plan          Rank  Brush  Amina's millet  Issa's millet  In all  Kept off
    North wall       1     23              10             49      59        96
    Field's edge     2     15              95             43     138        17
    Great wall       -     44              14             14      28       127
    Close hook       -     34               8             28      36       119
    Long slant       -     36              12             32      44       111
    No fences               0             105             50     155         0

    Recommended: North wall.
    Fetch 8 more cells of brush and build Great wall, to keep 31 m³ more off the fields than North wall.
    Ruled out: Great wall needs 44 cells of brush, and there's enough for 36.
    Ruled out: Close hook buries the well.
    Ruled out: Long slant buries the well.
    Warning: only one weather was tried, and another may bury a place or a field. Before you build, set "weathers" to 20 or more.

    All of the sand, in cubic meters:
    Plan          At first  Blown in  Blown out  At the end
    North wall        1192      2295       1007        2480
    Field's edge      1192      2295       1031        2456
    Great wall        1192      2295        940        2547
    Close hook        1192      2295        992        2495
    Long slant        1192      2295        986        2501
    No fences         1192      2295       1063        2424

    """

  maps = saved_maps()
  recommended = "<p>Recommended: North wall.</p>"
  fetch = "<p>Fetch 8 more cells of brush and build Great wall, to keep 31 m³ more off the fields "
    + "than North wall.</p>"
  expect run_on(village) == 0 and maps.contains(fetch)
  expect maps == saved_maps().replace(recommended, recommended + fetch)
}

test "there's no Fetch line if there's too little to fetch" {
  expect run_on(village_with_extra(each(0, 7))) == 0 and Stdout.out == village_report.bytes
}

test "nobody is sent for brush to build a plan that buries the well" {
  // Close hook and Long slant beat North wall and are in reach, but Great wall isn't.
  expect run_on(village_with_extra(13).replace(`"brush": 36`, `"brush": 23`)) == 0
  expect Stdout.out.contains("Recommended: North wall.\nRuled out: ")
  expect not Stdout.out.contains("Fetch") and not saved_maps().contains("Fetch")
}

// A wall to the north of the hamlet's fields, between these two columns.
fn north_wall(name: Str, from: Int, to: Int) -> Plan { wall(name, (from, 2), (to, 2)) }

const short_wall = north_wall("Short wall", 8, 14)
const middle_wall = north_wall("Middle wall", 8, 16)
const longest_wall = north_wall("Longest wall", 8, 19)

// There's just enough brush for Short wall.
const short_of_brush = Draft { ..hamlet, places: [well], brush: 7, plans: [short_wall] }

test "brush is fetched for the best plan in reach" {
  draft = Draft {
    ..short_of_brush,
    extra_brush: 3,
    plans: [short_wall, longest_wall, middle_wall, north_wall("Long wall", 8, 17)],
  }

  expect report_on(draft.source()) == """
    The Stet and Rust models agreed in every cell, each season for 4 seasons.

    Sand on the fields at the end, in cubic meters:
    Plan          Rank  Brush  Amina's millet  Issa's millet  In all  Kept off
    Short wall       1      7              25             74      99        53
    Longest wall     -     12              19             64      83        69
    Long wall        -     10              18             71      89        63
    Middle wall      -      9              20             72      92        60
    No fences               0              74             78     152         0

    Recommended: Short wall.
    Fetch 3 more cells of brush and build Long wall, to keep 10 m³ more off the fields than Short wall.
    Ruled out: Longest wall needs 12 cells of brush, and there's enough for 7.
    Ruled out: Long wall needs 10 cells of brush, and there's enough for 7.
    Ruled out: Middle wall needs 9 cells of brush, and there's enough for 7.
    Warning: only one weather was tried, and another may bury a place or a field. Before you build, set "weathers" to 20 or more.

    All of the sand, in cubic meters:
    Plan          At first  Blown in  Blown out  At the end
    Short wall         224       303        117         410
    Longest wall       224       303        115         412
    Long wall          224       303        118         409
    Middle wall        224       303        121         406
    No fences          224       303        112         415

    """
}

test "of plans that do as well as each other, brush is fetched for the first that needs least" {
  draft = Draft {
    ..short_of_brush,
    extra_brush: 20,
    plans: [
      short_wall,
      north_wall("Wide wall", 6, 19),
      north_wall("Musa's wall", 19, 8),
      north_wall("Hawa's wall", 8, 19),
    ],
  }

  expect report_on(draft.source()) == """
    The Stet and Rust models agreed in every cell, each season for 4 seasons.

    Sand on the fields at the end, in cubic meters:
    Plan         Rank  Brush  Amina's millet  Issa's millet  In all  Kept off
    Short wall      1      7              25             74      99        53
    Musa's wall     -     12              19             64      83        69
    Hawa's wall     -     12              19             64      83        69
    Wide wall       -     14              19             64      83        69
    No fences              0              74             78     152         0

    Recommended: Short wall.
    Fetch 5 more cells of brush and build Musa's wall, to keep 16 m³ more off the fields than Short wall.
    Ruled out: Musa's wall needs 12 cells of brush, and there's enough for 7.
    Ruled out: Hawa's wall needs 12 cells of brush, and there's enough for 7.
    Ruled out: Wide wall needs 14 cells of brush, and there's enough for 7.
    Warning: only one weather was tried, and another may bury a place or a field. Before you build, set "weathers" to 20 or more.

    All of the sand, in cubic meters:
    Plan         At first  Blown in  Blown out  At the end
    Short wall        224       303        117         410
    Musa's wall       224       303        115         412
    Hawa's wall       224       303        115         412
    Wide wall         224       303        113         414
    No fences         224       303        112         415

    """
}

test "no brush is fetched for a plan that only does as well as the recommended one" {
  draft = Draft {
    ..short_of_brush,
    extra_brush: 5,
    plans: [short_wall, north_wall("Wider wall", 6, 14)],
  }

  expect report_on(draft.source()) == """
    The Stet and Rust models agreed in every cell, each season for 4 seasons.

    Sand on the fields at the end, in cubic meters:
    Plan        Rank  Brush  Amina's millet  Issa's millet  In all  Kept off
    Short wall     1      7              25             74      99        53
    Wider wall     -      9              25             74      99        53
    No fences             0              74             78     152         0

    Recommended: Short wall.
    Ruled out: Wider wall needs 9 cells of brush, and there's enough for 7.
    Warning: only one weather was tried, and another may bury a place or a field. Before you build, set "weathers" to 20 or more.

    All of the sand, in cubic meters:
    Plan        At first  Blown in  Blown out  At the end
    Short wall       224       303        117         410
    Wider wall       224       303        110         417
    No fences        224       303        112         415

    """
}

test "one more cell of brush can beat no fences, when no plan is recommended" {
  draft = Draft {
    ..short_of_brush,
    brush: 6,
    extra_brush: 1,
    places: [Place { ..well, from: (1, 12), buried_at: 6 }],
    plans: [wall("Back fence", (2, 7), (5, 7)), short_wall],
  }

  expect report_on(draft.source()) == """
    The Stet and Rust models agreed in every cell, each season for 4 seasons.

    Sand on the fields at the end, in cubic meters:
    Plan        Rank  Brush  Amina's millet  Issa's millet  In all  Kept off
    Back fence     1      4              76             78     154        -2
    Short wall     -      7              25             74      99        53
    No fences             0              74             78     152         0

    No plan is recommended, as none that's allowed does better than no fences.
    Fetch 1 more cell of brush and build Short wall, to keep 53 m³ more off the fields than no fences.
    Ruled out: Short wall needs 7 cells of brush, and there's enough for 6.
    Warning: only one weather was tried, and another may bury a place or a field. Before you build, set "weathers" to 20 or more.

    All of the sand, in cubic meters:
    Plan        At first  Blown in  Blown out  At the end
    Back fence       224       303        110         417
    Short wall       224       303        117         410
    No fences        224       303        112         415

    """
}

test "in several weathers, the gain from fetching is the difference of the exact averages" {
  draft = Draft {
    ..short_of_brush,
    weathers: 3,
    brush: 9,
    extra_brush: 3,
    plans: [middle_wall, longest_wall],
  }

  expect report_on(draft.source()) == """
    The Stet and Rust models agreed in every cell, each season for 4 seasons, in 3 weathers (seeds 28 to 30).

    Sand on the fields at the end, averaged over 3 weathers, in cubic meters:
    Plan          Rank  Brush  Amina's millet  Issa's millet  In all  Kept off  At least  Burials
    Middle wall      1      9            19.7           80.0    99.7      55.3        50        0
    Longest wall     -     12            18.3           68.0    86.3      68.7        64        0
    No fences               0            68.0           87.0   155.0       0.0         0        2
    At least: the least kept off in any weather. Burials: weathers that bury a place or a field.

    Recommended: Middle wall.
    Fetch 3 more cells of brush and build Longest wall, to keep 13.3 m³ more off the fields than Middle wall, on average.
    Ruled out: Longest wall needs 12 cells of brush, and there's enough for 9.

    All of the sand, added up over 3 weathers, in cubic meters:
    Plan          At first  Blown in  Blown out  At the end
    Middle wall        672       893        334        1231
    Longest wall       672       893        326        1239
    No fences          672       893        327        1238

    """
}

test "brush isn't fetched for a plan that buries the well only in later weathers" {
  draft = Draft { ..two_walls(4), brush: 10, extra_brush: 3 }
  expect report_on(draft.source()) == """
    The Stet and Rust models agreed in every cell, each season for 4 seasons, in 4 weathers (seeds 28 to 31).

    Sand on the fields at the end, averaged over 4 weathers, in cubic meters:
    Plan       Rank  Brush  Amina's millet  Issa's millet  In all  Kept off  At least  Burials
    Near wall     -     13            10.8           69.5    80.3      72.5        69        3
    Far wall      -     11            20.5           78.5    99.0      53.8        49        0
    No fences            0            67.3           85.5   152.8       0.0         0        2
    At least: the least kept off in any weather. Burials: weathers that bury a place or a field.

    No plan is recommended, as every one is ruled out.
    Fetch 1 more cell of brush and build Far wall, to keep 53.8 m³ more off the fields than no fences, on average.
    Ruled out: Near wall leaves the well buried in 3 of 4 weathers, first with seed 29. With no fences it's buried in 1 of those.
    Ruled out: Near wall needs 13 cells of brush, and there's enough for 10.
    Ruled out: Far wall needs 11 cells of brush, and there's enough for 10.

    All of the sand, added up over 4 weathers, in cubic meters:
    Plan       At first  Blown in  Blown out  At the end
    Near wall       896      1178        401        1673
    Far wall        896      1178        426        1648
    No fences       896      1178        442        1632

    """
}

test "a gain that rounds to 0.0 still gets its Fetch line" {
  draft = Draft {
    ..small_plot,
    weathers: 100,
    brush: 1,
    extra_brush: 1,
    plans: [one_cell, two_cells],
  }

  expect report_on(draft.source()) == """
    The Stet and Rust models agreed in every cell, each season for 1 season, in 100 weathers (seeds 20 to 119).

    Sand on the fields at the end, averaged over 100 weathers, in cubic meters:
    Plan       Rank  Brush  Amina's millet  In all  Kept off  At least  Burials
    One cell      1      1            45.3    45.3       0.7        -1        0
    Two cells     -      2            45.3    45.3       0.7        -1        0
    No fences            0            46.0    46.0       0.0         0        0
    At least: the least kept off in any weather. Burials: weathers that bury a place or a field.

    Recommended: One cell.
    Fetch 1 more cell of brush and build Two cells, to keep 0.0 m³ more off the fields than One cell, on average.
    Ruled out: Two cells needs 2 cells of brush, and there's enough for 1.

    All of the sand, added up over 100 weathers, in cubic meters:
    Plan       At first  Blown in  Blown out  At the end
    One cell      15300      9659       4983       19976
    Two cells     15300      9659       4426       20533
    No fences     15300      9659       5424       19535

    """
}

test "less than no extra brush is refused" {
  expect run_on(short_of_brush.source().replace(`"brush"`, `"extra_brush": -1, "brush"`)) == 2
  expect Stdout.out == "" and Log.lines[0].contains("extra_brush")
}
