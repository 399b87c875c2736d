// What rules a plan out, in one weather or several, and the reasons that the report gives.
import /src/testing/command { report_on, run_on, saved_maps, village }
import /src/testing/sites {
  Draft, Fence, Place, Plan, amina, between, hamlet, neighbors, two_walls, wall, well,
}

with command

// Marked places

test "the example's Close hook would win if the well weren't marked" {
  expect run_on(village.replace(`{"name": "the well", "from": [20, 19]},`, "")) == 0
  expect Stdout.out.contains("Recommended: Close hook.")
}

test "a place that's buried with no fences too rules plans out, and is said to be" {
  expect run_on(village.replace("[20, 19]}", `[25, 10], "to": [40, 25]}`)) == 0
  expect Stdout.out.contains("No plan is recommended, as every one is ruled out.")
  expect Stdout.out.contains("Long slant leaves the well buried, as it would be with no fences.")
}

test "a plan that spares the well in the first weather is ruled out by the others" {
  draft = two_walls(4)
  expect report_on(draft.source()) == """
    The Stet and Rust models agreed in every cell, each season for 4 seasons, in 4 weathers (seeds 28 to 31).

    Sand on the fields at the end, averaged over 4 weathers, in cubic meters:
    Plan       Rank  Brush  Amina's millet  Issa's millet  In all  Kept off  At least  Burials
    Far wall      1     11            20.5           78.5    99.0      53.8        49        0
    Near wall     -     13            10.8           69.5    80.3      72.5        69        3
    No fences            0            67.3           85.5   152.8       0.0         0        2
    At least: the least kept off in any weather. Burials: weathers that bury a place or a field.

    Recommended: Far wall.
    Ruled out: Near wall leaves the well buried in 3 of 4 weathers, first with seed 29. With no fences it's buried in 1 of those.

    All of the sand, added up over 4 weathers, in cubic meters:
    Plan       At first  Blown in  Blown out  At the end
    Far wall        896      1178        426        1648
    Near wall       896      1178        401        1673
    No fences       896      1178        442        1632

    """
}

test "a fence may stand beside the well or on a field, but not on the well" {
  draft = Draft {
    ..hamlet,
    seed: 8,
    fields: [amina],
    places: [Place { ..well, from: (6, 5), buried_at: 7 }],
    plans: [
      wall("Over", (6, 5), (12, 5)),
      wall("Beside", (7, 5), (12, 5)),
      wall("In the field", (4, 7), (6, 7)),
    ],
  }

  expect report_on(draft.source()) == """
    The Stet and Rust models agreed in every cell, each season for 4 seasons.

    Sand on the fields at the end, in cubic meters:
    Plan          Rank  Brush  Amina's millet  In all  Kept off
    Beside           1      6              34      34        20
    In the field     2      3              58      58        -4
    Over             -      7              29      29        25
    No fences               0              54      54         0

    Recommended: Beside.
    Ruled out: Over runs a fence over the well.
    Warning: only one weather was tried, and another may bury a place or a field. Before you build, set "weathers" to 20 or more.

    All of the sand, in cubic meters:
    Plan          At first  Blown in  Blown out  At the end
    Beside             224       223         76         371
    In the field       224       223         78         369
    Over               224       223         80         367
    No fences          224       223         80         367

    """

  expect saved_maps().contains("<h3>Over (ruled out)</h3>")
}

// Fields

test "a fence that dumps its sand on a field is ruled out" {
  expect run_on(village.replace(`[8, 13], "to": [30, 13]`, `[27, 25], "to": [27, 30]`)) == 0
  expect Stdout.out.contains(
    "Ruled out: North wall buries Issa's millet, with 19 m³ more than no fences after season 10."
  )
}

test "a plan that buries a field for a time is ruled out, though the wind clears it later (seed 6)" {
  draft = neighbors(6)
  expect report_on(draft.source()) == """
    The Stet and Rust models agreed in every cell, each season for 8 seasons.

    Sand on the fields at the end, in cubic meters:
    Plan        Rank  Brush  Amina's millet  Issa's millet  In all  Kept off
    Short wall     1      4             126            127     253         9
    Between        -      9             101            130     231        31
    No fences             0             134            128     262         0

    Recommended: Short wall.
    Ruled out: Between buries Issa's millet, with 4 m³ more than no fences after season 6.
    Warning: only one weather was tried, and another may bury a place or a field. Before you build, set "weathers" to 20 or more.

    All of the sand, in cubic meters:
    Plan        At first  Blown in  Blown out  At the end
    Short wall       224       671        372         523
    Between          224       671        372         523
    No fences        224       671        385         510

    """
}

test "a plan that buries a field for a time is ruled out, though the wind clears it later (seed 11)" {
  draft = neighbors(11)
  expect report_on(draft.source()) == """
    The Stet and Rust models agreed in every cell, each season for 8 seasons.

    Sand on the fields at the end, in cubic meters:
    Plan        Rank  Brush  Amina's millet  Issa's millet  In all  Kept off
    Short wall     1      4             129            121     250         4
    Between        -      9              99            126     225        29
    No fences             0             133            121     254         0

    Recommended: Short wall.
    Ruled out: Between buries Issa's millet, with 5 m³ more than no fences after season 7.
    Warning: only one weather was tried, and another may bury a place or a field. Before you build, set "weathers" to 20 or more.

    All of the sand, in cubic meters:
    Plan        At first  Blown in  Blown out  At the end
    Short wall       224       651        339         536
    Between          224       651        333         542
    No fences        224       651        358         517

    """
}

test "a plan that buries a field in two weathers of six is ruled out" {
  draft = Draft { ..neighbors(1), weathers: 6 }
  expect report_on(draft.source()) == """
    The Stet and Rust models agreed in every cell, each season for 8 seasons, in 6 weathers (seeds 1 to 6).

    Sand on the fields at the end, averaged over 6 weathers, in cubic meters:
    Plan        Rank  Brush  Amina's millet  Issa's millet  In all  Kept off  At least  Burials
    Short wall     1      4           131.0          123.2   254.2      16.8         9        0
    Between        -      9           100.7          124.0   224.7      46.3        31        2
    No fences             0           147.7          123.3   271.0       0.0         0        0
    At least: the least kept off in any weather. Burials: weathers that bury a place or a field.

    Recommended: Short wall.
    Ruled out: Between buries Issa's millet in 2 of 6 weathers, at worst with 4 m³ more than no fences after season 6 with seed 4.

    All of the sand, added up over 6 weathers, in cubic meters:
    Plan        At first  Blown in  Blown out  At the end
    Short wall      1344      3916       2087        3173
    Between         1344      3916       2070        3190
    No fences       1344      3916       2134        3126

    """
}

// The order of the reasons

test "a plan's reasons are buried places, buried fields, places with a fence, and then brush" {
  hook: List<Fence> = [Fence { from: (10, 12), to: (10, 4) }, Fence { from: (13, 3), to: (13, 3) }]
  draft = Draft {
    ..hamlet,
    seed: 1,
    seasons: 8,
    brush: 9,
    places: [
      Place { name: "the school", from: (12, 3), to: (13, 4), buried_at: 9 },
      Place { ..well, from: (10, 8) },
    ],
    plans: [Plan { name: "Hook", fences: hook }, wall("Slant", (10, 2), (13, 5))],
  }

  expect report_on(draft.source()) == """
    The Stet and Rust models agreed in every cell, each season for 8 seasons.

    Sand on the fields at the end, in cubic meters:
    Plan       Rank  Brush  Amina's millet  Issa's millet  In all  Kept off
    Slant         -      7              43            133     176       111
    Hook          -     10             110            126     236        51
    No fences            0             165            122     287         0

    No plan is recommended, as every one is ruled out.
    Ruled out: Slant leaves the well buried, as it would be with no fences.
    Ruled out: Slant buries Issa's millet, with 11 m³ more than no fences after season 6.
    Ruled out: Slant runs a fence over the school.
    Ruled out: Hook leaves the well buried, as it would be with no fences.
    Ruled out: Hook buries Issa's millet, with 4 m³ more than no fences after season 8.
    Ruled out: Hook runs a fence over the school.
    Ruled out: Hook runs a fence over the well.
    Ruled out: Hook needs 10 cells of brush, and there's enough for 9.
    Warning: only one weather was tried, and another may bury a place or a field. Before you build, set "weathers" to 20 or more.

    All of the sand, in cubic meters:
    Plan       At first  Blown in  Blown out  At the end
    Slant           224       670        400         494
    Hook            224       670        386         508
    No fences       224       670        367         527

    """
}

test "in several weathers, the reasons keep their order, and each is given once" {
  draft = Draft {
    ..hamlet,
    seed: 4,
    weathers: 6,
    seasons: 8,
    brush: 8,
    places: [
      Place { ..well, from: (9, 11), buried_at: 4 },
      Place { name: "the shrine", from: (10, 12), buried_at: 20 },
    ],
    plans: [between],
  }

  expect report_on(draft.source()) == """
    The Stet and Rust models agreed in every cell, each season for 8 seasons, in 6 weathers (seeds 4 to 9).

    Sand on the fields at the end, averaged over 6 weathers, in cubic meters:
    Plan       Rank  Brush  Amina's millet  Issa's millet  In all  Kept off  At least  Burials
    Between       -      9            96.0          118.0   214.0      43.3        31        3
    No fences            0           140.5          116.8   257.3       0.0         0        0
    At least: the least kept off in any weather. Burials: weathers that bury a place or a field.

    No plan is recommended, as every one is ruled out.
    Ruled out: Between leaves the well buried in 2 of 6 weathers, first with seed 4.
    Ruled out: Between buries Issa's millet in 3 of 6 weathers, at worst with 7 m³ more than no fences after season 5 with seed 9.
    Ruled out: Between runs a fence over the shrine.
    Ruled out: Between needs 9 cells of brush, and there's enough for 8.

    All of the sand, added up over 6 weathers, in cubic meters:
    Plan       At first  Blown in  Blown out  At the end
    Between        1344      3822       1933        3233
    No fences      1344      3822       2047        3119

    """
}
