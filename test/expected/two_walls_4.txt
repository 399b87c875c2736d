The Stet and Rust models agreed in every cell, each season for 4 seasons, in 4 weathers (seeds 28 to 31).

Sand on the fields at the end, averaged over 4 weathers, in cubic meters:
Plan       Rank  Brush  Amina's millet  Issa's millet  In all  Kept off  At least  Burials
Far wall      1     11            20.5           78.5    99.0      53.8        49        0
Near wall     -     13            10.8           69.5    80.3      72.5        69        3
No fences            0            67.3           85.5   152.8       0.0         0        2
At least: the least kept off in any weather. Burials: weathers that bury a place or a field.

Recommended: Far wall.
Ruled out: Near wall leaves the well buried in 3 of 4 weathers, first with seed 29. With no fences it's buried in 1 of those.

All of the sand, added up over 4 weathers, in cubic meters:
Plan       At first  Blown in  Blown out  At the end
Far wall        896      1178        426        1648
Near wall       896      1178        401        1673
No fences       896      1178        442        1632
