The Stet and Rust models agreed in every cell, each season for 4 seasons.

Sand on the fields at the end, in cubic meters:
Plan          Rank  Brush  Amina's millet  In all  Kept off
Beside           1      6              34      34        20
In the field     2      3              58      58        -4
Over             -      7              29      29        25
No fences               0              54      54         0

Recommended: Beside.
Ruled out: Over runs a fence over the well.
Warning: only one weather was tried, and another may bury a place or a field. Before you build, set "weathers" to 20 or more.

All of the sand, in cubic meters:
Plan          At first  Blown in  Blown out  At the end
Beside             224       223         76         371
In the field       224       223         78         369
Over               224       223         80         367
No fences          224       223         80         367
