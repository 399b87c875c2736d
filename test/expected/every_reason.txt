The Stet and Rust models agreed in every cell, each season for 8 seasons.

Sand on the fields at the end, in cubic meters:
Plan       Rank  Brush  Amina's millet  Issa's millet  In all  Kept off
Slant         -      7              43            133     176       111
Hook          -     10             110            126     236        51
No fences            0             165            122     287         0

No plan is recommended, as every one is ruled out.
Ruled out: Slant leaves the well buried, as it would be with no fences.
Ruled out: Slant buries Issa's millet, with 11 m³ more than no fences after season 6.
Ruled out: Slant runs a fence over the school.
Ruled out: Hook leaves the well buried, as it would be with no fences.
Ruled out: Hook buries Issa's millet, with 4 m³ more than no fences after season 8.
Ruled out: Hook runs a fence over the school.
Ruled out: Hook runs a fence over the well.
Ruled out: Hook needs 10 cells of brush, and there's enough for 9.
Warning: only one weather was tried, and another may bury a place or a field. Before you build, set "weathers" to 20 or more.

All of the sand, in cubic meters:
Plan       At first  Blown in  Blown out  At the end
Slant           224       670        400         494
Hook            224       670        386         508
No fences       224       670        367         527
