The Stet and Rust models agreed in every cell, each season for 8 seasons.

Sand on the fields at the end, in cubic meters:
Plan        Rank  Brush  Amina's millet  Issa's millet  In all  Kept off
Between        1      9             115            125     240        47
Short wall     2      4             144            122     266        21
No fences             0             165            122     287         0

Recommended: Between.
Warning: only one weather was tried, and another may bury a place or a field. Before you build, set "weathers" to 20 or more.

All of the sand, in cubic meters:
Plan        At first  Blown in  Blown out  At the end
Between          224       670        372         522
Short wall       224       670        392         502
No fences        224       670        367         527
