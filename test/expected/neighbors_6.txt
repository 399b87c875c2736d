The Stet and Rust models agreed in every cell, each season for 8 seasons.

Sand on the fields at the end, in cubic meters:
Plan        Rank  Brush  Amina's millet  Issa's millet  In all  Kept off
Short wall     1      4             126            127     253         9
Between        -      9             101            130     231        31
No fences             0             134            128     262         0

Recommended: Short wall.
Ruled out: Between buries Issa's millet, with 4 m³ more than no fences after season 6.
Warning: only one weather was tried, and another may bury a place or a field. Before you build, set "weathers" to 20 or more.

All of the sand, in cubic meters:
Plan        At first  Blown in  Blown out  At the end
Short wall       224       671        372         523
Between          224       671        372         523
No fences        224       671        385         510
