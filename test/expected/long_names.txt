The Stet and Rust models agreed in every cell, each season for 1 season.

Sand on the fields at the end, in cubic meters:
Plan        Rank  Brush  The women's cooperative millet  In all  Kept off
Short wall     1      4                               5       5         7
No fences             0                              12      12         0

Recommended: Short wall.
Warning: only one weather was tried, and another may bury a place or a field. Before you build, set "weathers" to 20 or more.

All of the sand, in cubic meters:
Plan        At first  Blown in  Blown out  At the end
Short wall       224       271        127         368
No fences        224       271        136         359
