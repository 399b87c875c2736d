The Stet and Rust models agreed in every cell, each season for 8 seasons, in 6 weathers (seeds 1 to 6).

Sand on the fields at the end, averaged over 6 weathers, in cubic meters:
Plan        Rank  Brush  Amina's millet  Issa's millet  In all  Kept off  At least  Burials
Short wall     1      4           131.0          123.2   254.2      16.8         9        0
Between        -      9           100.7          124.0   224.7      46.3        31        2
No fences             0           147.7          123.3   271.0       0.0         0        0
At least: the least kept off in any weather. Burials: weathers that bury a place or a field.

Recommended: Short wall.
Ruled out: Between buries Issa's millet in 2 of 6 weathers, at worst with 4 m³ more than no fences after season 6 with seed 4.

All of the sand, added up over 6 weathers, in cubic meters:
Plan        At first  Blown in  Blown out  At the end
Short wall      1344      3916       2087        3173
Between         1344      3916       2070        3190
No fences       1344      3916       2134        3126
