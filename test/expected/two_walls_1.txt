The Stet and Rust models agreed in every cell, each season for 4 seasons.

Sand on the fields at the end, in cubic meters:
Plan       Rank  Brush  Amina's millet  Issa's millet  In all  Kept off
Near wall     1     13              13             64      77        75
Far wall      2     11              20             72      92        60
No fences            0              74             78     152         0

Recommended: Near wall.
Warning: only one weather was tried, and another may bury a place or a field. Before you build, set "weathers" to 20 or more.

All of the sand, in cubic meters:
Plan       At first  Blown in  Blown out  At the end
Near wall       224       303        109         418
Far wall        224       303        111         416
No fences       224       303        112         415
