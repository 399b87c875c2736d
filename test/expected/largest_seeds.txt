The Stet and Rust models agreed in every cell, each season for 2 seasons, in 4 weathers (seeds 18446744073709551614 to 1).

Sand on the fields at the end, averaged over 4 weathers, in cubic meters:
Plan       Rank  Brush  Amina's millet  In all  Kept off  At least  Burials
Stub          1      3            81.8    81.8      -0.5        -1        0
No fences            0            81.3    81.3       0.0         0        0
At least: the least kept off in any weather. Burials: weathers that bury a place or a field.

No plan is recommended, as none that's allowed does better than no fences.

All of the sand, added up over 4 weathers, in cubic meters:
Plan       At first  Blown in  Blown out  At the end
Stub            896       939        380        1455
No fences       896       939        391        1444
