The Stet and Rust models agreed in every cell, each season for 1 season, in 100 weathers (seeds 20 to 119).

Sand on the fields at the end, averaged over 100 weathers, in cubic meters:
Plan       Rank  Brush  Amina's millet  In all  Kept off  At least  Burials
Two cells     1      2            45.3    45.3       0.7        -1        0
One cell      2      1            45.3    45.3       0.7        -1        0
South         3      1            46.1    46.1       0.0        -1        0
No fences            0            46.0    46.0       0.0         0        0
At least: the least kept off in any weather. Burials: weathers that bury a place or a field.

Recommended: Two cells.

All of the sand, added up over 100 weathers, in cubic meters:
Plan       At first  Blown in  Blown out  At the end
Two cells     15300      9659       4426       20533
One cell      15300      9659       4983       19976
South         15300      9659       5261       19698
No fences     15300      9659       5424       19535
