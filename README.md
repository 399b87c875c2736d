# Dunes season by season

`dunes` helps land managers choose where to put a few brush fences. It blows sand across a map for
each of their plans, ranks the plans by how much sand they keep off the millet fields, and draws
maps from before and after. It never recommends a plan that puts a fence on a well or another marked
place, or that buries one of those or a field in any of the weathers that it ran.

It takes over erosion, transport and slumping from an older Rust model, in [legacy/](legacy/), and
still calls that for wind. Both models run every season, and there's no ranking unless they agree in
every cell. **The winds, terrain and physics are invented, and haven't been fitted to a real site.**

## Running it
Building needs Stet, cargo 1.85 or later, and cc. Keep the folder dunes.foreign beside the program.

    stet build -o tmp/dunes
    tmp/dunes examples/village.json tmp/maps.html

The maps' name must end in `.html` or `.htm`, in any mix of case, and they replace any older file of
that name. It can't be the site file, or a symbolic link, which would lead to a file of another name.
A link that's made there during the run is never followed: the maps aren't saved or, if it comes just
as they're being saved, they replace the link itself.

The maps' folder has to be there already, and may be reached by a link. If it's missing or isn't a
folder, or the maps' name is itself a folder, the run is refused before any sand is moved. If saving
still fails at the end, as on a full disk, the report is printed all the same.

Open tmp/maps.html in a browser for the maps. The printed report includes:

    Sand on the fields at the end, in cubic meters:
    Plan          Rank  Brush  Amina's millet  Issa's millet  In all  Kept off
    North wall       1     23              10             49      59        96
    Field's edge     2     15              95             43     138        17
    Great wall       -     44              14             14      28       127
    Close hook       -     34               8             28      36       119
    Long slant       -     36              12             32      44       111
    No fences               0             105             50     155         0

    Recommended: North wall.
    Ruled out: Great wall needs 44 cells of brush, and there's enough for 36.
    Ruled out: Close hook buries the well.
    Ruled out: Long slant buries the well.
    Warning: only one weather was tried, and another may bury a place or a field. Before you build, set "weathers" to 20 or more.

The report and the page have that warning whenever just one weather is run, even if no plan is
recommended.

In the printed tables, a name with Arabic letters or digits, or those of another script that runs from
right to left, has invisible direction marks around it (U+200E, U+2068 and U+2069). They keep each
number under its own heading, but **a display has to honor those marks.** If yours doesn't, go by the
tables on the page. Names in Latin script get no marks.

| Exit code | Meaning |
|-|-|
| 0 | The plans were ranked, though it may be that none is recommended. |
| 1 | The models parted. The message has the season, the plan, the cell and both heights, and the weather's seed if there are several. |
| 2 | The command line, the maps' folder or the site file is wrong. |
| 3 | The maps or the report couldn't be written. The message says which. |
| 4 | The Rust code returned impossible wind or terrain. |

On each map, the fields and marked places have numbers. A line runs from each number to a dot inside
its outline, and a key under the map gives its name and its corners. There's no limit on how many
there are, or on a name's length. But where many are crowded together the lines can cross or pass
under other numbers, and on the largest grids, neighboring cells' dots run together. There, go by the
corners in the key.

The example takes well under a second. The largest grid takes about a sixth of a second for each
plan, season and weather, and about 2 MB of memory for each plan and weather.

## Many weathers
A fence is built once, and nobody knows what weather will come. To judge every plan in 20 weathers,
give `weathers` in the site file:

    "seed": 2027,
    "weathers": 20,

They have the seeds 2027 to 2046, and each is just the run that its seed gives alone. The plans are
ranked by their exact averages, and one that buries a place or a field in any weather is ruled out.
The example's report then includes:

    Sand on the fields at the end, averaged over 20 weathers, in cubic meters:
    Plan          Rank  Brush  Amina's millet  Issa's millet  In all  Kept off  At least  Burials
    North wall       1     23            10.8           39.4    50.1      64.5        39        0
    Field's edge     2     15            68.4           30.6    99.0      15.6         1        0
    Great wall       -     44             6.3            9.3    15.6      99.0        60        0
    Close hook       -     34             8.4           22.7    31.1      83.5        49       12
    Long slant       -     36            10.7           26.1    36.7      77.9        49        8
    No fences               0            73.4           41.2   114.6       0.0         0        0
    At least: the least kept off in any weather. Burials: weathers that bury a place or a field.

    Recommended: North wall.
    Ruled out: Great wall needs 44 cells of brush, and there's enough for 36.
    Ruled out: Close hook leaves the well buried in 12 of 20 weathers, first with seed 2027.
    Ruled out: Long slant leaves the well buried in 8 of 20 weathers, first with seed 2027.

Each average is rounded by itself, so the fields' may not add up to "In all". Every After map shows
the first weather, and each plan has a third map of the end of its worst, even if that's the first.
No fences has none. A plan's worst weather is the first in which it buries a place or a field or, if
there's none, the first in which it kept off least.

**More weathers lower the risk, but don't remove it.** A plan that's safe in all that were run may
still bury a well in the one that comes. Field's edge buries nothing in these 20, but it buries a
place or a field with 5 of the seeds from 1 to 100.

## Fetching more brush
If you could fetch more brush from farther away, give how many cells as `extra_brush`:

    "brush": 36,
    "extra_brush": 10,

The example's report and page then have one more line:

    Recommended: North wall.
    Fetch 8 more cells of brush and build Great wall, to keep 31 m³ more off the fields than North wall.
    Ruled out: Great wall needs 44 cells of brush, and there's enough for 36.

It names the plan that keeps the most sand off, of those that lack from 1 to `extra_brush` cells. A
tie goes to less brush, and then to the first in the file. **A plan that's ruled out for anything
else, such as burying a well, is passed over.** There's no line unless the plan beats the recommended
one, or no fences if none is recommended. With several weathers, it has the difference of the exact
averages, rounded as in the table, which can be 0.0.

The ranks, the recommendation, the "Ruled out" lines and the maps still go by `brush` alone.

## The site file
It's JSON, like [examples/village.json](examples/village.json). A cell is 2 m square, and sand is
counted in slabs that are 25 cm thick, so a slab is a cubic meter. A point `[x, y]` is x cells east
and y cells south of the north-west corner, which is `[0, 0]`.

| Name | Value |
|-|-|
| `columns`, `rows` | The grid's size, each from 1 to 256. |
| `terrain` | `{"invented": SEED}` for the Rust model's dunes, or `{"surveyed": [[0, 3, …], …]}` with a row of depths, from 0 to 400 slabs, for each row of the grid from the north. |
| `seed` | Chooses the weather and each slab's luck. |
| `weathers` | How many weathers to run, from 1 to 100, or 1 if it's left out. Their seeds are `seed`, `seed` + 1 and so on, with 0 after the largest, 18446744073709551615. Run many before you build, since a close ranking, or a well that's nearly buried, can go the other way. |
| `seasons` | How many to run. A year has four, and starts with the harmattan. |
| `brush` | How many cells of fence there's brush for. |
| `extra_brush` | How many more cells could be fetched. It's a whole number from 0 to 18446744073709551615, or 0 if it's left out. |
| `fields` | Rectangles that don't overlap, each with a `name` and the corners `from` and `to`. |
| `places` | Wells and other marked places, which may be `[]`. Each has a `name`, a point `from`, and `to` if it's a rectangle. It's buried once any of its cells gains `buried_at` slabs, or 3 if that's left out. |
| `plans` | Each has a `name` and `fences`, which are straight lines with the ends `from` and `to`. |

Two plans can't have names that differ only in case, extra or unusual spaces, invisible characters, or
which of the apostrophes ' ‘ ’ and ʼ they use, and nor can two of the fields and places. Names are
still shown as typed. **Other look-alikes aren't caught,** such as a Latin and a Cyrillic "a".

## The model
Each season has a few storms, drawn from the Rust model's wind tables. In each storm:

- **Erosion.** Each cell may lose one slab, with a chance that grows with the cube of the wind's
  speed. Millet cuts that to a quarter. Slabs also blow in over the edges that face the wind.
- **Transport.** A slab hops downwind until it lands or leaves the map. It lands on bare ground 15%
  of the time, on sand 30%, on millet 50% and at a fence 80%.
- **Shelter.** A dune or a fence casts a shadow that drops one slab for each cell downwind. In a
  shadow nothing is lifted, and every slab lands. A fence is 1.5 m high and holds the sand at its
  foot against the wind. It sinks if that sand slumps away, and does nothing while it's buried.
- **Slumping.** Sand slides until no cell is more than five slabs above the next.

Each random choice is a hash of the seed, the season, the storm and the cell. So the two models make
the same choices without sharing a generator, and every plan has the same weathers and luck.

## What's proved, and what isn't
What's proved holds for every site file, but the proofs don't rule out a crash, or show that a run
ends. They cover what the program works out. **How that's put into the report, the maps and the error
messages is only tested.** So is all of the Rust code.

**Sand**
- Proved: after each season, the sand on the map is what it began with, plus what's counted as blown
  in, less what's counted as blown out. A slab that's counted in came over an edge that faces the
  wind. One that's counted out flew over every cell on its way to an edge, and none caught it.
  Slumping only moves a slab to a cell that shares a side with its own.
- Proved: a fence sticks 1.5 m out of the sand, less whatever its cell has gained, until it's buried.
- Only tested: which way each compass point blows, which cells lift or catch a slab, the shadows
  that dunes and fences cast, and when sand slumps.

**The two models**
- Proved: nothing is ranked, reported or saved unless each plan, and the land with no fences, ran
  every season of every weather, and each season's heights and edge counts equaled the Rust model's
  answer.
- Proved: if the models part, the run stops at the first real difference: by season, then weather,
  then plan, and then row by row. It records the right season, seed, plan and cell, and each model's
  own numbers.
- Checked on every run, and tested on generated land: that the models do agree.

**The site**
- Proved: the site has the file's numbers, terrain, fields, places and plans. A field or a place has
  exactly the cells between its corners, all on the map, and no two fields share a cell.
- Proved: a plan's land differs from the land with no fences only in having that plan's fences. A
  fence joins its ends with no gap, in as few cells as that takes.
- Only tested: decoding the JSON, which files are accepted or refused, and that a fence is straight.

**What counts as buried**
- Proved: a marked place is buried if, after any storm, one of its cells holds at least `buried_at`
  slabs more than it did at first.
- Proved: a field is buried if, at the end of any season, its sand is on average at least 5 cm deeper
  than with no fences, in the same season and weather. So a recommended plan may still put a deep
  drift on part of a field, or cover it for part of a season.

**The ranking**

A plan is *safe* if it has no fence on a marked place, and buries no marked place and no field. **That
only covers the weathers and seasons that were run.** Over 8 seasons, the example recommends Close
hook, which buries the well in the ninth.
- Proved: the recommended plan is safe, and there's enough brush for it. No other such plan leaves
  less sand on the fields at the end, averaged over the weathers. One is recommended exactly when
  such a plan beats no fences.
- Proved: the ranking has every plan once, in order, with every reason for ruling it out and no
  false one.
- Proved: the reason for a burial counts exactly the weathers in which it happens. For a place, it has
  the first of them, and how many of them bury it with no fences too. For a field, it has the most
  sand that the plan added, and the earliest weather and then season with that much.
- Proved: the weather that's picked as a plan's worst is the first that buries anything, or else the
  first in which it kept off least.
- Only tested: the order of a plan's reasons, and that none is given twice.

**Fetching more brush**
- Proved: the brush to fetch is exactly what its plan lacks, and is from 1 to `extra_brush` cells.
- Proved: that plan is the best safe one that lacks from 1 to `extra_brush` cells. A tie goes to less
  brush, and then to the first in the file. It's chosen exactly when it beats the recommended plan,
  or no fences if none is recommended, and its gain is the exact difference.
- Proved: `extra_brush` plays no part in ranking the plans, ruling them out or recommending one.
- Only tested: that the "Fetch" line is all that it changes in the report and the page. On generated
  sites, both are compared byte for byte with a run without it.

**Wind and luck**
- Proved: the check on a season's wind passes exactly when it has at most 123 storms, each of 0 to
  60 m/s from one of the eight compass points.
- Proved: no storm of another speed or direction moves sand in the new model. Each of a season's
  storms blows once, unchanged and in order, with the same luck for every plan.
- Proved: there are as many weathers as the file asks for, with the seeds that follow from its own.
  In each, every plan starts from the site's terrain and runs with that weather's seed.
- Only tested: that a weather's sand equals that of a separate run with its seed.
- Checked by the compiler: the answer depends only on the site file and what the Rust code returns.
- Only tested: that the Rust code gives the same storms whenever it's asked about a seed and season.

**The report and the maps**
- Proved: they're made from the ranking of the site file that was named.
- Proved: one function does all of the saving, and it's given nothing but the maps and the name that
  you gave. That name ends in `.html` or `.htm`, and wasn't a link when it was checked.
- Only tested: that it then changes no file of another name, even if yours has become a link. The test
  makes a link before each of a run's file operations in turn.
- Proved: once the plans are ranked, it tries to print the report, even if the maps weren't saved.
- Only tested: that the site file, a folder, or a name in a missing folder is refused for the maps before
  any sand is moved, and that good names are accepted.
- Only tested: the exit codes, and the report's sentences, numbers and rounding. On generated sites,
  the tables and the reasons are compared with a tally of a separate run for each seed.
- Only tested: that the printed tables' columns are shown in order and lined up, whatever the names'
  script. FriBidi lays them out for that test, which needs Python and is skipped without FriBidi.
- Only tested: what the maps show, and which weather each is of. The tests compare each cell with the
  Rust model's sand, follow each number to its outline and its name, and check that none is cut off or
  covered. They go by the drawing's coordinates, and don't use a browser.
