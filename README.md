# Dunes season by season

`dunes` helps land managers choose where to put a few brush fences. You describe your land and your
plans for fences. It blows sand across the map for each plan, ranks the plans by how much sand they
keep off the millet fields, and draws maps from before and after. It never recommends a plan that
puts a fence on a well or another marked place, or that buries one of those or a field in any of the
weathers that it ran.

It takes over erosion, transport and slumping from an older Rust model, in [legacy/](legacy/), and
still calls that for wind. Both models run every season, and there's no ranking unless they agree in
every cell. **The winds, terrain and physics are invented, and haven't been fitted to a real site.**

## A first run
This site has two fields, a well and two plans, and enough brush for 20 cells of fence. A cell is 2 m
square, and a point `[x, y]` is x cells east and y cells south of the north-west corner. Save it as
site.json in the project's folder.

```json
{
  "columns": 20,
  "rows": 14,
  "terrain": {"invented": 87},
  "seed": 28,
  "seasons": 4,
  "brush": 20,
  "fields": [
    {"name": "Amina's millet", "from": [3, 7], "to": [8, 11]},
    {"name": "Issa's millet", "from": [11, 7], "to": [15, 10]}
  ],
  "places": [{"name": "the well", "from": [14, 5]}],
  "plans": [
    {"name": "Near wall", "fences": [{"from": [4, 4], "to": [16, 4]}]},
    {"name": "Far wall", "fences": [{"from": [6, 2], "to": [16, 2]}]}
  ]
}
```

Then build the program and run it there. Building needs Stet, cargo 1.85 or later, and cc.

```sh
stet build -o tmp/dunes
tmp/dunes site.json tmp/maps.html
```

It prints this report:

```text
The Stet and Rust models agreed in every cell, each season for 4 seasons.

Sand on the fields at the end, in cubic meters:
Plan       Rank  Brush  Amina's millet  Issa's millet  In all  Kept off
Near wall     1     13              13             64      77        75
Far wall      2     11              20             72      92        60
No fences            0              74             78     152         0

Recommended: Near wall.
Warning: only one weather was tried, and another may bury a place or a field. Before you build, set "weathers" to 20 or more.

All of the sand, in cubic meters:
Plan       At first  Blown in  Blown out  At the end
Near wall       224       303        109         418
Far wall        224       303        111         416
No fences       224       303        112         415
```

With no fences, 152 m³ of sand ends up on the fields. Near wall takes 13 cells of brush and leaves
77 m³, so it keeps 75 m³ off and is recommended. The last table accounts for all of the sand on the
map. Open tmp/maps.html in a browser for the same report, with each plan's maps. The run replaces any
older file of that name.

## Try many weathers before you build
A fence is built once, and nobody knows what weather will come. A *weather* is all of the storms and
luck that one seed gives, through every season. The report and the page have the warning above
whenever just one is run, even if no plan is recommended. To judge the plans in 20 weathers, add a
line after the seed:

    "weathers": 20,

They have the seeds 28 to 47, and each is just the run that its seed gives alone. The plans are
ranked by their exact averages, and one that buries a place or a field in any weather is ruled out.
Here that changes the advice:

    Sand on the fields at the end, averaged over 20 weathers, in cubic meters:
    Plan       Rank  Brush  Amina's millet  Issa's millet  In all  Kept off  At least  Burials
    Far wall      1     11            19.7           76.0    95.7      51.3        25        0
    Near wall     -     13            11.1           65.4    76.4      70.5        43        4
    No fences            0            64.6           82.3   146.9       0.0         0        0
    At least: the least kept off in any weather. Burials: weathers that bury a place or a field.

    Recommended: Far wall.
    Ruled out: Near wall leaves the well buried in 4 of 20 weathers, first with seed 29.

Each average is rounded by itself, so the fields' may not add up to "In all".

**More weathers lower the risk, but don't remove it.** A plan that's safe in all that were run may
still bury a well in the one that comes. [examples/village.json](examples/village.json) is a larger
site, with a plan called Field's edge. That buries nothing in 20 weathers from the file's seed, but it
buries a place or a field with 5 of the seeds from 1 to 100.

**Nothing is known about the seasons after the run, either.** Over 8 seasons, that village is told to
build Close hook, which buries the well in the ninth.

## What rules a plan out
A plan is *safe* if it has no fence on a marked place, and buries no marked place and no field, in the
weathers and seasons that were run. It's ruled out if it isn't safe, or if there isn't enough brush
for it. The best of the other plans is recommended, so long as it beats no fences.

A marked place is buried if, after any storm, one of its cells holds at least 75 cm more sand than it
did at first. That counts even if the wind later uncovers it. To choose another depth, give the place
a `buried_at`, which is in slabs of 25 cm.

A field is buried if, at the end of any season, its sand is on average at least 5 cm deeper than with
no fences, in the same season and weather. So a recommended plan may still put a deep drift on part of
a field, or cover it for part of a season.

## Fetching more brush
If you could fetch more brush from farther away, give how many cells as `extra_brush`. Suppose that
the site above, with its 20 weathers, has this in place of its `brush` line:

    "brush": 10,
    "extra_brush": 3,

The report and the page then have a "Fetch" line, just after the recommendation:

    No plan is recommended, as every one is ruled out.
    Fetch 1 more cell of brush and build Far wall, to keep 51.3 m³ more off the fields than no fences, on average.
    Ruled out: Near wall leaves the well buried in 4 of 20 weathers, first with seed 29.
    Ruled out: Near wall needs 13 cells of brush, and there's enough for 10.
    Ruled out: Far wall needs 11 cells of brush, and there's enough for 10.

It names the plan that keeps the most sand off, of those that lack from 1 to `extra_brush` cells. A
tie goes to less brush, and then to the first in the file. **A plan that's ruled out for anything
else, such as burying a well, is passed over.** There's no line unless the plan beats the recommended
one, or no fences if none is recommended. With several weathers, it has the difference of the exact
averages, rounded as in the table, which can be 0.0.

The ranks, the recommendation, the "Ruled out" lines and the maps still go by `brush` alone.

## The maps
Each plan has a Before map and an After map, and so does the land with no fences. With several
weathers, every After map shows the first, and each plan has a third map of the end of its worst, even
if that's the first. No fences has none. A plan's worst weather is the first in which it buries a
place or a field or, if there's none, the first in which it kept off least.

On each map, the fields and marked places have numbers. A line runs from each number to a dot inside
its outline, and a key under the map gives its name and its corners. There's no limit on how many
there are, or on a name's length. But where many are crowded together the lines can cross or pass
under other numbers, and on the largest grids, neighboring cells' dots run together. There, go by the
corners in the key.

## The site file
The site file is JSON, with the names below. Sand is counted in slabs that cover one cell and are
25 cm thick, so a slab is a cubic meter. The north-west corner is `[0, 0]`.

| Name | Value |
|-|-|
| `columns`, `rows` | The grid's size, each from 1 to 256. |
| `terrain` | `{"invented": SEED}` for the Rust model's dunes, or `{"surveyed": [[0, 3, …], …]}` with a row of depths, from 0 to 400 slabs, for each row of the grid from the north. |
| `seed` | Chooses the weather and each slab's luck. |
| `weathers` | How many weathers to run, from 1 to 100, or 1 if it's left out. Their seeds are `seed`, `seed` + 1 and so on, with 0 after the largest, 18446744073709551615. Run many before you build, since a close ranking, or a well that's nearly buried, can go the other way. |
| `seasons` | How many to run. A year has four, and starts with the harmattan. |
| `brush` | How many cells of fence there's brush for. |
| `extra_brush` | How many more cells could be fetched. It's a whole number from 0 to 18446744073709551615, or 0 if it's left out. |
| `fields` | Rectangles that don't overlap, each with a `name` and the corners `from` and `to`. |
| `places` | Wells and other marked places, which may be `[]`. Each has a `name`, a point `from`, and `to` if it's a rectangle. It's buried once any of its cells gains `buried_at` slabs, or 3 if that's left out. |
| `plans` | Each has a `name` and `fences`, which are straight lines with the ends `from` and `to`. |

The sites above take well under a second for each weather. The largest grid takes about a sixth of a
second for each plan, season and weather, and about 2 MB of memory for each plan and weather.

## The model
Each season has a few storms, drawn from the Rust model's wind tables. In each storm:

- **Erosion.** Each cell may lose one slab, with a chance that grows with the cube of the wind's
  speed. Millet cuts that to a quarter. Slabs also blow in over the edges that face the wind.
- **Transport.** A slab hops downwind until it lands or leaves the map. It lands on bare ground 15%
  of the time, on sand 30%, on millet 50% and at a fence 80%.
- **Shelter.** A dune or a fence casts a shadow that drops one slab for each cell downwind. In a
  shadow nothing is lifted, and every slab lands. A fence is 1.5 m high and holds the sand at its
  foot against the wind. It sinks if that sand slumps away, and does nothing while it's buried.
- **Slumping.** Sand slides until no cell is more than five slabs above the next.

Each random choice is a hash of the seed, the season, the storm and the cell. So the two models make
the same choices without sharing a generator, and every plan has the same weathers and luck.

## What's proved, and what's only tested
What's *proved* has been checked by the compiler for every site file. What's *tested* has only been
tried on examples, many of them drawn at random. The proofs don't rule out a crash, or show that a run
ends. They cover what the program works out. **How that's put into the report, the maps and the error
messages is only tested, and so is all of the Rust code.**

**The advice.** It's proved that the recommended plan is safe, that there's enough brush for it, and
that no other such plan leaves less sand on the fields at the end, on average. One is recommended
exactly when such a plan beats no fences. It's proved that burials are judged as described above, and
that every plan is listed once, in order, with every reason for ruling it out and no false one. The
order of a plan's reasons, and that none is given twice, are only tested.

**The details of a burial.** It's proved that a reason counts exactly the weathers in which the burial
happens. For a place, it has the first of those, and how many of them bury it with no fences too. For
a field, it has the most sand that the plan added, and the earliest weather and then season with that
much. A plan's worst weather is proved to be picked as described above.

**Fetching brush.** It's proved that the plan to fetch brush for is chosen as described above, that
you're sent for exactly what it lacks, and that its gain is exact. It's also proved that `extra_brush`
plays no part in ranking the plans, ruling them out or recommending one. That the "Fetch" line is all
that it changes in the report and the page is only tested, by comparing them byte for byte.

**The sand.** It's proved that sand never appears or vanishes, apart from what's counted crossing the
edge. A slab only comes in over an edge that faces the wind, only leaves if no cell on its way catches
it, and only slumps to a cell that shares a side with its own. A fence is proved to stick 1.5 m out of
the sand, less whatever its cell has gained, until it's buried. Which way each compass point blows,
which cells lift or catch a slab, the shadows of dunes and fences, and when sand slumps are only
tested.

**The two models.** That they agree isn't proved. It's checked on every run, and tested on random
land. It's proved that nothing is ranked, reported or saved unless their heights and their counts at
the edge were equal after every season of every weather, for each plan and for no fences. If they
part, it's proved that the run stops at the first real difference, by season, then weather, then plan,
and then row by row. It records the right season, seed, plan and cell, and each model's own numbers.

**The wind.** It's proved that a season's wind is accepted exactly when it has at most 123 storms,
each of 0 to 60 m/s from one of the eight compass points. No other storm moves sand in the new model,
and each accepted one blows once, unchanged and in order, with the same luck for every plan. It's
proved that you get the weathers and seeds that you asked for, and that in each, every plan starts
from the site's terrain. The compiler checks that the answer depends only on the site file and what
the Rust code returns. It's only tested that the Rust code always gives the same storms for a seed and
season, and that a weather's sand equals that of a separate run with its seed.

**Your site.** It's proved that the site has the file's numbers, terrain, fields, places and plans. A
field or a place has exactly the cells between its corners, all on the map, and no two fields share a
cell. A plan's land differs only in its fences, and each joins its ends with no gap, in as few cells
as that takes. Decoding the JSON, which files are accepted or refused, and that a fence is straight
are only tested.

**Your files.** It's proved that one function does all of the saving, and is given nothing but the
maps and the name that you gave. That name ends in `.html` or `.htm`, and wasn't a link when it was
checked. That no file of another name then changes is only tested, by making your name a link before
each of a run's file operations in turn. It's also only tested that good names are accepted, and that
the site file, a folder or a name in a missing folder is refused before any sand is moved.

**The report and the maps.** It's proved that they're made from the ranking of the site file that you
named, and that the program tries to print the report even if the maps weren't saved. The rest is only
tested, including the exit codes and the report's sentences, numbers and rounding. On random sites,
its tables and reasons are compared with a tally of a separate run for each seed. The FriBidi library
lays out the printed tables, to check that their columns are in order and lined up in any script, but
that test needs Python and is skipped without FriBidi.

The maps' tests check which weather each is of, compare each cell with the Rust model's sand, follow
each number to its outline and its name, and check that none is cut off or covered. They go by the
drawing's coordinates, and don't use a browser.

## Rarer cases
### Exit codes
| Exit code | Meaning |
|-|-|
| 0 | The plans were ranked, though it may be that none is recommended. |
| 1 | The models parted. The message has the season, the plan, the cell and both heights, and the weather's seed if there are several. |
| 2 | The command line, the maps' folder or the site file is wrong. |
| 3 | The maps or the report couldn't be written. The message says which. |
| 4 | The Rust code returned impossible wind or terrain. |

If you move the program, keep the folder dunes.foreign beside it, since that holds the Rust code.

### Where the maps can be saved
The maps' name must end in `.html` or `.htm`, in any mix of case, and they replace any older file of
that name. It can't be the site file, or a symbolic link, which would lead to a file of another name.
A link that's made there during the run is never followed: the maps aren't saved or, if it comes just
as they're being saved, they replace the link itself.

The maps' folder has to be there already, and may be reached by a link. If it's missing or isn't a
folder, or the maps' name is itself a folder, the run is refused before any sand is moved. If saving
still fails at the end, as on a full disk, the report is printed all the same.

### Names
Two plans can't have names that differ only in case, extra or unusual spaces, invisible characters, or
which of the apostrophes ' ‘ ’ and ʼ they use, and nor can two of the fields and places. Names are
still shown as typed. **Other look-alikes aren't caught,** such as a Latin and a Cyrillic "a".

In the printed tables, a name with Arabic letters or digits, or those of another script that runs from
right to left, has invisible direction marks around it (U+200E, U+2068 and U+2069). They keep each
number under its own heading, but **a display has to honor those marks.** If yours doesn't, go by the
tables on the page. Names in Latin script get no marks.

## Changing the program
[NOTES.md](NOTES.md) has the rules that must always hold. To check a change, run
`stet prove --thorough` and then `stet test --thorough --scripts`.

Start reading at src/main.stet. It reads the site (site.stet), runs both models (study.stet,
weather.stet and trial.stet) and ranks the plans (ranking.stet and verdict.stet). Then it saves the
page (page.stet and maps_file.stet) and prints the report (report.stet).

Each module's tests are beside it. Those in src/end_to_end/ run the whole command, with a file for
each subject, and src/testing/ has the sites and helpers that tests share. The scripts in test/ try
the built program. slow/most_weathers.sh does too, but you run it yourself, with the program's path in
`PROGRAM`.
