# Reviews

## 2027-01-06, of 28810f3
One bug loses data, though only in a rare case. No wrong ranking, recommendation, "Fetch" line or
sand count was found.

### The bug: a link that appears during a run lets the maps overwrite another file

    stet build
    echo precious > tmp/notes.txt
    sed 's/"seasons"/"weathers": 20, &/' examples/village.json > tmp/site.json
    tmp/main tmp/site.json tmp/late.html &      # This takes about 3 seconds.
    sleep 1; ln -s notes.txt tmp/late.html; wait $!

- **Right answer:** notes.txt still says "precious". Rule 7 in NOTES.md is that a run never changes a
  file unless its name was given for the maps, and ends in .html or .htm.
- **What it did:** it replaced notes.txt with the maps, and exited with 0 and no warning. A link to
  the site file destroyed the site file. Swapping an older maps file for a link has the same effect.

Someone else who can write to the folder has the whole run to do this in, which is minutes on a large
site. A link that's there before the run is rightly refused.

There's also a slip in wording. A plan of one cell, with `"brush": 0`, "needs 1 cells of brush".

### Known gaps that could hurt a user, for the owner to decide
Each is as README.md or NOTES.md has it. "The example" is examples/village.json.

1. **A plan can bury the well just after the run ends.** With `"seasons": 8`, the example recommends
   Close hook, which buries the well in season 9. Should the report warn of a nearly buried place?
2. **It can bury a place in a weather that wasn't run,** and the default is one weather. With
   `"brush": 15` and `"seed": 79`, the example recommends Field's edge, which buries the school with
   seed 80. Should the report warn when only one weather was run?
3. **A recommended plan can put a deep drift on part of a field.** Take a bare 16 by 16 survey, seed
   1, 12 seasons, a field from [2, 4] to [11, 13] and a fence from [0, 3] to [15, 3]. It's recommended,
   with 2.25 m of sand on the millet at [6, 4], where no fences leaves 0.5 m. Should that rule it out?
4. **A field is only judged when a season ends,** while a place is judged after every storm. Take an
   8 by 8 survey of depth 2, seed 21, 1 season, a field from [1, 3] to [3, 5] and a fence from [2, 1]
   to [5, 1]. The field is over the 5 cm limit after the first storm, and the plan is recommended. Here
   the next storm clears it. Does so short a burial matter?
5. **"Fetch" passes over an unsafe plan,** which the ticket's words would name. With `"brush": 23` and
   `"extra_brush": 13`, the example has no such line, since Close hook buries the well. That's the
   open question in NOTES.md. It agrees with SPEC.md, and I'd keep it.

Lesser ones: with 12 wells side by side, 4 of a map's 14 lines pass under another number. If the Rust
code panics or its process is killed, the exit code is 101, which README.md's table doesn't have.
There's then no ranking, and the older maps are kept.

### What was tried, and was right
- 1,000 generated sites, against a Python port of the physics and a separate tally by the rules in
  NOTES.md. They had ties, empty plans, one-row grids, cliffs, seeds that wrap and up to 4 weathers.
  Both tables, every conclusion, each cell of each map and the buried places matched. Of the sites, 37
  had a recommendation and 36 had a "Fetch" line.
- 22 values of `extra_brush`, and the limits of the other numbers. Files that were cut short, doubled,
  nested or in other encodings, or had repeated or misspelled keys. Names with markup, other scripts,
  invisible characters or 100,000 letters.
- Links, hard links, pipes and folders as the files, a full standard output, six runs at once on one
  maps file, a site file replaced during a run, and a run that was stopped.
- A copy with faults put into the Rust code. The earliest mismatch was shown, with its season, seed,
  plan and cell, and a wind of 61 m/s was refused. Older maps were kept.
- The largest grid with a 100 m cliff (16 s), with 4,096 fields (2 s), for 80 seasons (39 s), and with
  9 plans in 20 weathers (83 s and 368 MB).

The page was read as text, and wasn't seen in a browser.
