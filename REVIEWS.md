# Reviews

## 2027-01-06, of 28810f3
One bug loses data, though only in a rare case. No wrong ranking, recommendation, "Fetch" line or
sand count was found.

### The bug: a link that appears during a run lets the maps overwrite another file

    stet build
    echo precious > tmp/notes.txt
    sed 's/"seasons"/"weathers": 20, &/' examples/village.json > tmp/site.json
    tmp/main tmp/site.json tmp/late.html &      # This takes about 3 seconds.
    sleep 1; ln -s notes.txt tmp/late.html; wait $!

- **Right answer:** notes.txt still says "precious". Rule 7 in NOTES.md is that a run never changes a
  file unless its name was given for the maps, and ends in .html or .htm.
- **What it did:** it replaced notes.txt with the maps, and exited with 0 and no warning. A link to
  the site file destroyed the site file. Swapping an older maps file for a link has the same effect.

Someone else who can write to the folder has the whole run to do this in, which is minutes on a large
site. A link that's there before the run is rightly refused.

There's also a slip in wording. A plan of one cell, with `"brush": 0`, "needs 1 cells of brush".

### Known gaps that could hurt a user, for the owner to decide
Each is as README.md or NOTES.md has it. "The example" is examples/village.json.

1. **A plan can bury the well just after the run ends.** With `"seasons": 8`, the example recommends
   Close hook, which buries the well in season 9. Should the report warn of a nearly buried place?
2. **It can bury a place in a weather that wasn't run,** and the default is one weather. With
   `"brush": 15` and `"seed": 79`, the example recommends Field's edge, which buries the school with
   seed 80. Should the report warn when only one weather was run?
3. **A recommended plan can put a deep drift on part of a field.** Take a bare 16 by 16 survey, seed
   1, 12 seasons, a field from [2, 4] to [11, 13] and a fence from [0, 3] to [15, 3]. It's recommended,
   with 2.25 m of sand on the millet at [6, 4], where no fences leaves 0.5 m. Should that rule it out?
4. **A field is only judged when a season ends,** while a place is judged after every storm. Take an
   8 by 8 survey of depth 2, seed 21, 1 season, a field from [1, 3] to [3, 5] and a fence from [2, 1]
   to [5, 1]. The field is over the 5 cm limit after the first storm, and the plan is recommended. Here
   the next storm clears it. Does so short a burial matter?
5. **"Fetch" passes over an unsafe plan,** which the ticket's words would name. With `"brush": 23` and
   `"extra_brush": 13`, the example has no such line, since Close hook buries the well. That's the
   open question in NOTES.md. It agrees with SPEC.md, and I'd keep it.

Lesser ones: with 12 wells side by side, 4 of a map's 14 lines pass under another number. If the Rust
code panics or its process is killed, the exit code is 101, which README.md's table doesn't have.
There's then no ranking, and the older maps are kept.

### What was tried, and was right
- 1,000 generated sites, against a Python port of the physics and a separate tally by the rules in
  NOTES.md. They had ties, empty plans, one-row grids, cliffs, seeds that wrap and up to 4 weathers.
  Both tables, every conclusion, each cell of each map and the buried places matched. Of the sites, 37
  had a recommendation and 36 had a "Fetch" line.
- 22 values of `extra_brush`, and the limits of the other numbers. Files that were cut short, doubled,
  nested or in other encodings, or had repeated or misspelled keys. Names with markup, other scripts,
  invisible characters or 100,000 letters.
- Links, hard links, pipes and folders as the files, a full standard output, six runs at once on one
  maps file, a site file replaced during a run, and a run that was stopped.
- A copy with faults put into the Rust code. The earliest mismatch was shown, with its season, seed,
  plan and cell, and a wind of 61 m/s was refused. Older maps were kept.
- The largest grid with a 100 m cliff (16 s), with 4,096 fields (2 s), for 80 seasons (39 s), and with
  9 plans in 20 weathers (83 s and 368 MB).

The page was read as text, and wasn't seen in a browser.

## 2027-01-06, a second review, of 26902ed
It looked where the first didn't, and found two more bugs. Neither changes a rank, a recommendation
or a sand count. The first review's bug with links is still there, and is the only one that loses a
file. "The example" is examples/village.json.

### Bug 1: with Arabic names, the printed table shows one field's sand under another's name

    stet build
    sed -e "s/Amina's millet/أمينة/" \
        -e "s/Issa's millet/عيسى/" examples/village.json > tmp/site.json
    tmp/main tmp/site.json tmp/maps.html

Those are "Amina" and "Issa". Read the report in a terminal or an editor that lays Arabic out from
right to left.

- **Right answer:** North wall has 10 under Amina and 49 under Issa, as it does with the English
  names. The program accepts Arabic names, and the maps' key is written to allow for them.
- **What it did:** the two headings change places and the numbers don't, so it reads as 49 for Amina
  and 10 for Issa, and so on in every row. The table still lines up, so nothing looks wrong.
- An Arabic name for a plan turns its whole row around, in both tables. Call North wall
  "السور الشمالي", and its row reads 96, 59, 49, 10, 23, 1 and then the name, under the usual headings.

The bytes are in the right order, so a comparison of text doesn't show this. I saw it by drawing the
report with Pango, and checked the headings' order with FriBidi. The page's HTML has each name in a
cell of its own, in the right order.

### Bug 2: a slip in the maps' folder costs the whole run

    sed -e 's/"columns": 48/"columns": 256/; s/"rows": 32/"rows": 256/' \
        -e 's/"seasons"/"weathers": 20, &/' examples/village.json > tmp/site.json
    tmp/main tmp/site.json tpm/maps.html      # There's no folder tpm.

- **Right answer:** say at once that there's no such folder, as other bad names for the maps are
  refused before any sand is moved. The folder was missing from the start.
- **What it did:** it worked for 3 minutes 37 seconds, said "the maps weren't saved", and exited with
  3. It printed no report, so it all has to be run again. A maps' name that's itself a folder is also
  only refused at the end. The exit code is as README.md says, and the fault is the wasted time.

### Gaps that could hurt a user, for the owner to decide
Each is as README.md or NOTES.md has it.

1. **A well that starts on sand can be swept clear and covered again, and not count as buried.** In
   the example, move the well to [28, 10], and have one plan, a fence from [8, 8] to [30, 8]. The
   well starts under 2 slabs, is bare in season 2, and ends under 4, which is 1 m. With no fences it
   ends bare. The plan is recommended, since that's only 2 more than at first. Should a place be
   judged by its gain since it was lowest?
2. **Two plans can have names that differ only in the kind of apostrophe.** In the example, call
   North wall `Issa's wall` and Close hook `Issa’s wall`. The report has "Recommended: Issa's wall."
   and "Ruled out: Issa’s wall buries the well." Should those be refused as one name?

Lesser ones: a plan may be called "No fences." with the period, or just U+2800, a blank Braille cell,
and a field may be called "In all". If two places have the same cells, the later one's blue outline
covers the earlier one's red, though its number stays red. If the folder main.foreign is missing,
the message is clear, but the exit code is 2, which README.md gives to a wrong command or site file.

### What was tried, and was right
- Maps drawn with librsvg and looked at, for the example and on the largest grid. The whole page
  still hasn't been seen in a browser.
- 60 seeds in 2 weathers, with the plans shuffled, the places and corners swapped, and each fence
  given twice, once backwards. The report's lines were the same each time.
- README.md's three sample reports, and its "5 of the seeds from 1 to 100".
- Points of the wrong length or type, nulls, 64-bit extremes, and two kinds of terrain at once.
- Closed standard streams, an empty environment, swapped arguments, and maps' names of 255 bytes or
  that aren't UTF-8. The program renamed, reached by a link, and found on the PATH.
- A run paused for 70 s gave the same report and maps. One that was killed left no process or file.
- 1,000 plans (8 s), 4,000 seasons (21 s, in the same 23 MB as 400), and 8,000 places or 100,000
  fences on the largest grid (under 1 s each).
