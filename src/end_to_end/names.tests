// Which names are refused as reading the same, and how the others are shown.
import /src/testing/command { refusal_of, report_on, run_on, saved_maps, village }
import /src/testing/sites { two_walls }

with command

test "two plans' names can't differ only by their spaces" {
  // A browser shows two spaces as one.
  expect run_on(village.replace("North wall", "Close  hook")) == 2 and Stdout.out == ""
  expect Log.lines == [`dunes: site.json: the name "Close  hook" is used twice`]
}

test "two plans' names can't differ only by the shape of an apostrophe" {
  source = village.replace("North wall", "Issa's wall").replace("Close hook", "Issa’s wall")
  expect run_on(source) == 2 and Stdout.out == ""
  expect Log.lines == [`dunes: site.json: the name "Issa's wall" is used twice`]
}

test "a field's name and a place's can't differ only by case and an apostrophe" {
  expect run_on(village.replace("Amina's millet", "Saʼadu").replace("the well", "SA‘ADU")) == 2
  expect Stdout.out == "" and Log.lines == [`dunes: site.json: the name "SA‘ADU" is used twice`]
}

test "a plan can't be called No fences" {
  expect run_on(village.replace("North wall", "No fences")) == 2 and Stdout.out == ""
  expect Log.lines
    == [`dunes: site.json: a plan can't be called "No fences", since that's always tried`]
}

test "a plan can't be called No fences in another case or spacing" {
  Fs.files["site.json"] = two_walls(none).source().replace("Far wall", "no  FENCES").bytes
  expect refusal_of("site.json", "maps.html")
    == `dunes: site.json: a plan can't be called "No fences", since that's always tried`
}

test "Arabic names have direction marks in the tables, and none in the sentences" {
  var draft = two_walls(none)
  draft.fields[0].name = "أمينة"
  draft.fields[1].name = "عيسى"
  draft.plans[0].name = "السور الشمالي"
  expect report_on(draft.source()) == """
    The Stet and Rust models agreed in every cell, each season for 4 seasons.

    Sand on the fields at the end, in cubic meters:
    Plan           Rank  Brush  \u{200e}\u{2068}أمينة\u{2069}\u{200e}  \u{200e}\u{2068}عيسى\u{2069}\u{200e}  In all  Kept off
    \u{200e}\u{2068}السور الشمالي\u{2069}\u{200e}     1     13     13    64      77        75
    Far wall          2     11     20    72      92        60
    No fences                0     74    78     152         0

    Recommended: السور الشمالي.
    Warning: only one weather was tried, and another may bury a place or a field. Before you build, set "weathers" to 20 or more.

    All of the sand, in cubic meters:
    Plan           At first  Blown in  Blown out  At the end
    \u{200e}\u{2068}السور الشمالي\u{2069}\u{200e}       224       303        109         418
    Far wall            224       303        111         416
    No fences           224       303        112         415

    """
}

test "apostrophes are shown as they were typed" {
  source = village
    .replace(`"brush"`, `"extra_brush": 10, "brush"`)
    .replace("North wall", "Issa’s wall")
    .replace("Great wall", "Amina’s wall")
  expect report_on(source) == """
    The Stet and Rust models agreed in every cell, each season for 12 seasons.

    Sand on the fields at the end, in cubic meters:
    Plan          Rank  Brush  Amina's millet  Issa's millet  In all  Kept off
    Issa’s wall      1     23              10             49      59        96
    Field's edge     2     15              95             43     138        17
    Amina’s wall     -     44              14             14      28       127
    Close hook       -     34               8             28      36       119
    Long slant       -     36              12             32      44       111
    No fences               0             105             50     155         0

    Recommended: Issa’s wall.
    Fetch 8 more cells of brush and build Amina’s wall, to keep 31 m³ more off the fields than Issa’s wall.
    Ruled out: Amina’s wall needs 44 cells of brush, and there's enough for 36.
    Ruled out: Close hook buries the well.
    Ruled out: Long slant buries the well.
    Warning: only one weather was tried, and another may bury a place or a field. Before you build, set "weathers" to 20 or more.

    All of the sand, in cubic meters:
    Plan          At first  Blown in  Blown out  At the end
    Issa’s wall       1192      2295       1007        2480
    Field's edge      1192      2295       1031        2456
    Amina’s wall      1192      2295        940        2547
    Close hook        1192      2295        992        2495
    Long slant        1192      2295        986        2501
    No fences         1192      2295       1063        2424

    """

  expect saved_maps().contains("<h3>Issa’s wall (recommended)</h3>")
}

test "a name can't put markup in the maps" {
  expect run_on(village.replace("the well", "<b>").replace("Long slant", "<b>")) == 0
  expect saved_maps().contains("&lt;b&gt;") and not saved_maps().contains("<b>")
}
