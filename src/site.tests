const survey = `{"surveyed": [[1, 2, 3], [4, 5, 400]]}`
const millet = `{"name": "Millet", "from": [1, 1], "to": [0, 1]}`

const corner = `{"name": "Corner", "fences": [{"from": [0, 0], "to": [2, 0]}, `
  + `{"from": [2, 0], "to": [2, 1]}]}`

const small = `{"columns": 3, "rows": 2, "seed": 7, "seasons": 4, "brush": 5, "terrain": `
  + survey
  + `, "places": [{"name": "Well", "from": [2, 0]}], "fields": [`
  + millet
  + `], "plans": [`
  + corner
  + `]}`

test "a site is read" {
  site = parse(small)
  expect site.unfenced.first_heights == [1, 2, 3, 4, 5, 400]
  expect site.unfenced.crops == [false, false, false, true, true, false]
  expect (site.seed, site.seasons, site.brush) == (7, 4, 5)
  expect site.fields == [Field { name: "Millet", cells: [3, 4] }]
  expect site.places == [Place { name: "Well", cells: [2], buried_at: 3 }]
  expect site.plans[0].land
    == Land { ..site.unfenced, fences: [true, true, true, false, false, true] }
  expect site.plans[0].land.brush() == 4
}

test "a place may be a rectangle, with a depth of its own" {
  site = parse(small.replace(`[2, 0]}], "f`, `[2, 0], "to": [1, 1], "buried_at": 1}], "f`))
  expect site.places == [Place { name: "Well", cells: [1, 2, 4, 5], buried_at: 1 }]
}

fn complaint(right: Str, wrong: Str) -> Text {
  _ = parse(small.replace(right, wrong)) catch Invalid(invalid) { return invalid.message }
  "it was accepted"
}

test "a mistake is explained" {
  expect complaint("[1, 1]", "[3, 1]")
    == `"Millet" has the point [3, 1], but the map runs from [0, 0] to [2, 1]`
  expect complaint("[2, 1]", "[2, -1]").starts_with(`"Corner" has the point [2, -1]`)
  expect complaint(", 400]", "]") == "the survey must have 2 rows of 3 depths"
  expect complaint(millet, "") == "there are no fields to protect"
  expect complaint(corner, "") == "there are no plans to rank"
  expect complaint("Well", "millet ") == `the name "millet " is used twice`
  expect complaint(corner, "{corner}, {corner}") == `the name "Corner" is used twice`
  expect complaint(millet, "{millet}, {millet.replace("Millet", "Beans")}")
    == `"Beans" overlaps another field`
  expect complaint("400", "401").contains("must be 0 to 400")
  expect complaint(`"columns": 3`, `"columns": 257`).contains("must be 1 to 256")
  expect complaint(`"seasons": 4`, `"seasons": 0`).contains("seasons")
  expect complaint("Well", each(" ", `a\nb`, `\u001b[2J`)).contains("one line of text")
}

fn with_weathers(value: Str) -> Text { `"weathers": ` + value + `, "seed"` }

test "there's one weather, unless the file gives 1 to 100" {
  expect parse(small).weathers == 1
  count = each(1, 2, 100)
  expect parse(small.replace(`"seed"`, with_weathers("{count}"))).weathers == count
}

test "weathers is refused by name unless it's a whole number from 1 to 100" {
  value = each("0", "101", "-1", "2.5", `"2"`, "null", "true", "[2]", "18446744073709551618")
  expect complaint(`"seed"`, with_weathers(value)).contains("weathers")
}

fn with_extra_brush(value: Str) -> Text { `"extra_brush": ` + value + `, "seed"` }

test "there's no extra brush unless the file gives some, which isn't added to the brush" {
  expect parse(small).extra_brush == 0
  cells: u64 = each(0, 8, u64.max_value())
  site = parse(small.replace(`"seed"`, with_extra_brush("{cells}")))
  expect site.extra_brush == cells and site.brush == 5
}

test "extra_brush is refused by name unless it's a whole number that fits in a u64" {
  value = each("-1", "2.5", `"2"`, "null", "true", "[2]", `{}`, "18446744073709551616")
  expect complaint(`"seed"`, with_extra_brush(value)).contains("extra_brush")
}

test "the weathers' seeds go on from 0 after the largest" {
  site = parse(small.replace(`"seed": 7`, `"seed": 18446744073709551614`))
  expect List.filled_by(4, at => site.seed_of(at))
    == [18446744073709551614, 18446744073709551615, 0, 1]
}

test "a name that's refused for a mark that can't be seen is told why" {
  // Text that's pasted from an Arabic document often has a right-to-left mark.
  expect complaint("Well", `بئر\u200f 2`).contains("direction marks")
}

// Ways to type a name that a reader can't tell from the plain one, or would take for the same.
table Disguise   | plain: Str | typed: Str {
  capital        | "n"        | "N"
  small          | "N"        | "n"
  two_spaces     | " "        | "  "
  no_break_space | " "        | "\u{a0}"
  thin_space     | " "        | "\u{202f}"
  zero_width     | "o"        | "o\u{200b}"
  word_joiner    | " "        | " \u{2060} "
  soft_hyphen    | "e"        | "e\u{ad}"
  loose_accent   | "é"        | "e\u{301}"
  space_at_end   | "s"        | "s "
}

fn disguised(name: Str, disguises: [Disguise]) -> Text {
  var typed = copy name
  for way in disguises.first_items(6) { typed = typed.replace(way.plain, way.typed) }
  typed
}

// Whether the site is read with these plans, and with these names for its field and its well.
fn accepts(plans: [Str], field: Str = "Millet", well: Str = "Well") -> Bool {
  entries = plans.map(name => corner.replace("Corner", name))
  source = small.replace(corner, entries.join(", ")).replace("Millet", field).replace("Well", well)
  _ = parse(source) catch Invalid(_) { return false }
  true
}

test "names that read the same are refused, and others aren't" (
  one_way: List<Disguise>,
  another: List<Disguise>,
) {
  (name, twin) = (disguised("Nord 2 prés", one_way), disguised("Nord 2 prés", another))
  expect not accepts([name, "Other", twin]) and not accepts(["A"], field: name, well: twin)

  other = disguised(each("Nord 3 prés", "Nord 2 pres", "Nord 2prés", "No fences 2"), another)
  expect accepts([name, other], field: name, well: other)
}

test "a plan whose name reads as No fences is refused" (way: List<Disguise>) {
  expect not accepts([disguised("No fences", way)])
}

table Apostrophe | text: Str {
  straight       | "'"
  opening        | "\u{2018}"
  closing        | "\u{2019}"
  letter         | "\u{2bc}"
}

fn with_apostrophes(kinds: [Apostrophe; 3]) -> Text {
  "{kinds[0].text}Yan Sa{kinds[1].text}adu{kinds[2].text}s prés"
}

test "the four apostrophes read as one character, and not as another or none" (
  these: [Apostrophe; 3],
  those: [Apostrophe; 3],
  way: List<Disguise>,
) {
  (name, twin) = (with_apostrophes(these), disguised(with_apostrophes(those), way))
  expect not accepts([name, "Other", twin]) and not accepts(["A"], field: name, well: twin)

  other = twin.replace(those[1].text, each("", " ", "-", "`", "\u{b4}", "\u{2bb}"))
  expect accepts([name, other], field: name, well: other)
}

test "an apostrophe that's part of a letter reads as the four others do" {
  expect not accepts(["\u{149}", "{each(Apostrophe.all).text}n"])
}

test "a name that shows as nothing is refused" {
  expect not accepts([each("\u{a0}", "\u{200b}", "\u{ad}", "\u{ad} \u{fe0f}")])
}

test "a misspelled name can't leave a well unprotected" {
  expect complaint("places", "plaices").contains("plaices")
}

test "a second list of places can't leave a well unprotected" {
  expect complaint(`"plans"`, `"places": [], "plans"`).contains("appears twice")
}

test "invented terrain comes from Rust, and is checked" {
  invented = small.replace(survey, `{"invented": 9}`)
  expect parse(invented).unfenced.first_heights
    == OldModel.invent_terrain(9, Grid { columns: 3, rows: 2 })

  bad: List<List<Int>> = [[0], [0, 0, 0, 0, 0, -1], [0, 0, 0, 0, 0, 401]]
  OldModel.invent_terrain.answer_next(bad[each(0..3)])
  expect parse(invented) fails BadTerrain {}
}

test "a damaged file is read or refused, and never crashes" (position: u16, new_byte: u8?) {
  var source = copy small.bytes
  at = Int(position) % source.size
  if new_byte is some(byte) { source[at] = byte } else { source.truncate(at) }
  _ = parse(source) catch Invalid(invalid) { expect not invalid.message.is_empty() }
}
