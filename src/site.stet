// The site file: the land, what's on it, and the managers' plans. README.md describes the format.
import json { Json }
import unicode
import ./grid { Grid, Point, Side }
import ./land { Land }
import ./old_model { OldModel }

const max_depth = 400  // In slabs. The grid is half a kilometer across at most, and this is 100 m.
pub const unfenced_name = "No fences"

pub type Positive = Int where it >= 1
pub type WeatherCount = Int where 1 <= it <= 100
type Depth = Int where 0 <= it <= max_depth

type Name = Text
  where is_name(it),
    "must be one line of text that isn't blank, with no tabs, control codes or hidden direction marks"

fn is_name(text: Str) -> Bool {
  not as_read(text).is_empty() and text.chars.all(char => not char.is_unsafe_to_print())
}

// What a reader makes of a name, who can't go by its case, its spacing, invisible characters or the
// shape of an apostrophe.
fn as_read(name: Str) -> Text {
  var visible = ""
  for char in name.chars {
    if not unicode.is_default_ignorable(char) { visible.push_char(char) }
  }

  // The apostrophes come last, since folding the case of ŉ makes one.
  var key = unicode.name_key(unicode.words(visible).join(" "))
  for apostrophe in ["\u{2018}", "\u{2019}", "\u{2bc}"] { key = key.replace(apostrophe, "'") }
  key
}

data SiteFile {
  columns: Side,
  rows: Side,
  terrain: Terrain,
  seed: u64,
  weathers: WeatherCount = 1,
  seasons: Positive,
  brush: Size,
  extra_brush: u64 = 0,
  fields: List<FieldEntry>,
  places: List<PlaceEntry>,  // This has no default, so that nobody forgets the wells.
  plans: List<PlanEntry>,
}

type Terrain = invented(u64) | surveyed(List<List<Depth>>)
data FieldEntry { name: Name, from: (Int, Int), to: (Int, Int) }
data PlaceEntry { name: Name, from: (Int, Int), to: (Int, Int)?, buried_at: Positive = 3 }
data PlanEntry { name: Name, fences: List<FenceEntry> }
data FenceEntry { from: (Int, Int), to: (Int, Int) }

SiteFile is Json

pub data Field { name: Text, cells: List<Size> }

// A place is buried once any of its cells has gained `buried_at` slabs.
pub data Place { name: Text, cells: List<Size>, buried_at: Positive }

pub data Plan { name: Text, land: Land }

// Only `parse` makes one.
pub type Site {
  pub readonly unfenced: Land,
  pub readonly seed: u64,
  pub readonly weathers: WeatherCount,
  pub readonly seasons: Positive,
  pub readonly brush: Size,
  pub readonly extra_brush: u64,  // How many more cells of brush could be fetched.
  pub readonly fields: List<Field>,
  pub readonly places: List<Place>,
  pub readonly plans: List<Plan>,
}
  // Every field and place is on the map.
  claim every field in @fields { is_on_map(field.cells, @unfenced.grid) }
  claim every place in @places { is_on_map(place.cells, @unfenced.grid) }
  // Millet grows on the fields and nowhere else, and no cell's sand counts for two of them.
  claim is_planted(@unfenced.crops, @fields) and are_apart(@fields)
  // A plan's land differs from the unfenced land only in its fences.
  claim not @unfenced.fences.has(true)
  claim every plan in @plans { is_same_ground(plan.land, @unfenced) }

// The weathers count from 0, and their seeds go on from 0 after the largest.
pub fn Site.seed_of(self, weather: Size) -> u64 {
  claim result == (@seed + weather) % (u64.max_value() + 1)

  @seed +% u64(weather)
}

spec fn is_on_map(cells: [Size], map: Grid) -> Bool {
  cells.size > 0 and every cell in cells { cell < map.size() }
}

spec fn is_planted(crops: [Bool], fields: [Field]) -> Bool {
  every cell, has_crop in crops {
    has_crop == any field in fields { field.cells.has(cell) }
  }
}

spec fn are_apart(fields: [Field]) -> Bool {
  every at, field in fields {
    every earlier in fields[..at] {
      every cell in field.cells { not earlier.cells.has(cell) }
    }
  }
}

spec fn is_same_ground(land: Land, other: Land) -> Bool {
  land.grid == other.grid
    and land.first_heights == other.first_heights
    and land.crops == other.crops
}

pub data Invalid { message: Text }

// The Rust model invented a map of the wrong size, or with an impossible depth of sand.
pub data BadTerrain {}

pub fn parse(source: [u8]) -> Site uses OldModel {
  // The site has all that the file gives it, where the file puts it, and nothing else.
  claim if succeeds {
    last json.decode_strict<SiteFile>(source) returned file and is_site_of(result, file)
  }

  read_site(json.decode_strict<SiteFile>(source) catch e { fail Invalid { message: "{e}" } })
}

spec fn is_site_of(site: Site, file: SiteFile) -> Bool {
  map = site.unfenced.grid
  (map.columns, map.rows) == (file.columns, file.rows)
    and (site.seed, site.seasons, site.brush) == (file.seed, file.seasons, file.brush)
    and (site.weathers, site.extra_brush) == (file.weathers, file.extra_brush)
    and is_terrain_of(site.unfenced.first_heights, file.terrain, map)
    and site.fields.size == file.fields.size
    and site.places.size == file.places.size
    and site.plans.size == file.plans.size
    and (every at, entry in file.fields { is_field_of(site.fields[at], entry, map) })
    and (every at, entry in file.places { is_place_of(site.places[at], entry, map) })
    and (every at, entry in file.plans { is_plan_of(site.plans[at], entry, map) })
}

spec fn is_terrain_of(heights: [Size], terrain: Terrain, map: Grid) -> Bool {
  match terrain {
    :invented(seed) =>
      last OldModel.invent_terrain(seed, map) returned invented and heights == invented
    :surveyed(rows) => (every row in rows { row.size == map.columns })
      and heights == rows.flat_map(row => row.map(depth => Size(depth)))
  }
}

fn as_point(pair: (Int, Int)) -> Point { Point { x: pair.0, y: pair.1 } }

spec fn is_field_of(field: Field, entry: FieldEntry, map: Grid) -> Bool {
  field.name == entry.name
    and map.is_rectangle(field.cells, as_point(entry.from), as_point(entry.to))
}

spec fn is_place_of(place: Place, entry: PlaceEntry, map: Grid) -> Bool {
  place.name == entry.name
    and place.buried_at == entry.buried_at
    and map.is_rectangle(place.cells, as_point(entry.from), as_point(entry.to else entry.from))
}

spec fn is_plan_of(plan: Plan, entry: PlanEntry, map: Grid) -> Bool {
  plan.name == entry.name and every cell, has_fence in plan.land.fences {
    has_fence == any fence in entry.fences { runs_over(fence, cell, map) }
  }
}

spec fn runs_over(fence: FenceEntry, cell: Int, map: Grid) -> Bool {
  opaque
  map.cell_at(fence.from.0, fence.from.1) is some(from)
    and map.cell_at(fence.to.0, fence.to.1) is some(to)
    and map.line(from, to).has(cell)
}

fn read_site(file: SiteFile) -> Site {
  claim if succeeds { is_site_of(result, file) }

  if file.fields.is_empty() { fail Invalid { message: "there are no fields to protect" } }
  if file.plans.is_empty() { fail Invalid { message: "there are no plans to rank" } }
  check_names(file.fields.map(field => field.name) + file.places.map(place => place.name))
  check_names(file.plans.map(plan => plan.name))
  if file.plans.any(plan => as_read(plan.name) == as_read(unfenced_name)) {
    fail Invalid {
      message: "a plan can't be called \"{unfenced_name}\", since that's always tried",
    }
  }

  map = Grid { columns: file.columns, rows: file.rows }
  fields = file.fields.map(entry => read_field(map, entry))
  unfenced = Land {
    grid: map,
    first_heights: read_terrain(map, file.terrain),
    crops: plant(map, fields),
    fences: List.filled(map.size(), false),
  }

  Site {
    unfenced,
    seed: file.seed,
    weathers: file.weathers,
    seasons: file.seasons,
    brush: file.brush,
    extra_brush: file.extra_brush,
    fields,
    places: file.places.map(entry => read_place(map, entry)),
    plans: file.plans.map(entry => read_plan(unfenced, entry)),
  }
}

fn check_names(names: [Name]) {
  var seen = Set<Text>()
  for name in names {
    if not seen.add(as_read(name)) {
      fail Invalid { message: "the name \"{name}\" is used twice" }
    }
  }
}

fn read_terrain(map: Grid, terrain: Terrain) -> List<Size> {
  claim if succeeds { is_terrain_of(result, terrain, map) }

  match terrain {
    :invented(seed) => {
      heights = OldModel.invent_terrain(seed, map)
      if heights.size != map.size() { fail BadTerrain {} }
      heights.map(height => Size(Depth.of(height) else fail BadTerrain {}))
    }
    :surveyed(rows) => {
      if rows.size != map.rows or rows.any(row => row.size != map.columns) {
        fail Invalid { message: "the survey must have {map.rows} rows of {map.columns} depths" }
      }

      rows.flat_map(row => row.map(depth => Size(depth)))
    }
  }
}

// Fields can't overlap, or the sand on a shared cell would count twice.
fn plant(map: Grid, fields: [Field]) -> List<Bool> {
  claim if succeeds { is_planted(result, fields) and are_apart(fields) }

  var crops = List.filled(map.size(), false)
  for field in fields {
    for cell in field.cells {
      if crops[cell] {
        fail Invalid { message: "\"{field.name}\" overlaps another field" }
      }

      crops[cell] = true
    }
  }

  crops
}

fn read_field(map: Grid, entry: FieldEntry) -> Field {
  claim if succeeds {
    is_field_of(result, entry, map) and is_on_map(result.cells, map)
  }

  cells = map.rectangle(locate(map, entry.name, entry.from), locate(map, entry.name, entry.to))
  Field { name: entry.name, cells }
}

fn read_place(map: Grid, entry: PlaceEntry) -> Place {
  claim if succeeds {
    is_place_of(result, entry, map) and is_on_map(result.cells, map)
  }

  to = entry.to else entry.from
  cells = map.rectangle(locate(map, entry.name, entry.from), locate(map, entry.name, to))
  Place { name: entry.name, cells, buried_at: entry.buried_at }
}

fn read_plan(unfenced: Land, entry: PlanEntry) -> Plan {
  proved require not unfenced.fences.has(true)
  claim if succeeds { is_same_ground(result.land, unfenced) }
  claim if succeeds { is_plan_of(result, entry, unfenced.grid) }

  map = unfenced.grid
  var fences = unfenced.fences
  for fence in entry.fences { build_fence(edit fences, map, entry.name, fence) }

  Plan { name: entry.name, land: Land { ..unfenced, fences } }
}

fn build_fence(edit fences: [Bool], map: Grid, plan: Str, fence: FenceEntry) {
  claim if succeeds {
    every cell, has_fence in fences {
      has_fence == ((old fences)[cell] or runs_over(fence, cell, map))
    }
  }

  for cell in map.line(locate(map, plan, fence.from), locate(map, plan, fence.to)) {
    fences[cell] = true
  }
}

fn locate(map: Grid, owner: Str, point: (Int, Int)) -> Size {
  (x, y) = point
  map.cell_at(x, y) else fail Invalid {
    message: "\"{owner}\" has the point [{x}, {y}], but the map runs from [0, 0] to "
      + "[{map.columns - 1}, {map.rows - 1}]",
  }
}
