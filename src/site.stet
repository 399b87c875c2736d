// The site file: the land, what's on it, and the managers' plans. README.md describes the format.
import json { Json }
import unicode
import ./grid { Grid, Side }
import ./land { Land }
import ./old_model { OldModel }

const max_depth = 400  // In slabs. The grid is half a kilometer across at most, and this is 100 m.

pub type Positive = Int where it >= 1
type Depth = Int where 0 <= it <= max_depth

type Name = Text where is_name(it), "must be one line of text, and not blank"

fn is_name(text: Str) -> Bool {
  not text.is_blank() and text.chars.all(char => not char.is_unsafe_to_print())
}

data SiteFile {
  columns: Side,
  rows: Side,
  terrain: Terrain,
  seed: u64,
  seasons: Positive,
  brush: Size,
  fields: List<FieldEntry>,
  places: List<PlaceEntry>,  // This has no default, so that nobody forgets the wells.
  plans: List<PlanEntry>,
}

type Terrain = invented(u64) | surveyed(List<List<Depth>>)
data FieldEntry { name: Name, from: (Int, Int), to: (Int, Int) }
data PlaceEntry { name: Name, from: (Int, Int), to: (Int, Int)?, buried_at: Positive = 3 }
data PlanEntry { name: Name, fences: List<FenceEntry> }
data FenceEntry { from: (Int, Int), to: (Int, Int) }

SiteFile is Json

pub data Field { name: Text, cells: List<Size> }

// A place is buried once any of its cells has gained `buried_at` slabs.
pub data Place { name: Text, cells: List<Size>, buried_at: Positive }

pub data Plan { name: Text, land: Land }

pub data Site {
  unfenced: Land,
  seed: u64,
  seasons: Positive,
  brush: Size,
  fields: List<Field>,
  places: List<Place>,
  plans: List<Plan>,
}

pub data Invalid { message: Text }

// The Rust model invented a map of the wrong size, or with an impossible depth of sand.
pub data BadTerrain {}

pub fn parse(source: [u8]) -> Site {
  file = json.decode_strict<SiteFile>(source) catch e { fail Invalid { message: "{e}" } }
  if file.fields.is_empty() { fail Invalid { message: "there are no fields to protect" } }
  if file.plans.is_empty() { fail Invalid { message: "there are no plans to rank" } }
  check_names(file.fields.map(field => field.name) + file.places.map(place => place.name))
  check_names(file.plans.map(plan => plan.name))

  map = Grid { columns: file.columns, rows: file.rows }
  fields = file.fields.map(entry => read_field(map, entry))
  unfenced = Land {
    grid: map,
    first_heights: read_terrain(map, file.terrain),
    crops: plant(map, fields),
    fences: List.filled(map.size(), false),
  }

  Site {
    unfenced,
    seed: file.seed,
    seasons: file.seasons,
    brush: file.brush,
    fields,
    places: file.places.map(entry => read_place(map, entry)),
    plans: file.plans.map(entry => read_plan(unfenced, entry)),
  }
}

fn check_names(names: [Name]) {
  var seen = Set<Text>()
  for name in names {
    if not seen.add(unicode.name_key(name)) {
      fail Invalid { message: "the name \"{name}\" is used twice" }
    }
  }
}

fn read_terrain(map: Grid, terrain: Terrain) -> List<Size> {
  match terrain {
    :invented(seed) => {
      heights = OldModel.invent_terrain(seed, map)
      if heights.size != map.size() { fail BadTerrain {} }
      heights.map(height => Size(Depth.of(height) else fail BadTerrain {}))
    }
    :surveyed(rows) => {
      if rows.size != map.rows or rows.any(row => row.size != map.columns) {
        fail Invalid { message: "the survey must have {map.rows} rows of {map.columns} depths" }
      }

      rows.flat_map(row => row.map(depth => Size(depth)))
    }
  }
}

// Fields can't overlap, or the sand on a shared cell would count twice.
fn plant(map: Grid, fields: [Field]) -> List<Bool> {
  var crops = List.filled(map.size(), false)
  for field in fields {
    for cell in field.cells {
      if crops[cell] {
        fail Invalid { message: "\"{field.name}\" overlaps another field" }
      }

      crops[cell] = true
    }
  }

  crops
}

fn read_field(map: Grid, entry: FieldEntry) -> Field {
  cells = map.rectangle(locate(map, entry.name, entry.from), locate(map, entry.name, entry.to))
  Field { name: entry.name, cells }
}

fn read_place(map: Grid, entry: PlaceEntry) -> Place {
  to = entry.to else entry.from
  cells = map.rectangle(locate(map, entry.name, entry.from), locate(map, entry.name, to))
  Place { name: entry.name, cells, buried_at: entry.buried_at }
}

fn read_plan(unfenced: Land, entry: PlanEntry) -> Plan {
  map = unfenced.grid
  var fences = unfenced.fences
  for fence in entry.fences {
    for cell in map.line(locate(map, entry.name, fence.from), locate(map, entry.name, fence.to)) {
      fences[cell] = true
    }
  }

  Plan { name: entry.name, land: Land { ..unfenced, fences } }
}

fn locate(map: Grid, owner: Str, point: (Int, Int)) -> Size {
  (x, y) = point
  map.cell_at(x, y) else fail Invalid {
    message: "\"{owner}\" has the point [{x}, {y}], but the map runs from [0, 0] to "
      + "[{map.columns - 1}, {map.rows - 1}]",
  }
}
