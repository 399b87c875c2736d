// The sites that tests share. A test says only what it changes, as in `Draft { ..bare, brush: 0 }`.
import json { Json }
import /src/site { Site }
import /src/study { Study }

// A site file. It's declared apart from the program's own type, and may hold what that refuses.
pub data Draft {
  columns: Int,
  rows: Int,
  terrain: Terrain,
  seed: u64,
  weathers: Int? = none,
  seasons: Int,
  brush: Int,
  extra_brush: u64? = none,
  fields: List<Field>,
  places: List<Place> = [],
  plans: List<Plan> = [],
}

pub type Terrain = invented(u64) | surveyed(List<List<Int>>)
pub data Field { name: Text, from: (Int, Int), to: (Int, Int) }
pub data Place { name: Text, from: (Int, Int), to: (Int, Int)? = none, buried_at: Int? = none }
pub data Plan { name: Text, fences: List<Fence> }
pub data Fence { from: (Int, Int), to: (Int, Int) }

Draft is Json

pub fn Draft.source(self) -> Text { json.encode(self) }
pub fn Draft.site(self) -> Site { site.parse(@source()) }
pub fn Draft.study(self) -> Study { study.run(@site()) }

// A plan with one fence.
pub fn wall(name: Str, from: (Int, Int), to: (Int, Int)) -> Plan {
  Plan { name, fences: [Fence { from, to }] }
}

// Names the plans A, B and C.
pub fn lettered(plans: [List<Fence>]) -> List<Plan> {
  List.filled_by(plans.size, at => Plan { name: ["A", "B", "C"][at], fences: plans[at] })
}

// All of this land's sand blows in over the north and east edges, in one harmattan.
pub const bare = Draft {
  columns: 10,
  rows: 10,
  terrain: :surveyed(List.filled(10, List.filled(10, 0))),
  seed: 1,
  seasons: 1,
  brush: 99,
  fields: [Field { name: "Millet", from: (2, 2), to: (7, 7) }],
}

// `hook` fences both of those edges, and `half_hook` only the east.
pub const half_hook: List<Fence> = [Fence { from: (9, 0), to: (9, 9) }]
pub const hook: List<Fence> = [Fence { from: (0, 0), to: (9, 0) }] + half_hook

// Fences of a cell or two, which help `small_plot` in some weathers and hinder it in others.
pub const one_cell = wall("One cell", (1, 1), (1, 1))
pub const two_cells = wall("Two cells", (0, 0), (1, 0))
pub const south = wall("South", (4, 6), (4, 6))

pub const small_plot = Draft {
  columns: 10,
  rows: 8,
  terrain: :invented(87),
  seed: 20,
  seasons: 1,
  brush: 20,
  fields: [Field { name: "Amina's millet", from: (1, 3), to: (3, 5) }],
}

pub const amina = Field { name: "Amina's millet", from: (3, 7), to: (8, 11) }
pub const issa = Field { name: "Issa's millet", from: (11, 7), to: (15, 10) }
pub const well = Place { name: "the well", from: (9, 5) }

// Two fields among dunes. It has no places or plans until a test gives it some.
pub const hamlet = Draft {
  columns: 20,
  rows: 14,
  terrain: :invented(87),
  seed: 28,
  seasons: 4,
  brush: 20,
  fields: [amina, issa],
}

// This fence runs between the hamlet's fields.
pub const between = wall("Between", (10, 4), (10, 12))

pub fn neighbors(seed: u64) -> Draft {
  Draft { ..hamlet, seed, seasons: 8, plans: [between, wall("Short wall", (5, 5), (8, 5))] }
}

// Near wall keeps more sand off, and spares the well with seed 28 but not with the next three.
pub fn two_walls(weathers: Int?) -> Draft {
  plans: List<Plan> = [wall("Near wall", (4, 4), (16, 4)), wall("Far wall", (6, 2), (16, 2))]
  Draft { ..hamlet, weathers, places: [well], plans }
}
