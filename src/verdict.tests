import ./burial { is_place_buried }
import ./excess { Excess }
import ./grid { Grid }
import ./old_model { OldModel, RawStorm, SeasonEnd }

// One row of land, whose first `brush` cells are fenced.
fn strip(heights: [Size], brush: Size = 0) -> Land {
  Land {
    grid: Grid { columns: heights.size, rows: 1 },
    first_heights: copy heights,
    crops: List.filled(heights.size, false),
    fences: List.filled_by(heights.size, cell => cell < brush),
  }
}

fn lying(heights: [Size], brush: Size = 0) -> Trial { Trial.start(strip(heights, brush), 1) }

const near = Field { name: "Near", cells: [0, 1, 2, 3, 4] }
const far = Field { name: "Far", cells: [5, 6, 7, 8, 9, 10] }

fn strip_site(heights: [Size], fields: Str, places: Str = "", brush: Size = 0) -> Site {
  fence = if brush == 0 { "" } else { "\{\"from\": [0, 0], \"to\": [{brush - 1}, 0]}" }
  site.parse("""
    \{"columns": {heights.size}, "rows": 1, "terrain": \{"surveyed": [{heights}]}, "seed": 1,
    "seasons": 1, "brush": 2, "fields": [{fields}], "places": [{places}],
    "plans": [\{"name": "Hedge", "fences": [{fence}]}]}
    """)
}

fn two_fields(brush: Size = 0) -> Site {
  strip_site(
    List.filled(12, Size(1)),
    `{"name": "Near", "from": [0, 0], "to": [4, 0]}, {"name": "Far", "from": [5, 0], "to": [10, 0]}`,
    brush: brush,
  )
}

// A weather in which the site's one plan has this trial.
fn weather_of(village: Site, trial: Trial, unfenced: Trial) -> Weather {
  excesses = village.fields.map(field => at_start(sand_on(field, trial) - sand_on(field, unfenced)))
  Weather { unfenced, fenced: [trial], greatest_excesses: [excesses] }
}

// The objections to a plan that has these heights, where no fences has a slab on each cell.
fn objections_to(heights: [Size], brush: Size = 0) -> List<Objection> {
  village = two_fields(brush)
  weather = weather_of(village, lying(heights, brush), lying(village.unfenced.first_heights))
  objections(village, [weather], 0)
}

fn at_start(slabs: Int) -> Excess { Excess { slabs, season: 0 } }

fn once(slabs: Int) -> FieldBurials {
  FieldBurials { count: 1, greatest_excess: at_start(slabs), weather_of_greatest: 0 }
}

expect sand_on_fields(two_fields(), lying([1, 0, 0, 0, 2, 4, 0, 0, 0, 0, 8, 16])) == 15

test "a field can't be given 5 cm more, however much another is spared" {
  expect objections_to([2, 1, 1, 1, 1, 0, 0, 0, 0, 0, 0, 0]) == [:buries_field(near, once(1))]
  expect objections_to([0, 0, 0, 0, 0, 2, 1, 1, 1, 1, 1, 0]) == []
  expect objections_to([0, 0, 0, 0, 0, 3, 1, 1, 1, 1, 1, 0]) == [:buries_field(far, once(2))]
}

test "a plan may use all of the brush, but no more" {
  expect objections_to(List.filled(12, Size(0)), brush: 2) == []
  expect objections_to(List.filled(12, Size(0)), brush: 3) == [:needs_more_brush]
}

test "a place is buried by what any one of its cells gains, and not by what was there" {
  // A tower slumps onto the second cell in a windless storm, and raises it from 4 to 7.
  OldModel.storms.answer_next([RawStorm { bearing: 0, speed: 0 }])
  OldModel.run_season.answer_next(SeasonEnd { heights: [12, 7, 4], blown_in: 0, blown_out: 0 })
  trial = lying([15, 4, 4]).next_season()

  well = Place { name: "Well", cells: [2, 1], buried_at: 3 }
  expect is_place_buried(well, trial)
  expect not is_place_buried(Place { ..well, buried_at: 4 }, trial)
  expect not is_place_buried(Place { ..well, cells: [0, 2] }, trial)

  with_well = strip_site(
    [15, 4, 4],
    `{"name": "Millet", "from": [0, 0], "to": [0, 0]}`,
    `{"name": "Well", "from": [2, 0], "to": [1, 0]}`,
  )

  burials = PlaceBurials { count: 1, unfenced_too: 1, first_weather: 0 }
  expect objections(with_well, [weather_of(with_well, trial, trial)], 0)
    == [:buries_place(Place { ..well, cells: [1, 2] }, burials)]
}

test "a fence on any cell of a place counts once, and one beside it doesn't" {
  heights = List.filled(6, Size(0))
  brush = each(0..=6)
  village = strip_site(
    heights,
    `{"name": "Millet", "from": [0, 0], "to": [0, 0]}`,
    `{"name": "School", "from": [4, 0], "to": [2, 0]}, {"name": "Well", "from": [1, 0]}`,
    brush,
  )

  (school, well) = (village.places[0], village.places[1])
  expected: List<Objection> = match brush {
    0 | 1 => []
    2 => [:fences_place(well)]
    else => [:fences_place(school), :fences_place(well), :needs_more_brush]
  }

  weather = weather_of(village, lying(heights, brush), lying(heights))
  expect objections(village, [weather], 0) == expected
}

test "a field is compared with no fences in the same weather, and a tie goes to the earlier one" {
  village = strip_site([0], `{"name": "Millet", "from": [0, 0], "to": [0, 0]}`)
  depths: List<(Size, Size)> = [(9, 9), (2, 1), (3, 0), (0, 5), (8, 5)]
  weathers =
    depths.map(((fenced, unfenced)) => weather_of(village, lying([fenced]), lying([unfenced])))
  burials = FieldBurials { count: 3, greatest_excess: at_start(3), weather_of_greatest: 2 }
  expect objections(village, weathers, 0) == [:buries_field(village.fields[0], burials)]
}

// Each pair is the slabs on a field of ten cells in one weather, with the plan and with no fences.
fn worst_of(depths: [(Size, Size)]) -> Size {
  rest = List.filled(9, Size(0))
  village = strip_site([0] + rest, `{"name": "Millet", "from": [0, 0], "to": [9, 0]}`)
  weathers = depths.map(
    ((fenced, unfenced)) => weather_of(village, lying([fenced] + rest), lying([unfenced] + rest))
  )
  worst_weather(village, weathers, 0)
}

test "the worst weather is the first that buries anything, even if a later one is deeper" {
  expect worst_of([(1, 0), (2, 0), (9, 0)]) == 1
}

test "with no burial, the worst weather is the first that keeps off least, and not the sandiest" {
  expect worst_of([(9, 14), (1, 3), (5, 7), (0, 4)]) == 1
  expect worst_of([(0, 0), (0, 0), (1, 0)]) == 2
}
