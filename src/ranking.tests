import ./site

// The land is bare, so all of its sand blows in over the north and east edges in one harmattan.
// `hook` fences both of those edges, and `half_hook` only the east.
const half_hook = `{"from": [9, 0], "to": [9, 9]}`
const hook = `{"from": [0, 0], "to": [9, 0]}, ` + half_hook

// A fence in the downwind corner, which can't reach the field.
const stub = `{"from": [0, 9], "to": [0, 9]}`

fn ranked(plans: [Str], places: Str = "", brush: Size = 99, extra: u64 = 0) -> Ranking {
  entries = List.filled_by(plans.size, at => "\{\"name\": \"{at}\", \"fences\": [{plans[at]}]}")
  bare = List.filled(10, List.filled(10, 0))
  source = """
    \{"columns": 10, "rows": 10, "terrain": \{"surveyed": {bare}}, "seed": 1, "seasons": 1,
    "brush": {brush}, "extra_brush": {extra},
    "fields": [\{"name": "Millet", "from": [2, 2], "to": [7, 7]}],
    "places": [{places}], "plans": [{entries.join(", ")}]}
    """
  rank(study.run(site.parse(source)))
}

fn Ranking.order(self) -> List<Size> { @entries.map(entry => entry.plan) }

test "the plan that keeps the most sand off is first, and is recommended" {
  ranking = ranked(["", hook, half_hook])
  expect ranking.order() == [1, 2, 0] and ranking.recommended == 1
  expect ranking.entries[2].sand_on_fields == ranking.unfenced_sand
}

test "the best plan comes last if it buries a well" {
  ranking = ranked(["", hook, half_hook], places: `{"name": "Well", "from": [1, 0]}`)
  expect ranking.order() == [2, 0, 1] and ranking.recommended == 2
  expect ranking.entries[2].objections is [:buries_place(_, _), :fences_place(_)]
}

test "so does one that there isn't brush for" {
  ranking = ranked([hook, half_hook], brush: 10)
  expect ranking.order() == [1, 0] and ranking.recommended == 1
}

test "nothing is recommended if every plan is ruled out, or none helps" {
  expect ranked([hook, half_hook], brush: 0).recommended is none
  expect ranked([""]).recommended is none
}

test "a tie goes to less brush, and then to the earlier plan" {
  ranking = ranked(["{half_hook}, {stub}", half_hook, half_hook])
  expect ranking.entries[0].sand_on_fields == ranking.entries[2].sand_on_fields
  expect ranking.order() == [1, 2, 0] and ranking.recommended == 1
}

fn Ranking.sand(self, plan: Size) -> Int {
  @entries.first_where(entry => entry.plan == plan)?.sand_on_fields else panic("it's ranked")
}

test "a trip fetches just what a better plan lacks, if there's that much" {
  ranking = ranked([half_hook, hook], brush: 10, extra: each(9, 10, u64.max_value()))
  expect ranking.trip == Trip { plan: 1, brush: 9, sand_saved: ranking.sand(0) - ranking.sand(1) }
  expect ranked([half_hook, hook], brush: 10, extra: each(0, 8)).trip is none
}

test "it's for the best plan that's in reach, and has to beat no fences if none is recommended" {
  (extra, plan, brush) = each((10, 1, 10), (18, 1, 10), (19, 0, 19))
  ranking = ranked([hook, half_hook, ""], brush: 0, extra: u64(extra))
  expect ranking.recommended is none
  expect ranking.trip
    == Trip { plan, brush, sand_saved: ranking.unfenced_sand - ranking.sand(plan) }
}

test "there's no trip for a plan that only does as well, or that there's brush for" {
  expect ranked([half_hook, "{half_hook}, {stub}"], brush: 10, extra: 9).trip is none
  expect ranked([stub], brush: 0, extra: 9).trip is none
  expect ranked([half_hook, hook], brush: 19, extra: 9).trip is none
}

test "a tie for the trip goes to less brush, and then to the earlier plan" {
  expect ranked(["{half_hook}, {stub}", half_hook, half_hook], brush: 0, extra: 99).trip?.plan == 1
}

test "a plan that harms a well is passed over for the trip, and the next best is taken" {
  // The hook buries the first of these. It only runs a fence over the second.
  well =
    each(`{"name": "Well", "from": [1, 0]}`, `{"name": "Well", "from": [1, 0], "buried_at": 99}`)
  expect ranked([hook, half_hook], places: well, brush: 0, extra: 99).trip?.plan == 1
  expect ranked([hook, half_hook], places: well, brush: 10, extra: 99).trip is none
}

test "a fence on a ridge that slumps doesn't win by sheltering a field from far away" {
  // The ridge falls from 40 slabs to about 15. Its fence is 27 cells upwind of the field.
  ridge = List.filled(12, List.filled_by(40, x => if x == 35 { 40 } else { 0 }))
  ranking = rank(study.run(site.parse("""
    \{"columns": 40, "rows": 12, "terrain": \{"surveyed": {ridge}}, "seed": 1, "seasons": 4,
    "brush": 12, "fields": [\{"name": "Millet", "from": [2, 4], "to": [8, 11]}], "places": [],
    "plans": [
      \{"name": "On the ridge", "fences": [\{"from": [35, 0], "to": [35, 11]}]},
      \{"name": "Halfway", "fences": [\{"from": [22, 0], "to": [22, 11]}]}]}
    """)))
  expect ranking.entries.map(entry => entry.sand_on_fields) == [72, 75]
  expect ranking.recommended == 1
}

// Fences of a cell or two, which help in some weathers and hinder in others.
fn stubs(seed: u64, weathers: Int) -> Ranking {
  rank(study.run(site.parse("""
    \{"columns": 10, "rows": 8, "terrain": \{"invented": 87}, "seed": {seed}, "weathers": {weathers},
    "seasons": 1, "brush": 20, "places": [],
    "fields": [\{"name": "Millet", "from": [1, 3], "to": [3, 5]}],
    "plans": [\{"name": "Two cells", "fences": [\{"from": [0, 0], "to": [1, 0]}]},
      \{"name": "One cell", "fences": [\{"from": [1, 1], "to": [1, 1]}]},
      \{"name": "South", "fences": [\{"from": [4, 6], "to": [4, 6]}]}]}
    """)))
}

type Several = Int where 2 <= it <= 6

test "plans are ranked by all of their seeds' sand, and have to beat no fences over all" (
  seed: u64,
  weathers: Several,
) {
  var sand = [0, 0, 0], is_ruled_out = [false, false, false], unfenced = 0
  for at in 0..weathers {
    alone = stubs(seed +% u64(at), 1)
    unfenced += alone.unfenced_sand
    for entry in alone.entries {
      sand[entry.plan] += entry.sand_on_fields
      if not entry.objections.is_empty() { is_ruled_out[entry.plan] = true }
    }
  }

  plans: List<Size> = [0, 1, 2]
  order = plans.sorted_by(plan => (is_ruled_out[plan], sand[plan], [2, 1, 1][plan], plan))
  best = order[0]
  together = stubs(seed, weathers)
  expect together.order() == order
  expect together.recommended
    == if sand[best] < unfenced and not is_ruled_out[best] { best } else { none }
}
