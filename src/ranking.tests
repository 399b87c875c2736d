import ./testing/sites {
  Draft, Fence, Field, Place, bare, half_hook, hook, lettered, one_cell, small_plot, south,
  two_cells, wall,
}

// A fence in the bare land's downwind corner, which can't reach the field.
const stub: List<Fence> = [Fence { from: (0, 9), to: (0, 9) }]

const well = Place { name: "Well", from: (1, 0) }

fn ranked(
  plans: [List<Fence>],
  places: List<Place> = [],
  brush: Size = 99,
  extra: u64 = 0,
) -> Ranking {
  rank(Draft { ..bare, plans: lettered(plans), places, brush, extra_brush: extra }.study())
}

fn Ranking.order(self) -> List<Size> { @entries.map(entry => entry.plan) }

test "the plan that keeps the most sand off is first, and is recommended" {
  ranking = ranked([[], hook, half_hook])
  expect ranking.order() == [1, 2, 0] and ranking.recommended == 1
  expect ranking.entries[2].sand_on_fields == ranking.unfenced_sand
}

test "the best plan comes last if it buries a well" {
  ranking = ranked([[], hook, half_hook], places: [well])
  expect ranking.order() == [2, 0, 1] and ranking.recommended == 2
  expect ranking.entries[2].objections is [:buries_place(_, _), :fences_place(_)]
}

test "the best plan comes last if there isn't brush for it" {
  ranking = ranked([hook, half_hook], brush: 10)
  expect ranking.order() == [1, 0] and ranking.recommended == 1
}

test "nothing is recommended if every plan is ruled out, or none helps" {
  expect ranked([hook, half_hook], brush: 0).recommended is none
  expect ranked([[]]).recommended is none
}

test "a tie goes to less brush, and then to the earlier plan" {
  ranking = ranked([half_hook + stub, half_hook, half_hook])
  expect ranking.entries[0].sand_on_fields == ranking.entries[2].sand_on_fields
  expect ranking.order() == [1, 2, 0] and ranking.recommended == 1
}

fn Ranking.sand(self, plan: Size) -> Int {
  @entries.first_where(entry => entry.plan == plan)?.sand_on_fields else panic("it's ranked")
}

test "a trip fetches just what a better plan lacks, if there's that much" {
  ranking = ranked([half_hook, hook], brush: 10, extra: each(9, 10, u64.max_value()))
  expect ranking.trip == Trip { plan: 1, brush: 9, sand_saved: ranking.sand(0) - ranking.sand(1) }
  expect ranked([half_hook, hook], brush: 10, extra: each(0, 8)).trip is none
}

test "a trip is for the best plan in reach, and has to beat no fences if none is recommended" {
  (extra, plan, brush) = each((10, 1, 10), (18, 1, 10), (19, 0, 19))
  ranking = ranked([hook, half_hook, []], brush: 0, extra: u64(extra))
  expect ranking.recommended is none
  expect ranking.trip
    == Trip { plan, brush, sand_saved: ranking.unfenced_sand - ranking.sand(plan) }
}

test "there's no trip for a plan that only does as well, or that there's brush for" {
  expect ranked([half_hook, half_hook + stub], brush: 10, extra: 9).trip is none
  expect ranked([stub], brush: 0, extra: 9).trip is none
  expect ranked([half_hook, hook], brush: 19, extra: 9).trip is none
}

test "a tie for the trip goes to less brush, and then to the earlier plan" {
  expect ranked([half_hook + stub, half_hook, half_hook], brush: 0, extra: 99).trip?.plan == 1
}

test "a plan that harms a well is passed over for the trip, and the next best is taken" {
  // The hook buries the first of these. It only runs a fence over the second.
  place = each(well, Place { ..well, buried_at: 99 })
  expect ranked([hook, half_hook], places: [place], brush: 0, extra: 99).trip?.plan == 1
  expect ranked([hook, half_hook], places: [place], brush: 10, extra: 99).trip is none
}

test "a fence on a ridge that slumps doesn't win by sheltering a field from far away" {
  // The ridge falls from 40 slabs to about 15. Its fence is 27 cells upwind of the field.
  ridge = List.filled(12, List.filled_by(40, x => if x == 35 { 40 } else { 0 }))
  draft = Draft {
    columns: 40,
    rows: 12,
    terrain: :surveyed(ridge),
    seed: 1,
    seasons: 4,
    brush: 12,
    fields: [Field { name: "Millet", from: (2, 4), to: (8, 11) }],
    plans: [wall("On the ridge", (35, 0), (35, 11)), wall("Halfway", (22, 0), (22, 11))],
  }

  ranking = rank(draft.study())
  expect ranking.entries.map(entry => entry.sand_on_fields) == [72, 75]
  expect ranking.recommended == 1
}

fn stubs(seed: u64, weathers: Int) -> Ranking {
  rank(Draft { ..small_plot, seed, weathers, plans: [two_cells, one_cell, south] }.study())
}

type TwoToSix = Int where 2 <= it <= 6

test "plans are ranked by all of their seeds' sand, and have to beat no fences over all" (
  seed: u64,
  weathers: TwoToSix,
) {
  var sand = [0, 0, 0], is_ruled_out = [false, false, false], unfenced = 0
  for at in 0..weathers {
    alone = stubs(seed +% u64(at), 1)
    unfenced += alone.unfenced_sand
    for entry in alone.entries {
      sand[entry.plan] += entry.sand_on_fields
      if not entry.objections.is_empty() { is_ruled_out[entry.plan] = true }
    }
  }

  plans: List<Size> = [0, 1, 2]
  order = plans.sorted_by(plan => (is_ruled_out[plan], sand[plan], [2, 1, 1][plan], plan))
  best = order[0]
  together = stubs(seed, weathers)
  expect together.order() == order
  expect together.recommended
    == if sand[best] < unfenced and not is_ruled_out[best] { best } else { none }
}
