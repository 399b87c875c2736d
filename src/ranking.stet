// Puts the plans in order, and picks the one to recommend and any that's worth more brush.
import ./burial
import ./site { Site }
import ./study { Study }
import ./verdict { Objection, is_allowed, is_founded, is_safe, slabs_on_fields, slabs_under }

// `plan` is the plan's position in the site file. Sand is added up over the weathers. Every plan
// has the same number of those, so the sums compare just as the exact averages do.
pub data Entry { plan: Size, sand_on_fields: Int, brush: Size, objections: List<Objection> }

// Fetching `brush` more cells would let `plan` be built. That keeps `sand_saved` more off the
// fields than the recommended plan does, or than no fences if there's none.
pub data Trip { plan: Size, brush: Size, sand_saved: Int }

pub data Ranking { entries: List<Entry>, unfenced_sand: Int, recommended: Size?, trip: Trip? }

spec fn sand_under(study: Study, plan: Size) -> Int {
  study.weathers.sum(weather => slabs_under(study.site, weather, plan))
}

spec fn sand_with_no_fences(study: Study) -> Int {
  study.weathers.sum(weather => slabs_on_fields(study.site, weather.unfenced))
}

spec fn may_build(study: Study, plan: Size) -> Bool { is_allowed(study.site, study.weathers, plan) }

spec fn is_worth_building(study: Study, plan: Size) -> Bool {
  may_build(study, plan) and sand_under(study, plan) < sand_with_no_fences(study)
}

// Whichever of the file's weathers comes, the plan leaves every place and every field unburied. In
// the land that the site file gives it, no fence stands on any cell of a marked place.
spec fn harms_nothing(study: Study, plan: Size) -> Bool {
  study.site.plans.get(plan)?.land is some(land)
    and (every at in 0..study.site.weathers {
      study.weathers.get(at) is some(weather)
        and weather.fenced.get(plan) is some(trial)
        and (trial.land, trial.seed) == (land, study.site.seed_of(at))
        and (every place in study.site.places { burial.spares_place(place, trial) })
        and (every field in study.site.fields {
          burial.spares_field(field, trial, weather.unfenced)
        })
    })
    and every place in study.site.places {
      every cell in place.cells { land.fences.get(cell) == false }
    }
}

spec fn brush_lacking(study: Study, plan: Size) -> Int {
  fences = study.site.plans.get(plan)?.land.fences else return 0
  fences.count(has_fence => has_fence) - study.site.brush
}

spec fn may_fetch_for(study: Study, plan: Size) -> Bool {
  is_safe(study.site, study.weathers, plan)
    and 1 <= brush_lacking(study, plan) <= study.site.extra_brush
}

spec fn sand_saved_by(study: Study, plan: Size, recommended: Size?) -> Int {
  without = if recommended is some(at) { sand_under(study, at) } else { sand_with_no_fences(study) }
  without - sand_under(study, plan)
}

spec fn is_no_worse(study: Study, a: Size, b: Size) -> Bool {
  if sand_under(study, a) != sand_under(study, b) {
    return sand_under(study, a) < sand_under(study, b)
  }

  if brush_lacking(study, a) != brush_lacking(study, b) {
    return brush_lacking(study, a) < brush_lacking(study, b)
  }

  a <= b
}

spec fn is_true_to(study: Study, entry: Entry) -> Bool {
  entry.plan < study.site.plans.size
    and entry.sand_on_fields == sand_under(study, entry.plan)
    and entry.objections.is_empty() == may_build(study, entry.plan)
    and entry.objections.all(objection => objection is :needs_more_brush)
      == is_safe(study.site, study.weathers, entry.plan)
    and entry.brush == study.site.plans[entry.plan].land.fences.count(has_fence => has_fence)
    and every objection: Objection {
      entry.objections.has(objection)
        == is_founded(objection, study.site, study.weathers, entry.plan)
    }
}

spec fn goes_before(a: Entry, b: Entry) -> Bool {
  if a.objections.is_empty() != b.objections.is_empty() { return a.objections.is_empty() }
  if a.sand_on_fields != b.sand_on_fields { return a.sand_on_fields < b.sand_on_fields }
  if a.brush != b.brush { return a.brush < b.brush }
  a.plan < b.plan
}

// Plans that are ruled out come last. A tie goes to the plan that needs less brush, and then to the
// one that's first in the file.
pub fn rank(study: Study) -> Ranking uses nothing {
  claim result.entries.size == study.site.plans.size
  claim every entry in result.entries { is_true_to(study, entry) }
  claim result.unfenced_sand == sand_with_no_fences(study)

  // Every plan is listed once, in that order, and only the first can be recommended.
  claim every plan in 0..study.site.plans.size {
    any entry in result.entries { entry.plan == plan }
  }

  claim every at in 1..result.entries.size {
    goes_before(result.entries[at - 1], result.entries[at])
  }

  claim if result.recommended is some(best) { result.entries.first()?.plan == best }

  // The recommended plan buries nothing in any weather, and no allowed plan leaves less sand on
  // the fields.
  claim if result.recommended is some(best) {
    is_worth_building(study, best) and every other in 0..study.site.plans.size {
      if may_build(study, other) { sand_under(study, best) <= sand_under(study, other) }
    }
  }

  claim if result.recommended is some(best) { harms_nothing(study, best) }

  // If any plan is worth building, one is recommended.
  claim if result.recommended is none {
    every plan in 0..study.site.plans.size { not is_worth_building(study, plan) }
  }

  // A trip is for the best safe plan that's in reach, and there's one if any of those saves sand.
  claim if result.trip is some(trip) {
    may_fetch_for(study, trip.plan)
      and trip.sand_saved == sand_saved_by(study, trip.plan, result.recommended)
      and trip.sand_saved > 0
      and every other in 0..study.site.plans.size {
        if may_fetch_for(study, other) { is_no_worse(study, trip.plan, other) }
      }
  }

  claim if result.trip is none {
    every plan in 0..study.site.plans.size {
      if may_fetch_for(study, plan) { sand_saved_by(study, plan, result.recommended) <= 0 }
    }
  }

  // Whoever makes the trip can fetch that much, and then has just enough for the plan. It harms
  // nothing, and leaves less sand on the fields than anything that they could have built without.
  claim if result.trip is some(trip) {
    fences = study.site.plans[trip.plan].land.fences
    trip.brush <= study.site.extra_brush
      and study.site.brush + trip.brush == fences.count(has_fence => has_fence)
      and harms_nothing(study, trip.plan)
      and sand_under(study, trip.plan) < sand_with_no_fences(study)
      and every other in 0..study.site.plans.size {
        if may_build(study, other) { sand_under(study, trip.plan) < sand_under(study, other) }
      }
  }

  entries = List
    .filled_by(study.site.plans.size, plan => judge(study, plan))
    .sorted_by(entry => (not entry.objections.is_empty(), entry.sand_on_fields, entry.brush))
  unfenced_sand = total_sand(study, none)
  recommended = recommend(entries, unfenced_sand)
  sand_to_beat = if recommended is none { unfenced_sand } else { entries[0].sand_on_fields }
  Ranking {
    trip: best_trip(study.site, entries, sand_to_beat),
    recommended,
    entries,
    unfenced_sand,
  }
}

fn judge(study: Study, plan: Size) -> Entry {
  claim result.plan == plan and is_true_to(study, result)

  Entry {
    plan,
    sand_on_fields: total_sand(study, plan),
    brush: study.site.plans[plan].land.brush(),
    objections: verdict.objections(study.site, study.weathers, plan),
  }
}

pub fn total_sand(study: Study, plan: Size?) -> Int {
  claim result == if plan is some(at) { sand_under(study, at) } else { sand_with_no_fences(study) }

  study.weathers.sum(weather => verdict.sand_on_fields(study.site, weather.trial(plan)))
}

fn recommend(ranked: [Entry], unfenced_sand: Int) -> Size? {
  best = try ranked.first()
  if best.objections.is_empty() and best.sand_on_fields < unfenced_sand { best.plan } else { none }
}

// More brush only mends a lack of brush, so a plan with any other objection is passed over.
fn best_trip(site: Site, entries: [Entry], sand_to_beat: Int) -> Trip? {
  in_reach = entries.filter(
    entry => 0 < entry.brush - site.brush <= site.extra_brush
      and entry.objections.all(objection => objection is :needs_more_brush)
  )
  best = try in_reach.min_by(entry => (entry.sand_on_fields, entry.brush, entry.plan))
  if best.sand_on_fields >= sand_to_beat { return none }

  Trip {
    plan: best.plan,
    brush: best.brush - site.brush,
    sand_saved: sand_to_beat - best.sand_on_fields,
  }
}
