// Puts the plans in order, and picks the one to recommend and any that's worth more brush.
import ./burial
import ./site { Site }
import ./study { Study }
import ./verdict { Objection, is_allowed, is_founded, slabs_on_fields, slabs_under }

// `plan` is the plan's position in the site file. Sand is added up over the weathers. Every plan
// has the same number of those, so the sums compare just as the exact averages do.
pub data Entry { plan: Size, sand_on_fields: Int, brush: Size, objections: List<Objection> }

// Fetching `brush` more cells would let `plan` be built. That keeps `sand_saved` more off the
// fields than the recommended plan does, or than no fences if there's none.
pub data Trip { plan: Size, brush: Size, sand_saved: Int }

pub data Ranking { entries: List<Entry>, unfenced_sand: Int, recommended: Size?, trip: Trip? }

spec fn sand_under(study: Study, plan: Size) -> Int {
  study.weathers.sum(weather => slabs_under(study.site, weather, plan))
}

spec fn sand_with_no_fences(study: Study) -> Int {
  study.weathers.sum(weather => slabs_on_fields(study.site, weather.unfenced))
}

spec fn may_build(study: Study, plan: Size) -> Bool { is_allowed(study.site, study.weathers, plan) }

spec fn is_worth_building(study: Study, plan: Size) -> Bool {
  may_build(study, plan) and sand_under(study, plan) < sand_with_no_fences(study)
}

spec fn is_true_to(study: Study, entry: Entry) -> Bool {
  entry.plan < study.site.plans.size
    and entry.sand_on_fields == sand_under(study, entry.plan)
    and entry.objections.is_empty() == may_build(study, entry.plan)
    and entry.brush == study.site.plans[entry.plan].land.fences.count(has_fence => has_fence)
    and every objection: Objection {
      entry.objections.has(objection)
        == is_founded(objection, study.site, study.weathers, entry.plan)
    }
}

spec fn goes_before(a: Entry, b: Entry) -> Bool {
  if a.objections.is_empty() != b.objections.is_empty() { return a.objections.is_empty() }
  if a.sand_on_fields != b.sand_on_fields { return a.sand_on_fields < b.sand_on_fields }
  if a.brush != b.brush { return a.brush < b.brush }
  a.plan < b.plan
}

// Plans that are ruled out come last. A tie goes to the plan that needs less brush, and then to the
// one that's first in the file.
pub fn rank(study: Study) -> Ranking uses nothing {
  claim result.entries.size == study.site.plans.size
  claim every entry in result.entries { is_true_to(study, entry) }
  claim result.unfenced_sand == sand_with_no_fences(study)

  // Every plan is listed once, in that order, and only the first can be recommended.
  claim every plan in 0..study.site.plans.size {
    any entry in result.entries { entry.plan == plan }
  }

  claim every at in 1..result.entries.size {
    goes_before(result.entries[at - 1], result.entries[at])
  }

  claim if result.recommended is some(best) { result.entries.first()?.plan == best }

  // The recommended plan buries nothing in any weather, and no allowed plan leaves less sand on
  // the fields.
  claim if result.recommended is some(best) {
    is_worth_building(study, best) and every other in 0..study.site.plans.size {
      if may_build(study, other) { sand_under(study, best) <= sand_under(study, other) }
    }
  }

  // Whichever of the file's weathers comes, that plan leaves every place and every field unburied.
  claim if result.recommended is some(best) {
    every at in 0..study.site.weathers {
      (weather, trial) = (study.weathers[at], study.weathers[at].fenced[best])
      (trial.land, trial.seed) == (study.site.plans[best].land, study.site.seed_of(at))
        and (every place in study.site.places { burial.spares_place(place, trial) })
        and (every field in study.site.fields {
          burial.spares_field(field, trial, weather.unfenced)
        })
    }
  }

  // In the land that the site file gives that plan, no fence stands on any cell of a marked place.
  claim if result.recommended is some(best) {
    every place in study.site.places {
      every cell in place.cells { not study.site.plans[best].land.fences[cell] }
    }
  }

  // If any plan is worth building, one is recommended.
  claim if result.recommended is none {
    every plan in 0..study.site.plans.size { not is_worth_building(study, plan) }
  }

  entries = List
    .filled_by(study.site.plans.size, plan => judge(study, plan))
    .sorted_by(entry => (not entry.objections.is_empty(), entry.sand_on_fields, entry.brush))
  unfenced_sand = total_sand(study, none)
  recommended = recommend(entries, unfenced_sand)
  sand_to_beat = if recommended is none { unfenced_sand } else { entries[0].sand_on_fields }
  Ranking {
    trip: best_trip(study.site, entries, sand_to_beat),
    recommended,
    entries,
    unfenced_sand,
  }
}

fn judge(study: Study, plan: Size) -> Entry {
  claim result.plan == plan and is_true_to(study, result)

  Entry {
    plan,
    sand_on_fields: total_sand(study, plan),
    brush: study.site.plans[plan].land.brush(),
    objections: verdict.objections(study.site, study.weathers, plan),
  }
}

pub fn total_sand(study: Study, plan: Size?) -> Int {
  claim result == if plan is some(at) { sand_under(study, at) } else { sand_with_no_fences(study) }

  study.weathers.sum(weather => verdict.sand_on_fields(study.site, weather.trial(plan)))
}

fn recommend(ranked: [Entry], unfenced_sand: Int) -> Size? {
  best = try ranked.first()
  if best.objections.is_empty() and best.sand_on_fields < unfenced_sand { best.plan } else { none }
}

// More brush only mends a lack of brush, so a plan with any other objection is passed over.
fn best_trip(site: Site, ranked: [Entry], sand_to_beat: Int) -> Trip? {
  best = try ranked.first_where(
    entry => 0 < entry.brush - site.brush <= site.extra_brush
      and entry.objections.all(objection => objection is :needs_more_brush)
  )
  if best.sand_on_fields >= sand_to_beat { return none }

  Trip {
    plan: best.plan,
    brush: best.brush - site.brush,
    sand_saved: sand_to_beat - best.sand_on_fields,
  }
}
