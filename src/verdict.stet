// Judges one plan: how much sand it leaves on the fields, and whether anything rules it out.
import ./burial { FieldBurials, PlaceBurials, buries_nothing, has_worst }
import ./excess { sand_on, slabs_on }
import ./land { Land }
import ./site { Field, Place, Site }
import ./trial { Trial }
import ./weather { Weather }

// A plan's objections are given in this order, and within each kind in the site file's.
pub type Objection =
  | buries_place(Place, PlaceBurials)
  | buries_field(Field, FieldBurials)
  | fences_place(Place)
  | needs_more_brush

// What the claims mean. These are written from the rules in NOTES.md, apart from the code below.
pub spec fn slabs_on_fields(site: Site, trial: Trial) -> Int {
  site.fields.sum(field => slabs_on(field, trial.sand.heights))
}

spec fn keeps_clear_of(place: Place, land: Land) -> Bool {
  every cell in place.cells { land.fences.get(cell) == false }
}

pub spec fn is_allowed(site: Site, weathers: [Weather], plan: Size) -> Bool {
  site.plans.get(plan)?.land is some(land)
    and land.fences.count(has_fence => has_fence) <= site.brush
    and (every place in site.places { keeps_clear_of(place, land) })
    and (every weather in weathers { buries_nothing(site, weather, plan) })
}

pub spec fn is_founded(objection: Objection, site: Site, weathers: [Weather], plan: Size) -> Bool {
  site.plans.get(plan)?.land is some(land) and match objection {
    :buries_place(place, burials) =>
      site.places.has(place) and burials.are_true(place, weathers, plan)
    :buries_field(field, burials) =>
      site.fields.has(field) and burials.are_true(field, weathers, plan)
    :fences_place(place) => site.places.has(place) and not keeps_clear_of(place, land)
    :needs_more_brush => land.fences.count(has_fence => has_fence) > site.brush
  }
}

pub fn sand_on_fields(site: Site, trial: Trial) -> Int {
  claim result == slabs_on_fields(site, trial)

  var total = 0
  for field in site.fields { total += sand_on(field, trial) }
  total
}

// How much less sand the fields end with than with no fences, in the same weather.
pub fn kept_off(site: Site, weather: Weather, plan: Size?) -> Int {
  sand_on_fields(site, weather.unfenced) - sand_on_fields(site, weather.trial(plan))
}

fn is_fenced_over(place: Place, land: Land) -> Bool {
  claim result == not keeps_clear_of(place, land)

  place.cells.any(cell => land.fences[cell])
}

pub fn objections(site: Site, weathers: [Weather], plan: Size) -> List<Objection> {
  proved require every weather in weathers { has_worst(weather, plan, site.fields) }
  claim result.is_empty() == is_allowed(site, weathers, plan)

  // Every reason that's given is true, and no true one is left out.
  claim every objection: Objection {
    result.has(objection) == is_founded(objection, site, weathers, plan)
  }

  land = site.plans[plan].land
  var found = List<Objection>()
  for place in site.places {
    if burial.of_place(place, weathers, plan) is some(burials) {
      found.push(:buries_place(place, burials))
    }
  }

  for at, field in site.fields {
    if burial.of_field(site.fields, at, weathers, plan) is some(burials) {
      found.push(:buries_field(field, burials))
    }
  }

  for place in site.places {
    if is_fenced_over(place, land) { found.push(:fences_place(place)) }
  }

  if land.brush() > site.brush { found.push(:needs_more_brush) }
  found
}
