// Judges one plan: how much sand it leaves on the fields, and whether anything rules it out.
import ./burial {
  FieldBurials, PlaceBurials, buries_nothing, has_greatest_excesses, spares_field_in,
  spares_place_in,
}
import ./excess { sand_on, slabs_on }
import ./land { Land }
import ./site { Field, Place, Site }
import ./trial { Trial }
import ./weather { Weather }

// A plan's objections are given in this order, and within each kind in the site file's.
pub type Objection =
  | buries_place(Place, PlaceBurials)
  | buries_field(Field, FieldBurials)
  | fences_place(Place)
  | needs_more_brush

// What the claims mean. These are written from README.md and NOTES.md, apart from the code below.
pub spec fn slabs_on_fields(site: Site, trial: Trial) -> Int {
  site.fields.sum(field => slabs_on(field, trial.sand.heights))
}

pub spec fn slabs_under(site: Site, weather: Weather, plan: Size) -> Int {
  if weather.fenced.get(plan) is some(trial) { slabs_on_fields(site, trial) } else { 0 }
}

spec fn slabs_kept_off(site: Site, weather: Weather, plan: Size) -> Int {
  slabs_on_fields(site, weather.unfenced) - slabs_under(site, weather, plan)
}

spec fn keeps_clear_of(place: Place, land: Land) -> Bool {
  every cell in place.cells { land.fences.get(cell) == false }
}

pub spec fn is_safe(site: Site, weathers: [Weather], plan: Size) -> Bool {
  site.plans.get(plan)?.land is some(land)
    and (every place in site.places { keeps_clear_of(place, land) })
    and (every weather in weathers { buries_nothing(site, weather, plan) })
}

pub spec fn is_allowed(site: Site, weathers: [Weather], plan: Size) -> Bool {
  site.plans.get(plan)?.land is some(land)
    and land.fences.count(has_fence => has_fence) <= site.brush
    and is_safe(site, weathers, plan)
}

pub spec fn is_founded(objection: Objection, site: Site, weathers: [Weather], plan: Size) -> Bool {
  site.plans.get(plan)?.land is some(land) and match objection {
    :buries_place(place, burials) =>
      site.places.has(place) and burials.are_true(place, weathers, plan)
    :buries_field(field, burials) =>
      site.fields.has(field) and burials.are_true(field, weathers, plan)
    :fences_place(place) => site.places.has(place) and not keeps_clear_of(place, land)
    :needs_more_brush => land.fences.count(has_fence => has_fence) > site.brush
  }
}

pub fn sand_on_fields(site: Site, trial: Trial) -> Int {
  claim result == slabs_on_fields(site, trial)

  var total = 0
  for field in site.fields { total += sand_on(field, trial) }
  total
}

// How much less sand the fields end with than with no fences, in the same weather.
pub fn kept_off(site: Site, weather: Weather, plan: Size?) -> Int {
  claim if plan is some(at) { result == slabs_kept_off(site, weather, at) }

  sand_on_fields(site, weather.unfenced) - sand_on_fields(site, weather.trial(plan))
}

// Returns the first weather in which the plan buries anything. If there's none, it's the one in
// which the plan kept off least, and the earliest on a tie.
pub fn worst_weather(site: Site, weathers: [Weather], plan: Size) -> Size {
  proved require every weather in weathers { has_greatest_excesses(weather, plan, site.fields) }
  claim result < weathers.size
  claim every at in 0..result { buries_nothing(site, weathers[at], plan) }
  claim if buries_nothing(site, weathers[result], plan) {
    least = slabs_kept_off(site, weathers[result], plan)
    every at, weather in weathers {
      slabs = slabs_kept_off(site, weather, plan)
      buries_nothing(site, weather, plan) and (slabs > least or (slabs == least and at >= result))
    }
  }

  weathers.find_where(weather => burial.is_any_buried(site, weather, plan))
    else weathers.find_min_by(weather => kept_off(site, weather, plan))
    else panic("there's a weather")
}

fn is_fenced_over(place: Place, land: Land) -> Bool {
  claim result == not keeps_clear_of(place, land)

  place.cells.any(cell => land.fences[cell])
}

pub fn objections(site: Site, weathers: [Weather], plan: Size) -> List<Objection> {
  proved require every weather in weathers { has_greatest_excesses(weather, plan, site.fields) }
  claim result.is_empty() == is_allowed(site, weathers, plan)
  claim result.all(objection => objection is :needs_more_brush) == is_safe(site, weathers, plan)

  // Every reason that's given is true, and no true one is left out.
  claim every objection: Objection {
    result.has(objection) == is_founded(objection, site, weathers, plan)
  }

  land = site.plans[plan].land
  var found = List<Objection>()
  for at, place in site.places {
    invariant found.is_empty() == every weather in weathers {
      every done in site.places[..at] { spares_place_in(weather, plan, done) }
    }

    invariant every objection: Objection {
      found.has(objection)
        == (objection is :buries_place(done, burials)
          and site.places[..at].has(done)
          and burials.are_true(done, weathers, plan))
    }

    if burial.of_place(place, weathers, plan) is some(burials) {
      found.push(:buries_place(place, burials))
    }
  }

  spec for_places = found
  for at, field in site.fields {
    invariant found.is_empty()
      == (for_places.size == 0 and every weather in weathers {
        every done in site.fields[..at] { spares_field_in(weather, plan, done) }
      })

    invariant every objection: Objection {
      found.has(objection)
        == (for_places.has(objection)
          or (objection is :buries_field(done, burials)
            and site.fields[..at].has(done)
            and burials.are_true(done, weathers, plan)))
    }

    if burial.of_field(site.fields, at, weathers, plan) is some(burials) {
      found.push(:buries_field(field, burials))
    }
  }

  spec for_burials = found
  for at, place in site.places {
    invariant found.is_empty()
      == (for_burials.size == 0 and every done in site.places[..at] { keeps_clear_of(done, land) })

    invariant every objection: Objection {
      found.has(objection)
        == (for_burials.has(objection)
          or (objection is :fences_place(done)
            and site.places[..at].has(done)
            and not keeps_clear_of(done, land)))
    }

    if is_fenced_over(place, land) { found.push(:fences_place(place)) }
  }

  if land.brush() > site.brush { found.push(:needs_more_brush) }
  found
}
