// When a plan buries a marked place or a field, and in which of the weathers.
import ./excess { Excess, are_greatest, extra_after, is_greatest }
import ./site { Field, Place, Site }
import ./trial { Trial }
import ./weather { Weather }

// A plan buries a field if it adds a slab for every five cells, which is 5 cm on average.
const cells_per_burying_slab = 5

// `count` weathers bury the place, and `unfenced_too` of those bury it with no fences as well.
pub data PlaceBurials { count: Size, unfenced_too: Size, first_weather: Size }

// `count` weathers bury the field. The one with its greatest excess needn't be the plan's worst
// weather, which `verdict.worst_weather` picks by another rule.
pub data FieldBurials { count: Size, greatest_excess: Excess, weather_of_greatest: Size }

// What the claims mean. These are written from README.md and NOTES.md, apart from the code below.
pub spec fn spares_place(place: Place, trial: Trial) -> Bool {
  every cell in place.cells {
    trial.peaks.get(cell) is some(peak)
      and trial.land.first_heights.get(cell) is some(first)
      and peak < first + place.buried_at
  }
}

pub spec fn spares_field(field: Field, trial: Trial, unfenced: Trial) -> Bool {
  every season in 0..=trial.seasons_run {
    25 * extra_after(season, field, trial.history, unfenced.history) < 5 * field.cells.size
  }
}

pub spec fn spares_place_in(weather: Weather, plan: Size, place: Place) -> Bool {
  weather.fenced.get(plan) is some(trial) and spares_place(place, trial)
}

pub spec fn spares_field_in(weather: Weather, plan: Size, field: Field) -> Bool {
  weather.fenced.get(plan) is some(trial) and spares_field(field, trial, weather.unfenced)
}

pub spec fn buries_nothing(site: Site, weather: Weather, plan: Size) -> Bool {
  (every place in site.places { spares_place_in(weather, plan, place) })
    and (every field in site.fields { spares_field_in(weather, plan, field) })
}

pub spec fn PlaceBurials.are_true(self, place: Place, weathers: [Weather], plan: Size) -> Bool {
  @count == weathers.count(weather => not spares_place_in(weather, plan, place))
    and @unfenced_too == weathers.count(
      weather => not spares_place_in(weather, plan, place)
        and not spares_place(place, weather.unfenced)
    )
    and @first_weather < weathers.size
    and not spares_place_in(weathers[@first_weather], plan, place)
    and every earlier in 0..@first_weather { spares_place_in(weathers[earlier], plan, place) }
}

// Whether the field's excess stays under this many slabs, after every season of this weather.
spec fn stays_under(slabs: Int, weather: Weather, plan: Size, field: Field) -> Bool {
  weather.fenced.get(plan) is some(trial) and every season in 0..=trial.seasons_run {
    extra_after(season, field, trial.history, weather.unfenced.history) < slabs
  }
}

pub spec fn FieldBurials.are_true(self, field: Field, weathers: [Weather], plan: Size) -> Bool {
  @count == weathers.count(weather => not spares_field_in(weather, plan, field))
    and weathers.get(@weather_of_greatest) is some(deepest)
    and not spares_field_in(deepest, plan, field)
    and deepest.fenced.get(plan) is some(trial)
    and is_greatest(@greatest_excess, field, trial.history, deepest.unfenced.history)
    and (every weather in weathers {
      stays_under(@greatest_excess.slabs + 1, weather, plan, field)
    })
    and every earlier in 0..@weather_of_greatest {
      stays_under(@greatest_excess.slabs, weathers[earlier], plan, field)
    }
}

// Whether the weather has this plan's greatest excess for each of these fields.
pub spec fn has_greatest_excesses(weather: Weather, plan: Size, fields: [Field]) -> Bool {
  weather.fenced.get(plan) is some(trial)
    and weather.greatest_excesses.get(plan) is some(excesses)
    and are_greatest(excesses, fields, trial.history, weather.unfenced.history)
}

pub fn is_place_buried(place: Place, trial: Trial) -> Bool {
  claim result == not spares_place(place, trial)

  place.cells.any(cell => trial.peaks[cell] - trial.land.first_heights[cell] >= place.buried_at)
}

fn is_field_buried(field: Field, greatest_excess: Excess) -> Bool {
  greatest_excess.slabs * cells_per_burying_slab >= field.cells.size
}

// Fields are compared with no fences, so the land with no fences can only bury a place.
pub fn is_any_buried(site: Site, weather: Weather, plan: Size?) -> Bool {
  proved require if plan is some(at) { has_greatest_excesses(weather, at, site.fields) }
  claim if plan is some(at) { result == not buries_nothing(site, weather, at) }

  if site.places.any(place => is_place_buried(place, weather.trial(plan))) { return true }

  fenced = plan else return false
  for at, field in site.fields {
    if is_field_buried(field, weather.greatest_excesses[fenced][at]) { return true }
  }

  false
}

// Returns none if the plan spares the place in every weather.
pub fn of_place(place: Place, weathers: [Weather], plan: Size) -> PlaceBurials? {
  claim (result is none) == every weather in weathers { spares_place_in(weather, plan, place) }
  claim every burials: PlaceBurials {
    (result == burials) == burials.are_true(place, weathers, plan)
  }

  PlaceBurials {
    first_weather: try weathers.find_where(weather => is_place_buried(place, weather.fenced[plan])),
    count: weathers.count(weather => is_place_buried(place, weather.fenced[plan])),
    unfenced_too: weathers.count(
      weather => is_place_buried(place, weather.fenced[plan])
        and is_place_buried(place, weather.unfenced)
    ),
  }
}

// The same for `fields[at]`. Of weathers that tie for the greatest excess, the earliest is kept.
pub fn of_field(fields: [Field], at: Size, weathers: [Weather], plan: Size) -> FieldBurials? {
  proved require at < fields.size
  proved require every weather in weathers { has_greatest_excesses(weather, plan, fields) }
  claim (result is none) == every weather in weathers { spares_field_in(weather, plan, fields[at]) }
  claim every burials: FieldBurials {
    (result == burials) == burials.are_true(fields[at], weathers, plan)
  }

  weather_of_greatest =
    try weathers.find_max_by(weather => weather.greatest_excesses[plan][at].slabs)
  greatest_excess = weathers[weather_of_greatest].greatest_excesses[plan][at]
  if not is_field_buried(fields[at], greatest_excess) { return none }

  count =
    weathers.count(weather => is_field_buried(fields[at], weather.greatest_excesses[plan][at]))
  FieldBurials { count, greatest_excess, weather_of_greatest }
}
