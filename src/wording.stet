// The report's phrases that differ between one weather and several. A slab is a cubic meter.
import ./burial { FieldBurials, PlaceBurials }
import ./site { Field, Place, Site, WeatherCount }

type Tenths = Decimal(1)

pub data Wording {
  // Each of these four goes on the end of a clause, and is empty for one weather.
  which_weathers: Text = "",
  averaged_over: Text = "",
  added_up_over: Text = "",
  on_average: Text = "",

  warning: Text? = none,
  sand_per_weather: fn(Int) -> Text,  // It's given the sum over the weathers.
  buried_place: fn(Site, Place, PlaceBurials) -> Text,
  buried_field: fn(Site, Field, FieldBurials) -> Text,
}

pub fn Wording.for_site(site: Site) -> Wording {
  if site.weathers == 1 { for_one_weather() } else { for_several_weathers(site) }
}

fn for_one_weather() -> Wording {
  Wording {
    warning: "Warning: only one weather was tried, and another may bury a place or a field. "
      + `Before you build, set "weathers" to 20 or more.`,
    sand_per_weather: whole_number,
    buried_place: buried_place_in_one,
    buried_field: buried_field_in_one,
  }
}

fn whole_number(slabs: Int) -> Text { "{slabs}" }

fn buried_place_in_one(_site: Site, place: Place, burials: PlaceBurials) -> Text {
  if burials.unfenced_too == 0 { return "buries {place.name}" }
  "leaves {place.name} buried, as it would be with no fences"
}

fn buried_field_in_one(_site: Site, field: Field, burials: FieldBurials) -> Text {
  "buries {field.name}, {with_excess(burials)}"
}

fn for_several_weathers(site: Site) -> Wording {
  count = site.weathers
  Wording {
    which_weathers: ", in {count} weathers (seeds {site.seed} to {site.seed_of(count - 1)})",
    averaged_over: ", averaged over {count} weathers",
    added_up_over: ", added up over {count} weathers",
    on_average: ", on average",
    sand_per_weather: average(_, count),
    buried_place: buried_place_in_several,
    buried_field: buried_field_in_several,
  }
}

// An average has one decimal, with halves away from zero.
fn average(sum: Int, weathers: WeatherCount) -> Text {
  (Tenths.from_ratio(sum, weathers, :half_up) else panic("no map holds that much sand")).text()
}

fn buried_place_in_several(site: Site, place: Place, burials: PlaceBurials) -> Text {
  buried = "leaves {place.name} buried in {burials.count} of {site.weathers} weathers, "
    + "first with seed {site.seed_of(burials.first_weather)}"
  if burials.unfenced_too == 0 { return buried }
  "{buried}. With no fences it's buried in {burials.unfenced_too} of those"
}

fn buried_field_in_several(site: Site, field: Field, burials: FieldBurials) -> Text {
  "buries {field.name} in {burials.count} of {site.weathers} weathers, "
    + "at worst {with_excess(burials)} with seed {site.seed_of(burials.weather_of_greatest)}"
}

fn with_excess(burials: FieldBurials) -> Text {
  "with {burials.greatest_excess.slabs} m³ more than no fences after season {burials.greatest_excess.season}"
}
