// Puts a ranking, or the reason that there's none, into words. A slab is a cubic meter.
import ./burial { FieldBurials, PlaceBurials }
import ./columns { aligned }
import ./excess
import ./ranking { Entry, Ranking, Trip, total_sand }
import ./site { Field, Place, Site, WeatherCount, unfenced_name }
import ./study { Study }
import ./verdict { Objection }
import ./weather { Parted }
import ./wind

const one_weather_warning = "Warning: only one weather was tried, and another may bury a place or "
  + `a field. Before you build, set "weathers" to 20 or more.`

type Tenths = Decimal(1)

pub fn text(study: Study, ranking: Ranking) -> Text uses nothing {
  note = ranking_note(study).map(line => "{line}\n") else ""
  parts = [
    agreement(study) + "\n",
    "{ranking_title(study)}:\n" + aligned(ranking_rows(study, ranking)) + note,
    conclusions(study, ranking).join("\n") + "\n",
    "{budget_title(study)}:\n" + aligned(budget_rows(study, ranking)),
  ]

  parts.join("\n")
}

pub fn agreement(study: Study) -> Text {
  site = study.site
  agreed = "The Stet and Rust models agreed in every cell, each season for "
    + site.seasons.with_noun("season", "seasons")
  if site.weathers == 1 { return "{agreed}." }

  "{agreed}, in {site.weathers} weathers (seeds {site.seed} to {site.seed_of(site.weathers - 1)})."
}

pub fn ranking_title(study: Study) -> Text {
  count = study.site.weathers
  over = if count == 1 { "" } else { ", averaged over {count} weathers" }
  "Sand on the fields at the end{over}, in cubic meters"
}

// Explains the columns that the table only has for several weathers.
pub fn ranking_note(study: Study) -> Text? {
  if study.site.weathers == 1 { return none }

  "At least: the least kept off in any weather. Burials: weathers that bury a place or a field."
}

// The first row has the headings. A plan that's ruled out has a dash in place of a rank.
pub fn ranking_rows(study: Study, ranking: Ranking) -> List<List<Text>> {
  var rows: List<List<Text>> = [["Plan", "Rank", "Brush"]]
  rows[0].append(study.site.fields.map(field => field.name) + ["In all", "Kept off"])
  if study.site.weathers > 1 { rows[0].append(["At least", "Burials"]) }
  for at, entry in ranking.entries {
    rank = if entry.objections.is_empty() { "{at + 1}" } else { "-" }
    name = study.site.plans[entry.plan].name
    rows.push(ranking_row(study, ranking, name, rank, entry.plan))
  }

  rows.push(ranking_row(study, ranking, unfenced_name, "", none))
  rows
}

fn ranking_row(study: Study, ranking: Ranking, name: Str, rank: Str, plan: Size?) -> List<Text> {
  (site, weathers) = (study.site, study.weathers)
  total = total_sand(study, plan)
  on_fields =
    site.fields.map(field => weathers.sum(weather => excess.sand_on(field, weather.trial(plan))))
  var row: List<Text> = [name, rank, "{weathers[0].trial(plan).land.brush()}"]
  for sum in on_fields + [total, ranking.unfenced_sand - total] {
    row.push(average(sum, site.weathers))
  }

  if site.weathers == 1 { return row }

  least = weathers.map(weather => verdict.kept_off(site, weather, plan)).min()
    else panic("there's a weather")
  row + ["{least}", "{weathers.count(weather => burial.is_any_buried(site, weather, plan))}"]
}

// One weather's sand is a whole number. An average has one decimal, with halves away from zero.
fn average(sum: Int, weathers: WeatherCount) -> Text {
  if weathers == 1 { return "{sum}" }

  (Tenths.from_ratio(sum, weathers, :half_up) else panic("no map holds that much sand")).text()
}

pub fn budget_title(study: Study) -> Text {
  count = study.site.weathers
  over = if count == 1 { "" } else { ", added up over {count} weathers" }
  "All of the sand{over}, in cubic meters"
}

pub fn budget_rows(study: Study, ranking: Ranking) -> List<List<Text>> {
  var rows: List<List<Text>> = [["Plan", "At first", "Blown in", "Blown out", "At the end"]]
  for entry in ranking.entries {
    rows.push(budget_row(study, study.site.plans[entry.plan].name, entry.plan))
  }

  rows + [budget_row(study, unfenced_name, none)]
}

fn budget_row(study: Study, name: Str, plan: Size?) -> List<Text> {
  var at_first = 0, blown_in = 0, blown_out = 0, at_end = 0
  for weather in study.weathers {
    sand = weather.trial(plan).sand
    at_first += sand.first_total
    blown_in += sand.blown_in
    blown_out += sand.blown_out
    at_end += sand.heights.sum()
  }

  [name, "{at_first}", "{blown_in}", "{blown_out}", "{at_end}"]
}

// The recommendation, any trip for more brush, a sentence for each objection to a plan, and then a
// warning if all of that rests on one weather.
pub fn conclusions(study: Study, ranking: Ranking) -> List<Text> {
  var sentences: List<Text> = [recommendation(study, ranking)]
  if ranking.trip is some(trip) {
    sentences.push(fetching(study.site, trip, ranking.recommended))
  }

  for entry in ranking.entries {
    name = study.site.plans[entry.plan].name
    for objection in entry.objections {
      sentences.push("Ruled out: {name} {describe(study, entry, objection)}.")
    }
  }

  if study.site.weathers == 1 { sentences.push(one_weather_warning) }
  sentences
}

fn recommendation(study: Study, ranking: Ranking) -> Text {
  if ranking.recommended is some(plan) { return "Recommended: {study.site.plans[plan].name}." }

  if ranking.entries.any(entry => entry.objections.is_empty()) {
    "No plan is recommended, as none that's allowed does better than no fences."
  } else {
    "No plan is recommended, as every one is ruled out."
  }
}

fn fetching(site: Site, trip: Trip, recommended: Size?) -> Text {
  cells = if trip.brush == 1 { "cell" } else { "cells" }
  rival = if recommended is some(plan) { site.plans[plan].name } else { "no fences" }
  ending = if site.weathers == 1 { "" } else { ", on average" }
  "Fetch {trip.brush} more {cells} of brush and build {site.plans[trip.plan].name}, to keep "
    + "{average(trip.sand_saved, site.weathers)} m³ more off the fields than {rival}{ending}."
}

fn describe(study: Study, entry: Entry, objection: Objection) -> Text {
  match objection {
    :buries_place(place, burials) => buried_place(study.site, place, burials)
    :buries_field(field, burials) => buried_field(study.site, field, burials)
    :fences_place(place) => "runs a fence over {place.name}"
    :needs_more_brush =>
      "needs {entry.brush} cells of brush, and there's enough for {study.site.brush}"
  }
}

fn buried_place(site: Site, place: Place, burials: PlaceBurials) -> Text {
  if site.weathers == 1 {
    if burials.unfenced_too == 0 { return "buries {place.name}" }
    return "leaves {place.name} buried, as it would be with no fences"
  }

  buried = "leaves {place.name} buried in {burials.count} of {site.weathers} weathers, "
    + "first with seed {site.seed_of(burials.first_weather)}"
  if burials.unfenced_too == 0 { return buried }
  "{buried}. With no fences it's buried in {burials.unfenced_too} of those"
}

fn buried_field(site: Site, field: Field, burials: FieldBurials) -> Text {
  worst = "with {burials.worst.slabs} m³ more than no fences after season {burials.worst.season}"
  if site.weathers == 1 { return "buries {field.name}, {worst}" }

  "buries {field.name} in {burials.count} of {site.weathers} weathers, "
    + "at worst {worst} with seed {site.seed_of(burials.worst_weather)}"
}

pub fn parting(parted: Parted) -> Text {
  plan = if parted.plan is some(name) { "under the plan \"{name}\"" } else { "with no fences" }
  what = match parted.mismatch.difference {
    :height(at, in_stet, in_rust) =>
      "at [{at.x}, {at.y}], the height in slabs is {in_stet} in Stet and {in_rust} in Rust"
    :cell_count(in_stet, in_rust) => "the map has {in_stet} cells in Stet and {in_rust} in Rust"
    :crossings(in_stet, in_rust) =>
      "at the edge, Stet counts {in_stet.blown_in} slabs in and {in_stet.blown_out} out, and Rust "
        + "counts {in_rust.blown_in} in and {in_rust.blown_out} out"
  }

  "the models parted in {wind.season_title(parted.mismatch.season)}, {plan}: {what}"
}
