// Puts a ranking, or the reason that there's none, into words. A slab is a cubic meter.
//
// totals.stet works out the tables' numbers, and wording.stet has the phrases that depend on how
// many weathers were run.
import ./columns { aligned }
import ./ranking { Entry, Ranking, Trip }
import ./site { Site }
import ./study { Study }
import ./totals { Standing }
import ./verdict { Objection }
import ./weather { Parted }
import ./wind
import ./wording { Wording }

// The first row has the headings. A note explains any that aren't plain.
pub data Table { title: Text, rows: List<List<Text>>, note: Text? = none }

pub fn text(study: Study, ranking: Ranking) -> Text uses nothing {
  parts = [
    agreement(study) + "\n",
    ranking_table(study, ranking).printed(),
    conclusions(study, ranking).join("\n") + "\n",
    budget_table(study, ranking).printed(),
  ]

  parts.join("\n")
}

fn Table.printed(self) -> Text {
  "{@title}:\n" + aligned(@rows) + (@note.map(line => "{line}\n") else "")
}

pub fn agreement(study: Study) -> Text {
  seasons = study.site.seasons.with_noun("season", "seasons")
  "The Stet and Rust models agreed in every cell, each season for {seasons}"
    + "{Wording.for_site(study.site).which_weathers}."
}

pub fn ranking_table(study: Study, ranking: Ranking) -> Table {
  words = Wording.for_site(study.site)
  standings = totals.standings(study, ranking)
  var columns: List<List<Text>> = [
    column("Plan", standings, row => row.name),
    column("Rank", standings, row => rank_of(row)),
    column("Brush", standings, row => "{row.brush}"),
  ]

  for field in study.site.fields {
    columns.push(
      column(
        field.name,
        standings,
        row => words.sand_per_weather(totals.sand_on_field(study, row.plan, field)),
      )
    )
  }

  columns.push(column("In all", standings, row => words.sand_per_weather(row.in_all)))
  columns.push(column("Kept off", standings, row => words.sand_per_weather(row.kept_off)))

  title = "Sand on the fields at the end{words.averaged_over}, in cubic meters"
  if study.site.weathers == 1 { return Table { title, rows: rows_of(columns) } }

  // These two compare the weathers with each other.
  columns.push(column("At least", standings, row => "{totals.least_kept_off(study, row.plan)}"))
  columns.push(
    column("Burials", standings, row => "{totals.weathers_with_burial(study, row.plan)}")
  )
  note =
    "At least: the least kept off in any weather. Burials: weathers that bury a place or a field."
  Table { title, rows: rows_of(columns), note }
}

// A plan that's ruled out has a dash, and no fences has nothing.
fn rank_of(standing: Standing) -> Text {
  if standing.rank is some(rank) { "{rank}" } else if standing.plan is none { "" } else { "-" }
}

pub fn budget_table(study: Study, ranking: Ranking) -> Table {
  standings = totals.standings(study, ranking)
  budgets = standings.map(row => totals.budget(study, row.plan))
  columns = [
    column("Plan", standings, row => row.name),
    column("At first", budgets, row => "{row.at_first}"),
    column("Blown in", budgets, row => "{row.blown_in}"),
    column("Blown out", budgets, row => "{row.blown_out}"),
    column("At the end", budgets, row => "{row.at_end}"),
  ]

  over = Wording.for_site(study.site).added_up_over
  Table { title: "All of the sand{over}, in cubic meters", rows: rows_of(columns) }
}

// Returns the heading, and under it a cell for each row.
fn column<Row>(heading: Str, rows: [Row], cell: fn(Row) -> Text) -> List<Text> {
  var cells: List<Text> = [heading]
  for row in rows { cells.push(cell(row)) }
  cells
}

fn rows_of(columns: [List<Text>]) -> List<List<Text>> {
  List.filled_by(columns[0].size, at => columns.map(cells => copy cells[at]))
}

// The recommendation, any trip for more brush, a sentence for each objection to a plan, and then a
// warning if all of that rests on one weather.
pub fn conclusions(study: Study, ranking: Ranking) -> List<Text> {
  words = Wording.for_site(study.site)
  var sentences: List<Text> = [recommendation(study, ranking)]
  if ranking.trip is some(trip) {
    sentences.push(fetching(study.site, words, trip, ranking.recommended))
  }

  for entry in ranking.entries {
    name = study.site.plans[entry.plan].name
    for objection in entry.objections {
      sentences.push("Ruled out: {name} {describe(study.site, words, entry, objection)}.")
    }
  }

  if words.warning is some(warning) { sentences.push(warning) }
  sentences
}

fn recommendation(study: Study, ranking: Ranking) -> Text {
  if ranking.recommended is some(plan) { return "Recommended: {study.site.plans[plan].name}." }

  if ranking.entries.any(entry => entry.objections.is_empty()) {
    "No plan is recommended, as none that's allowed does better than no fences."
  } else {
    "No plan is recommended, as every one is ruled out."
  }
}

fn fetching(site: Site, words: Wording, trip: Trip, recommended: Size?) -> Text {
  cells = if trip.brush == 1 { "cell" } else { "cells" }
  rival = if recommended is some(plan) { site.plans[plan].name } else { "no fences" }
  saved = words.sand_per_weather(trip.sand_saved)
  "Fetch {trip.brush} more {cells} of brush and build {site.plans[trip.plan].name}, to keep "
    + "{saved} m³ more off the fields than {rival}{words.on_average}."
}

fn describe(site: Site, words: Wording, entry: Entry, objection: Objection) -> Text {
  match objection {
    :buries_place(place, burials) => words.buried_place(site, place, burials)
    :buries_field(field, burials) => words.buried_field(site, field, burials)
    :fences_place(place) => "runs a fence over {place.name}"
    :needs_more_brush => "needs {entry.brush} cells of brush, and there's enough for {site.brush}"
  }
}

pub fn parting(parted: Parted) -> Text {
  plan = if parted.plan is some(name) { "under the plan \"{name}\"" } else { "with no fences" }
  what = match parted.mismatch.difference {
    :height(at, in_stet, in_rust) =>
      "at [{at.x}, {at.y}], the height in slabs is {in_stet} in Stet and {in_rust} in Rust"
    :cell_count(in_stet, in_rust) => "the map has {in_stet} cells in Stet and {in_rust} in Rust"
    :crossings(in_stet, in_rust) =>
      "at the edge, Stet counts {in_stet.blown_in} slabs in and {in_stet.blown_out} out, and Rust "
        + "counts {in_rust.blown_in} in and {in_rust.blown_out} out"
  }

  "the models parted in {wind.season_title(parted.mismatch.season)}, {plan}: {what}"
}
