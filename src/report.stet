// Puts a ranking, or the reason that there's none, into words. A slab is a cubic meter.
import unicode
import ./burial { FieldBurials, PlaceBurials }
import ./excess
import ./ranking { Entry, Ranking }
import ./site { Field, Place, Site, unfenced_name }
import ./study { Study }
import ./trial { Trial }
import ./verdict { Objection }
import ./weather { Parted }
import ./wind

pub fn text(study: Study, ranking: Ranking) -> Text uses nothing {
  parts = [
    agreement(study) + "\n",
    "Sand on the fields at the end, in cubic meters:\n" + aligned(ranking_rows(study, ranking)),
    conclusions(study, ranking).join("\n") + "\n",
    "All of the sand, in cubic meters:\n" + aligned(budget_rows(study, ranking)),
  ]

  parts.join("\n")
}

// The first column has names, and the rest have numbers.
fn aligned(rows: [List<Text>]) -> Text {
  unicode.format_table(rows, List.filled_by(rows[0].size, at => if at == 0 {
    :left
  } else {
    :right
  }))
}

pub fn agreement(study: Study) -> Text {
  "The Stet and Rust models agreed in every cell, each season for "
    + "{study.site.seasons.with_noun("season", "seasons")}."
}

// The first row has the headings. A plan that's ruled out has a dash in place of a rank.
pub fn ranking_rows(study: Study, ranking: Ranking) -> List<List<Text>> {
  var rows: List<List<Text>> = [["Plan", "Rank", "Brush"]]
  rows[0].append(study.site.fields.map(field => field.name) + ["In all", "Kept off"])
  for at, entry in ranking.entries {
    rank = if entry.objections.is_empty() { "{at + 1}" } else { "-" }
    name = study.site.plans[entry.plan].name
    rows.push(ranking_row(study, ranking, name, rank, study.weathers[0].fenced[entry.plan]))
  }

  rows.push(ranking_row(study, ranking, unfenced_name, "", study.weathers[0].unfenced))
  rows
}

fn ranking_row(study: Study, ranking: Ranking, name: Str, rank: Str, trial: Trial) -> List<Text> {
  total = verdict.sand_on_fields(study.site, trial)
  var row: List<Text> = [name, rank, "{trial.land.brush()}"]
  for field in study.site.fields { row.push("{excess.sand_on(field, trial)}") }
  row + ["{total}", "{ranking.unfenced_sand - total}"]
}

pub fn budget_rows(study: Study, ranking: Ranking) -> List<List<Text>> {
  var rows: List<List<Text>> = [["Plan", "At first", "Blown in", "Blown out", "At the end"]]
  for entry in ranking.entries {
    rows.push(budget_row(study.site.plans[entry.plan].name, study.weathers[0].fenced[entry.plan]))
  }

  rows + [budget_row(unfenced_name, study.weathers[0].unfenced)]
}

fn budget_row(name: Str, trial: Trial) -> List<Text> {
  sand = trial.sand
  [name, "{sand.first_total}", "{sand.blown_in}", "{sand.blown_out}", "{sand.heights.sum()}"]
}

// The recommendation, and then a sentence for each objection to a plan.
pub fn conclusions(study: Study, ranking: Ranking) -> List<Text> {
  var sentences: List<Text> = [recommendation(study, ranking)]
  for entry in ranking.entries {
    name = study.site.plans[entry.plan].name
    for objection in entry.objections {
      sentences.push("Ruled out: {name} {describe(study, entry, objection)}.")
    }
  }

  sentences
}

fn recommendation(study: Study, ranking: Ranking) -> Text {
  if ranking.recommended is some(plan) { return "Recommended: {study.site.plans[plan].name}." }

  if ranking.entries.any(entry => entry.objections.is_empty()) {
    "No plan is recommended, as none that's allowed does better than no fences."
  } else {
    "No plan is recommended, as every one is ruled out."
  }
}

fn describe(study: Study, entry: Entry, objection: Objection) -> Text {
  match objection {
    :buries_place(place, burials) => buried_place(study.site, place, burials)
    :buries_field(field, burials) => buried_field(study.site, field, burials)
    :fences_place(place) => "runs a fence over {place.name}"
    :needs_more_brush =>
      "needs {entry.brush} cells of brush, and there's enough for {study.site.brush}"
  }
}

fn buried_place(site: Site, place: Place, burials: PlaceBurials) -> Text {
  if site.weathers == 1 {
    if burials.unfenced_too == 0 { return "buries {place.name}" }
    return "leaves {place.name} buried, as it would be with no fences"
  }

  buried = "leaves {place.name} buried in {burials.count} of {site.weathers} weathers, "
    + "first with seed {site.seed_of(burials.first_weather)}"
  if burials.unfenced_too == 0 { return buried }
  "{buried}. With no fences it's buried in {burials.unfenced_too} of those"
}

fn buried_field(site: Site, field: Field, burials: FieldBurials) -> Text {
  worst = "with {burials.worst.slabs} m³ more than no fences after season {burials.worst.season}"
  if site.weathers == 1 { return "buries {field.name}, {worst}" }

  "buries {field.name} in {burials.count} of {site.weathers} weathers, "
    + "at worst {worst} with seed {site.seed_of(burials.worst_weather)}"
}

pub fn parting(parted: Parted) -> Text {
  plan = if parted.plan is some(name) { "under the plan \"{name}\"" } else { "with no fences" }
  what = match parted.mismatch.difference {
    :height(at, in_stet, in_rust) =>
      "at [{at.x}, {at.y}], the height in slabs is {in_stet} in Stet and {in_rust} in Rust"
    :cell_count(in_stet, in_rust) => "the map has {in_stet} cells in Stet and {in_rust} in Rust"
    :crossings(in_stet, in_rust) =>
      "at the edge, Stet counts {in_stet.blown_in} slabs in and {in_stet.blown_out} out, and Rust "
        + "counts {in_rust.blown_in} in and {in_rust.blown_out} out"
  }

  "the models parted in {wind.season_title(parted.mismatch.season)}, {plan}: {what}"
}
