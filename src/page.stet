// The report as one HTML file that needs no network, with maps from before and after each plan.
import markup
import ./picture { Label, Shade }
import ./ranking { Ranking }
import ./report
import ./site { Site, unfenced_name }
import ./study { Study }
import ./trial { Trial }
import ./verdict

const style: Html = embed "style.html"

pub fn html(study: Study, ranking: Ranking) -> Html uses nothing {
  labels = picture.labels_of(study.site)
  var sections = List<Html>()
  for entry in ranking.entries {
    status = if ranking.recommended == entry.plan {
      " (recommended)"
    } else if entry.objections.is_empty() {
      ""
    } else {
      " (ruled out)"
    }

    name = study.site.plans[entry.plan].name
    sections.push(maps_of(study, labels, name + status, entry.plan))
  }

  sections.push(maps_of(study, labels, unfenced_name, none))

  (ranks, budget) = (report.ranking_table(study, ranking), report.budget_table(study, ranking))
  var paragraphs = List<Html>()
  if ranks.note is some(note) { paragraphs.push("<p>{note}</p>") }
  for sentence in report.conclusions(study, ranking) { paragraphs.push("<p>{sentence}</p>") }

  """
    <!doctype html>
    <html lang="en"><meta charset="utf-8"><meta name="viewport" content="width=device-width">
    <title>Dunes season by season</title>
    {style}
    <h1>Dunes season by season</h1>
    <p>{report.agreement(study)}</p>
    <h2>{ranks.title}</h2>
    {table_of(ranks.rows)}
    {paragraphs}
    <h2>Maps</h2>
    <p>North is up, and a cell is 2 m square. A line runs from each number to a dot in its field or
    place, and the key under each map has the names.</p>
    {legend()}
    {sections}
    <h2>{budget.title}</h2>
    {table_of(budget.rows)}
    </html>

    """
}

// `plan` is none for the land with no fences.
fn maps_of(study: Study, labels: [Label], heading: Str, plan: Size?) -> Html {
  site = study.site
  first = study.weathers[0].trial(plan)
  var figures: List<Html> = [
    figure(labels, Trial.start(first.land, first.seed), "Before"),
    figure(labels, first, after(site, first)),
  ]

  if site.weathers > 1 and plan is some(at) {
    worst = study.weathers[verdict.worst_weather(site, study.weathers, at)].fenced[at]
    figures.push(figure(labels, worst, "{after(site, worst)}, its worst weather"))
  }

  "<section><h3>{heading}</h3>\n{figures}</section>"
}

fn after(site: Site, trial: Trial) -> Text {
  seasons = "After {trial.seasons_run.with_noun("season", "seasons")}"
  if site.weathers == 1 { seasons } else { "{seasons} with seed {trial.seed}" }
}

fn figure(labels: [Label], trial: Trial, caption: Str) -> Html {
  "<figure><figcaption>{caption}</figcaption>{picture.draw(labels, trial, caption)}</figure>\n"
}

fn legend() -> Html {
  sand = Shade.all.map(shade => key(shade.color, shade.label))
  marks = [
    key(picture.fence_color, "fence"),
    key(picture.buried_fence_color, "buried fence"),
    key(picture.field_color, "field"),
    key(picture.place_color, "marked place"),
    key(picture.buried_place_color, "marked place that was buried at some time"),
  ]

  "<p>Depth of sand, from: {sand}</p><p>{marks[..]}</p>"
}

fn key(color: Str, label: Str) -> Html {
  "<span class='key'><svg width='14' height='14'><rect width='14' height='14' fill='{color}'/></svg> {label}</span> "
}

// The first row has the headings.
fn table_of(rows: [List<Text>]) -> Html {
  var lines = List<Html>()
  for at, row in rows {
    var cells = List<Html>()
    for cell in row {
      cells.push(if at == 0 { "<th>{cell}</th>" } else { "<td>{cell}</td>" })
    }

    lines.push("<tr>{cells}</tr>")
  }

  "<table>{lines}</table>"
}
