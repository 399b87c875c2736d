// Which maps are saved for each plan. page.tests checks what's drawn on them, cell by cell.
import /src/picture
import /src/testing/command { run_on, saved_maps, village }
import /src/testing/sites { two_walls }

with command

const red_outline = "fill=\"none\" stroke=\"{picture.buried_place_color}\""

test "each plan has two maps, and the well is red only after the plans that bury it" {
  expect run_on(village) == 0
  sections = saved_maps().split_text("<section>").list()[1..]
  expect sections.map(section => section.count("<figure>")) == [2, 2, 2, 2, 2, 2]
  expect sections[0].starts_with("<h3>North wall (recommended)</h3>")
  expect sections[3].starts_with("<h3>Close hook (ruled out)</h3>")

  expect sections.map(section => section.count(red_outline)) == [0, 0, 0, 1, 1, 0]
  expect not sections[3].cut_text("</figure>").0.contains(red_outline)
}

test "a plan's third map has the well buried in its worst weather, where its After map doesn't" {
  expect run_on(two_walls(4).source()) == 0
  sections = saved_maps().split_text("<section>").list()[1..]
  expect sections.map(section => section.count("<figure>")) == [3, 3, 2]
  expect sections[1].starts_with("<h3>Near wall (ruled out)</h3>")

  figures = sections[1].split_text("<figure><figcaption>").list()[1..]
  expect figures.map(figure => figure.cut('<').0)
    == ["Before", "After 4 seasons with seed 28", "After 4 seasons with seed 29, its worst weather"]

  expect figures.map(figure => figure.count(red_outline)) == [0, 0, 1]
}
