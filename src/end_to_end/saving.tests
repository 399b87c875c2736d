// Where the maps may be saved, and what happens when they or the report can't be written.
// saving_races.tests has the test that needs a whole simulated machine.
import file_details
import io
import system
import /src/main
import /src/old_model { OldModel }
import /src/testing/command { refusal_of, run_on, village, village_report }
import /src/testing/sites { neighbors, two_walls }

with command

// The name

test "the maps' name may end in .htm, and in capitals" {
  Fs.files["south.json"] = neighbors(1).source().bytes
  Env.arguments = ["south.json", "SOUTH.HTM"]
  expect main.main() == 0 and Fs.files.has("SOUTH.HTM")
  expect Stdout.out.utf8_lossy() == """
    The Stet and Rust models agreed in every cell, each season for 8 seasons.

    Sand on the fields at the end, in cubic meters:
    Plan        Rank  Brush  Amina's millet  Issa's millet  In all  Kept off
    Between        1      9             115            125     240        47
    Short wall     2      4             144            122     266        21
    No fences             0             165            122     287         0

    Recommended: Between.
    Warning: only one weather was tried, and another may bury a place or a field. Before you build, set "weathers" to 20 or more.

    All of the sand, in cubic meters:
    Plan        At first  Blown in  Blown out  At the end
    Between          224       670        372         522
    Short wall       224       670        392         502
    No fences        224       670        367         527

    """
}

test "the maps never replace the site file" {
  name = each("site.json", "site.html")
  Fs.files[name] = village
  Env.arguments = [name, each(name, "./{name}")]
  expect main.main() == 2 and Fs.files[name] == village
}

test "a site file that has a page's name is said to be why the maps are refused" {
  Fs.files["site.html"] = two_walls(none).source().bytes
  expect refusal_of("site.html", "./site.html") == "dunes: the maps would replace the site file"
}

test "a second site file is refused as a name for the maps, before any sand is moved" {
  Fs.files["north.json"] = neighbors(6).source().bytes
  Fs.files["south.json"] = neighbors(1).source().bytes
  before = copy Fs.files
  Env.arguments = ["north.json", each("south.json", "maps.html.json")]
  expect main.main() == 2 and Stdout.out == "" and Fs.files == before
  expect Log.lines[0].contains("must end in .html") and OldModel.run_season.calls.is_empty()
}

test "a link to a second site file is refused, though its name ends in .html" {
  Fs.files["south.json"] = neighbors(1).source().bytes
  file_details.make_symlink("south.json", "maps.html")
  expect run_on(neighbors(6).source()) == 2
    and Stdout.out == ""
    and Fs.files["south.json"] == neighbors(1).source().bytes
  expect Log.lines[0].contains("is a link") and OldModel.run_season.calls.is_empty()
}

table Piece | text: Str | is_page: Bool {
  html      | ".html"   | true
  htm       | ".htm"    | true
  upper     | ".HTM"    | true
  mixed     | ".hTmL"   | true
  json      | ".json"   | false
  no_dot    | "-html"   | false
  longer    | ".htmlx"  | false
  shorter   | ".ht"     | false
  dot       | "."       | false
  space     | " "       | false
}

// What has the maps' name before the run.
type Holder = nothing | older_file | link_to_file | link_to_page | broken_link

test "a run changes no file but the page that was named" (
  start: List<Piece>,
  end: Piece,
  holder: Holder,
) {
  name = "maps" + (start.first_items(2) + [end]).map(piece => piece.text).join("")
  Fs.files["site.json"] = neighbors(1).source().bytes
  for other in ["other.json", "other.html"] { Fs.files[other] = "mine" }
  path = system.any_path(name)
  match holder {
    :nothing => {}
    :older_file => Fs.files[name] = "mine"
    :link_to_file => file_details.make_symlink("other.json", path)
    :link_to_page => file_details.make_symlink("other.html", path)
    :broken_link => file_details.make_symlink("new.json", path)
  }

  var expected = copy Fs.files
  Env.arguments = ["site.json", name]
  if end.is_page and holder is :nothing | :older_file {
    expect main.main() == 0 and Fs.files[name].starts_with("<!doctype html>")
    expected[name] = Fs.files[name]
  } else {
    expect main.main() == 2 and Stdout.out == "" and OldModel.run_season.calls.is_empty()
  }

  expect Fs.files == expected
}

// The folder

test "the maps are saved in a folder, and its other files are left alone" {
  Fs.files["site.json"] = village
  Fs.files["out/notes.txt"] = "precious"
  Env.arguments = ["site.json", "out/maps.html"]
  expect main.main() == 0 and Stdout.out == village_report.bytes
  expect Fs.files["out/maps.html"].contains("<h3>North wall (recommended)</h3>")
  expect Fs.files["out/notes.txt"] == "precious"
}

test "a folder that's given as the maps' name is called one, though it doesn't end in .html" {
  Fs.files["site.json"] = two_walls(none).source().bytes
  Fs.files["out/notes.txt"] = "mine\n"
  expect refusal_of("site.json", "out") == "dunes: out is a folder, and the maps need a file's name"
}

test "a slip in the maps' folder is refused before any sand is moved" {
  Fs.files["site.json"] = village
  Fs.files["maps.html/notes.txt"] = "precious"
  before = copy Fs.files
  name = each("tpm/maps.html", "site.json/maps.html", "maps.html")
  Env.arguments = ["site.json", name]
  expect main.main() == 2 and Stdout.out == "" and OldModel.run_season.calls.is_empty()
  expect Log.lines[0].contains(name) and Log.lines[0].contains("folder")
  expect Fs.files == before and not Fs.is_folder("tpm")
}

// Ways to the maps' folder, on the disk that the next test sets up.
table Route      | text: Str      | is_folder: Bool {
  here           | ""             | true
  folder         | "out/"         | true
  link_to_folder | "linked/"      | true
  down_and_up    | "out/../"      | true
  from_the_root  | "/here/out//"  | true
  missing        | "tpm/"         | false
  missing_below  | "linked/a/b/"  | false
  file           | "site.json/"   | false
  below_a_file   | "site.json/a/" | false
  link_to_file   | "to_file/"     | false
  broken_link    | "broken/"      | false
  link_to_itself | "circle/"      | false
}

test "the maps are either saved, or refused at once for their folder" {
  Fs.files["site.json"] = neighbors(1).source().bytes
  for folder in ["old", "old.html", "out/old", "out/old.html"] {
    io.make_folders(system.any_path(folder))
  }

  file_details.make_symlink("out", "linked")
  file_details.make_symlink("site.json", "to_file")
  file_details.make_symlink("tpm", "broken")
  file_details.make_symlink("circle", "circle")
  before = io.walk(".", _ => true).size

  (route, end) = (each(Route.all), each("maps.html", "old.html", "old.html/", "old", "."))
  name = route.text + end
  Env.arguments = ["site.json", name]
  if route.is_folder and end == "maps.html" {
    expect main.main() == 0 and io.read(system.any_path(name)).starts_with("<!doctype html>")
  } else {
    expect main.main() == 2 and Stdout.out == "" and OldModel.run_season.calls.is_empty()
    expect Log.lines[0].contains(name) and Log.lines[0].contains("folder")
    expect io.walk(".", _ => true).size == before
  }
}

// Trouble once the run has begun

test "a full disk loses the maps, but not the report" {
  Fs.free_bytes = 0
  expect run_on(village) == 3
    and Stdout.out == village_report.bytes
    and not Fs.files.has("maps.html")
  expect Log.lines[0].contains("the maps weren't saved")
}

test "a report that couldn't be printed isn't a success" {
  Stdout.lost = true
  expect run_on(village) == 3 and Log.lines[0].contains("the output is incomplete")
}

test "if the maps and the report are both lost, the message has both" {
  Fs.free_bytes = 0
  Stdout.lost = true
  expect run_on(neighbors(1).source()) == 3 and Log.lines[0].contains("the maps weren't saved")
  expect Log.lines[0].contains("the output is incomplete")
}
