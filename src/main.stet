// dunes SITE MAPS
//
// Tries each fence plan in a site file on both dune models, ranks the plans, and draws their maps.
import cli
import file_details
import io
import system
import ./page
import ./ranking
import ./report
import ./site
import ./study { Study }
import ./trial { Trial }
import ./weather
import ./wind

// No ranking is made once a season has failed its checks.
claim before ranking.rank(_) { Trial.next_season never failed }

// The only file that's ever changed is the one named for the maps. That's a web page's name, and
// wasn't a link when it was checked. Nothing is written by a call that would follow a later one.
claim never uses files except [files.read, file_details.with_parent, io.Folder.save]
claim never uses io.Folder.save except [save_no_follow]

claim before save_no_follow(path, _) {
  (any cli.read<Options>(_, _, _, _, _) returned options { path == options.maps.path() })
    and is_page_name(path.bytes)
    and last file_details.metadata(path, false) returned found
    and found?.kind != :link
}

spec fn is_page_name(name: [u8]) -> Bool {
  name.lower_ascii().ends_with(".html") or name.lower_ascii().ends_with(".htm")
}

// Ranks plans for brush fences by how much sand they keep off the fields.
data Options {
  site: cli.File,  // a JSON file with the land, the fields, the marked places and the plans
  maps: cli.File,  // the .html file to write, with maps from before and after each plan
}

Options is cli.Cli { site as "SITE", maps as "MAPS" }

table Cause       | exit_code: u8 {
  models_parted   | 1
  bad_input       | 2
  lost_output     | 3
  bad_rust_answer | 4
}

type Failure { cause: Cause, message: Text }

fn load_site(options: Options) -> site.Site {
  source = io.read(options.site.path()) catch e {
    fail Failure { cause: :bad_input, message: "{e}" }
  }

  site.parse(source) catch e {
    fail match e {
      site.Invalid(invalid) => Failure {
        cause: :bad_input,
        message: "{options.site}: {invalid.message}",
      }
      site.BadTerrain(_) => Failure {
        cause: :bad_rust_answer,
        message: "the Rust model invented impossible terrain",
      }
    }
  }
}

fn try_plans(site: site.Site) -> Study {
  study.run(site) catch e {
    (cause, why, seed) = match e {
      weather.Parted(parted) => (Cause.models_parted, report.parting(parted), parted.seed)
      wind.BadWind(bad) => (Cause.bad_rust_answer, bad.message(), bad.seed)
    }

    which = if site.weathers > 1 { " (in the weather with seed {seed})" } else { "" }
    fail Failure { cause, message: "no ranking, because {why}{which}" }
  }
}

// The maps are saved last, and replace whatever has their name. So a slip in typing it mustn't cost
// the whole run, or any other file.
fn check_maps_name(options: Options) {
  maps = options.maps.path()

  // The limits don't let the folder be looked up by its own name, but it can be opened as for a
  // save.
  file_details.with_parent(maps, (_, _) => {}) catch e {
    fail Failure { cause: :bad_input, message: "can't open the maps' folder for {e.unquoted()}" }
  }

  (is_site, found) = (
    io.is_same_file(options.site.path(), maps),
    file_details.metadata(maps, false),
  ) catch e {
    fail Failure { cause: :bad_input, message: "{e}" }
  }

  if found?.kind == :folder {
    fail Failure {
      cause: :bad_input,
      message: "{options.maps} is a folder, and the maps need a file's name",
    }
  }

  name = maps.encoded().lower_ascii()
  if not (name.ends_with(".html") or name.ends_with(".htm")) {
    fail Failure {
      cause: :bad_input,
      message: "{options.maps}: the maps' name must end in .html or .htm",
    }
  }

  if is_site {
    fail Failure { cause: :bad_input, message: "the maps would replace the site file" }
  }

  if found?.kind == :link {
    fail Failure {
      cause: :bad_input,
      message: "{options.maps} is a link, so the maps would replace a file with another name",
    }
  }
}

// `io.save` would write through a link, which may appear at any time. A Folder follows none.
fn save_no_follow(path: Path, bytes: [u8]) {
  claim before file_details.with_parent(opened, _) { opened == path }
  claim before io.Folder.save(_, _, saved) { saved == bytes }
  claim if succeeds { io.Folder.save returned _ }

  file_details.with_parent(path, (folder, name) => folder.save(name, bytes))
}

spec fn is_this_run(results: Study, ranked: ranking.Ranking) -> Bool {
  last study.run returned studied
    and studied == results
    and last ranking.rank(results) returned made
    and made == ranked
}

fn run(options: Options) {
  // The study is of the site file that was named.
  claim before study.run(studied) {
    last io.read(options.site.path()) returned source and last site.parse(source) returned studied
  }

  // All that's printed or saved is the report and the maps for that study and its ranking. So after
  // a mismatch there's no report, and older maps are left alone.
  claim before report.text(results, ranked) { is_this_run(results, ranked) }
  claim before page.html(results, ranked) { is_this_run(results, ranked) }
  claim before io.write_stdout(bytes) { last report.text returned text and bytes == text.bytes }
  claim before save_no_follow(path, bytes) {
    path == options.maps.path() and last page.html returned html and bytes == html.text().bytes
  }

  claim never uses Stdout except [io.write_stdout]
  claim if succeeds { save_no_follow returned _ and io.write_stdout returned _ }

  // Once the plans are ranked, nothing that goes wrong with the maps holds back the report.
  claim after ranking.rank(_) returned _ { io.write_stdout called }

  check_maps_name(options)
  results = try_plans(load_site(options))
  ranked = ranking.rank(results)
  var losses = List<Text>()
  save_no_follow(options.maps.path(), page.html(results, ranked).text()) catch e {
    losses.push("the maps weren't saved: {e}")
  }

  io.write_stdout(report.text(results, ranked)) catch e {
    losses.push("the output is incomplete: {e}")
  }

  if not losses.is_empty() {
    fail Failure { cause: :lost_output, message: losses.join(", and ") }
  }
}

fn main() -> u8 {
  options = cli.read<Options>("dunes") catch e { return cli.report(e) }
  run(options) catch failure {
    return io.report(failure.cause.exit_code, "dunes: {system.unquoted_line(failure.message)}")
  }

  0
}
