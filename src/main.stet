// dunes SITE MAPS
//
// Tries each fence plan in a site file on both dune models, ranks the plans, and draws their maps.
import cli
import file_details
import io
import system
import ./maps_file
import ./page
import ./ranking
import ./report
import ./site
import ./study { Study }
import ./trial { Trial }
import ./weather
import ./wind

// No ranking is made once a season has failed its checks.
claim before ranking.rank(_) { Trial.next_season never failed }

// The only file that's ever changed is the one named for the maps. That's a web page's name, and
// wasn't a link when it was checked. Nothing is written by a call that would follow a later one.
// maps_file.stet has the code, but a claim about the whole program has to be in this file.
claim never uses files except [files.read, file_details.with_parent, io.Folder.save]
claim never uses io.Folder.save except [maps_file.save_no_follow]

claim before maps_file.save_no_follow(path, _) {
  (any cli.read<Options>(_, _, _, _, _) returned options { path == options.maps.path() })
    and is_page_name(path.bytes)
    and last file_details.metadata(path, false) returned found
    and found?.kind != :link
}

spec fn is_page_name(name: [u8]) -> Bool {
  name.lower_ascii().ends_with(".html") or name.lower_ascii().ends_with(".htm")
}

// Ranks plans for brush fences by how much sand they keep off the fields.
data Options {
  site: cli.File,  // a JSON file with the land, the fields, the marked places and the plans
  maps: cli.File,  // the .html file to write, with maps from before and after each plan
}

Options is cli.Cli { site as "SITE", maps as "MAPS" }

table Cause       | exit_code: u8 {
  models_parted   | 1
  bad_input       | 2
  lost_output     | 3
  bad_rust_answer | 4
}

type Failure { cause: Cause, message: Text }

fn load_site(options: Options) -> site.Site {
  source = io.read(options.site.path()) catch e {
    fail Failure { cause: :bad_input, message: "{e}" }
  }

  site.parse(source) catch e {
    fail match e {
      site.Invalid(invalid) => Failure {
        cause: :bad_input,
        message: "{options.site}: {invalid.message}",
      }
      site.BadTerrain(_) => Failure {
        cause: :bad_rust_answer,
        message: "the Rust model invented impossible terrain",
      }
    }
  }
}

fn try_plans(site: site.Site) -> Study {
  study.run(site) catch e {
    (cause, why, seed) = match e {
      weather.Parted(parted) => (Cause.models_parted, report.parting(parted), parted.seed)
      wind.BadWind(bad) => (Cause.bad_rust_answer, bad.message(), bad.seed)
    }

    which = if site.weathers > 1 { " (in the weather with seed {seed})" } else { "" }
    fail Failure { cause, message: "no ranking, because {why}{which}" }
  }
}

spec fn is_this_run(results: Study, ranked: ranking.Ranking) -> Bool {
  last study.run returned studied
    and studied == results
    and last ranking.rank(results) returned made
    and made == ranked
}

fn run(options: Options) {
  // The study is of the site file that was named.
  claim before study.run(studied) {
    last io.read(options.site.path()) returned source and last site.parse(source) returned studied
  }

  // All that's printed or saved is the report and the maps for that study and its ranking. So after
  // a mismatch there's no report, and older maps are left alone.
  claim before report.text(results, ranked) { is_this_run(results, ranked) }
  claim before page.html(results, ranked) { is_this_run(results, ranked) }
  claim before io.write_stdout(bytes) { last report.text returned text and bytes == text.bytes }
  claim before maps_file.save_no_follow(path, bytes) {
    path == options.maps.path() and last page.html returned html and bytes == html.text().bytes
  }

  claim never uses Stdout except [io.write_stdout]
  claim if succeeds {
    maps_file.save_no_follow returned _ and io.write_stdout returned _
  }

  // Once the plans are ranked, nothing that goes wrong with the maps holds back the report.
  claim after ranking.rank(_) returned _ { io.write_stdout called }

  if maps_file.refusal(options.maps.path(), options.site.path()) is some(refusal) {
    fail Failure { cause: :bad_input, message: refusal.message(options.maps) }
  }

  results = try_plans(load_site(options))
  ranked = ranking.rank(results)
  var losses = List<Text>()
  maps_file.save_no_follow(options.maps.path(), page.html(results, ranked).text()) catch e {
    losses.push("the maps weren't saved: {e}")
  }

  io.write_stdout(report.text(results, ranked)) catch e {
    losses.push("the output is incomplete: {e}")
  }

  if not losses.is_empty() {
    fail Failure { cause: :lost_output, message: losses.join(", and ") }
  }
}

fn main() -> u8 {
  options = cli.read<Options>("dunes") catch e { return cli.report(e) }
  run(options) catch failure {
    return io.report(failure.cause.exit_code, "dunes: {system.unquoted_line(failure.message)}")
  }

  0
}
