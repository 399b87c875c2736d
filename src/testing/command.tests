// Runs the whole command on a fake disk.
import /src/main

with command

pub const village: [u8] = embed "../../examples/village.json"

// This report is a file, since the scripts in test/ read it too.
pub const village_report: Str = embed "../../test/expected/village.txt"

// Returns the exit code.
pub fn run_on(source: [u8]) -> u8 {
  Fs.files["site.json"] = source
  Env.arguments = ["site.json", "maps.html"]
  main.main()
}

// The run has to succeed, and be the test's first.
pub fn report_on(source: [u8]) -> Text {
  expect run_on(source) == 0
  Stdout.out.utf8_lossy()
}

// Runs the command on the files that are there. It has to exit with 2, print no report and change
// no file. Returns its message.
pub fn refusal_of(site_name: Str, maps_name: Str) -> Text {
  before = copy Fs.files
  Env.arguments = [site_name, maps_name]
  expect main.main() == 2 and Stdout.out == "" and Fs.files == before
  Log.lines.join("\n")
}

pub fn saved_maps() -> Text { Fs.files["maps.html"].utf8_lossy() }
