// The command's main job. The tests in end_to_end/ run it too, with a file for each other subject.
import ./testing/command { report_on, run_on, village, village_report }

with command

test "the example is ranked, and the plan that buries the well isn't recommended" {
  expect report_on(village) == village_report
  expect Stdout.out.contains("Recommended: North wall.")
  expect Stdout.out.contains("Ruled out: Close hook buries the well.")
}

test "a mistake in the site file is reported" {
  expect run_on(village.replace("[20, 19]", "[48, 20]")) == 2 and Stdout.out == ""
  expect Log.lines[0].contains(`"the well" has the point [48, 20]`)
}
