// These tests run main on a simulated machine, while someone else changes its files.
import file_details
import io
import sim
import system
import server/scenarios { main_host, run_command, write_file }
import /src/main
import /src/testing/sites { Draft, Field, Plan }

const tiny = Draft {
  columns: 2,
  rows: 2,
  terrain: :invented(1),
  seed: 1,
  seasons: 1,
  brush: 0,
  fields: [Field { name: "Millet", from: (0, 0), to: (1, 1) }],
  plans: [Plan { name: "Nothing", fences: [] }],
}

test "no other file changes if the maps' name becomes a link, at any point in the run"
    with scenarios {
  scenarios.run(main.main, autostart: false, () => {
    write_file("site.json", tiny.source())
    write_file("notes.txt", "precious")
    others = main_host().edit_disk(disk => copy disk.files)
    if each(false, true) { write_file("maps.html", "older maps") }

    target = system.any_path(each("notes.txt", "site.json", "new.txt"))
    operation = each(1..=60)
    (ran, linked) = sim.pause_at_file_operation(
      operation,
      1m,
      () => run_command("site.json maps.html"),
      _ => {
        io.remove("maps.html") catch e { panic("{e}") }
        file_details.make_symlink(target, "maps.html") catch e { panic("{e}") }
      },
    )

    if operation == 60 { expect linked is none and ran.exit_code == 0 }  // So none was left out.

    var files = main_host().edit_disk(disk => copy disk.files)
    files.retain((name, _) => name != "maps.html")
    expect files == others
    expect ran.exit_code == 2 or ran.stdout.contains("All of the sand")
    expect (ran.exit_code == 3) == ran.stderr.contains("the maps weren't saved")
  })
}
