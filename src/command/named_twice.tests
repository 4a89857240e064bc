// A file counts once, however often it's named.
import file_details
import system
import server/scenarios { CommandResult, run_command }
import /src/main { header, one_day, with_tool }

type Download = first | copy_of_first | second

// The ways to name a file. Each is what comes before the file's own name.
table Route   | prefix: Str {
  plain       | "logs/"
  dotted      | "./logs/"
  roundabout  | "logs/../logs//"
  absolute    | "/here/logs/"
  symlink     | "soft-"
  two_links   | "softer-"
  folder_link | "shortcut/"
  hard_link   | "hard-"
}

fn make_routes() {
  scenarios.main_host().edit_disk(disk => {
    with Fs, Disk, FileInfo, FileControl = edit disk {
      file_details.make_symlink("logs", "shortcut")
      for file in Download.all {
        real = system.any_path("logs/{file.name}")
        soft = system.any_path("soft-{file.name}")
        file_details.make_symlink(real, soft)
        file_details.make_symlink(soft, system.any_path("softer-{file.name}"))
        file_details.make_hard_link(real, system.any_path("hard-{file.name}"))
      }
    } catch e {
      panic("a test's links can be made: {e}")
    }
  })
}

test "a log that's named twice is averaged in once" with scenarios {
  expected = """
    Growing season: 05-01 to 05-01
    Saturated: depth to water of 12 or less, as the mean of the day's readings
    Required: 1 saturated day

    A, 2024: failed
      Season                2024-05-01 (1 day)
      Days                  0 saturated, 1 not saturated, 0 missing
      Longest recorded run  none
      Longest possible run  none

    """

  with_tool(() => {
    scenarios.write_file("a.csv", "{header}A,2024-05-01,10\n")
    scenarios.write_file("b.csv", "{header}A,2024-05-01,15\n")
    expect run_command("{one_day} --daily-mean a.csv a.csv b.csv ./a.csv")
      == CommandResult { stdout: expected }
  })
}

test "a copy is another log, and a row with a missing reading is a row" with scenarios {
  log = "site,date,depth,note\r\nA,2024-05-01,10,\"Saw frogs, newts, and 2\"\" of rain\"\r\n"
  with_tool(() => {
    scenarios.write_file("a.csv", log)
    scenarios.write_file("copy/a.csv", log)
    scenarios.write_file("b.csv", "{header}A,2024-05-01,15\n")
    scenarios.write_file("c.csv", "{header}C,2024-05-01,\n")
    expect run_command("{one_day} --daily-mean --table a.csv copy/a.csv b.csv c.csv")
      == CommandResult { stdout: "site,2024,2024 run\nA,met,1\nC,undetermined,0\n" }
  })
}

test "each file that's named counts exactly once, however it's named" (
  namings: List<(Route, Download)>,
) with scenarios {
  // Standard input has a depth of 12 + n for each site n, and a file has 11. So site n is met
  // exactly when n or more files were averaged in.
  sites = [1, 2, 3, 4]
  input = header + sites.map(site => "{site},2024-05-01,{12 + site}\n").join("")
  rows = sites.map(site => "{site},2024-05-01,11\n")
  file_count = Set.of(namings.map(((_, file)) => file.name)).size
  expected = sites.map(site => if site <= file_count { "{site},met,1" } else { "{site},failed,0" })
  logs = namings.map(((route, file)) => "{route.prefix}{file.name} ").join("")
  with_tool(() => {
    scenarios.write_file("logs/first", header + rows.join(""))
    scenarios.write_file("logs/copy_of_first", header + rows.join(""))
    scenarios.write_file("logs/second", header + rows.reversed().join(""))
    make_routes()
    expect run_command("{one_day} --daily-mean --table {logs}-", input: input)
      == CommandResult { stdout: "site,2024,2024 run\n{expected.join("\n")}\n" }
  })
}
