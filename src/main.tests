// These tests run the real main on a simulated machine. Those in command/ do too, with a file for
// each subject, and share the helpers that are here.
import server/scenarios { CommandResult, run_command, start_command }
import ./model

const example: [u8] = embed "../example/wells.csv"
const example_report: [u8] = embed "../example/report.txt"
pub const header = "site,date,depth\n"
pub const three_days = "--start 05-01 --end 05-03 --depth 30 --days 3"
pub const one_day = "--start 05-01 --end 05-01 --depth 12 --days 1"

pub fn with_tool(scene: fn()) { scenarios.run(main, autostart: false, files: [], scene) }

// Runs the command with `log` on standard input, which is named after any logs in `arguments`.
// Expects it to succeed, and returns what it printed.
pub fn output_of(arguments: Str, log: Str) -> Text {
  ran = run_command("{arguments} -", input: log)
  expect ran.exit_code == 0 and ran.stderr == ""
  ran.stdout
}

// Returns just the lines of that output that give a verdict.
pub fn verdicts(arguments: Str, log: Str) -> List<Text> {
  output_of(arguments, log).split_text("\n\n").list()[1..].map(section => "{section.cut('\n').0}")
}

pub fn refusal(exit_code: u8, message: Str) -> CommandResult {
  CommandResult { exit_code, stderr: "hydroperiod: {message}\n" }
}

// Returns a row for each depth, from the date `first` on. A bar starts the next day, and a comma
// the next hour. A day with one reading is written without a time, and a day that's _ has no row.
pub fn rows_from(site: Str, first: Int, depths: Str) -> Text {
  var text = "", date = first
  for day in depths.split('|') {
    for hour, depth in day.split(',').list() {
      clock = if day.has(',') { " {hour}:00" } else { "" }
      if day != "_" { text += "{site},{model.date_text(date)}{clock},{depth}\n" }
    }

    date = model.next_date(date)
  }

  text
}

test "the example log gives the example report" with scenarios {
  with_tool(() => {
    scenarios.write_file("wells.csv", example)
    expect run_command("--start 05-01 --end 05-14 --depth 30 --days 7 wells.csv")
      == CommandResult { stdout: example_report.utf8_lossy() }
  })
}

test "a run can span logs, and sites are listed by name and then year" with scenarios {
  with_tool(() => {
    scenarios.write_file("first", "{header}B,2024-05-03,1\nB,2022-05-02,31\nB,2024-05-01,1\n")
    expect verdicts("{three_days} first", "depth,date,site\n1,2024-05-02,B\n,2024-01-01,A")
      == ["A, 2024: undetermined", "B, 2022: failed", "B, 2023: undetermined", "B, 2024: met"]
  })
}

test "each site gets its own years, and rows outside the season lengthen no run" with scenarios {
  log = header
    + rows_from("Marsh", 2022_0428, "8|8|8|8|8|20|8|8|8|8|8")
    + rows_from("Marsh", 2024_0501, "20|8|8|8|20")
    + rows_from("Pool", 2023_0501, "8|8|8|8|8")
  expected = """
    Growing season: 05-01 to 05-05
    Saturated: depth to water of 12 or less, in every reading of the day
    Required: 3 saturated days in a row

    Marsh, 2022: failed
      Season                2022-05-01 to 2022-05-05 (5 days)
      Days                  4 saturated, 1 not saturated, 0 missing
      Longest recorded run  2022-05-01 to 2022-05-02 (2 days)
      Longest possible run  2022-05-01 to 2022-05-02 (2 days)

    Marsh, 2023: undetermined
      Season                2023-05-01 to 2023-05-05 (5 days)
      Days                  0 saturated, 0 not saturated, 5 missing
      Longest recorded run  none
      Longest possible run  2023-05-01 to 2023-05-05 (5 days)
      Gap that matters      2023-05-01 to 2023-05-05 (5 days)

    Marsh, 2024: met
      Season                2024-05-01 to 2024-05-05 (5 days)
      Days                  3 saturated, 2 not saturated, 0 missing
      Longest recorded run  2024-05-02 to 2024-05-04 (3 days)

    Pool, 2023: met
      Season                2023-05-01 to 2023-05-05 (5 days)
      Days                  5 saturated, 0 not saturated, 0 missing
      Longest recorded run  2023-05-01 to 2023-05-05 (5 days)

    """

  with_tool(() => {
    expect output_of("--start 05-01 --end 05-05 --depth 12 --days 3", log) == expected
  })
}

test "a gap is only shown if it could change the verdict" with scenarios {
  log = header + rows_from("Sedge", 2024_0501, "|20|8|8||8|_|20")
  expected = """
    Growing season: 05-01 to 05-10
    Saturated: depth to water of 12.5 or less, in every reading of the day
    Required: 3 saturated days in a row

    Sedge, 2024: undetermined
      Season                2024-05-01 to 2024-05-10 (10 days)
      Days                  3 saturated, 2 not saturated, 5 missing
      Longest recorded run  2024-05-03 to 2024-05-04 (2 days)
      Longest possible run  2024-05-03 to 2024-05-07 (5 days)
      Gap that matters      2024-05-05 (1 day)

    """

  with_tool(() => {
    expect output_of("--start 05-01 --end 05-10 --depth 12.5 --days 3", log) == expected
  })
}

test "a log is read as a spreadsheet saves it" with scenarios {
  lines = [
    "\u{feff}Depth, Notes ,DATE, Site",
    "12,,2024-05-01 6:30, Oak Rise ",
    ",,,",
    "-1.5,ponded,2024-05-02T23:30:00-08:00,Oak Rise",
    "NaN,,2024-05-02 12:00,Oak Rise",
    "DRY,,2024-05-03T00:30:00+10:00,Oak Rise",
    "4,,2024-05-04,Oak Rise",
  ]
  with_tool(() => {
    expect output_of("--start 05-01 --end 05-04 --depth 12 --days 3 --table", lines.join("\r\n"))
      == "site,2024,2024 run\nOak Rise,failed,2\n"
  })
}

test "a reader that goes away ends the tool with 141" with scenarios {
  form = each("", "--table ")
  with_tool(() => {
    scenarios.write_file("wells.csv", example)
    process = start_command("{three_days} {form}wells.csv")
    process.close_output()
    expect process.wait_for_exit(1m) == 141
  })
}
