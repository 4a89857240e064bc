// These tests run the real main on a simulated machine. Those in command/ do too, with a file for
// each subject, and share the helpers that are here.
import server/scenarios { CommandResult, run_command, start_command }
import ./model

const example: [u8] = embed "../example/wells.csv"
const example_report: [u8] = embed "../example/report.txt"
pub const header = "site,date,depth\n"
pub const three_days = "--start 05-01 --end 05-03 --depth 30 --days 3"
pub const one_day = "--start 05-01 --end 05-01 --depth 12 --days 1"

pub fn with_tool(scene: fn()) { scenarios.run(main, autostart: false, files: [], scene) }

// Runs the command with `log` on standard input, which is named after any logs in `arguments`.
// Expects it to succeed, and returns what it printed.
pub fn output_of(arguments: Str, log: Str) -> Text {
  ran = run_command("{arguments} -", input: log)
  expect ran.exit_code == 0 and ran.stderr == ""
  ran.stdout
}

// Returns just the lines of that output that give a verdict.
pub fn verdicts(arguments: Str, log: Str) -> List<Text> {
  output_of(arguments, log).split_text("\n\n").list()[1..].map(section => "{section.cut('\n').0}")
}

pub fn refusal(exit_code: u8, message: Str) -> CommandResult {
  CommandResult { exit_code, stderr: "hydroperiod: {message}\n" }
}

// Returns a row for each depth, from the date `first` on. A bar starts the next day, and a comma
// the next hour. A day with one reading is written without a time, and a day that's _ has no row.
pub fn rows_from(site: Str, first: Int, depths: Str) -> Text {
  var text = "", date = first
  for day in depths.split('|') {
    for hour, depth in day.split(',').list() {
      clock = if day.has(',') { " {hour}:00" } else { "" }
      if day != "_" { text += "{site},{model.date_text(date)}{clock},{depth}\n" }
    }

    date = model.next_date(date)
  }

  text
}

test "the example log gives the example report" with scenarios {
  with_tool(() => {
    scenarios.write_file("wells.csv", example)
    expect run_command("--start 05-01 --end 05-14 --depth 30 --days 7 wells.csv")
      == CommandResult { stdout: example_report.utf8_lossy() }
  })
}

test "a run can span logs, and sites are listed by name and then year" with scenarios {
  with_tool(() => {
    scenarios.write_file("first", "{header}B,2024-05-03,1\nB,2022-05-02,31\nB,2024-05-01,1\n")
    expect verdicts("{three_days} first", "depth,date,site\n1,2024-05-02,B\n,2024-01-01,A")
      == ["A, 2024: undetermined", "B, 2022: failed", "B, 2023: undetermined", "B, 2024: met"]
  })
}

test "a reader that goes away ends the tool with 141" with scenarios {
  form = each("", "--table ")
  with_tool(() => {
    scenarios.write_file("wells.csv", example)
    process = start_command("{three_days} {form}wells.csv")
    process.close_output()
    expect process.wait_for_exit(1m) == 141
  })
}
