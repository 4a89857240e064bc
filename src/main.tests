// These tests run the real main on a simulated machine. Those in command/ do too, with a file for
// each subject, and share the helpers that are here.
import random
import server/scenarios { CommandResult, run_command, start_command }
import ./model { Criteria, Entry }

const example: [u8] = embed "../example/wells.csv"
const example_report: [u8] = embed "../example/report.txt"
pub const header = "site,date,depth\n"
pub const three_days = "--start 05-01 --end 05-03 --depth 30 --days 3"
pub const one_day = "--start 05-01 --end 05-01 --depth 12 --days 1"

pub fn with_tool(scene: fn()) { scenarios.run(main, autostart: false, files: [], scene) }

// Runs the command with `log` on standard input, which is named after any logs in `arguments`.
// Expects it to succeed, and returns what it printed.
pub fn output_of(arguments: Str, log: Str) -> Text {
  ran = run_command("{arguments} -", input: log)
  expect ran.exit_code == 0 and ran.stderr == ""
  ran.stdout
}

// Returns just the lines of that output that give a verdict.
pub fn verdicts(arguments: Str, log: Str) -> List<Text> {
  output_of(arguments, log).split_text("\n\n").list()[1..].map(section => "{section.cut('\n').0}")
}

pub fn refusal(exit_code: u8, message: Str) -> CommandResult {
  CommandResult { exit_code, stderr: "hydroperiod: {message}\n" }
}

test "the example log gives the example report" with scenarios {
  with_tool(() => {
    scenarios.write_file("wells.csv", example)
    expect run_command("--start 05-01 --end 05-14 --depth 30 --days 7 wells.csv")
      == CommandResult { stdout: example_report.utf8_lossy() }
  })
}

test "a run can span logs, and sites are listed by name and then year" with scenarios {
  with_tool(() => {
    scenarios.write_file("first", "{header}B,2024-05-03,1\nB,2022-05-02,31\nB,2024-05-01,1\n")
    expect verdicts("{three_days} first", "depth,date,site\n1,2024-05-02,B\n,2024-01-01,A")
      == ["A, 2024: undetermined", "B, 2022: failed", "B, 2023: undetermined", "B, 2024: met"]
  })
}

test "--year chooses the years, and no site is left out of one" with scenarios {
  with_tool(() => {
    log = "{header}A,2022-05-02,40\nA,2023-05-02,40\nB,2024-05-02,40\n"
    expect verdicts("{three_days} --year 2024 --year 2022 --year 2024", log)
      == ["A, 2022: failed", "A, 2024: undetermined", "B, 2022: undetermined", "B, 2024: failed"]
  })
}

test "--year takes ranges, and a year that's named twice counts once" with scenarios {
  with_tool(() => {
    log = "{header}A,2021-05-02,40\nA,2022-05-02,40\n"
    expect verdicts("{three_days} --year 2022 --year 2019..2020 --year 2020..2020", log)
      == ["A, 2019: undetermined", "A, 2020: undetermined", "A, 2022: failed"]
  })
}

test "a range that's malformed, runs backward or leaves the calendar is refused" with scenarios {
  malformed = ["2022..", "..2024", "..", "2022...2024", "2022..=2024", "2022-2024", "1..2..3", "x"]
  with_tool(() => {
    for range in malformed[..] + ["2024..2022", "9999", "2024..9999", "-1", "-1..2024"] {
      expect run_command("{three_days} --year {range} -") == refusal(
        2,
        "--year must be a year from 0 to 9998, or a range from one to a later one, such as 2015..2024 (see --help)",
      )
    }
  })
}

test "criteria that make no sense are refused" with scenarios {
  with_tool(() => {
    expect run_command("--start 05-01 --end 05-03 --depth -30 --days 3 -") == refusal(
      2,
      "--depth: can't be negative, since depth is measured down from the ground (see --help)",
    )
    expect run_command("--start 05-01 --end 05-03 --depth 30 --days 0 -")
      == refusal(2, "--days must be at least 1 (see --help)")
    expect run_command("--start 04-31 --end 05-03 --depth 30 --days 3 -")
      == refusal(2, "--start must be a month and a day, such as 04-15 (see --help)")
  })
}

test "a reader that goes away ends the tool with 141" with scenarios {
  form = each("", "--table ")
  with_tool(() => {
    scenarios.write_file("wells.csv", example)
    process = start_command("{three_days} {form}wells.csv")
    process.close_output()
    expect process.wait_for_exit(1m) == 141
  })
}

// The model's season is the four days from 12-30 to 01-02, with a day to spare on each side.
const model_dates = [
  "2023-12-29", "2023-12-30", "2023-12-31", "2024-01-01", "2024-01-02", "2024-01-03",
]

type Offset = Int where 0 <= it <= 5
type FewDays = Int where 1 <= it <= 5
type Well = east | west

table Cell | text: Str | letter: Str {
  ponded   | "-4"      | "W"
  at_limit | "30.0"    | "W"
  too_deep | "30.01"   | "."
  dry_well | "dry"     | "."
  blank    | ""        | ""
}

fn model_verdict(rows: [(Well, Offset, Cell)], well: Well, required: Int) -> Str {
  var letters = ""
  for offset in 1..=4 {
    seen = rows.filter(row => row.0 == well and row.1 == offset).map(row => row.2.letter).join("")
    letters += if seen == "" { "?" } else if seen.contains(".") { "." } else { "W" }
  }

  run = "W".repeat(required)
  if letters.contains(run) { return "met" }
  if letters.replace("?", "W").contains(run) { "undetermined" } else { "failed" }
}

test "verdicts match a simple model, whichever way round the rows come" (
  rows: List<(Well, Offset, Cell)>,
  required: FewDays,
) with scenarios {
  lines = ["east,2023-12-30,", "west,2023-12-30,"].map(line => "{line}")
    + rows.map(((well, offset, cell)) => "{well.name},{model_dates[offset]},{cell.text}")
  expected = Well.all.map(well => "{well.name}, 2023-2024: {model_verdict(rows, well, required)}")
  with_tool(() => {
    for ordered in [lines, lines.reversed()] {
      found = verdicts(
        "--start 12-30 --end 01-02 --depth 30 --days {required}",
        header + ordered.join("\n"),
      )
      expect found.filter(line => line.contains("2023-2024")) == expected
    }
  })
}

fn entry(site: Str, date: Int, cell: Cell) -> Entry {
  Entry { site, date, cell: cell.text, letter: cell.letter }
}

// Shuffles the rows, deals them out to a file and standard input, whose columns are in different
// orders, and compares all that the program prints with the model's report.
fn expect_model_report(entries: [Entry], criteria: Criteria, edit rng: random.Rng) {
  var shuffled = copy entries, file = "{header}", input = "depth,notes,date,site\n"
  rng.shuffle(edit shuffled)
  for row in shuffled {
    date = model.date_text(row.date)
    if rng.below(2) == 0 {
      file += "{row.site},{date},{row.cell}\n"
    } else {
      input += "{row.cell},x,{date} 23:59, {row.site} \n"
    }
  }

  season = "--start {model.day_text(criteria.start)} --end {model.day_text(criteria.end)}"
  years = criteria.years.map(year => "--year {year} ").join("")
  rule = if criteria.uses_mean { "--daily-mean " } else { "" }

  // A log that was dealt no row would be refused.
  logs = if file == header { "-" } else if input.lines().size == 1 { "log" } else { "log -" }
  options = "{season} {years}{rule}--depth 30 --days {criteria.required} {logs}"
  scenarios.write_file("log", file)
  expect_both_forms(options, input, entries, criteria)
  if criteria.years.is_empty() { return }

  years_met = 1 + rng.below(Set.of(criteria.years).size)
  expect_both_forms("{options} --years-met {years_met}", input, entries, Criteria {
    ..criteria,
    years_met,
  })
}

fn expect_both_forms(options: Str, input: Str, entries: [Entry], criteria: Criteria) {
  as_report = run_command(options, input: input)
  as_table = run_command("{options} --table", input: input)
  expect as_report == CommandResult { stdout: model.expected_report(entries, criteria) }
  expect as_table == CommandResult { stdout: model.expected_table(entries, criteria) }
  expect_agreement(as_report.stdout, as_table.stdout)
}

// Without the model, checks that each section of a report says what the table's cells do.
fn expect_agreement(report_text: Str, table_text: Str) {
  rows = table_text.lines().map(line => line.split(',').list())
  for section in report_text.split_text("\n\n").list()[1..] {
    lines = section.lines()
    (site, some(rest)) = lines[0].cut_text(", ") else panic("a section names its site")
    (year, some(answer)) = rest.cut_text(": ") else panic("a section has a verdict")
    row = rows.first_where(cells => cells[0] == site) else panic("the table has each site")
    column = rows[0].find(year) else panic("the table has each year")
    expect row[column] == answer
    if year == "overall" {
      expect lines[1].contains(" {row[column - 1]} met,")
    } else {
      run = row[column + 1]
      expect lines[3].contains(if run == "0" { "none" } else { "({run} day" })
    }
  }
}

// These touch the end of a month, February 29 and New Year in each way that a season can.
const short_seasons = [
  (505, 505),
  (427, 505),
  (225, 304),
  (229, 305),
  (224, 229),
  (229, 229),
  (1227, 1231),
  (101, 106),
  (1228, 104),
  (1231, 101),
]

test "the whole report matches the model, for short seasons" (seed: u64) with scenarios {
  var rng = random.new(seed)
  with_tool(() => {
    for (start, end) in short_seasons {
      // 2000 and 2024 are leap years, but 2100 isn't.
      first_year = [998, 1999, 2023, 2099][rng.below(4)]
      years = List.filled_by(max(rng.below(8) - 4, 0), _ => first_year - 1 + rng.below(5))
      criteria = Criteria { start, end, required: 1 + rng.below(5), years }

      // Each site has rows in some of three years, in the season and for days on both sides of it.
      var entries: List<Entry> = [entry("Fen", first_year * 10000 + 701, :blank)]
      for site in ["Marsh", "Marsh 2", "marsh"] {
        for year in first_year..first_year + 3 {
          if rng.below(3) == 0 { continue }
          wider = Criteria {
            ..criteria,
            start: if start == 101 { 1230 } else { start - 2 },
            end: if end == 1231 { 102 } else { end + 2 },
          }

          for date in wider.dates(year) {
            for _ in 0..[0, 1, 1, 2][rng.below(4)] {
              cell = if rng.below(2) == 0 { Cell.at_limit } else { Cell.all[rng.below(5)] }
              entries.push(entry(site, date, cell))
            }
          }
        }
      }

      expect_model_report(entries, criteria, edit rng)
    }
  })
}

test "the whole report matches the model, for seasons of up to a year" (seed: u64) with scenarios {
  var rng = random.new(seed)
  days = model.dates_between(2024_0101, 2024_1231).map(date => date % 10000)
  with_tool(() => {
    for (start, end) in [(101, 1231), (301, 229), (days[rng.below(366)], days[rng.below(366)])] {
      year = 2023 + rng.below(2)
      criteria = Criteria { start, end, required: 7 + rng.below(60), years: [year] }

      // The model tries every outcome, so few days can be missing. They fall on dry days, since
      // those are what end the runs.
      var entries = List<Entry>(), lost = 0
      for date in model.dates_between(year * 10000 + 101, (year + 1) * 10000 + 1231) {
        if rng.below(12) > 0 {
          entries.push(entry("Marsh", date, :ponded))
        } else if lost < 5 and rng.below(3) == 0 and criteria.dates(year).has(date) {
          lost += 1
        } else {
          entries.push(entry("Marsh", date, :too_deep))
        }
      }

      expect_model_report(entries, criteria, edit rng)
    }
  })
}

// Returns a row for each depth, from the date `first` on. A bar starts the next day, and a comma
// the next hour. A day with one reading is written without a time, and a day that's _ has no row.
pub fn rows_from(site: Str, first: Int, depths: Str) -> Text {
  var text = "", date = first
  for day in depths.split('|') {
    for hour, depth in day.split(',').list() {
      clock = if day.has(',') { " {hour}:00" } else { "" }
      if day != "_" { text += "{site},{model.date_text(date)}{clock},{depth}\n" }
    }

    date = model.next_date(date)
  }

  text
}

const two_of_three_years =
  "--start 05-01 --end 05-04 --depth 12 --days 3 --year 2022..2024 --years-met 2"

fn three_sites() -> Text {
  header
    + rows_from("Cattail", 2022_0501, "8|8|8|20")
    + rows_from("Cattail", 2024_0501, "20|8|8|8")
    + rows_from("Oak Rise", 2022_0501, "8|8|20|8")
    + rows_from("Oak Rise", 2023_0501, "8||8|20")
    + rows_from("Oak Rise", 2024_0501, "_|20")
    + rows_from("Sedge", 2023_0501, "8|8|8|8")
    + rows_from("Sedge", 2024_0501, "8|_|8|20")
}

test "each site's years are followed by its overall verdict" with scenarios {
  expected = """
    Growing season: 05-01 to 05-04
    Saturated: depth to water of 12 or less, in every reading of the day
    Required: 3 saturated days in a row
    Overall: met in at least 2 of 3 years

    Cattail, 2022: met
      Season                2022-05-01 to 2022-05-04 (4 days)
      Days                  3 saturated, 1 not saturated, 0 missing
      Longest recorded run  2022-05-01 to 2022-05-03 (3 days)

    Cattail, 2023: undetermined
      Season                2023-05-01 to 2023-05-04 (4 days)
      Days                  0 saturated, 0 not saturated, 4 missing
      Longest recorded run  none
      Longest possible run  2023-05-01 to 2023-05-04 (4 days)
      Gap that matters      2023-05-01 to 2023-05-04 (4 days)

    Cattail, 2024: met
      Season                2024-05-01 to 2024-05-04 (4 days)
      Days                  3 saturated, 1 not saturated, 0 missing
      Longest recorded run  2024-05-02 to 2024-05-04 (3 days)

    Cattail, overall: met
      Years                 2 met, 0 failed, 1 undetermined

    Oak Rise, 2022: failed
      Season                2022-05-01 to 2022-05-04 (4 days)
      Days                  3 saturated, 1 not saturated, 0 missing
      Longest recorded run  2022-05-01 to 2022-05-02 (2 days)
      Longest possible run  2022-05-01 to 2022-05-02 (2 days)

    Oak Rise, 2023: undetermined
      Season                2023-05-01 to 2023-05-04 (4 days)
      Days                  2 saturated, 1 not saturated, 1 missing
      Longest recorded run  2023-05-01 (1 day)
      Longest possible run  2023-05-01 to 2023-05-03 (3 days)
      Gap that matters      2023-05-02 (1 day)

    Oak Rise, 2024: failed
      Season                2024-05-01 to 2024-05-04 (4 days)
      Days                  0 saturated, 1 not saturated, 3 missing
      Longest recorded run  none
      Longest possible run  2024-05-03 to 2024-05-04 (2 days)

    Oak Rise, overall: failed
      Years                 0 met, 2 failed, 1 undetermined

    Sedge, 2022: undetermined
      Season                2022-05-01 to 2022-05-04 (4 days)
      Days                  0 saturated, 0 not saturated, 4 missing
      Longest recorded run  none
      Longest possible run  2022-05-01 to 2022-05-04 (4 days)
      Gap that matters      2022-05-01 to 2022-05-04 (4 days)

    Sedge, 2023: met
      Season                2023-05-01 to 2023-05-04 (4 days)
      Days                  4 saturated, 0 not saturated, 0 missing
      Longest recorded run  2023-05-01 to 2023-05-04 (4 days)

    Sedge, 2024: undetermined
      Season                2024-05-01 to 2024-05-04 (4 days)
      Days                  2 saturated, 1 not saturated, 1 missing
      Longest recorded run  2024-05-01 (1 day)
      Longest possible run  2024-05-01 to 2024-05-03 (3 days)
      Gap that matters      2024-05-02 (1 day)

    Sedge, overall: undetermined
      Years                 1 met, 0 failed, 2 undetermined
      Still needed          1 year
      Year that matters     2024 (needs 1 missing day wet)
      Year that matters     2022 (needs 3 missing days wet)

    """

  with_tool(() => {
    expect output_of(two_of_three_years, three_sites()) == expected
  })
}

test "winters count as one year each, and only the chosen ones count" with scenarios {
  log = header
    + rows_from("Marsh", 2019_1227, "8|_|_|_|8|20|8|8|_|8")
    + rows_from("Marsh", 2020_1227, "8|_|20|8|_|8|_|8|20|20")
    + rows_from("Marsh", 2021_1227, "8|8|8|8|8|8|8|8|8|8")
    + rows_from("Marsh", 2022_1227, "20|20|20|20|20|20|8|8|8|_|8|8")
  years = "--year 2022 --year 2019..2020 --year 2020..2020 --years-met 2"
  expected = """
    Growing season: 12-27 to 01-05
    Saturated: depth to water of 12 or less, in every reading of the day
    Required: 4 saturated days in a row
    Overall: met in at least 2 of 3 years

    Marsh, 2019-2020: undetermined
      Season                2019-12-27 to 2020-01-05 (10 days)
      Days                  5 saturated, 1 not saturated, 4 missing
      Longest recorded run  2020-01-02 to 2020-01-03 (2 days)
      Longest possible run  2019-12-27 to 2019-12-31 (5 days)
      Gap that matters      2019-12-28 to 2019-12-30 (3 days)
      Gap that matters      2020-01-04 (1 day)

    Marsh, 2020-2021: undetermined
      Season                2020-12-27 to 2021-01-05 (10 days)
      Days                  4 saturated, 3 not saturated, 3 missing
      Longest recorded run  2020-12-27 (1 day)
      Longest possible run  2020-12-30 to 2021-01-03 (5 days)
      Gap that matters      2020-12-31 (1 day)
      Gap that matters      2021-01-02 (1 day)

    Marsh, 2022-2023: undetermined
      Season                2022-12-27 to 2023-01-05 (10 days)
      Days                  3 saturated, 6 not saturated, 1 missing
      Longest recorded run  2023-01-02 to 2023-01-04 (3 days)
      Longest possible run  2023-01-02 to 2023-01-05 (4 days)
      Gap that matters      2023-01-05 (1 day)

    Marsh, overall: undetermined
      Years                 0 met, 0 failed, 3 undetermined
      Still needed          2 years
      Year that matters     2019-2020 (needs 1 missing day wet)
      Year that matters     2022-2023 (needs 1 missing day wet)
      Year that matters     2020-2021 (needs 2 missing days wet)

    """

  with_tool(() => {
    expect output_of("--start 12-27 --end 01-05 --depth 12 --days 4 {years}", log) == expected
  })
}

test "a year with no rows still fails if its season is too short" with scenarios {
  options = "--start 02-27 --end 03-01 --depth 12 --days 4 --year 2020..2022 --years-met 2"
  expected = """
    Growing season: 02-27 to 03-01
    Saturated: depth to water of 12 or less, in every reading of the day
    Required: 4 saturated days in a row
    Overall: met in at least 2 of 3 years

    Fen, 2020: met
      Season                2020-02-27 to 2020-03-01 (4 days)
      Days                  4 saturated, 0 not saturated, 0 missing
      Longest recorded run  2020-02-27 to 2020-03-01 (4 days)

    Fen, 2021: failed
      Season                2021-02-27 to 2021-03-01 (3 days)
      Days                  0 saturated, 0 not saturated, 3 missing
      Longest recorded run  none
      Longest possible run  2021-02-27 to 2021-03-01 (3 days)

    Fen, 2022: failed
      Season                2022-02-27 to 2022-03-01 (3 days)
      Days                  0 saturated, 0 not saturated, 3 missing
      Longest recorded run  none
      Longest possible run  2022-02-27 to 2022-03-01 (3 days)

    Fen, overall: failed
      Years                 1 met, 2 failed, 0 undetermined

    """

  with_tool(() => {
    expect output_of(options, header + rows_from("Fen", 2020_0227, "8|8|8|8")) == expected
  })
}

table BadYearsMet | options: Str                                  | message: Str {
  no_years        | "--years-met 1"                               | "needs --year to choose the years"
  too_many        | "--year 2023..2024 --year 2024 --years-met 3" | "can't be more than the number of years that --year chooses"
  zero            | "--year 2024 --years-met 0"                   | "must be at least 1"
  negative        | "--year 2024 --years-met -1"                  | "must be at least 1"
  fraction        | "--year 2023..2024 --years-met 1.5"           | "has to be an integer"
  twice           | "--year 2024 --years-met 1 --years-met 1"     | "was given twice"
}

test "a --years-met that doesn't fit the years is refused before any log is read" with scenarios {
  form = each("", "--table ")
  with_tool(() => {
    for bad in BadYearsMet.all {
      expect run_command("{three_days} {bad.options} {form}-", input: "not a log")
        == refusal(2, "--years-met {bad.message} (see --help)")
    }
  })
}

test "the table has a row for each site, with its overall verdict" with scenarios {
  pond = `"Pond, ""east"""`
  log = three_sites()
    + rows_from(pond, 2021_0501, "8|8|8|8")
    + rows_from(pond, 2022_0501, "8|8|8|8")
    + rows_from(pond, 2023_0501, "20|20|20|20")
  expected = """
    site,2022,2022 run,2023,2023 run,2024,2024 run,years met,overall
    Cattail,met,3,undetermined,0,met,3,2,met
    Oak Rise,failed,2,undetermined,1,failed,0,0,failed
    "Pond, ""east""\",met,4,failed,0,undetermined,0,1,undetermined
    Sedge,undetermined,0,met,4,undetermined,1,1,undetermined

    """

  with_tool(() => {
    expect output_of("{two_of_three_years} --table", log) == expected
  })
}

test "without --year, the table judges every site in the years of all of them" with scenarios {
  log = header + rows_from("MW-2", 2021_1231, "8|8|8") + rows_from("MW-10", 2023_1231, "8|20|8")
  expected = """
    site,2021-2022,2021-2022 run,2022-2023,2022-2023 run,2023-2024,2023-2024 run
    MW-10,undetermined,0,undetermined,0,failed,1
    MW-2,met,3,undetermined,0,undetermined,0

    """

  with_tool(() => {
    expect output_of("--start 12-31 --end 01-02 --depth 12 --days 3 --table", log) == expected
  })
}

test "a name in the table is quoted only for a comma or a quote" with scenarios {
  cell = each("Río Seco", "#4", "=A1", "-1", "a;b", "Bob's", `\.`, `"a,b"`, `"2"" pipe"`)
  with_tool(() => {
    expect output_of("{three_days} --table", header + rows_from(cell, 2024_0501, "8|8|8"))
      == "site,2024,2024 run\n{cell},met,3\n"
  })
}

test "an afternoon's dip ends a run, unless days are judged by their means" with scenarios {
  options = "--start 05-01 --end 05-04 --depth 12 --days 3"
  log = header + rows_from("MW-1", 2024_0501, "8,9,11,9|10,11,13,11|10,11,14,12|11,13,16,14")
  by_mean = """
    Growing season: 05-01 to 05-04
    Saturated: depth to water of 12 or less, as the mean of the day's readings
    Required: 3 saturated days in a row

    MW-1, 2024: met
      Season                2024-05-01 to 2024-05-04 (4 days)
      Days                  3 saturated, 1 not saturated, 0 missing
      Longest recorded run  2024-05-01 to 2024-05-03 (3 days)

    """

  by_every_reading = """
    Growing season: 05-01 to 05-04
    Saturated: depth to water of 12 or less, in every reading of the day
    Required: 3 saturated days in a row

    MW-1, 2024: failed
      Season                2024-05-01 to 2024-05-04 (4 days)
      Days                  1 saturated, 3 not saturated, 0 missing
      Longest recorded run  2024-05-01 (1 day)
      Longest possible run  2024-05-01 (1 day)

    """

  with_tool(() => {
    expect output_of("{options} --daily-mean", log) == by_mean
    expect output_of(options, log) == by_every_reading
  })
}

test "a mean isn't rounded, and standing water counts as negative" with scenarios {
  log = header
    + rows_from("At the limit", 2024_0501, "10,14|12")
    + rows_from("Just deeper", 2024_0501, "10,14|12,12.008")
    + rows_from("Ponded", 2024_0501, "-4,26|-2,-1")
  expected = """
    Growing season: 05-01 to 05-02
    Saturated: depth to water of 12 or less, as the mean of the day's readings
    Required: 2 saturated days in a row

    At the limit, 2024: met
      Season                2024-05-01 to 2024-05-02 (2 days)
      Days                  2 saturated, 0 not saturated, 0 missing
      Longest recorded run  2024-05-01 to 2024-05-02 (2 days)

    Just deeper, 2024: failed
      Season                2024-05-01 to 2024-05-02 (2 days)
      Days                  1 saturated, 1 not saturated, 0 missing
      Longest recorded run  2024-05-01 (1 day)
      Longest possible run  2024-05-01 (1 day)

    Ponded, 2024: met
      Season                2024-05-01 to 2024-05-02 (2 days)
      Days                  2 saturated, 0 not saturated, 0 missing
      Longest recorded run  2024-05-01 to 2024-05-02 (2 days)

    """

  with_tool(() => {
    expect output_of("--start 05-01 --end 05-02 --depth 12 --days 2 --daily-mean", log) == expected
  })
}

test "a mean leaves out missing readings, and a dry well spoils it" with scenarios {
  options = "--start 05-01 --end 05-06 --depth 12 --days 3 --daily-mean --missing -9999"
  log = header + rows_from("Sedge", 2024_0501, "2,2,dry|9,,13|NA,-9999|14,8|-9999,15,,11|11")
  expected = """
    Growing season: 05-01 to 05-06
    Saturated: depth to water of 12 or less, as the mean of the day's readings
    Required: 3 saturated days in a row

    Sedge, 2024: undetermined
      Season                2024-05-01 to 2024-05-06 (6 days)
      Days                  3 saturated, 2 not saturated, 1 missing
      Longest recorded run  2024-05-02 (1 day)
      Longest possible run  2024-05-02 to 2024-05-04 (3 days)
      Gap that matters      2024-05-03 (1 day)

    """

  with_tool(() => { expect output_of(options, log) == expected })
}

test "every reading weighs the same, whatever its time and whichever log has it" with scenarios {
  first = """
    Oak Rise,2024-05-01 00:00,9
    Oak Rise,2024-05-01 00:10,9
    Oak Rise,2024-05-01 00:20,9
    Oak Rise,2024-05-01 12:00,19
    Oak Rise,2024-05-02 06:00,15
    Oak Rise,2024-05-03 06:00,10
    """

  second = """
    Oak Rise,2024-05-02 18:00,8
    Oak Rise,2024-05-03 06:00,10
    Oak Rise,2024-05-03 18:00,15
    """

  expected = """
    Growing season: 05-01 to 05-03
    Saturated: depth to water of 12 or less, as the mean of the day's readings
    Required: 3 saturated days in a row

    Oak Rise, 2024: met
      Season                2024-05-01 to 2024-05-03 (3 days)
      Days                  3 saturated, 0 not saturated, 0 missing
      Longest recorded run  2024-05-01 to 2024-05-03 (3 days)

    """

  with_tool(() => {
    scenarios.write_file("first", header + first)
    scenarios.write_file("second", header + second)
    expect run_command("--start 05-01 --end 05-03 --depth 12 --days 3 --daily-mean first second")
      == CommandResult { stdout: expected }
  })
}

test "the table and the overall verdict go by the means too" with scenarios {
  options = "--start 05-01 --end 05-03 --depth 12 --days 2 --year 2022..2024 --years-met 2"
  log = header
    + rows_from("Cattail", 2022_0501, "9,13|10,13|8,15")
    + rows_from("Cattail", 2024_0501, "11,15|9,14|7,9")
    + rows_from("Oak Rise", 2022_0501, "9,13|11,14|9,13")
    + rows_from("Oak Rise", 2023_0501, "9,13|10,13")
    + rows_from("Oak Rise", 2024_0501, "10,13")
    + rows_from("Oak Rise", 2024_0503, "20,22")
  expected = """
    site,2022,2022 run,2023,2023 run,2024,2024 run,years met,overall
    Cattail,met,3,undetermined,0,met,2,2,met
    Oak Rise,failed,1,met,2,undetermined,1,1,undetermined

    """

  with_tool(() => {
    expect output_of("{options} --daily-mean --table", log) == expected
  })
}

test "--daily-mean takes no value, and the help warns of overlapping downloads" with scenarios {
  with_tool(() => {
    expect run_command("{three_days} --daily-mean=yes -")
      == refusal(2, "--daily-mean doesn't take a value (see --help)")
    help = run_command("--help").stdout.lines()
    expect help.any(line => {
      line.starts_with("  --daily-mean  ") and line.contains("overlapping downloads count twice")
    })
  })
}

// Most depths are so near the limit of 30 that a day's mean is often exactly that.
fn reading_near_limit(site: Str, date: Int, edit rng: random.Rng) -> Entry {
  if rng.below(5) == 0 { return entry(site, date, Cell.all[rng.below(5)]) }
  cell = ["29.7", "29.8", "29.9", "29.99", "30", "30.01", "30.1", "30.2", "64"][rng.below(9)]
  Entry { site, date, cell, letter: if cell.starts_with("29") or cell == "30" { "W" } else { "." } }
}

test "the whole report matches the model under either rule, with many readings a day" (seed: u64)
    with scenarios {
  var rng = random.new(seed), entries: List<Entry> = [entry("Fen", 2023_1230, :blank)]
  for site in ["Marsh", "Pool"] {
    for year in 2022..=2024 {
      for date in model.dates_between(year * 10000 + 1228, (year + 1) * 10000 + 104) {
        for _ in 0..rng.below(6) { entries.push(reading_near_limit(site, date, edit rng)) }
      }
    }
  }

  years = List.filled_by(rng.below(4), _ => 2021 + rng.below(4))
  criteria = Criteria { start: 1229, end: 103, required: 1 + rng.below(4), years }
  with_tool(() => {
    for uses_mean in [false, true] {
      expect_model_report(entries, Criteria { ..criteria, uses_mean }, edit rng)
    }
  })
}

test "--daily-mean takes no saturated day away, and leaves the same days missing" (seed: u64)
    with scenarios {
  // In a season of one day, a site's verdict says what that day counts as.
  options = "--start 05-01 --end 05-01 --depth 30 --days 1 --table"
  var rng = random.new(seed), log = "{header}"
  for site in 0..40 {
    for _ in 0..=rng.below(4) {
      log += "{site},2024-05-01,{reading_near_limit("", 0, edit rng).cell}\n"
    }
  }

  with_tool(() => {
    by_mean = output_of("{options} --daily-mean", log).lines().map(line => "{line}")
    for at, was in output_of(options, log).lines() {
      expect by_mean[at] == was or by_mean[at] == was.replace("failed,0", "met,1")
    }
  })
}
