// Runs the command on generated logs, and compares its answers with a model's and with each other.
import random
import server/scenarios { CommandResult, run_command }
import /src/main { header, output_of, verdicts, with_tool }
import /src/model { Criteria, Entry, max_depth }

// The season of `simple_verdict` is the four days from 12-30 to 01-02, with a day to spare on each
// side.
const simple_dates = [
  "2023-12-29", "2023-12-30", "2023-12-31", "2024-01-01", "2024-01-02", "2024-01-03",
]

// These touch the end of a month, February 29 and New Year in each way that a season can.
const short_seasons = [
  (505, 505),
  (427, 505),
  (225, 304),
  (229, 305),
  (224, 229),
  (229, 229),
  (1227, 1231),
  (101, 106),
  (1228, 104),
  (1231, 101),
]

type Offset = Int where 0 <= it <= 5
type FewDays = Int where 1 <= it <= 5
type Well = east | west

table Cell | text: Str {
  ponded   | "-4"
  at_limit | "30.0"
  too_deep | "30.01"
  dry_well | "dry"
  blank    | ""
}

// A second, smaller model, which gives only a verdict.
fn simple_verdict(rows: [(Well, Offset, Cell)], well: Well, required: Int) -> Str {
  var letters = ""
  for offset in 1..=4 {
    seen = rows.filter(row => row.0 == well and row.1 == offset).map(row => row.2)
    has_dry = seen.any(cell => cell is :too_deep | :dry_well)
    letters += if seen.all(cell => cell is :blank) { "?" } else if has_dry { "." } else { "W" }
  }

  run = "W".repeat(required)
  if letters.contains(run) { return "met" }
  if letters.replace("?", "W").contains(run) { "undetermined" } else { "failed" }
}

fn entry(site: Str, date: Int, cell: Cell) -> Entry { Entry { site, date, cell: cell.text } }

// Most depths are so near the model's limit that a day's mean is often exactly that.
fn reading_near_limit(site: Str, date: Int, edit rng: random.Rng) -> Entry {
  if rng.below(5) == 0 { return entry(site, date, Cell.all[rng.below(5)]) }
  cell = ["29.7", "29.8", "29.9", "29.99", "30", "30.01", "30.1", "30.2", "64"][rng.below(9)]
  Entry { site, date, cell }
}

// Shuffles the rows, deals them out to a file and standard input, whose columns are in different
// orders, and compares all that the program prints with the model's report.
fn expect_model_report(entries: [Entry], criteria: Criteria, edit rng: random.Rng) {
  var shuffled = copy entries, file = "{header}", input = "depth,notes,date,site\n"
  rng.shuffle(edit shuffled)
  for row in shuffled {
    date = model.date_text(row.date)
    if rng.below(2) == 0 {
      file += "{row.site},{date},{row.cell}\n"
    } else {
      input += "{row.cell},x,{date} 23:59, {row.site} \n"
    }
  }

  season = "--start {model.day_text(criteria.start)} --end {model.day_text(criteria.end)}"
  years = criteria.years.map(year => "--year {year} ").join("")
  rule = if criteria.uses_mean { "--daily-mean " } else { "" }

  // A log that was dealt no row would be refused.
  logs = if file == header { "-" } else if input.lines().size == 1 { "log" } else { "log -" }
  options = "{season} {years}{rule}--depth {max_depth} --days {criteria.required} {logs}"
  scenarios.write_file("log", file)
  expect_both_forms(options, input, entries, criteria)
  if criteria.years.is_empty() { return }

  years_met = 1 + rng.below(Set.of(criteria.years).size)
  expect_both_forms("{options} --years-met {years_met}", input, entries, Criteria {
    ..criteria,
    years_met,
  })
}

fn expect_both_forms(options: Str, input: Str, entries: [Entry], criteria: Criteria) {
  as_report = run_command(options, input: input)
  as_table = run_command("{options} --table", input: input)
  expect as_report == CommandResult { stdout: model.expected_report(entries, criteria) }
  expect as_table == CommandResult { stdout: model.expected_table(entries, criteria) }
  expect_agreement(as_report.stdout, as_table.stdout)
}

// Without the model, checks that each section of a report says what the table's cells do.
fn expect_agreement(report_text: Str, table_text: Str) {
  rows = table_text.lines().map(line => line.split(',').list())
  for section in report_text.split_text("\n\n").list()[1..] {
    lines = section.lines()
    (site, some(rest)) = lines[0].cut_text(", ") else panic("a section names its site")
    (year, some(answer)) = rest.cut_text(": ") else panic("a section has a verdict")
    row = rows.first_where(cells => cells[0] == site) else panic("the table has each site")
    column = rows[0].find(year) else panic("the table has each year")
    expect row[column] == answer
    if year == "overall" {
      expect lines[1].contains(" {row[column - 1]} met,")
    } else {
      run = row[column + 1]
      expect lines[3].contains(if run == "0" { "none" } else { "({run} day" })
    }
  }
}

test "verdicts match a simple model, whichever way round the rows come" (
  rows: List<(Well, Offset, Cell)>,
  required: FewDays,
) with scenarios {
  lines = ["east,2023-12-30,", "west,2023-12-30,"].map(line => "{line}")
    + rows.map(((well, offset, cell)) => "{well.name},{simple_dates[offset]},{cell.text}")
  expected = Well.all.map(well => "{well.name}, 2023-2024: {simple_verdict(rows, well, required)}")
  with_tool(() => {
    for ordered in [lines, lines.reversed()] {
      found = verdicts(
        "--start 12-30 --end 01-02 --depth {max_depth} --days {required}",
        header + ordered.join("\n"),
      )
      expect found.filter(line => line.contains("2023-2024")) == expected
    }
  })
}

test "the whole report matches the model, for short seasons" (seed: u64) with scenarios {
  var rng = random.new(seed)
  with_tool(() => {
    for (start, end) in short_seasons {
      // 2000 and 2024 are leap years, but 2100 isn't.
      first_year = [998, 1999, 2023, 2099][rng.below(4)]
      years = List.filled_by(max(rng.below(8) - 4, 0), _ => first_year - 1 + rng.below(5))
      criteria = Criteria { start, end, required: 1 + rng.below(5), years }

      // Each site has rows in some of three years, in the season and for days on both sides of it.
      var entries: List<Entry> = [entry("Fen", first_year * 10000 + 701, :blank)]
      for site in ["Marsh", "Marsh 2", "marsh"] {
        for year in first_year..first_year + 3 {
          if rng.below(3) == 0 { continue }
          wider = Criteria {
            ..criteria,
            start: if start == 101 { 1230 } else { start - 2 },
            end: if end == 1231 { 102 } else { end + 2 },
          }

          for date in wider.dates(year) {
            for _ in 0..[0, 1, 1, 2][rng.below(4)] {
              cell = if rng.below(2) == 0 { Cell.at_limit } else { Cell.all[rng.below(5)] }
              entries.push(entry(site, date, cell))
            }
          }
        }
      }

      expect_model_report(entries, criteria, edit rng)
    }
  })
}

test "the whole report matches the model, for seasons of up to a year" (seed: u64) with scenarios {
  var rng = random.new(seed)
  days = model.dates_between(2024_0101, 2024_1231).map(date => date % 10000)
  with_tool(() => {
    for (start, end) in [(101, 1231), (301, 229), (days[rng.below(366)], days[rng.below(366)])] {
      year = 2023 + rng.below(2)
      criteria = Criteria { start, end, required: 7 + rng.below(60), years: [year] }

      // The model tries every outcome, so few days can be missing. They fall on dry days, since
      // those are what end the runs.
      var entries = List<Entry>(), lost = 0
      for date in model.dates_between(year * 10000 + 101, (year + 1) * 10000 + 1231) {
        if rng.below(12) > 0 {
          entries.push(entry("Marsh", date, :ponded))
        } else if lost < 5 and rng.below(3) == 0 and criteria.dates(year).has(date) {
          lost += 1
        } else {
          entries.push(entry("Marsh", date, :too_deep))
        }
      }

      expect_model_report(entries, criteria, edit rng)
    }
  })
}

test "the whole report matches the model under either rule, with many readings a day" (seed: u64)
    with scenarios {
  var rng = random.new(seed), entries: List<Entry> = [entry("Fen", 2023_1230, :blank)]
  for site in ["Marsh", "Pool"] {
    for year in 2022..=2024 {
      for date in model.dates_between(year * 10000 + 1228, (year + 1) * 10000 + 104) {
        for _ in 0..rng.below(6) { entries.push(reading_near_limit(site, date, edit rng)) }
      }
    }
  }

  years = List.filled_by(rng.below(4), _ => 2021 + rng.below(4))
  criteria = Criteria { start: 1229, end: 103, required: 1 + rng.below(4), years }
  with_tool(() => {
    for uses_mean in [false, true] {
      expect_model_report(entries, Criteria { ..criteria, uses_mean }, edit rng)
    }
  })
}

test "--daily-mean takes no saturated day away, and leaves the same days missing" (seed: u64)
    with scenarios {
  // In a season of one day, a site's verdict says what that day counts as.
  options = "--start 05-01 --end 05-01 --depth {max_depth} --days 1 --table"
  var rng = random.new(seed), log = "{header}"
  for site in 0..40 {
    for _ in 0..=rng.below(4) {
      log += "{site},2024-05-01,{reading_near_limit("", 0, edit rng).cell}\n"
    }
  }

  with_tool(() => {
    by_mean = output_of("{options} --daily-mean", log).lines().map(line => "{line}")
    for at, was in output_of(options, log).lines() {
      expect by_mean[at] == was or by_mean[at] == was.replace("failed,0", "met,1")
    }
  })
}
