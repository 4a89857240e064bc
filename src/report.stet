// Words the verdicts, with the dates behind them.
import time { Date }
import ./assessment { Assessment, assess }
import ./gaps
import ./runs { Run }
import ./season { Season, Year }
import ./survey { Survey, names_site }
import ./verdict { Required }

const label_width = 22

// States the criteria, so that a saved report can be read without its command line.
pub fn heading(season: Season, max_depth: F64, required: Required) -> Text {
  """
    Growing season: {season.start} to {season.end}
    Saturated: depth to water of {max_depth} or less, in every reading of the day
    Required: {required.with_noun("saturated day", "saturated days in a row")}

    """
}

// Words each of one site's years.
pub fn site_sections(
  sites: Survey,
  name: Str,
  season: Season,
  chosen: [Year],
  required: Required,
) -> Text {
  proved require names_site(sites.rows, name)
  claim result.bytes == sites.years(name, season, chosen).flat_map(year => {
    section(name, season, assess(sites.site(name), season, year, required)).bytes
  })

  record = sites.site(name)
  var text = ""
  for year in sites.years(name, season, chosen) {
    text += section(name, season, assess(record, season, year, required))
  }

  text
}

fn section(name: Str, season: Season, found: Assessment) -> Text {
  var text = "\n{name}, {season.name(found.year)}: {found.verdict.name}\n"
  text += line("Season", span(found.dates, Run { start: 0, end: found.dates.size }))
  text += line("Days", tally(found))
  text += line("Longest recorded run", span(found.dates, runs.longest(found.days, :wet)))
  if found.verdict is not :met {
    text += line(
      "Longest possible run",
      span(found.dates, runs.longest(found.days, :wet_or_missing)),
    )
  }

  if found.verdict is :undetermined {
    for gap in gaps.that_matter(found.days, found.required) {
      text += line("Gap that matters", span(found.dates, gap))
    }
  }

  text
}

fn line(label: Str, value: Str) -> Text { "  {label.pad_end(label_width)}{value}\n" }

fn tally(found: Assessment) -> Text {
  wet = found.days.count(day => day is :wet)
  dry = found.days.count(day => day is :dry)
  missing = found.days.count(day => day is :missing)
  "{wet} saturated, {dry} not saturated, {missing} missing"
}

fn span(dates: [Date], run: Run) -> Text {
  match run.size() {
    0 => "none"
    1 => "{dates[run.start]} (1 day)"
    else => "{dates[run.start]} to {dates[run.end - 1]} ({run.size()} days)"
  }
}
