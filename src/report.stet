// Words the verdicts, with the dates behind them.
import time { Date }
import ./assessment { Assessment, assess, assess_years }
import ./criteria { Criteria }
import ./gaps
import ./log_row { names_site }
import ./overall { YearsMet }
import ./runs { Run }
import ./saturation { DayRule }
import ./season { Season }
import ./survey { Survey }
import ./verdict { Verdict }

const label_width = 22

// States the criteria, so that a saved report can be read without its command line.
pub fn heading(criteria: Criteria) -> Text {
  Criteria { season, saturation, required, years, years_met } = criteria
  text = """
    Growing season: {season.start} to {season.end}
    Saturated: depth to water of {saturation.max_depth} or less, {describe(saturation.rule)}
    Required: {required.with_noun("saturated day", "saturated days in a row")}

    """

  wanted = years_met else return text
  "{text}Overall: met in at least {wanted} of {count_of_years(years.named.size)}\n"
}

table describe(rule: DayRule) -> Str {
  :every_reading => "in every reading of the day"
  :daily_mean    => "as the mean of the day's readings"
}

// Words each of one site's years, and then its overall verdict if that was asked for.
pub fn site_sections(sites: Survey, name: Str, criteria: Criteria) -> Text {
  proved require names_site(sites.rows, name)

  spec reported = criteria.years.for_sites(sites, [name], criteria.season)
  claim result.bytes
    == reported.flat_map(year => {
      found = assess(sites.site(name), criteria.season, year, criteria.required)
      section(name, criteria.season, found).bytes
    })
      + if criteria.years_met is some(wanted) {
        found = assess_years(sites.site(name), criteria.season, reported, criteria.required)
        overall_section(name, criteria.season, found, wanted).bytes
      } else {
        []
      }

  Criteria { season, required, years_met, .. } = criteria
  record = sites.site(name)
  years = criteria.years.for_sites(sites, [name], season)
  var text = ""
  for year in years {
    text += section(name, season, assess(record, season, year, required))
  }

  if years_met is some(wanted) {
    text += overall_section(name, season, assess_years(record, season, years, required), wanted)
  }

  text
}

fn section(name: Str, season: Season, found: Assessment) -> Text {
  claim result.starts_with("\n{name}, {season.name(found.year)}: {found.verdict.name}\n")

  var text = "\n{name}, {season.name(found.year)}: {found.verdict.name}\n"
  text += line("Season", span(found.dates, Run { start: 0, end: found.dates.size }))
  text += line("Days", tally(found))
  text += line("Longest recorded run", span(found.dates, runs.longest(found.days, :wet)))
  if found.verdict is not :met {
    text += line(
      "Longest possible run",
      span(found.dates, runs.longest(found.days, :wet_or_missing)),
    )
  }

  if found.verdict is :undetermined {
    for gap in gaps.that_matter(found.days, found.required) {
      text += line("Gap that matters", span(found.dates, gap))
    }
  }

  text
}

fn overall_section(name: Str, season: Season, years: [Assessment], years_met: YearsMet) -> Text {
  claim result.starts_with("\n{name}, overall: {overall.judge(years, years_met).name}\n")

  answer = overall.judge(years, years_met)
  counts = Verdict.all.map(kind => "{overall.count(years, kind)} {kind.name}")
  var text = "\n{name}, overall: {answer.name}\n"
  text += line("Years", counts.join(", "))
  if answer is not :undetermined { return text }

  text += line("Still needed", count_of_years(years_met - overall.count(years, :met)))
  for open in overall.years_that_matter(years) {
    days = open.days_needed.with_noun("missing day")
    text += line("Year that matters", "{season.name(open.year)} (needs {days} wet)")
  }

  text
}

// Unlike `with_noun`, this puts no comma in a large number.
fn count_of_years(count: Int) -> Text {
  if count == 1 { "1 year" } else { "{count} years" }
}

fn line(label: Str, value: Str) -> Text { "  {label.pad_end(label_width)}{value}\n" }

fn tally(found: Assessment) -> Text {
  wet = found.days.count(day => day is :wet)
  dry = found.days.count(day => day is :dry)
  missing = found.days.count(day => day is :missing)
  "{wet} saturated, {dry} not saturated, {missing} missing"
}

fn span(dates: [Date], run: Run) -> Text {
  match run.size() {
    0 => "none"
    1 => "{dates[run.start]} (1 day)"
    else => "{dates[run.start]} to {dates[run.end - 1]} ({run.size()} days)"
  }
}
