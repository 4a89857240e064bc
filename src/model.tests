// A slow, plain version of the whole report, written from README.md and NOTES.md. It shares no code
// with the program, and has a calendar of its own.
//
// It works on a season as a letter for each day: W for wet, . for dry and ? for missing.

// The deepest water that counts as saturated, which the program has to be given as --depth.
pub const max_depth = 30

// One row of a log. A date is the number YYYYMMDD. `cell` is the reading as it's written: a depth,
// dry, or nothing if it's missing.
pub data Entry { site: Text, date: Int, cell: Text }

// `start` and `end` are days of the year, as the numbers MMDD.
pub data Criteria {
  start: Int,
  end: Int,
  required: Int,
  years: List<Int> = [],
  years_met: Int? = none,
  uses_mean: Bool = false,
}

pub fn next_date(date: Int) -> Int {
  (year, month, day) = (date / 10000, date / 100 % 100, date % 100)
  february = if year % 4 == 0 and (year % 100 != 0 or year % 400 == 0) { 29 } else { 28 }
  if day < [31, february, 31, 30, 31, 30, 31, 31, 30, 31, 30, 31][month - 1] { return date + 1 }
  if month < 12 { date - day + 101 } else { (year + 1) * 10000 + 101 }
}

pub fn day_text(day: Int) -> Text { "{(day / 100).zero_pad(2)}-{(day % 100).zero_pad(2)}" }
pub fn date_text(date: Int) -> Text { "{(date / 10000).zero_pad(4)}-{day_text(date % 10000)}" }

// Lists the dates that exist from `first` to `last`. Neither of those has to.
pub fn dates_between(first: Int, last: Int) -> List<Int> {
  var dates = List<Int>(), date = first / 100 * 100 + 1
  while date <= last {
    if date >= first { dates.push(date) }
    date = next_date(date)
  }

  dates
}

pub fn Criteria.dates(self, year: Int) -> List<Int> {
  last_year = if @end < @start { year + 1 } else { year }
  dates_between(year * 10000 + @start, last_year * 10000 + @end)
}

// Every text that can be made by replacing each ? with one of `choices`.
pub fn every_filling(letters: Str, choices: [Str]) -> List<Text> {
  (before, rest) = letters.cut('?')
  after = rest else return [letters]
  every_filling(after, choices).flat_map(ending => choices.map(one => "{before}{one}{ending}"))
}

// Returns the start and end of each gap for which drying it out changes some outcome.
pub fn deciding_gaps(letters: Str, required: Int) -> List<(Int, Int)> {
  run = "W".repeat(required)
  outcomes = every_filling(letters, ["W", "."])
  var found = List<(Int, Int)>(), start = 0
  for gap in letters.replace("W", ".").split('.') {
    end = start + gap.size
    changes_outcome = gap.size > 0 and outcomes.any(outcome => {
      outcome.contains(run)
        != "{outcome[..start]}{".".repeat(gap.size)}{outcome[end..]}".contains(run)
    })

    if changes_outcome { found.push((start, end)) }
    start = end + 1
  }

  found
}

// Tries every way that the missing days could have gone, and keeps the driest that makes a run.
pub fn fewest_wet_days(letters: Str, required: Int) -> Int {
  successes = every_filling(letters, ["W", "."]).filter(one => one.contains("W".repeat(required)))
  fewest = successes.map(one => one.count("W")).min() else panic("the season could have been met")
  fewest - letters.count("W")
}

fn period(dates: [Int]) -> Text {
  if dates.size == 0 { return "none" }
  if dates.size == 1 { return "{date_text(dates[0])} (1 day)" }
  "{date_text(dates[0])} to {date_text(dates[dates.size - 1])} ({dates.size} days)"
}

fn longest_run(letters: Str) -> Text {
  var run = ""
  while letters.contains("{run}W") { run += "W" }
  run
}

fn longest_period(letters: Str, dates: [Int]) -> Text {
  run = longest_run(letters)
  start = letters.find_bytes(run) else panic("the run was found before")
  period(dates[start..start + run.size])
}

// A depth has at most two decimal places.
fn hundredths(cell: Str) -> Int {
  (whole, fraction) = cell.cut('.')
  "{whole}{(fraction else "").pad_end(2, '0')}".to_int() else panic("the cell is a depth")
}

// Judges a day from its cells, leaving out the blank ones.
fn letter_of(day: [Entry], uses_mean: Bool) -> Text {
  cells = day.filter(entry => entry.cell != "").map(entry => entry.cell)
  if cells.is_empty() { return "?" }
  if cells.has("dry") { return "." }

  depths = cells.map(cell => hundredths(cell))
  limit = 100 * max_depth
  is_wet = if uses_mean {
    depths.sum() <= limit * depths.size
  } else {
    depths.all(depth => depth <= limit)
  }

  if is_wet { "W" } else { "." }
}

fn letters_of(entries: [Entry], criteria: Criteria, year: Int) -> Text {
  criteria.dates(year)
    .map(date => letter_of(entries.filter(entry => entry.date == date), criteria.uses_mean))
    .join("")
}

fn verdict_of(letters: Str, required: Int) -> Str {
  run = "W".repeat(required)
  if letters.contains(run) { return "met" }
  if letters.replace("?", "W").contains(run) { "undetermined" } else { "failed" }
}

fn Criteria.year_text(self, year: Int) -> Text {
  if @end < @start { "{year}-{year + 1}" } else { "{year}" }
}

fn section(site: Str, entries: [Entry], criteria: Criteria, year: Int) -> Text {
  dates = criteria.dates(year)
  letters = letters_of(entries, criteria, year)
  hopeful = letters.replace("?", "W")
  verdict = verdict_of(letters, criteria.required)
  years = criteria.year_text(year)
  (wet, dry, missing) = (letters.count("W"), letters.count("."), letters.count("?"))

  var text = "\n{site}, {years}: {verdict}\n"
  text += "  Season                {period(dates)}\n"
  text += "  Days                  {wet} saturated, {dry} not saturated, {missing} missing\n"
  text += "  Longest recorded run  {longest_period(letters, dates)}\n"
  if verdict != "met" {
    text += "  Longest possible run  {longest_period(hopeful, dates)}\n"
  }

  if verdict != "undetermined" { return text }
  for (start, end) in deciding_gaps(letters, criteria.required) {
    text += "  Gap that matters      {period(dates[start..end])}\n"
  }

  text
}

fn overall_of(verdicts: [Str], years_met: Int) -> Str {
  if verdicts.count(one => one == "met") >= years_met { return "met" }
  if verdicts.count(one => one != "failed") < years_met { "failed" } else { "undetermined" }
}

fn overall_section(site: Str, entries: [Entry], criteria: Criteria, years_met: Int) -> Text {
  years = years_of(entries, criteria)
  seasons = years.map(year => letters_of(entries, criteria, year))
  verdicts = seasons.map(letters => verdict_of(letters, criteria.required))
  met = verdicts.count(one => one == "met")
  failed = verdicts.count(one => one == "failed")
  answer = overall_of(verdicts, years_met)

  var text = "\n{site}, overall: {answer}\n"
  text += "  Years                 {met} met, {failed} failed, {years.size - met - failed} undetermined\n"
  if answer != "undetermined" { return text }

  text += "  Still needed          {counted(years_met - met, "year")}\n"
  for days in 1..=criteria.required {
    for at, year in years {
      if verdicts[at] == "undetermined"
          and fewest_wet_days(seasons[at], criteria.required) == days {
        needs = counted(days, "missing day")
        text += "  Year that matters     {criteria.year_text(year)} (needs {needs} wet)\n"
      }
    }
  }

  text
}

fn counted(count: Int, noun: Str) -> Text {
  if count == 1 { "1 {noun}" } else { "{count} {noun}s" }
}

fn years_of(entries: [Entry], criteria: Criteria) -> List<Int> {
  if not criteria.years.is_empty() { return Set.of(criteria.years).keys().sorted() }
  years = entries
    .map(entry => {
      year = entry.date / 10000
      if criteria.dates(year - 1).has(entry.date) { year - 1 } else { year }
    })
    .sorted()

  List.filled_by(years[years.size - 1] - years[0] + 1, offset => years[0] + offset)
}

pub fn expected_report(entries: [Entry], criteria: Criteria) -> Text {
  days = if criteria.required == 1 { "day" } else { "days in a row" }
  var text = "Growing season: {day_text(criteria.start)} to {day_text(criteria.end)}\n"
  text += if criteria.uses_mean {
    "Saturated: depth to water of {max_depth} or less, as the mean of the day's readings\n"
  } else {
    "Saturated: depth to water of {max_depth} or less, in every reading of the day\n"
  }

  text += "Required: {criteria.required} saturated {days}\n"
  if criteria.years_met is some(wanted) {
    text += "Overall: met in at least {wanted} of {counted(Set.of(criteria.years).size, "year")}\n"
  }

  for site in Set.of(entries.map(entry => entry.site)).keys().sorted() {
    own = entries.filter(entry => entry.site == site)
    for year in years_of(own, criteria) { text += section(site, own, criteria, year) }
    if criteria.years_met is some(wanted) { text += overall_section(site, own, criteria, wanted) }
  }

  text
}

// No site's name may need quotes.
pub fn expected_table(entries: [Entry], criteria: Criteria) -> Text {
  years = years_of(entries, criteria)
  var text = "site"
  for year in years {
    text += ",{criteria.year_text(year)},{criteria.year_text(year)} run"
  }

  text += if criteria.years_met is none { "\n" } else { ",years met,overall\n" }
  for site in Set.of(entries.map(entry => entry.site)).keys().sorted() {
    own = entries.filter(entry => entry.site == site)
    seasons = years.map(year => letters_of(own, criteria, year))
    verdicts = seasons.map(letters => verdict_of(letters, criteria.required))
    text += site
    for at, letters in seasons { text += ",{verdicts[at]},{longest_run(letters).size}" }
    if criteria.years_met is some(wanted) {
      text += ",{verdicts.count(one => one == "met")},{overall_of(verdicts, wanted)}"
    }

    text += "\n"
  }

  text
}
