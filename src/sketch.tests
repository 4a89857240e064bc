// Helpers that the tests share.
import time { Date }
import ./assessment { Assessment }
import ./log_row { Reading }
import ./runs { Day }
import ./saturation { Saturation }
import ./season { MonthDay, Season, Year }
import ./site { Site }
import ./year_choice { YearChoice, YearRange }

// Reads a season that's drawn with a letter for each day: W for wet, . for dry and ? for missing.
pub fn sketch(letters: Str) -> List<Day> {
  letters.bytes.map(letter => match letter {
    'W' => Day.wet
    '.' => Day.dry
    '?' => Day.missing
    else => panic("a sketch has only W, . and ?")
  })
}

pub fn date(text: Str) -> Date { Date.parse(text) else panic("a test's date is valid") }

pub fn between(start: Str, end: Str) -> Season {
  Season {
    start: MonthDay.read(start) else panic("a test's season has a valid start"),
    end: MonthDay.read(end) else panic("a test's season has a valid end"),
  }
}

// The choice of a user who passes each of these to --year.
pub fn naming(years: [Year]) -> YearChoice {
  YearChoice(years.map(year => YearRange { first: year, last: year }))
}

pub fn every_reading(max_depth: F64) -> Saturation {
  Saturation { max_depth, rule: :every_reading }
}

// A site with no rows yet, whose limit is 30.
pub fn empty_site() -> Site { Site(every_reading(30.0)) }

// A reading that makes this kind of day at such a site.
pub table reading_for(day: Day) -> Reading {
  :wet     => :depth(8.0)
  :dry     => :depth(40.0)
  :missing => :missing
}

// Returns a site whose record is this sketch, from the date `first` on.
pub fn site_from(first: Str, letters: Str) -> Site {
  var drawn = empty_site()
  for offset, day in sketch(letters) {
    drawn.add(date(first).plus_days(offset) else panic("a test's date is valid"), reading_for(day))
  }

  drawn
}

// Assesses a sketch for each year from `first` on. The season is May 1 and 2, and needs both wet.
pub fn years_from(first: Year, sketches: [Str]) -> List<Assessment> {
  List.filled_by(sketches.size, offset => {
    drawn = site_from("{first + offset}-05-01", sketches[offset])
    assessment.assess(drawn, between("05-01", "05-02"), Year(first + offset), 2)
  })
}
