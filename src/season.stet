// The growing season, and the dates that it covers in each year.
import time { Date }

// The year in which a season starts. The calendar ends with 9999, and a season may run into it.
pub type Year = Int where 0 <= it <= 9998

// A day that comes round each year, written as MM-DD. It may be February 29.
pub data MonthDay { month: time.Month, day: time.Day }
  where day <= time.days_in_month(leap_year, month)

const leap_year = 2000

pub MonthDay is Shown {
  fn text(self) -> Text { "{@month.zero_pad(2)}-{@day.zero_pad(2)}" }
}

pub MonthDay is FromText {
  misfit = "must be a month and a day, such as 04-15"

  fn read(text: Str) -> MonthDay? {
    date = try Date.parse("{leap_year}-{text}")
    MonthDay { month: date.month, day: date.day }
  }
}

// Both `start` and `end` are in the season. If `end` is the earlier, it's in the next year.
pub data Season { start: MonthDay, end: MonthDay }

pub fn Season.crosses_new_year(self) -> Bool { (@end.month, @end.day) < (@start.month, @start.day) }

// A season that crosses New Year is named by both of its years, as in 2023-2024.
pub fn Season.name(self, year: Year) -> Text {
  if @crosses_new_year() { "{year}-{year + 1}" } else { "{year}" }
}

// Whether `date` is in the season that starts in `year`. Days are compared as the numbers MMDD.
pub spec fn is_in_season(season: Season, year: Int, date: Date) -> Bool {
  start = season.start.month * 100 + season.start.day
  end = season.end.month * 100 + season.end.day
  day = date.month * 100 + date.day
  if start <= end {
    date.year == year and start <= day <= end
  } else {
    date.year == year and start <= day or date.year == year + 1 and day <= end
  }
}

// Lists the dates of the season that starts in `year`, one day after another.
pub fn Season.dates(self, year: Year) -> List<Date> {
  claim every date: Date { result.has(date) == is_in_season(self, year, date) }
  claim every at in 1..result.size { result[at].day_number() == result[at - 1].day_number() + 1 }

  // Only February 29 can be absent from a year. The season then shrinks, and never grows.
  end_year = if @crosses_new_year() { year + 1 } else { year }
  first = Date.of(year, @start.month, @start.day) else Date { year, month: 3, day: 1 }
  last = Date.of(end_year, @end.month, @end.day) else Date { year: end_year, month: 2, day: 28 }

  first.through(last)
}

// Returns the year that `date` is reported under. That's its own year, unless it's in a season
// that started in the year before.
pub fn Season.year_of(self, date: Date) -> Int {
  claim every year: Int {
    if is_in_season(self, year, date) { result == year }
  }

  claim result == date.year or is_in_season(self, result, date)

  is_carried_over = @crosses_new_year() and (date.month, date.day) <= (@end.month, @end.day)
  if is_carried_over { date.year - 1 } else { date.year }
}
