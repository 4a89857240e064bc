// Boils one site's readings down to what's known about each day.
import time { Date }
import ./log_row { LogDate, Reading, Row, is_reading_for, names_site, readings_for }
import ./runs { Day }
import ./saturation {
  Mean, Saturation, classify, combine, day_by_every_reading, day_in, is_no_drier, sums_up,
}

// Each day is kept in the form that its rule needs. A Mean takes far more room than a Day, so one
// map that could hold either would slow the usual rule down.
type Days = every_reading(Map<Date, Day>) | daily_mean(Map<Date, Mean>)

pub type Site { pub readonly saturation: Saturation, days: Days }
  claim (@days is :daily_mean(_)) == (@saturation.rule is :daily_mean)

pub fn Site.new(saturation: Saturation) -> Site {
  claim identical(result.saturation, saturation)

  // No day is taken for wet or dry until it has a reading.
  claim every date: Date { result.on(date) is :missing and not result.has_row(date) }
  claim every date: Date { result.mean_on(date) is :no_reading }

  match saturation.rule {
    :every_reading => Site { saturation, days: :every_reading(Map()) }
    :daily_mean => Site { saturation, days: :daily_mean(Map()) }
  }
}

pub fn Site.add(edit self, date: LogDate, reading: Reading) {
  claim @has_added(old self, date, reading)

  max_depth = @saturation.max_depth
  match edit @days {
    :every_reading(days) => {
      edit day = days.get_or_insert(date, :missing)
      day = combine(day, classify(reading, max_depth))
    }
    :daily_mean(means) => {
      edit mean = means.get_or_insert(date, :no_reading)
      mean = mean.including(reading, max_depth)
    }
  }
}

pub inline fn Site.on(self, date: Date) -> Day {
  match @days {
    :every_reading(days) => days.get(date) else :missing
    :daily_mean(means) => means.get(date)?.classify() else :missing
  }
}

pub fn Site.logged_dates(self) -> List<Date> {
  claim every date: Date { result.has(date) == @has_row(date) }

  match @days {
    :every_reading(days) => days.keys()
    :daily_mean(means) => means.keys()
  }
}

// Whether `date` has a row, even if its reading is missing.
pub spec fn Site.has_row(self, date: Date) -> Bool {
  match @days {
    :every_reading(days) => days.has(date)
    :daily_mean(means) => means.has(date)
  }
}

pub spec fn Site.mean_on(self, date: Date) -> Mean {
  if @days is :daily_mean(means) { means.get(date) else :no_reading } else { :no_reading }
}

// Whether this is the site `was` with one more reading, which has changed no day but its own.
pub spec fn Site.has_added(self, was: Site, date: Date, reading: Reading) -> Bool {
  max_depth = @saturation.max_depth
  added = classify(reading, max_depth)
  identical(@saturation, was.saturation)
    and (every other: Date { @has_row(other) == (other == date or was.has_row(other)) })
    and (every other: Date {
      other == date
        or @on(other) == was.on(other) and identical(@mean_on(other), was.mean_on(other))
    })
    and match @saturation.rule {
      :every_reading => (@on(date) is :dry) == (was.on(date) is :dry or added is :dry)
        and (@on(date) is :missing) == (was.on(date) is :missing and added is :missing)
      :daily_mean => was.mean_on(date).including(reading, max_depth) returns _
        and identical(@mean_on(date), was.mean_on(date).including(reading, max_depth))
        and @on(date) == @mean_on(date).classify()
    }
}

// Whether this site holds just what `rows` say about the one called `name`.
pub spec fn Site.agrees_with(self, rows: [Row], name: Str) -> Bool {
  (every date: Date { @on(date) == day_in(rows, @saturation, name, date) })
    and (every date: Date {
      @has_row(date) == any row in rows { row.site == name and row.date == date }
    })
    and (@saturation.rule is :every_reading or every date: Date {
      sums_up(@mean_on(date), readings_for(rows, name, date), @saturation.max_depth)
    })
}

proof fn a_row_changes_no_other_day(rows: [Row], row: Row, saturation: Saturation) {
  claim every name: Text, date: Date {
    is_reading_for(row, name, date)
      or identical(readings_for(rows + [row], name, date), readings_for(rows, name, date))
        and day_in(rows + [row], saturation, name, date) == day_in(rows, saturation, name, date)
  }
}

// A site that agreed with the rows still does once it has been given its next one.
pub proof fn agrees_after_adding(was: Site, now: Site, rows: [Row], row: Row) {
  require was.agrees_with(rows, row.site), now.has_added(was, row.date, row.reading)
  claim now.agrees_with(rows + [row], row.site)

  spec after = rows + [row]
  spec max_depth = now.saturation.max_depth
  a_row_changes_no_other_day(rows, row, now.saturation)
  if now.saturation.rule is :daily_mean {
    saturation.one_more_reading(
      was.mean_on(row.date),
      readings_for(rows, row.site, row.date),
      row,
      max_depth,
    )
    prove every date: Date {
      sums_up(now.mean_on(date), readings_for(after, row.site, date), max_depth)
    }
  }
}

pub proof fn other_sites_rows_are_ignored(site: Site, rows: [Row], row: Row, name: Str) {
  about site.agrees_with(rows + [row], name)
  claim if name != row.site and site.agrees_with(rows, name) {
    site.agrees_with(rows + [row], name)
  }
}

// Whichever rule a site has, none of its days is drier than it would be by every reading.
pub proof fn no_day_is_drier(site: Site, rows: [Row], name: Str) {
  require site.agrees_with(rows, name)

  spec max_depth = site.saturation.max_depth
  claim every date: Date {
    is_no_drier(site.on(date), day_by_every_reading(rows, max_depth, name, date))
  } by {
    if site.saturation.rule is :daily_mean {
      saturation.a_mean_is_no_drier(site.mean_on(date), rows, max_depth, name, date)
    }
  }
}
