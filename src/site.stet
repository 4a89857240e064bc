// Boils one site's readings down to what's known about each day.
import time { Date }
import ./log_row { LogDate, Reading }
import ./runs { Day }
import ./saturation { Mean, combine }

// `means` stays empty unless days are judged by them.
pub type Site { days: Map<Date, Day> = Map(), means: Map<Date, Mean> = Map() }

pub fn Site.new() -> Site {
  // No day is taken for wet or dry until it has a reading.
  claim every date: Date { result.on(date) is :missing and not result.has_row(date) }
  claim every date: Date { result.mean_on(date) is :no_reading }

  Site {}
}

pub fn Site.on(self, date: Date) -> Day { @days.get(date) else :missing }

// Whether `date` has a row, even if its reading is missing.
pub spec fn Site.has_row(self, date: Date) -> Bool { @days.has(date) }

pub spec fn Site.mean_on(self, date: Date) -> Mean { @means.get(date) else :no_reading }

pub fn Site.add(edit self, date: LogDate, added: Day) {
  claim (@on(date) is :dry) == ((old self).on(date) is :dry or added is :dry)
  claim (@on(date) is :missing) == ((old self).on(date) is :missing and added is :missing)
  claim every other: Date { other == date or @on(other) == (old self).on(other) }
  claim every other: Date {
    @has_row(other) == (other == date or (old self).has_row(other))
  }

  @days[date] = combine(@on(date), added)
}

// Takes the place of `add` when days are judged by their means.
pub fn Site.add_to_mean(edit self, date: LogDate, reading: Reading, max_depth: F64) {
  claim identical(@mean_on(date), (old self).mean_on(date).including(reading, max_depth))
  claim @on(date) == @mean_on(date).classify()
  claim every other: Date {
    other == date
      or @on(other) == (old self).on(other)
        and identical(@mean_on(other), (old self).mean_on(other))
  }

  claim every other: Date {
    @has_row(other) == (other == date or (old self).has_row(other))
  }

  edit so_far = @means.get_or_insert(date, :no_reading)
  so_far = so_far.including(reading, max_depth)
  @days[date] = so_far.classify()
}

pub fn Site.logged_dates(self) -> List<Date> {
  claim every date: Date { result.has(date) == @has_row(date) }

  @days.keys()
}
