// Boils one site's readings down to what's known about each day.
import time { Date }
import ./mean { Mean }
import ./runs { Day }

// The calendar's first and last years are left out, since a season around them might not fit in it.
pub type LogDate = Date where 1 <= it.year <= 9998

// A depth is measured down from the ground's surface, so standing water has a negative one.
pub type Reading = depth(F64) | dry_well | missing

// How a day with several readings is judged.
pub type DayRule = every_reading | daily_mean

// What it takes for a day to be saturated.
pub data Saturation { max_depth: F64, rule: DayRule }

pub fn Reading.classify(self, max_depth: F64) -> Day {
  claim (result is :wet) == (self is :depth(depth) and depth <= max_depth)
  claim (result is :missing) == (self is :missing)

  match self {
    :depth(depth) => if depth <= max_depth { :wet } else { :dry }
    :dry_well => :dry
    :missing => :missing
  }
}

// One dry reading breaks a run, however many wet ones the day has. A missing one adds nothing.
table combine(known: Day, added: Day) -> Day {
  :dry     | _        => :dry
  _        | :dry     => :dry
  :wet     | _        => :wet
  _        | :wet     => :wet
  :missing | :missing => :missing
}

// `means` stays empty unless days are judged by them.
pub type Site { days: Map<Date, Day> = Map(), means: Map<Date, Mean> = Map() }

pub fn Site.new() -> Site {
  // No day is taken for wet or dry until it has a reading.
  claim every date: Date { result.on(date) is :missing and not result.has_row(date) }
  claim every date: Date { result.mean_on(date) is :no_reading }

  Site {}
}

pub fn Site.on(self, date: Date) -> Day { @days.get(date) else :missing }

// Whether `date` has a row, even if its reading is missing.
pub spec fn Site.has_row(self, date: Date) -> Bool { @days.has(date) }

pub spec fn Site.mean_on(self, date: Date) -> Mean { @means.get(date) else :no_reading }

pub fn Site.add(edit self, date: LogDate, added: Day) {
  claim (@on(date) is :dry) == ((old self).on(date) is :dry or added is :dry)
  claim (@on(date) is :missing) == ((old self).on(date) is :missing and added is :missing)
  claim every other: Date { other == date or @on(other) == (old self).on(other) }
  claim every other: Date {
    @has_row(other) == (other == date or (old self).has_row(other))
  }

  @days[date] = combine(@on(date), added)
}

// Takes the place of `add` when days are judged by their means.
pub fn Site.add_to_mean(edit self, date: LogDate, reading: Reading, max_depth: F64) {
  claim identical(@mean_on(date), (old self).mean_on(date).including(reading, max_depth))
  claim @on(date) == @mean_on(date).classify()
  claim every other: Date {
    other == date
      or @on(other) == (old self).on(other)
        and identical(@mean_on(other), (old self).mean_on(other))
  }

  claim every other: Date {
    @has_row(other) == (other == date or (old self).has_row(other))
  }

  edit so_far = @means.get_or_insert(date, :no_reading)
  so_far = so_far.including(reading, max_depth)
  @days[date] = so_far.classify()
}

pub fn Site.logged_dates(self) -> List<Date> {
  claim every date: Date { result.has(date) == @has_row(date) }

  @days.keys()
}

// When every reading has to be wet, neither their order nor a repeated one changes the day.
pub proof fn order_and_repeats_are_ignored(known: Day, a: Day, b: Day) {
  claim combine(combine(known, a), b) == combine(combine(known, b), a)
  claim combine(combine(known, a), a) == combine(known, a)
}
