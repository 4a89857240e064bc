// Judges whether a day was saturated, either by every one of its readings or by their mean. The
// code for the two rules comes first, and then their specs and lemmas.
import time { Date }
import ./exact { Number, value_of }
import ./log_row { Reading, Row, is_reading_for, readings_for }
import ./runs { Day }

// How a day with several readings is judged.
pub type DayRule = every_reading | daily_mean

// What it takes for a day to be saturated.
pub data Saturation { max_depth: F64, rule: DayRule }

// What a day would count as if this were its only reading.
pub fn classify(reading: Reading, max_depth: F64) -> Day {
  claim (result is :wet) == (reading is :depth(depth) and depth <= max_depth)
  claim (result is :missing) == (reading is :missing)

  match reading {
    :depth(depth) => if depth <= max_depth { :wet } else { :dry }
    :dry_well => :dry
    :missing => :missing
  }
}

// One dry reading breaks a run, however many wet ones the day has. A missing one adds nothing.
pub table combine(known: Day, added: Day) -> Day {
  :dry     | _        => :dry
  _        | :dry     => :dry
  :wet     | _        => :wet
  _        | :wet     => :wet
  :missing | :missing => :missing
}

// What a day's readings come to so far. `excess` is the total by which they're deeper than the
// limit, so it's positive just when their mean is too deep, and nothing has to be divided.
pub type Mean = no_reading | dry_well | excess(Number)

pub fn Mean.including(self, reading: Reading, max_depth: F64) -> Mean {
  match reading {
    :missing => self
    :dry_well => :dry_well
    :depth(depth) => match self {
      :no_reading => :excess(excess_of(depth, max_depth))
      :dry_well => :dry_well
      :excess(total) => :excess(total.plus(excess_of(depth, max_depth)))
    }
  }
}

pub fn Mean.classify(self) -> Day {
  match self {
    :no_reading => :missing
    :dry_well => :dry
    :excess(total) => if total.is_positive() { :dry } else { :wet }
  }
}

fn excess_of(depth: F64, max_depth: F64) -> Number {
  claim result.value() == value_of(depth) - value_of(max_depth)

  // A reading that's saturated by itself never counts against its day.
  claim (result.value() <= 0) == (depth <= max_depth)

  // The library doesn't claim that decimals are in the same order as their floats.
  excess = Number(depth).minus(Number(max_depth))
  if excess.is_positive() == (depth <= max_depth) { panic("decimals are ordered like floats") }
  excess
}

// What the rows say about one day at one site.
pub spec fn day_in(rows: [Row], saturation: Saturation, name: Str, date: Date) -> Day {
  match saturation.rule {
    :every_reading => day_by_every_reading(rows, saturation.max_depth, name, date)
    :daily_mean => day_by_mean(readings_for(rows, name, date), saturation.max_depth)
  }
}

spec fn is_saturated(row: Row, max_depth: F64) -> Bool {
  row.reading is :depth(depth) and depth <= max_depth
}

pub spec fn day_by_every_reading(rows: [Row], max_depth: F64, name: Str, date: Date) -> Day {
  if any row in rows {
    is_reading_for(row, name, date) and not is_saturated(row, max_depth)
  } {
    Day.dry
  } else if any row in rows { is_reading_for(row, name, date) } {
    Day.wet
  } else {
    Day.missing
  }
}

spec fn total_depth(readings: [Row]) -> Int {
  readings.sum(row => if row.reading is :depth(depth) { value_of(depth) } else { 0 })
}

// The mean is at most the limit when the total is at most the limit times the count.
pub spec fn day_by_mean(readings: [Row], max_depth: F64) -> Day {
  opaque
  if readings.is_empty() { return Day.missing }
  if any row in readings { row.reading is :dry_well } { return Day.dry }
  if total_depth(readings) <= readings.size * value_of(max_depth) { Day.wet } else { Day.dry }
}

// Whether `day` is the same as `was`, or is wet where that was dry.
pub spec fn is_no_drier(day: Day, was: Day) -> Bool { day == was or day is :wet and was is :dry }

// Whether `so_far` is what these readings come to, and isn't too deep unless one of them is.
pub spec fn sums_up(so_far: Mean, readings: [Row], max_depth: F64) -> Bool {
  opaque
  match so_far {
    :no_reading => readings.is_empty()
    :dry_well => any row in readings { row.reading is :dry_well }
    :excess(total) => not readings.is_empty()
      and (every row in readings { row.reading is :depth(_) })
      and total.value() == total_depth(readings) - readings.size * value_of(max_depth)
      and (total.value() <= 0 or any row in readings { not is_saturated(row, max_depth) })
  }
}

pub proof fn a_mean_gives_its_day(so_far: Mean, readings: [Row], max_depth: F64) {
  about sums_up(so_far, readings, max_depth)
  claim if sums_up(so_far, readings, max_depth) {
    so_far.classify() == day_by_mean(readings, max_depth)
  }
}

pub proof fn one_more_reading(so_far: Mean, readings: [Row], row: Row, max_depth: F64) {
  require sums_up(so_far, readings, max_depth)
  claim if so_far.including(row.reading, max_depth) returns next {
    sums_up(next, if row.reading is :missing { readings } else { readings + [row] }, max_depth)
  }
}

pub proof fn a_mean_is_no_drier(so_far: Mean, rows: [Row], max_depth: F64, name: Str, date: Date) {
  require sums_up(so_far, readings_for(rows, name, date), max_depth)
  claim is_no_drier(so_far.classify(), day_by_every_reading(rows, max_depth, name, date))
}

// When every reading has to be wet, neither their order nor a repeated one changes the day.
pub proof fn order_and_repeats_are_ignored(known: Day, a: Day, b: Day) {
  claim combine(combine(known, a), b) == combine(combine(known, b), a)
  claim combine(combine(known, a), a) == combine(known, a)
}

pub proof fn a_mean_ignores_order(a: [Row], b: [Row], max_depth: F64) {
  claim if is_permutation(a, b) { day_by_mean(a, max_depth) == day_by_mean(b, max_depth) }
}
