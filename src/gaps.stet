// Finds the gaps in a season's record whose readings could change its verdict.
//
// Lying in a long enough stretch isn't enough for that. If three days are required of
// "wet wet ? wet ?", the first gap settles the matter either way, and the second is beside the
// point.
import ./runs { Day, Run }
import ./verdict { Required, fills_in, has_no_dry, has_wet_run, is_all_wet }

// Whether start..end is a whole gap, with a reading or the season's edge on each side.
pub spec fn is_gap(days: [Day], start: Int, end: Int) -> Bool {
  0 <= start < end <= days.size
    and (every at in start..end { days[at] is :missing })
    and (start == 0 or days[start - 1] is not :missing)
    and (end == days.size or days[end] is not :missing)
}

// Whether each gap ends before any later one starts, so that none is listed twice.
pub spec fn are_in_order(gaps: [Run]) -> Bool {
  every later in 0..gaps.size {
    every earlier in 0..later { gaps[earlier].end < gaps[later].start }
  }
}

// Returns the gaps that hold a day which could decide the verdict, in order.
pub fn that_matter(days: [Day], required: Required) -> List<Run> {
  require verdict.judge(days, required) is :undetermined
  claim every gap in result {
    is_gap(days, gap.start, gap.end)
      and any at in gap.start..gap.end { could_decide(days, required, at) }
  }

  claim every at, day in days {
    if day is :missing and could_decide(days, required, at) {
      any gap in result { gap.start <= at < gap.end }
    }
  }

  claim are_in_order(result)

  // Nobody is told that the answer is open without being shown where to look.
  claim not result.is_empty()

  spec deciding = deciding_day(days, required, days.size)
  gaps = all_gaps(days)
  kept = gaps.filter(gap => matters(days, required, gap))
  prove every gap in gaps {
    every at in gap.start..gap.end {
      if could_decide(days, required, at) { kept.has(gap) }
    }
  }

  prove any gap in kept { gap.start <= deciding < gap.end }
  kept
}

fn all_gaps(days: [Day]) -> List<Run> {
  claim every gap in result { is_gap(days, gap.start, gap.end) }
  claim every at, day in days {
    if day is :missing {
      any gap in result { gap.start <= at < gap.end }
    }
  }

  claim are_in_order(result)

  var gaps = List<Run>(), start = 0
  for at, day in days {
    // start..at is the gap so far.
    invariant 0 <= start <= at and every i in start..at { days[i] is :missing }

    // It goes back as far as the missing days do.
    invariant start == 0 or days[start - 1] is not :missing

    // It comes after all those that are listed.
    invariant are_in_order(gaps) and every gap in gaps { gap.end < start }

    if day is :missing { continue }
    if start < at { gaps.push(Run { start, end: at }) }
    start = at + 1
  }

  if start < days.size { gaps.push(Run { start, end: days.size }) }
  gaps
}

fn matters(days: [Day], required: Required, gap: Run) -> Bool {
  require gap.end <= days.size
  proved require not has_wet_run(days, required)
  claim result == any at in gap.start..gap.end { could_decide(days, required, at) }

  for at in gap.start..gap.end {
    start = earliest_start(days, required, at)
    end = latest_end(days, required, at)
    if end - start >= required { return true }
  }

  false
}

// Whether start..at could turn out to be the whole wet run just before `at`, and too short by
// itself.
spec fn could_lead_up(days: [Day], required: Int, start: Int, at: Int) -> Bool {
  0 <= at - start < required
    and has_no_dry(days, start, at)
    and (start == 0 or days[start - 1] is not :wet)
}

// The same, for the run from just after `at` until `end`.
spec fn could_follow(days: [Day], required: Int, at: Int, end: Int) -> Bool {
  0 <= end - (at + 1) < required
    and has_no_dry(days, at + 1, end)
    and (end == days.size or days[end] is not :wet)
}

// Whether start..end could be a long enough run that would fall short without the day `at`.
spec fn hinges_on(days: [Day], required: Int, at: Int, start: Int, end: Int) -> Bool {
  could_lead_up(days, required, start, at)
    and could_follow(days, required, at, end)
    and end - start >= required
}

pub spec fn could_decide(days: [Day], required: Int, at: Int) -> Bool {
  any start: Int, end: Int { hinges_on(days, required, at, start, end) }
}

fn earliest_start(days: [Day], required: Required, at: Size) -> Size {
  require at < days.size
  proved require not has_wet_run(days, required)
  claim could_lead_up(days, required, result, at)
  claim every other: Int {
    if could_lead_up(days, required, other, at) { result <= other }
  }

  var start = at
  while start > 0 and days[start - 1] is not :dry and at - start + 1 < required {
    // start..at could all be wet, and is still too short by itself.
    invariant start <= at and at - start < required and has_no_dry(days, start, at)

    start -= 1
  }

  // A run can't begin just after a day that's known to be wet. Those days can't fill the whole
  // stretch, or the season would have met the test.
  prove not is_all_wet(days, at - required, at - required + required)
  while start > 0 and days[start - 1] is :wet { start += 1 }

  start
}

fn latest_end(days: [Day], required: Required, at: Size) -> Size {
  require at < days.size
  proved require not has_wet_run(days, required)
  claim could_follow(days, required, at, result)
  claim every other: Int {
    if could_follow(days, required, at, other) { other <= result }
  }

  var end = at + 1
  while end < days.size and days[end] is not :dry and end - at < required {
    invariant at < end and end - at <= required and has_no_dry(days, at + 1, end)

    end += 1
  }

  // A run can't stop just before a day that's known to be wet.
  while end < days.size and days[end] is :wet { end -= 1 }

  end
}

// If one missing day's reading makes the difference between two outcomes, that day could decide.
pub proof fn no_deciding_day_is_overlooked(
  days: [Day],
  required: Required,
  at: Int,
  good: [Day],
  bad: [Day],
) {
  require 0 <= at < days.size, fills_in(good, days), fills_in(bad, days)
  require every i in 0..days.size { i == at or good[i] == bad[i] }
  require has_wet_run(good, required), not has_wet_run(bad, required)
  claim could_decide(days, required, at)

  spec start = wet_since(good, at)
  spec end = wet_until(good, at + 1)
  prove not is_all_wet(bad, start, start + required)
  prove not is_all_wet(bad, at + 1, at + 1 + required)

  prove hinges_on(days, required, at, start, end)
}

spec fn wet_since(days: [Day], at: Int) -> Int {
  require 0 <= at <= days.size
  claim result <= at and is_all_wet(days, result, at)
  claim result == 0 or days[result - 1] is not :wet

  if at > 0 and days[at - 1] is :wet { wet_since(days, at - 1) } else { at }
}

spec fn wet_until(days: [Day], at: Int) -> Int {
  require 0 <= at <= days.size
  decreases days.size - at
  claim at <= result and is_all_wet(days, at, result)
  claim result == days.size or days[result] is not :wet

  if at < days.size and days[at] is :wet { wet_until(days, at + 1) } else { at }
}

// If a missing day could decide, there are readings for the other missing days with which it does.
pub proof fn a_deciding_day_makes_the_difference(
  days: [Day],
  required: Required,
  at: Int,
  start: Int,
  end: Int,
) {
  require 0 <= at < days.size, days[at] is :missing, not has_wet_run(days, required)
  require hinges_on(days, required, at, start, end)

  spec good = filled(days, start, end, -1)
  spec bad = filled(days, start, end, at)
  claim fills_in(good, days) and fills_in(bad, days)
  claim not good.has(:missing) and not bad.has(:missing)
  claim every i in 0..days.size { i == at or good[i] == bad[i] }
  claim has_wet_run(good, required) and not has_wet_run(bad, required)

  prove is_all_wet(good, start, start + required)
  prove every first in 0..=days.size - required {
    not is_all_wet(days, first, first + required) and not is_all_wet(bad, first, first + required)
  }
}

// Finds a missing day that could decide, given that making all those before `end` wet would make a
// long enough run. If they're made wet one at a time, one of them has to tip the balance.
spec fn deciding_day(days: [Day], required: Required, end: Int) -> Int {
  require 0 <= end <= days.size <= 1 << 48, not has_wet_run(days, required)
  require has_wet_run(filled(days, 0, end, -1), required)
  decreases end
  claim 0 <= result < end and days[result] is :missing and could_decide(days, required, result)

  at = end - 1
  good = filled(days, 0, end, -1)
  bad = filled(days, 0, at, -1)
  prove every first in 0..=days.size - required {
    if is_all_wet(good, first, first + required) {
      (end > 0 or is_all_wet(days, first, first + required))
        and (end == 0 or days[at] is :missing or is_all_wet(bad, first, first + required))
    }
  }

  if has_wet_run(bad, required) { return deciding_day(days, required, at) }
  proof no_deciding_day_is_overlooked(days, required, at, good, bad)
  at
}

// Makes the missing days in start..end wet, apart from `except`, and the other missing days dry.
spec fn filled(days: [Day], start: Int, end: Int, except: Int) -> [Day] {
  range_list(0, days.size).map(at => {
    if days[at] is not :missing {
      days[at]
    } else if start <= at < end and at != except {
      Day.wet
    } else {
      Day.dry
    }
  })
}
