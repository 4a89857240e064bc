// Judges one growing season, given as a list with an entry for each of its days.
import ./runs { Day }

// How many consecutive wet days a season needs.
pub type Required = Int where it >= 1

pub type Verdict = met | failed | undetermined

// Whether some `required` days in a row were all recorded as wet.
pub spec fn has_wet_run(days: [Day], required: Int) -> Bool {
  any start in 0..=days.size - required { is_all_wet(days, start, start + required) }
}

// Whether some `required` days in a row would all be wet if the missing ones were.
pub spec fn could_have_wet_run(days: [Day], required: Int) -> Bool {
  any start in 0..=days.size - required { has_no_dry(days, start, start + required) }
}

pub spec fn is_all_wet(days: [Day], start: Int, end: Int) -> Bool {
  0 <= start and end <= days.size and every at in start..end { days[at] is :wet }
}

pub spec fn has_no_dry(days: [Day], start: Int, end: Int) -> Bool {
  0 <= start and end <= days.size and every at in start..end { days[at] is not :dry }
}

// Whether `found` is `days` with readings for any number of the missing days.
pub spec fn fills_in(found: [Day], days: [Day]) -> Bool {
  found.size == days.size and every at, day in days { day is :missing or found[at] == day }
}

pub fn judge(days: [Day], required: Required) -> Verdict {
  claim (result is :met) == has_wet_run(days, required)
  claim (result is :failed) == not could_have_wet_run(days, required)

  if runs.longest(days, :wet).size() >= required { return :met }
  if runs.longest(days, :wet_or_missing).size() >= required { :undetermined } else { :failed }
}

// Finding the missing readings never overturns a verdict of met or failed.
pub proof fn late_readings_overturn_nothing(days: [Day], found: [Day], required: Required) {
  require fills_in(found, days)
  claim judge(days, required) is :undetermined or judge(found, required) == judge(days, required)
}

// Only a missing reading leaves the answer open.
pub proof fn full_record_is_decided(days: [Day], required: Required) {
  require not days.has(:missing)
  claim judge(days, required) is not :undetermined
}
