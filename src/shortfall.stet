// Works out how close an undetermined season came to being met.
import ./runs { Day }
import ./verdict { Required, has_no_dry }

spec fn missing_in(days: [Day], start: Int, end: Int) -> Int {
  require 0 <= start <= end <= days.size

  days[start..end].count(day => day is :missing)
}

// Returns the fewest missing days that would have to have been wet for the season to be met. They
// needn't be in its longest possible run, or in one gap.
pub fn days_needed(days: [Day], required: Required) -> Size {
  require verdict.judge(days, required) is :undetermined
  claim any start in 0..=days.size - required {
    has_no_dry(days, start, start + required)
      and result == missing_in(days, start, start + required)
  }

  claim every start in 0..=days.size - required {
    if has_no_dry(days, start, start + required) {
      result <= missing_in(days, start, start + required)
    }
  }

  // Nobody is told that an open year needs nothing.
  claim result >= 1

  var fewest = Size(required)
  for start in 0..days.size - required + 1 {
    // `fewest` is what one of the stretches so far needs, unless each of them has a dry day.
    invariant (fewest == required
        and every first in 0..start { not has_no_dry(days, first, first + required) })
      or any first in 0..start {
        has_no_dry(days, first, first + required)
          and fewest == missing_in(days, first, first + required)
      }

    stretch = days[start..start + required]
    if not stretch.has(:dry) { fewest = min(fewest, stretch.count(day => day is :missing)) }
  }

  fewest
}
