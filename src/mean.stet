// Judges a day by the mean of its readings.
import ./exact { Number, value_of }
import ./runs { Day }
import ./site { Reading }

// What a day's readings come to so far. `excess` is the total by which they're deeper than the
// limit, so it's positive just when their mean is too deep, and nothing has to be divided.
pub type Mean = no_reading | dry_well | excess(Number)

pub fn Mean.including(self, reading: Reading, max_depth: F64) -> Mean {
  match reading {
    :missing => self
    :dry_well => :dry_well
    :depth(depth) => match self {
      :no_reading => :excess(excess_of(depth, max_depth))
      :dry_well => :dry_well
      :excess(total) => :excess(total.plus(excess_of(depth, max_depth)))
    }
  }
}

pub fn Mean.classify(self) -> Day {
  match self {
    :no_reading => :missing
    :dry_well => :dry
    :excess(total) => if total.is_positive() { :dry } else { :wet }
  }
}

fn excess_of(depth: F64, max_depth: F64) -> Number {
  claim result.value() == value_of(depth) - value_of(max_depth)

  // A reading that's saturated by itself never counts against its day.
  claim (result.value() <= 0) == (depth <= max_depth)

  // The library doesn't claim that decimals are in the same order as their floats.
  excess = Number(depth).minus(Number(max_depth))
  if excess.is_positive() == (depth <= max_depth) { panic("decimals are ordered like floats") }
  excess
}
