// Finds unbroken runs in a list of consecutive days.

// What's known about one day. A wet day is a saturated one.
pub type Day = wet | dry | missing

// Which days a run is made of.
pub type Kind = wet | wet_or_missing

table belongs(day: Day, kind: Kind) -> Bool {
  :wet     | _               => true
  :missing | :wet_or_missing => true
  _        | _               => false
}

// The days at the positions start..end, which leaves out `end`.
pub data Run { start: Size, end: Size } where start <= end

pub fn Run.size(self) -> Size { @end - @start }

pub spec fn is_unbroken(days: [Day], kind: Kind, start: Int, end: Int) -> Bool {
  0 <= start and end <= days.size and every at in start..end {
    days[at] is :wet or days[at] is :missing and kind is :wet_or_missing
  }
}

// Returns the earliest of the longest runs, which is empty if no day is of this kind.
pub fn longest(days: [Day], kind: Kind) -> Run {
  claim is_unbroken(days, kind, result.start, result.end)
  claim every first: Int, end: Int {
    if is_unbroken(days, kind, first, end) { end - first <= result.end - result.start }
  }

  claim every first in 0..result.start, end: Int {
    if is_unbroken(days, kind, first, end) { end - first < result.end - result.start }
  }

  var best = Run { start: 0, end: 0 }, start = 0
  for at, day in days {
    invariant 0 <= start <= at and is_unbroken(days, kind, start, at)
    invariant start == 0 or not belongs(days[start - 1], kind)

    // No run so far is longer than `best`, and none that's as long starts earlier.
    invariant every first: Int, end: Int {
      if end <= at and is_unbroken(days, kind, first, end) {
        end - first <= best.size() and (end - first < best.size() or best.start <= first)
      }
    }

    if not belongs(day, kind) {
      start = at + 1
    } else if at + 1 - start > best.size() {
      best = Run { start, end: at + 1 }
    }
  }

  best
}
