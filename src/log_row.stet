// One row of a log, and the terms in which claims speak of a list of rows.
import time { Date }

// The calendar's first and last years are left out, since a season around them might not fit in it.
pub type LogDate = Date where 1 <= it.year <= 9998

// A depth is measured down from the ground's surface, so standing water has a negative one.
pub type Reading = depth(F64) | dry_well | missing

pub data Row { site: Text, date: LogDate, reading: Reading }

pub spec fn names_site(rows: [Row], name: Str) -> Bool {
  any row in rows { row.site == name }
}

// Whether `row` has a reading, wet or dry, for this site and date.
pub spec fn is_reading_for(row: Row, name: Str, date: Date) -> Bool {
  row.site == name and row.date == date and row.reading is not :missing
}

pub spec fn readings_for(rows: [Row], name: Str, date: Date) -> [Row] {
  rows.filter(row => is_reading_for(row, name, date))
}
