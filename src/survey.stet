// Files the rows of every log under their sites.
import time { Date }
import ./log_row { Row, names_site }
import ./saturation { Saturation, day_by_every_reading, day_in, is_no_drier }
import ./site { Site }

// `rows` has every row that was added. It's only there for the claims, and takes no memory.
pub type Survey {
  pub readonly saturation: Saturation,
  pub readonly rows: ProofOnly<List<Row>> = proof_only([]),
  sites: Map<Text, Site> = Map(),
}
  claim every name: Text { @sites.has(name) == names_site(@rows, name) }
  claim every name, record in @sites {
    identical(record.saturation, @saturation) and record.agrees_with(@rows, name)
  }

pub fn Survey.new(saturation: Saturation) -> Survey {
  claim result.rows.is_empty() and identical(result.saturation, saturation)

  Survey { saturation }
}

pub fn Survey.add(edit self, row: Row) {
  claim identical(@rows, old @rows + [row]) and identical(@saturation, old @saturation)

  // These follow from the first claim, but spare a caller's proof a long search.
  claim any kept in @rows { identical(kept, row) }
  claim every filed in old @rows {
    any kept in @rows { identical(kept, filed) }
  }

  edit record = @sites.get_or_insert_by(row.site, () => Site(@saturation))
  spec was = record
  record.add(row.date, row.reading)
  proof site.agrees_after_adding(was, record, @rows, row)
  @rows = proof_only(@rows + [row])
}

// Lists each site that has a row, once, in byte order.
pub fn Survey.names(self) -> List<Text> {
  claim every name: Text { result.has(name) == names_site(@rows, name) }
  claim every at in 1..result.size { result[at - 1] < result[at] }

  @sites.keys().sorted()
}

pub fn Survey.site(self, name: Str) -> read Site {
  require @sites.has(name)
  proved require names_site(@rows, name)
  claim every date: Date { result.on(date) == day_in(@rows, @saturation, name, date) }
  claim every date: Date {
    is_no_drier(result.on(date), day_by_every_reading(@rows, @saturation.max_depth, name, date))
  }

  claim every date: Date {
    result.has_row(date) == any row in @rows { row.site == name and row.date == date }
  }

  record = @sites.get(name) else panic("a site that has a row has a record")
  proof site.no_day_is_drier(record, @rows, name)
  record
}
