// Judges one site over several years.
import ./assessment { Assessment }
import ./season { Year }
import ./shortfall
import ./verdict { Verdict, could_have_wet_run, has_wet_run }

// How many of the chosen years a site must meet.
pub type YearsMet = Int where it >= 1

pub fn count(years: [Assessment], wanted: Verdict) -> Size {
  years.count(found => found.verdict == wanted)
}

pub fn judge(years: [Assessment], years_met: YearsMet) -> Verdict {
  claim (result is :met)
    == (years.count(found => has_wet_run(found.days, found.required)) >= years_met)
  claim (result is :failed)
    == (years.count(found => could_have_wet_run(found.days, found.required)) < years_met)

  // An open answer always has an open year to chase, and enough of them.
  claim if result is :undetermined {
    1 <= years_met - count(years, :met) <= count(years, :undetermined)
  }

  met = count(years, :met)
  if met >= years_met { return :met }
  if met + count(years, :undetermined) < years_met { :failed } else { :undetermined }
}

// However the undetermined years turn out, an overall verdict of met or failed stands.
pub proof fn settling_years_overturns_nothing(
  was: [Assessment],
  now: [Assessment],
  years_met: YearsMet,
) {
  require now.size == was.size
  require every at, found in was {
    found.verdict is :undetermined or now[at].verdict == found.verdict
  }

  claim judge(was, years_met) is :undetermined or judge(now, years_met) == judge(was, years_met)
}

// An undetermined year, with the fewest of its missing days that would have to have been wet.
pub data OpenYear { year: Year, days_needed: Size }

// Lists every undetermined year. Those that need the fewest days come first, and then the earliest.
pub fn years_that_matter(years: [Assessment]) -> List<OpenYear> {
  claim result.size == count(years, :undetermined)
  claim every open: OpenYear {
    result.has(open) == any found in years {
      found.verdict is :undetermined
        and open.year == found.year
        and open.days_needed == shortfall.days_needed(found.days, found.required)
    }
  }

  claim every at in 1..result.size {
    (result[at - 1].days_needed, result[at - 1].year) <= (result[at].days_needed, result[at].year)
  }

  var open = List<OpenYear>()
  for found in years {
    if found.verdict is not :undetermined { continue }
    days_needed = shortfall.days_needed(found.days, found.required)
    open.push(OpenYear { year: found.year, days_needed })
  }

  open.sorted_by(each_year => (each_year.days_needed, each_year.year))
}
