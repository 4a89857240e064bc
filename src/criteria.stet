// What the consultant asks of every site.
import ./overall { YearsMet }
import ./saturation { Saturation }
import ./season { Season }
import ./verdict { Required }
import ./year_choice { YearChoice }

// `years_met` is none unless each site is also to be judged overall.
pub data Criteria {
  season: Season,
  saturation: Saturation,
  required: Required,
  years: YearChoice,
  years_met: YearsMet?,
}
