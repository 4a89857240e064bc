// What the consultant asks of every site.
import ./overall { YearsMet }
import ./saturation { Saturation }
import ./season { Season, Year }
import ./verdict { Required }

// `years_met` is none unless each site is also to be judged overall.
pub data Criteria {
  season: Season,
  saturation: Saturation,
  required: Required,
  years: List<Year>,
  years_met: YearsMet?,
}
