import ./season { Year }
import ./sketch { between, every_reading, naming, site_from }

fn ten_days_of_may(letters: Str) -> Text {
  may = between("05-01", "05-10")
  section("Marsh", may, assessment.assess(site_from("2024-05-01", letters), may, 2024, 4))
}

// Fourteen days are required, in a season that starts on April 15.
fn criteria_for(end: Str, max_depth: F64, years: [Year], years_met: YearsMet?) -> Criteria {
  Criteria {
    season: between("04-15", end),
    saturation: every_reading(max_depth),
    required: 14,
    years: naming(years),
    years_met,
  }
}

test "a site that meets the test is shown with its run" {
  expect ten_days_of_may("W.WWWWW?..") == """

    Marsh, 2024: met
      Season                2024-05-01 to 2024-05-10 (10 days)
      Days                  6 saturated, 3 not saturated, 1 missing
      Longest recorded run  2024-05-03 to 2024-05-07 (5 days)

    """
}

test "a site that fails is shown with the best that it could have done" {
  expect ten_days_of_may("..???..?..") == """

    Marsh, 2024: failed
      Season                2024-05-01 to 2024-05-10 (10 days)
      Days                  0 saturated, 6 not saturated, 4 missing
      Longest recorded run  none
      Longest possible run  2024-05-03 to 2024-05-05 (3 days)

    """
}

test "an undetermined site is shown with only the gaps that matter" {
  expect ten_days_of_may("?.WW?W??.?") == """

    Marsh, 2024: undetermined
      Season                2024-05-01 to 2024-05-10 (10 days)
      Days                  3 saturated, 2 not saturated, 5 missing
      Longest recorded run  2024-05-03 to 2024-05-04 (2 days)
      Longest possible run  2024-05-03 to 2024-05-08 (6 days)
      Gap that matters      2024-05-05 (1 day)

    """
}

test "a season that crosses New Year is named by both years" {
  winter = between("12-31", "01-01")
  found = assessment.assess(site_from("2023-12-31", "WW"), winter, 2023, 2)
  expect section("Pool", winter, found).starts_with("\nPool, 2023-2024: met\n")
}

test "the heading says how many of the years must be met" {
  expect heading(criteria_for("06-15", 30.0, [2024], 1))
    .ends_with("row\nOverall: met in at least 1 of 1 year\n")
  expect heading(criteria_for("06-15", 30.0, [2020, 2024], 1)).ends_with(" at least 1 of 2 years\n")
}

test "the heading states the criteria" {
  expect heading(criteria_for("10-15", 30.48, [], none)) == """
    Growing season: 04-15 to 10-15
    Saturated: depth to water of 30.48 or less, in every reading of the day
    Required: 14 saturated days in a row

    """
}
