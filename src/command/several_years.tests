// Choosing years with --year, and the overall verdict of --years-met.
import server/scenarios
import /src/main { header, output_of, rows_from, three_days, verdicts, with_tool }

const example: [u8] = embed "../../example/years.csv"

pub const two_of_three_years =
  "--start 05-01 --end 05-04 --depth 12 --days 3 --year 2022..2024 --years-met 2"

pub fn three_sites() -> Text {
  header
    + rows_from("Cattail", 2022_0501, "8|8|8|20")
    + rows_from("Cattail", 2024_0501, "20|8|8|8")
    + rows_from("Oak Rise", 2022_0501, "8|8|20|8")
    + rows_from("Oak Rise", 2023_0501, "8||8|20")
    + rows_from("Oak Rise", 2024_0501, "_|20")
    + rows_from("Sedge", 2023_0501, "8|8|8|8")
    + rows_from("Sedge", 2024_0501, "8|_|8|20")
}

test "--year chooses the years, and no site is left out of one" with scenarios {
  with_tool(() => {
    log = "{header}A,2022-05-02,40\nA,2023-05-02,40\nB,2024-05-02,40\n"
    expect verdicts("{three_days} --year 2024 --year 2022 --year 2024", log)
      == ["A, 2022: failed", "A, 2024: undetermined", "B, 2022: undetermined", "B, 2024: failed"]
  })
}

test "--year takes ranges, and a year that's named twice counts once" with scenarios {
  with_tool(() => {
    log = "{header}A,2021-05-02,40\nA,2022-05-02,40\n"
    expect verdicts("{three_days} --year 2022 --year 2019..2020 --year 2020..2020", log)
      == ["A, 2019: undetermined", "A, 2020: undetermined", "A, 2022: failed"]
  })
}

test "each site's years are followed by its overall verdict" with scenarios {
  expected = """
    Growing season: 05-01 to 05-04
    Saturated: depth to water of 12 or less, in every reading of the day
    Required: 3 saturated days in a row
    Overall: met in at least 2 of 3 years

    Cattail, 2022: met
      Season                2022-05-01 to 2022-05-04 (4 days)
      Days                  3 saturated, 1 not saturated, 0 missing
      Longest recorded run  2022-05-01 to 2022-05-03 (3 days)

    Cattail, 2023: undetermined
      Season                2023-05-01 to 2023-05-04 (4 days)
      Days                  0 saturated, 0 not saturated, 4 missing
      Longest recorded run  none
      Longest possible run  2023-05-01 to 2023-05-04 (4 days)
      Gap that matters      2023-05-01 to 2023-05-04 (4 days)

    Cattail, 2024: met
      Season                2024-05-01 to 2024-05-04 (4 days)
      Days                  3 saturated, 1 not saturated, 0 missing
      Longest recorded run  2024-05-02 to 2024-05-04 (3 days)

    Cattail, overall: met
      Years                 2 met, 0 failed, 1 undetermined

    Oak Rise, 2022: failed
      Season                2022-05-01 to 2022-05-04 (4 days)
      Days                  3 saturated, 1 not saturated, 0 missing
      Longest recorded run  2022-05-01 to 2022-05-02 (2 days)
      Longest possible run  2022-05-01 to 2022-05-02 (2 days)

    Oak Rise, 2023: undetermined
      Season                2023-05-01 to 2023-05-04 (4 days)
      Days                  2 saturated, 1 not saturated, 1 missing
      Longest recorded run  2023-05-01 (1 day)
      Longest possible run  2023-05-01 to 2023-05-03 (3 days)
      Gap that matters      2023-05-02 (1 day)

    Oak Rise, 2024: failed
      Season                2024-05-01 to 2024-05-04 (4 days)
      Days                  0 saturated, 1 not saturated, 3 missing
      Longest recorded run  none
      Longest possible run  2024-05-03 to 2024-05-04 (2 days)

    Oak Rise, overall: failed
      Years                 0 met, 2 failed, 1 undetermined

    Sedge, 2022: undetermined
      Season                2022-05-01 to 2022-05-04 (4 days)
      Days                  0 saturated, 0 not saturated, 4 missing
      Longest recorded run  none
      Longest possible run  2022-05-01 to 2022-05-04 (4 days)
      Gap that matters      2022-05-01 to 2022-05-04 (4 days)

    Sedge, 2023: met
      Season                2023-05-01 to 2023-05-04 (4 days)
      Days                  4 saturated, 0 not saturated, 0 missing
      Longest recorded run  2023-05-01 to 2023-05-04 (4 days)

    Sedge, 2024: undetermined
      Season                2024-05-01 to 2024-05-04 (4 days)
      Days                  2 saturated, 1 not saturated, 1 missing
      Longest recorded run  2024-05-01 (1 day)
      Longest possible run  2024-05-01 to 2024-05-03 (3 days)
      Gap that matters      2024-05-02 (1 day)

    Sedge, overall: undetermined
      Years                 1 met, 0 failed, 2 undetermined
      Still needed          1 year
      Year that matters     2024 (needs 1 missing day wet)
      Year that matters     2022 (needs 3 missing days wet)

    """

  with_tool(() => {
    expect output_of(two_of_three_years, three_sites()) == expected
  })
}

test "winters count as one year each, and only the chosen ones count" with scenarios {
  log = header
    + rows_from("Marsh", 2019_1227, "8|_|_|_|8|20|8|8|_|8")
    + rows_from("Marsh", 2020_1227, "8|_|20|8|_|8|_|8|20|20")
    + rows_from("Marsh", 2021_1227, "8|8|8|8|8|8|8|8|8|8")
    + rows_from("Marsh", 2022_1227, "20|20|20|20|20|20|8|8|8|_|8|8")
  years = "--year 2022 --year 2019..2020 --year 2020..2020 --years-met 2"
  expected = """
    Growing season: 12-27 to 01-05
    Saturated: depth to water of 12 or less, in every reading of the day
    Required: 4 saturated days in a row
    Overall: met in at least 2 of 3 years

    Marsh, 2019-2020: undetermined
      Season                2019-12-27 to 2020-01-05 (10 days)
      Days                  5 saturated, 1 not saturated, 4 missing
      Longest recorded run  2020-01-02 to 2020-01-03 (2 days)
      Longest possible run  2019-12-27 to 2019-12-31 (5 days)
      Gap that matters      2019-12-28 to 2019-12-30 (3 days)
      Gap that matters      2020-01-04 (1 day)

    Marsh, 2020-2021: undetermined
      Season                2020-12-27 to 2021-01-05 (10 days)
      Days                  4 saturated, 3 not saturated, 3 missing
      Longest recorded run  2020-12-27 (1 day)
      Longest possible run  2020-12-30 to 2021-01-03 (5 days)
      Gap that matters      2020-12-31 (1 day)
      Gap that matters      2021-01-02 (1 day)

    Marsh, 2022-2023: undetermined
      Season                2022-12-27 to 2023-01-05 (10 days)
      Days                  3 saturated, 6 not saturated, 1 missing
      Longest recorded run  2023-01-02 to 2023-01-04 (3 days)
      Longest possible run  2023-01-02 to 2023-01-05 (4 days)
      Gap that matters      2023-01-05 (1 day)

    Marsh, overall: undetermined
      Years                 0 met, 0 failed, 3 undetermined
      Still needed          2 years
      Year that matters     2019-2020 (needs 1 missing day wet)
      Year that matters     2022-2023 (needs 1 missing day wet)
      Year that matters     2020-2021 (needs 2 missing days wet)

    """

  with_tool(() => {
    expect output_of("--start 12-27 --end 01-05 --depth 12 --days 4 {years}", log) == expected
  })
}

test "a year with no rows still fails if its season is too short" with scenarios {
  options = "--start 02-27 --end 03-01 --depth 12 --days 4 --year 2020..2022 --years-met 2"
  expected = """
    Growing season: 02-27 to 03-01
    Saturated: depth to water of 12 or less, in every reading of the day
    Required: 4 saturated days in a row
    Overall: met in at least 2 of 3 years

    Fen, 2020: met
      Season                2020-02-27 to 2020-03-01 (4 days)
      Days                  4 saturated, 0 not saturated, 0 missing
      Longest recorded run  2020-02-27 to 2020-03-01 (4 days)

    Fen, 2021: failed
      Season                2021-02-27 to 2021-03-01 (3 days)
      Days                  0 saturated, 0 not saturated, 3 missing
      Longest recorded run  none
      Longest possible run  2021-02-27 to 2021-03-01 (3 days)

    Fen, 2022: failed
      Season                2022-02-27 to 2022-03-01 (3 days)
      Days                  0 saturated, 0 not saturated, 3 missing
      Longest recorded run  none
      Longest possible run  2022-02-27 to 2022-03-01 (3 days)

    Fen, overall: failed
      Years                 1 met, 2 failed, 0 undetermined

    """

  with_tool(() => {
    expect output_of(options, header + rows_from("Fen", 2020_0227, "8|8|8|8")) == expected
  })
}

test "the example of several years gives what README.md shows" with scenarios {
  last_section = """
    Sedge Meadow, overall: undetermined
      Years                 1 met, 0 failed, 2 undetermined
      Still needed          1 year
      Year that matters     2024 (needs 1 missing day wet)
      Year that matters     2022 (needs 3 missing days wet)

    """

  as_table = """
    site,2022,2022 run,2023,2023 run,2024,2024 run,years met,overall
    Cattail Flat,met,3,met,4,failed,1,2,met
    Sedge Meadow,undetermined,0,met,4,undetermined,1,1,undetermined

    """

  with_tool(() => {
    expect output_of(two_of_three_years, example.utf8_lossy()).ends_with(last_section)
    expect output_of("{two_of_three_years} --table", example.utf8_lossy()) == as_table
  })
}
