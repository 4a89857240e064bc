// The table that --table prints in place of the report.
import server/scenarios
import /src/main { header, output_of, rows_from, three_days, with_tool }
import ./several_years { three_sites, two_of_three_years }

test "the table has a row for each site, with its overall verdict" with scenarios {
  pond = `"Pond, ""east"""`
  log = three_sites()
    + rows_from(pond, 2021_0501, "8|8|8|8")
    + rows_from(pond, 2022_0501, "8|8|8|8")
    + rows_from(pond, 2023_0501, "20|20|20|20")
  expected = """
    site,2022,2022 run,2023,2023 run,2024,2024 run,years met,overall
    Cattail,met,3,undetermined,0,met,3,2,met
    Oak Rise,failed,2,undetermined,1,failed,0,0,failed
    "Pond, ""east""\",met,4,failed,0,undetermined,0,1,undetermined
    Sedge,undetermined,0,met,4,undetermined,1,1,undetermined

    """

  with_tool(() => {
    expect output_of("{two_of_three_years} --table", log) == expected
  })
}

test "without --year, the table judges every site in the years of all of them" with scenarios {
  log = header + rows_from("MW-2", 2021_1231, "8|8|8") + rows_from("MW-10", 2023_1231, "8|20|8")
  expected = """
    site,2021-2022,2021-2022 run,2022-2023,2022-2023 run,2023-2024,2023-2024 run
    MW-10,undetermined,0,undetermined,0,failed,1
    MW-2,met,3,undetermined,0,undetermined,0

    """

  with_tool(() => {
    expect output_of("--start 12-31 --end 01-02 --depth 12 --days 3 --table", log) == expected
  })
}

test "a row between two winters adds the next one to the table" with scenarios {
  log = header
    + rows_from("Fen", 2023_0226, "20|8|8|8")
    + rows_from("Fen", 2024_0226, "20|8|8|8")
    + rows_from("Fen", 2024_0701, "8")
  expected = """
    site,2022-2023,2022-2023 run,2023-2024,2023-2024 run,2024-2025,2024-2025 run
    Fen,undetermined,2,met,3,undetermined,0

    """

  with_tool(() => {
    expect output_of("--start 12-01 --end 02-29 --depth 12 --days 3 --table", log) == expected
  })
}

test "a name in the table is quoted only for a comma or a quote" with scenarios {
  cell = each("Río Seco", "#4", "=A1", "-1", "a;b", "Bob's", `\.`, `"a,b"`, `"2"" pipe"`)
  with_tool(() => {
    expect output_of("{three_days} --table", header + rows_from(cell, 2024_0501, "8|8|8"))
      == "site,2024,2024 run\n{cell},met,3\n"
  })
}
