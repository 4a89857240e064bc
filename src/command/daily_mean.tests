// Judging each day by the mean of its readings, with --daily-mean.
import server/scenarios { CommandResult, run_command }
import /src/main { header, output_of, rows_from, verdicts, with_tool }

const example: [u8] = embed "../../example/dips.csv"

test "an afternoon's dip ends a run, unless days are judged by their means" with scenarios {
  options = "--start 05-01 --end 05-04 --depth 12 --days 3"
  log = header + rows_from("MW-1", 2024_0501, "8,9,11,9|10,11,13,11|10,11,14,12|11,13,16,14")
  by_mean = """
    Growing season: 05-01 to 05-04
    Saturated: depth to water of 12 or less, as the mean of the day's readings
    Required: 3 saturated days in a row

    MW-1, 2024: met
      Season                2024-05-01 to 2024-05-04 (4 days)
      Days                  3 saturated, 1 not saturated, 0 missing
      Longest recorded run  2024-05-01 to 2024-05-03 (3 days)

    """

  by_every_reading = """
    Growing season: 05-01 to 05-04
    Saturated: depth to water of 12 or less, in every reading of the day
    Required: 3 saturated days in a row

    MW-1, 2024: failed
      Season                2024-05-01 to 2024-05-04 (4 days)
      Days                  1 saturated, 3 not saturated, 0 missing
      Longest recorded run  2024-05-01 (1 day)
      Longest possible run  2024-05-01 (1 day)

    """

  with_tool(() => {
    expect output_of("{options} --daily-mean", log) == by_mean
    expect output_of(options, log) == by_every_reading
  })
}

test "a mean isn't rounded, and standing water counts as negative" with scenarios {
  log = header
    + rows_from("At the limit", 2024_0501, "10,14|12")
    + rows_from("Just deeper", 2024_0501, "10,14|12,12.008")
    + rows_from("Ponded", 2024_0501, "-4,26|-2,-1")
  expected = """
    Growing season: 05-01 to 05-02
    Saturated: depth to water of 12 or less, as the mean of the day's readings
    Required: 2 saturated days in a row

    At the limit, 2024: met
      Season                2024-05-01 to 2024-05-02 (2 days)
      Days                  2 saturated, 0 not saturated, 0 missing
      Longest recorded run  2024-05-01 to 2024-05-02 (2 days)

    Just deeper, 2024: failed
      Season                2024-05-01 to 2024-05-02 (2 days)
      Days                  1 saturated, 1 not saturated, 0 missing
      Longest recorded run  2024-05-01 (1 day)
      Longest possible run  2024-05-01 (1 day)

    Ponded, 2024: met
      Season                2024-05-01 to 2024-05-02 (2 days)
      Days                  2 saturated, 0 not saturated, 0 missing
      Longest recorded run  2024-05-01 to 2024-05-02 (2 days)

    """

  with_tool(() => {
    expect output_of("--start 05-01 --end 05-02 --depth 12 --days 2 --daily-mean", log) == expected
  })
}

test "a mean leaves out missing readings, and a dry well spoils it" with scenarios {
  options = "--start 05-01 --end 05-06 --depth 12 --days 3 --daily-mean --missing -9999"
  log = header + rows_from("Sedge", 2024_0501, "2,2,dry|9,,13|NA,-9999|14,8|-9999,15,,11|11")
  expected = """
    Growing season: 05-01 to 05-06
    Saturated: depth to water of 12 or less, as the mean of the day's readings
    Required: 3 saturated days in a row

    Sedge, 2024: undetermined
      Season                2024-05-01 to 2024-05-06 (6 days)
      Days                  3 saturated, 2 not saturated, 1 missing
      Longest recorded run  2024-05-02 (1 day)
      Longest possible run  2024-05-02 to 2024-05-04 (3 days)
      Gap that matters      2024-05-03 (1 day)

    """

  with_tool(() => { expect output_of(options, log) == expected })
}

test "every reading weighs the same, whatever its time and whichever log has it" with scenarios {
  first = """
    Oak Rise,2024-05-01 00:00,9
    Oak Rise,2024-05-01 00:10,9
    Oak Rise,2024-05-01 00:20,9
    Oak Rise,2024-05-01 12:00,19
    Oak Rise,2024-05-02 06:00,15
    Oak Rise,2024-05-03 06:00,10
    """

  second = """
    Oak Rise,2024-05-02 18:00,8
    Oak Rise,2024-05-03 06:00,10
    Oak Rise,2024-05-03 18:00,15
    """

  expected = """
    Growing season: 05-01 to 05-03
    Saturated: depth to water of 12 or less, as the mean of the day's readings
    Required: 3 saturated days in a row

    Oak Rise, 2024: met
      Season                2024-05-01 to 2024-05-03 (3 days)
      Days                  3 saturated, 0 not saturated, 0 missing
      Longest recorded run  2024-05-01 to 2024-05-03 (3 days)

    """

  with_tool(() => {
    scenarios.write_file("first", header + first)
    scenarios.write_file("second", header + second)
    expect run_command("--start 05-01 --end 05-03 --depth 12 --days 3 --daily-mean first second")
      == CommandResult { stdout: expected }
  })
}

test "the table and the overall verdict go by the means too" with scenarios {
  options = "--start 05-01 --end 05-03 --depth 12 --days 2 --year 2022..2024 --years-met 2"
  log = header
    + rows_from("Cattail", 2022_0501, "9,13|10,13|8,15")
    + rows_from("Cattail", 2024_0501, "11,15|9,14|7,9")
    + rows_from("Oak Rise", 2022_0501, "9,13|11,14|9,13")
    + rows_from("Oak Rise", 2023_0501, "9,13|10,13")
    + rows_from("Oak Rise", 2024_0501, "10,13")
    + rows_from("Oak Rise", 2024_0503, "20,22")
  expected = """
    site,2022,2022 run,2023,2023 run,2024,2024 run,years met,overall
    Cattail,met,3,undetermined,0,met,2,2,met
    Oak Rise,failed,1,met,2,undetermined,1,1,undetermined

    """

  with_tool(() => {
    expect output_of("{options} --daily-mean --table", log) == expected
  })
}

test "the example of afternoon dips gives the verdicts that README.md shows" with scenarios {
  options = "--start 05-01 --end 05-03 --depth 12 --days 3"
  with_tool(() => {
    expect verdicts(options, example.utf8_lossy()) == ["Willow Swale, 2024: failed"]
    expect verdicts("{options} --daily-mean", example.utf8_lossy()) == ["Willow Swale, 2024: met"]
  })
}
