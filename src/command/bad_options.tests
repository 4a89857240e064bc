// An option that makes no sense is refused.
import server/scenarios { run_command }
import /src/main { refusal, three_days, with_tool }

table BadYearsMet | options: Str                                  | message: Str {
  no_years        | "--years-met 1"                               | "needs --year to choose the years"
  too_many        | "--year 2023..2024 --year 2024 --years-met 3" | "can't be more than the number of years that --year chooses"
  zero            | "--year 2024 --years-met 0"                   | "must be at least 1"
  negative        | "--year 2024 --years-met -1"                  | "must be at least 1"
  fraction        | "--year 2023..2024 --years-met 1.5"           | "has to be an integer"
  twice           | "--year 2024 --years-met 1 --years-met 1"     | "was given twice"
}

test "criteria that make no sense are refused" with scenarios {
  with_tool(() => {
    expect run_command("--start 05-01 --end 05-03 --depth {each(-30, -12)} --days 3 -") == refusal(
      2,
      "--depth: can't be negative, since depth is measured down from the ground (see --help)",
    )
    expect run_command("--start 05-01 --end 05-03 --depth 30 --days 0 -")
      == refusal(2, "--days must be at least 1 (see --help)")
    expect run_command("--start 04-31 --end 05-03 --depth 30 --days 3 -")
      == refusal(2, "--start must be a month and a day, such as 04-15 (see --help)")
  })
}

test "a range that's malformed, runs backward or leaves the calendar is refused" with scenarios {
  malformed = ["2022..", "..2024", "..", "2022...2024", "2022..=2024", "2022-2024", "1..2..3", "x"]
  with_tool(() => {
    for range in malformed[..] + ["2024..2022", "9999", "2024..9999", "-1", "-1..2024"] {
      expect run_command("{three_days} --year {range} -") == refusal(
        2,
        "--year must be a year from 0 to 9998, or a range from one to a later one, such as 2015..2024 (see --help)",
      )
    }
  })
}

test "a --years-met that doesn't fit the years is refused before any log is read" with scenarios {
  form = each("", "--table ")
  with_tool(() => {
    for bad in BadYearsMet.all {
      expect run_command("{three_days} {bad.options} {form}-", input: "not a log")
        == refusal(2, "--years-met {bad.message} (see --help)")
    }
  })
}

test "--daily-mean takes no value, and the help warns of overlapping downloads" with scenarios {
  with_tool(() => {
    expect run_command("{three_days} --daily-mean=yes -")
      == refusal(2, "--daily-mean doesn't take a value (see --help)")
    help = run_command("--help").stdout.lines()
    expect help.any(line => {
      line.starts_with("  --daily-mean  ") and line.contains("overlapping downloads count twice")
    })
  })
}
