// A log that can't be used stops the command before anything is reported.
import server/scenarios { run_command }
import /src/main { header, one_day, refusal, three_days, with_tool }
import /src/well_log { open_quote, stray_cr }

const no_rows = "the log has no rows after its header"

// Lines that can't be read, in a log whose columns are site, date, depth and notes.
table BadLine | text: Str                         | message: Str {
  no_site     | " ,2024-05-02,1,"                 | "the site's name is blank or has a control character"
  only_a_note | ",,,lost"                         | "the site's name is blank or has a control character"
  no_date     | "A,,1,"                           | `"" isn't a date such as 2024-05-01 or 2024-05-01 06:30`
  bad_day     | "A,2024-02-30,,"                  | `"2024-02-30" isn't a date such as 2024-05-01 or 2024-05-01 06:30`
  header      | "site,date,depth,"                | `"date" isn't a date such as 2024-05-01 or 2024-05-01 06:30`
  bad_depth   | "A,1999-01-01,?,"                 | `"?" isn't a depth: write a number, dry, or nothing if it's missing`
  comment     | "# recalibrated"                  | "the row has 1 cell, but the header has 4"
  cut_short   | "A,2024-05-02,1"                  | "the row has 3 cells, but the header has 4"
  extra_cell  | "A,2024-05-02,1,5,"               | "the row has 5 cells, but the header has 4"
  inch_mark   | `A,2024-05-02,1",`                | "an unquoted cell contains a quote"
  after_quote | `A,2024-05-02,"1"5,`              | "there's text after a cell's closing quote"
  bare_cr     | "A,2024-05-02,1,\rB"              | stray_cr
  quoted_cr   | "A,2024-05-02,1,\"\rB\""          | stray_cr
  ditto_mark  | `A,2024-05-02,1,"`                | open_quote
  long_note   | "B,2024-05-02,dry,\"pipe\nbent\"" | open_quote
}

// Each of these is read without complaint.
table GoodLine | text: Str {
  reading      | "A,2024-05-01,1,"
  blank        | ""
  commas       | ",,,"
  quoted_note  | `B,2024-05-02,dry,"2"" pipe, bent"`
}

table Filler | text: Str       | is_row: Bool {
  blank      | ""              | false
  spaces     | "  "            | false
  commas     | ",,"            | false
  more       | `,"", ,,`       | false
  reading    | "2024-05-01,5"  | true
  no_reading | "2024-05-01,"   | true
  other_year | "1999-12-31,NA" | true
}

type LogCount = Int where 1 <= it <= 3

test "a bad line is named and stops the report, whatever is around it" (
  above: List<GoodLine>,
  below: List<GoodLine>,
  has_crlf: Bool,
) with scenarios {
  ending = if has_crlf { "\r\n" } else { "\n" }
  top = "site,date,depth,notes{ending}" + above.map(line => "{line.text}{ending}").join("")
  bottom = below.map(line => "{ending}{line.text}").join("")
  line_number = 2 + above.size
  with_tool(() => {
    scenarios.write_file("good", "{header}A,2024-05-01,1\n")
    for bad in BadLine.all {
      expect run_command("{three_days} --year 2024 good - good", input: "{top}{bad.text}{bottom}")
        == refusal(1, "standard input, line {line_number}: {bad.message}")
    }
  })
}

test "a bad line stops the report under --daily-mean too" with scenarios {
  with_tool(() => {
    for bad in BadLine.all {
      log = "site,date,depth,notes\nA,2024-05-01,1,\n{bad.text}"
      expect run_command("{three_days} --daily-mean -", input: log)
        == refusal(1, "standard input, line 3: {bad.message}")
    }
  })
}

test "a bad log stops the table before its header" with scenarios {
  with_tool(() => {
    expect run_command("{three_days} --table -", input: "{header}A,2024-05-01,1\nA,2024-05-02\n")
      == refusal(1, "standard input, line 3: the row has 2 cells, but the header has 3")
  })
}

test "a cell with a line break is refused, at the line where its row starts" with scenarios {
  noted = "site,date,depth,note\n"
  (log, line_number, message) = each(
    ("{noted}A,2024-05-01,5,\"\nA2024-05-01,40,\"\n", 2, open_quote),
    ("date,note,site,depth\n2024-05-01,\"\n2024-05-02,\",A,5\n", 2, open_quote),
    ("{noted}A,2024-05-01,5,\nB,2024-05-01,5,\"Checked the well\nCap was loose\"\n", 3, open_quote),
    ("{noted}A,2024-05-01,5,\"\rA,2024-05-01,40,\"\n", 2, stray_cr),
  )
  with_tool(() => {
    scenarios.write_file("wells.csv", log)
    expect run_command("{one_day} wells.csv")
      == refusal(1, "wells.csv, line {line_number}: {message}")
  })
}

test "a log that's cut off in a quote, or isn't UTF-8, is refused" with scenarios {
  good = "{header}A,2024-05-01,1\n"
  with_tool(() => {
    expect run_command("{three_days} -", input: "{good}A,2024-05-02,\"1")
      == refusal(1, "standard input, line 3: {open_quote}")
    expect run_command("{three_days} -", input: concat([good, "R", [0xed], "o,2024-05-02,1\n"]))
      == refusal(1, "standard input, line 3: the data isn't valid UTF-8")
  })
}

test "a download that came out empty stops the report" with scenarios {
  with_tool(() => {
    scenarios.write_file("a.csv", "{header}A,2024-05-01,5\n")
    scenarios.write_file("b.csv", "{header}\n,,\n")
    expect run_command("{one_day} a.csv b.csv") == refusal(1, "b.csv, line 1: {no_rows}")
  })
}

test "each log either has its well in the report, or is named in a refusal" (
  lines: List<(LogCount, Filler)>,
  count: LogCount,
) with scenarios {
  // The last log is standard input.
  names = ["first", "second", "standard input"][3 - count..]
  var logs = List.filled(count, "{header}"), has_row = List.filled(count, false)
  for (number, line) in lines {
    at = number % count
    logs[at] += if line.is_row { "{names[at]},{line.text}\n" } else { "{line.text}\n" }
    if line.is_row { has_row[at] = true }
  }

  with_tool(() => {
    var arguments = "{one_day} --year 2024 --table"
    for at, name in names[..count - 1] {
      scenarios.write_file(name, logs[at])
      arguments += " {name}"
    }

    ran = run_command("{arguments} -", input: logs[count - 1])
    if has_row.find(false) is some(at) {
      expect ran == refusal(1, "{names[at]}, line 1: {no_rows}")
    } else {
      expect ran.exit_code == 0 and ran.stdout.lines()[1..].map(row => row.cut(',').0) == names
    }
  })
}

test "a log that can't be used stops the run before anything is reported" with scenarios {
  with_tool(() => {
    scenarios.write_file("good", "{header}A,2024-05-01,1\n")
    scenarios.write_file("bad", "{header}A,2024-05-01,1\nA,2024-05-02,wet\n")
    expect run_command("{three_days} good bad") == refusal(
      1,
      `bad, line 3: "wet" isn't a depth: write a number, dry, or nothing if it's missing`,
    )
    expect run_command("{three_days} good absent") == refusal(2, `"absent": no such file or folder`)
    expect run_command("{three_days} -", input: header)
      == refusal(1, "standard input, line 1: {no_rows}")
  })
}

test "the first log that can't be used is the one that's reported" with scenarios {
  with_tool(() => {
    scenarios.write_file("good", "{header}A,2024-05-01,1\n")
    scenarios.write_file("bad", "{header}A,2024-05-01\n")
    scenarios.main_host().edit_disk(disk => disk.denied = ["locked"])
    expect run_command("{one_day} good ./bad bad {each("absent", "locked", "x".repeat(300))}")
      == refusal(1, "./bad, line 2: the row has 2 cells, but the header has 3")
    expect run_command("{one_day} good good locked bad") == refusal(2, `"locked": access is denied`)
  })
}

test "a date that doesn't exist is reported before a later log that's absent" with scenarios {
  with_tool(() => {
    scenarios.write_file("good.csv", "{header}A,2024-05-01,5\n")
    scenarios.write_file("bad.csv", "{header}A,2024-05-01,5\nA,2023-02-29,5\n")
    expect run_command("{one_day} good.csv bad.csv absent.csv") == refusal(
      1,
      `bad.csv, line 3: "2023-02-29" isn't a date such as 2024-05-01 or 2024-05-01 06:30`,
    )
  })
}

test "a log that fails partway through isn't taken for a shorter one" with scenarios {
  // The log takes several reads, and only its last row is dry.
  wet = "A,2024-05-01,1\nA,2024-05-02,1\nA,2024-05-03,1\n"
  with_tool(() => {
    scenarios.write_file("log", "{header}{wet.repeat(4000)}A,2024-05-02,99\n")

    // Each call on the disk fails in turn, until the log is read before the failure is due.
    for good_calls in 0..100 {
      scenarios.main_host().edit_disk(disk => disk.failing_calls = [good_calls])
      ran = run_command("{three_days} log")
      if ran != refusal(2, `"log": the system reported an error`) {
        expect good_calls > 2 and ran.exit_code == 0 and ran.stdout.contains("\nA, 2024: failed\n")
        return
      }
    }

    panic("the log was never read")
  })
}
