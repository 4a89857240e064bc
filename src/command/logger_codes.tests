// A logger's codes for no reading, and --missing.
import server/scenarios { CommandResult, run_command }
import /src/main { header, refusal, rows_from, three_days, verdicts, with_tool }

fn log_with_code(code: Str) -> Text {
  "{header}A,2024-05-01,1\nA,2024-05-02,{code}\nA,2024-05-03,1\n"
}

fn refusal_of_code(code: Str, line: Int) -> CommandResult {
  refusal(
    1,
    "standard input, line {line}: {code} looks like a code for a missing reading: if so, pass --missing {code}",
  )
}

test "a logger's code for a missing reading is never taken for a depth" with scenarios {
  with_tool(() => {
    log = "{header}A,2024-05-01,1\nA,2024-05-02,-9999.00\nA,2024-05-03,777\n"
    expect run_command("{three_days} -", input: log) == refusal_of_code("-9999", line: 3)
    expect verdicts("{three_days} --missing -9999", log) == ["A, 2024: failed"]
    expect verdicts("{three_days} --missing -9999 --missing 777", log) == ["A, 2024: undetermined"]
  })
}

test "each usual code is a missing reading once it's named, and naming one lets no other in"
    with scenarios {
  codes = ["-999", "-999.9", "-999.99", "-9999", "9999", "-99999", "99999", "-999999", "999999"]
  with_tool(() => {
    for code in codes {
      log = log_with_code(code)
      expect verdicts("{three_days} --missing {code}", log) == ["A, 2024: undetermined"]

      others = codes.filter(other => other != code).map(other => "--missing {other}").join(" ")
      expect run_command("{three_days} {others} -", input: log) == refusal_of_code(code, line: 3)
    }
  })
}

test "a less usual code doesn't decide a verdict either" with scenarios {
  code = each("-9999.9", "-6999", "7999", "-999.25", "-32768", "65535")
  log = log_with_code(code)
  with_tool(() => {
    expect run_command("{three_days} -", input: log) == refusal_of_code(code, line: 3)
    expect verdicts("{three_days} --missing {code}", log) == ["A, 2024: undetermined"]
  })
}

test "a log with two codes needs both to be named" with scenarios {
  log = header + rows_from("A", 2024_0501, "5|-9999.00|-999.9")
  with_tool(() => {
    expect run_command("{three_days} --missing -9999 -", input: log)
      == refusal_of_code("-999.9", line: 4)
  })
}
