// Which spellings of a name are one site.
import server/scenarios
import /src/main { header, one_day, output_of, three_days, verdicts, with_tool }

test "a site's readings stay together when its name was typed another way" with scenarios {
  twin = each("Ri\u{301}o Seco", "Río\u{a0}Seco", "Río Seco\u{200b}", "\u{feff}Río Seco")
  wet = "Río Seco,2024-05-01,1\nRío Seco,2024-05-02,1\nRío Seco,2024-05-03,1\n"
  with_tool(() => {
    expect verdicts(three_days, "{header}{wet}{twin},2024-05-02 18:00,99\n")
      == ["Río Seco, 2024: failed"]
  })
}

test "a joiner at the end of a name doesn't split its site, but one inside does" with scenarios {
  log = header
    + "Marsh,2024-05-01,5\nMarsh\u{200d},2024-05-01,40\n\u{200c} Marsh \u{200d} ,2024-05-01,6\n"
    + "Fen\u{200c}A,2024-05-01,5\nFenA,2024-05-01,40\n"
  with_tool(() => {
    expect output_of("{one_day} --table", log)
      == "site,2024,2024 run\nFenA,failed,0\nFen\u{200c}A,met,1\nMarsh,failed,0\n"
  })
}

test "names that differ in case are two sites, but those that print alike are one" with scenarios {
  log = header
    + "marsh,2024-05-01,40\nRío Seco,2024-05-01,5\nMarsh,2024-05-01,5\n"
    + "Ri\u{301}o\u{a0}Seco,2024-05-01,40\n=A1,2024-05-01,-99\n"
  with_tool(() => {
    expect output_of("{one_day} --table", log)
      == "site,2024,2024 run\n=A1,met,1\nMarsh,met,1\nRío Seco,failed,0\nmarsh,failed,0\n"
  })
}
