import ./sketch { between, date }

fn listed(start: Str, end: Str, year: Year) -> Text {
  between(start, end).dates(year).map(day => "{day}").join(" ")
}

test "a season includes both of its ends" {
  expect listed("04-29", "05-01", 2024) == "2024-04-29 2024-04-30 2024-05-01"
  expect listed("04-29", "04-29", 2024) == "2024-04-29"
}

test "a season may cross New Year" {
  expect listed("12-31", "01-02", 2024) == "2024-12-31 2025-01-01 2025-01-02"
  expect listed("12-31", "01-01", 9998) == "9998-12-31 9999-01-01"
  expect between("07-01", "06-30").dates(2023).size == 366
}

test "February 29 counts only in a leap year" {
  expect listed("02-28", "03-01", 2024) == "2024-02-28 2024-02-29 2024-03-01"
  expect listed("02-28", "03-01", 2023) == "2023-02-28 2023-03-01"
  expect listed("02-29", "03-01", 2023) == "2023-03-01"
  expect listed("02-28", "02-29", 2023) == "2023-02-28"
  expect listed("02-29", "02-29", 2023) == ""
}

test "a date is reported under the year in which its season started" {
  expect between("04-15", "10-15").year_of(date(each("2024-01-01", "2024-12-31"))) == 2024
  expect between("10-01", "03-31").year_of(date("2024-03-31")) == 2023
  expect between("10-01", "03-31").year_of(date(each("2024-04-01", "2024-10-01"))) == 2024
}

test "a month and a day read back as they print" (day: MonthDay) {
  expect MonthDay.read("{day}") == day
}

expect MonthDay.read(each("", "4-15", "02-30", "13-01", "04/15", "2024-04-15")) is none
