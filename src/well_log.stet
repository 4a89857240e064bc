// Reads a well log: a CSV file whose header names the columns site, date and depth.
import csv
import time { Date }
import unicode
import ./log_row { LogDate, Reading, Row }

pub data BadLog { line: Int, problem: Problem }

pub type Problem =
  | not_csv(csv.ErrorKind)
  | line_break(LineBreak)
  | no_header
  | no_rows
  | missing_column(Text)
  | repeated_column(Text)
  | wrong_cell_count(found: Size, expected: Size)
  | bad_site
  | bad_date(Text)
  | bad_depth(Text)
  | undeclared_code(F64)

// The two ways in which a cell can hold a line break.
pub table LineBreak | message: Str {
  open_quote        | "a quote isn't closed on this line"
  stray_cr          | "a CR isn't followed by an LF"
}

pub fn Problem.message(self) -> Text {
  match self {
    :not_csv(kind) => "{kind.message()}"
    :line_break(kind) => "{kind.message}: look for a stray quote, or put the note on one line"
    :no_header => "the log is empty, and needs a header such as site,date,depth"
    :no_rows => "the log has no rows after its header"
    :missing_column(name) => "the header has no column called {name}"
    :repeated_column(name) => "the header has two columns called {name}"
    :wrong_cell_count(found, expected) =>
      "the row has {found.with_noun("cell", "cells")}, but the header has {expected}"
    :bad_site => "the site's name is blank or has a control character"
    :bad_date(cell) => "\"{cell}\" isn't a date such as 2024-05-01 or 2024-05-01 06:30"
    :bad_depth(cell) => "\"{cell}\" isn't a depth: write a number, dry, or nothing if it's missing"
    :undeclared_code(code) =>
      "{code} looks like a code for a missing reading: if so, pass --missing {code}"
  }
}

data Columns { site: Size, date: Size, depth: Size, count: Size }

spec fn is_empty_row(cells: [Text]) -> Bool {
  every cell in cells { cell.is_blank() }
}

spec fn is_header(cells: [Text], columns: Columns) -> Bool {
  columns.count == cells.size
    and is_only_column(cells, columns.site, "site")
    and is_only_column(cells, columns.date, "date")
    and is_only_column(cells, columns.depth, "depth")
}

spec fn is_only_column(cells: [Text], column: Int, name: Str) -> Bool {
  0 <= column < cells.size
    and every at, cell in cells { (unicode.name_key(cell) == name) == (at == column) }
}

// Whether each part of `row` is what its own cell says.
spec fn spells_row(cells: [Text], columns: Columns, missing_codes: [F64], row: Row) -> Bool {
  cells.size == columns.count
    and cells.get(columns.site) is some(name)
    and row.site == site_name(name)
    and cells.get(columns.date) is some(date)
    and unicode.trim(date).starts_with("{row.date}")
    and cells.get(columns.depth) is some(depth)
    and spells_reading(unicode.trim(depth), missing_codes, row.reading)
}

// Only a number that's no code for a missing reading is a depth, and nothing unclear is missing.
spec fn spells_reading(cell: Str, missing_codes: [F64], reading: Reading) -> Bool {
  match reading {
    :depth(depth) => cell.to_float() is some(number)
      and identical(number, depth)
      and (every code in missing_codes { code != depth })
      and could_be_measured(depth)
    :dry_well => cell.lower_ascii() == "dry"
    :missing => cell.lower_ascii() is "" | "na" | "nan"
      or cell.to_float() is some(number) and any code in missing_codes { code == number }
  }
}

// Even in millimeters, no shallow well has water seven meters above or below the ground. -999 could
// be a pond's depth, but with or without a fraction it's far likelier to be a code.
spec fn could_be_measured(depth: F64) -> Bool {
  -6999.0 < depth <= -1000.0 or -999.0 < depth < 6999.0
}

// Takes a log a line at a time, so that its size doesn't matter. `columns` is none until the header
// has been read, and `has_rows` says whether any row has followed it.
pub unique type Parser {
  reader: csv.LineReader,
  missing_codes: List<F64>,
  columns: Columns? = none,
  pub readonly has_rows: Bool = false,
}

pub fn Parser.new(missing_codes: [F64] = []) -> Parser {
  claim identical(result.missing_codes, missing_codes)
    and result.columns is none
    and not result.has_rows

  Parser { reader: csv.line_reader(','), missing_codes }
}

// Returns this line's row, if it has one.
pub fn Parser.add_line(edit self, line: [u8]) -> Row? {
  // A line gives a row or a failure, unless it's blank or the header.
  claim if succeeds {
    any csv.LineReader.add_line(_, given) returned outcome {
      given == line and match outcome {
        :invalid(_) => false
        :need_input => result is none
        :row if is_empty_row(@reader.row) => result is none
        :row => @columns is not none and (result is none) == (old @columns is none)
      }
    }
  }

  // No line is ever taken for part of another row, since none leaves a row open for the next.
  claim if succeeds { not @reader.is_mid_row() }

  claim if succeeds and result is some(row) {
    @columns is some(columns) and spells_row(@reader.row, columns, @missing_codes, row)
  }

  claim if succeeds { @has_rows == (old @has_rows or result is not none) }
  claim identical(@missing_codes, old @missing_codes)
    and (old @columns is none or @columns == old @columns)
  claim if succeeds and old @columns is none and @columns is some(columns) {
    is_header(@reader.row, columns)
  }

  outcome = @reader.add_line(line)
  @read_line(outcome) catch problem { fail BadLog { line: @reader.line, problem } }
}

// Fails if the log stops before its first row.
pub fn Parser.finish(self) {
  claim succeeds == (@columns is not none and @has_rows)

  if @columns is none { fail BadLog { line: 1, problem: :no_header } }
  if not @has_rows { fail BadLog { line: 1, problem: :no_rows } }
}

// Reads the line that the CSV reader was just given.
fn Parser.read_line(edit self, outcome: csv.LineResult) -> Row? {
  if find_line_break(@reader, outcome) is some(kind) { fail Problem.line_break(kind) }
  if outcome is :invalid(kind) { fail Problem.not_csv(kind) }
  if outcome is :need_input { return none }

  // A spreadsheet saves an empty row as commas.
  if @reader.row.all(cell => cell.is_blank()) { return none }
  if @columns is some(columns) {
    @has_rows = true
    return read_row(@reader.row, columns, @missing_codes)
  }

  @columns = read_header(@reader.row)
  none
}

// No cell may hold a line break. CSV allows one in quotes, but nothing can tell such a note from
// the rows between two stray quotes.
fn find_line_break(reader: csv.LineReader, outcome: csv.LineResult) -> LineBreak? {
  match outcome {
    :invalid(:unclosed_quote) => :open_quote
    :invalid(:bare_cr) => :stray_cr
    :invalid(_) => none  // The line is refused for its other mistake.
    _ if reader.is_mid_row() => :open_quote
    :row if reader.row.any(cell => cell.has('\r')) => :stray_cr
    :row | :need_input => none
  }
}

fn read_header(cells: [Text]) -> Columns {
  claim if succeeds { is_header(cells, result) }

  names = cells.map(cell => unicode.name_key(cell))
  Columns {
    site: find_column(names, "site"),
    date: find_column(names, "date"),
    depth: find_column(names, "depth"),
    count: names.size,
  }
}

fn find_column(names: [Text], wanted: Str) -> Size {
  claim if succeeds {
    result < names.size and every at, name in names { (name == wanted) == (at == result) }
  }

  if names.count(name => name == wanted) > 1 { fail Problem.repeated_column(wanted) }
  names.find_where(name => name == wanted) else fail Problem.missing_column(wanted)
}

fn read_row(cells: [Text], columns: Columns, missing_codes: [F64]) -> Row {
  claim if succeeds { spells_row(cells, columns, missing_codes, result) }

  if cells.size != columns.count { fail Problem.wrong_cell_count(cells.size, columns.count) }

  name = site_name(cells[columns.site])
  if name.is_empty() or name.chars.any(char => char.is_unsafe_to_print()) { fail Problem.bad_site }

  date = unicode.trim(cells[columns.date])
  Row {
    site: name,
    date: read_date(date) else fail Problem.bad_date(date),
    reading: read_depth(unicode.trim(cells[columns.depth]), missing_codes),
  }
}

// Gives one spelling to names that print the same, so that what nobody can see doesn't split a
// site.
fn site_name(cell: Str) -> Text {
  if cell.is_ascii() { return unicode.trim(cell) }

  var visible = ""
  for char in cell.chars {
    // These are the soft hyphen and the spaces that have no width.
    if char is '\u{ad}' | '\u{200b}' | '\u{2060}' | '\u{feff}' { continue }
    visible.push_char(if unicode.category(char) is :space_separator { ' ' } else { char })
  }

  // The zero-width non-joiner and joiner stay inside a name, since some languages spell with them.
  unicode.nfc(
    unicode.trim_where(visible, char => char.is_space() or char is '\u{200c}' | '\u{200d}')
  )
}

// A reading belongs to the date that's written, so a time and its offset are checked and dropped.
fn read_date(cell: Str) -> LogDate? {
  claim if result is some(date) { cell.starts_with("{date}") }

  (day, rest) = if cell.has('T') { cell.cut('T') } else { cell.cut(' ') }
  if rest is some(clock) and not is_time(clock) { return none }
  LogDate.of(try Date.parse(day))
}

fn is_time(clock: Str) -> Bool {
  // A spreadsheet writes 06:30 as 6:30.
  padded = if clock.find(':') == 1 { "0{clock}" } else { "{clock}" }
  time.TimeOfDay.parse(padded) is not none or time.parse("2000-01-01T{padded}") is not none
}

fn read_depth(cell: Str, missing_codes: [F64]) -> Reading {
  claim if succeeds { spells_reading(cell, missing_codes, result) }

  word = cell.lower_ascii()
  if word is "" | "na" | "nan" { return :missing }
  if word == "dry" { return :dry_well }

  number = cell.to_float() else fail Problem.bad_depth(cell)
  if missing_codes.any(code => code == number) { return :missing }
  if looks_like_code(number) { fail Problem.undeclared_code(number) }
  :depth(number)
}

// Loggers write such numbers when they have no reading. Taken for depths, they'd make a gap wet or
// dry.
fn looks_like_code(number: F64) -> Bool { number.abs() >= 6999.0 or -1000.0 < number <= -999.0 }
