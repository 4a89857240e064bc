import random
import ./sketch { date }

// The two messages for a line break in a cell, which the command's tests expect too.
pub const open_quote =
  "a quote isn't closed on this line: look for a stray quote, or put the note on one line"

pub const stray_cr =
  "a CR isn't followed by an LF: look for a stray quote, or put the note on one line"

fn rows_of(text: Str) -> List<Row> {
  var parser = Parser(), rows = List<Row>()
  for line in text.lines() {
    if parser.add_line(line) is some(row) { rows.push(row) }
  }

  parser.finish()
  rows
}

fn row_of(line: Str) -> Row { rows_of("site,date,depth\n{line}")[0] }

fn complaint(text: Str) -> Text {
  _ = rows_of(text) catch bad { return "{bad.line}: {bad.problem.message()}" }
  "accepted"
}

test "columns are found by name, in a log as a spreadsheet saves it" {
  text =
    "\u{feff}Depth, Notes ,DATE, Site\r\n12.5,\"wet, muddy\",2024-05-01, Río Seco \r\n,,,\r\n\r\n"
  expect rows_of(text)
    == [Row { site: "Río Seco", date: date("2024-05-01"), reading: :depth(12.5) }]
}

test "a depth is a number, a dry well or missing" {
  expect row_of("A,2024-05-01,{each("-2.5", " -2.50 ", "-25e-1")}").reading == :depth(-2.5)
  expect row_of("A,2024-05-01,{each("dry", "DRY")}").reading == :dry_well
  expect row_of("A,2024-05-01,{each("", " ", "NA", "NaN")}").reading == :missing
}

test "a depth that isn't a number, a dry well or missing is refused" {
  cell = each("wet", "12cm", "inf", "1e999", ">50", "-")
  expect row_of("A,2024-05-01,{cell}") fails BadLog { line: 2, problem: :bad_depth(_) }
}

test "a usual code for a missing reading is refused, but the depths near it aren't" {
  code = each("-999", "-999.9", "-999.99", "-9999", "9999", "-99999", "99999", "-999999", "999999")
  expect row_of("A,2024-05-01,{code}") fails BadLog { line: 2, problem: :undeclared_code(_) }
  expect row_of("A,2024-05-01,-9999.0") fails BadLog { line: 2, problem: :undeclared_code(_) }
  expect row_of("A,2024-05-01,{each("-998", "-99", "999", "99.99")}").reading is :depth(_)
}

test "a log in millimeters is read, up to where the codes start" {
  depth = each(-6998.9, -1000.0, -998.9, 0.0, 999.0, 1500.0, 6998.9)
  expect row_of("A,2024-05-01,{depth}").reading == :depth(depth)

  code = each("-3.4028235e38", "-6999", "-999.999", "6999", "9.96921e36")
  expect row_of("A,2024-05-01,{code}") fails BadLog { line: 2, problem: :undeclared_code(_) }
}

test "a reading belongs to the date that's written, whatever its time" {
  clock = each(
    " 00:00",
    " 6:30",
    "T23:59",
    " 23:59:59",
    "T23:30:00-08:00",
    " 00:30:00+10:00",
    "T12:00:00Z",
  )
  expect row_of("A,2024-05-01{clock},1").date == date("2024-05-01")
}

test "a date that's unclear or doesn't exist is refused" {
  cell = each(
    "",
    "5/1/2024",
    "2023-02-29",
    "2024-05-01 24:00",
    "2024-05-01T",
    "0000-01-01",
    "9999-12-31",
  )
  expect row_of("A,{cell},1") fails BadLog { line: 2, problem: :bad_date(_) }
}

test "a bad header, count of cells or name is reported with its line" {
  header = "site,date,depth\n"
  expect complaint("") == "1: the log is empty, and needs a header such as site,date,depth"
  expect complaint("site,date,level") == "1: the header has no column called depth"
  expect complaint("site,date,depth,Depth") == "1: the header has two columns called depth"
  expect complaint("{header}\nA,2024-05-01,30,5") == "3: the row has 4 cells, but the header has 3"
  expect complaint("{header}A,2024-05-01") == "2: the row has 2 cells, but the header has 3"
  expect complaint("{header}{each(" ", "A\u{1b}", "é\tB")},2024-05-01,1")
    == "2: the site's name is blank or has a control character"
}

table Scrap | text: Str {
  word      | "frogs"
  space     | " "
  comma     | ","
  quote     | `"`
  whole_row | "A,2024-05-02,99,"
  line_feed | "\n"
  cr        | "\r"
}

test "a quoted cell is refused exactly when it has a line break, wherever it is" (
  scraps: List<Scrap>,
) {
  note = scraps.map(scrap => scrap.text).join("")
  cell = "\"{note.replace(`"`, `""`)}\""
  (log, line_number) = each(
    ("site,date,depth,{cell}\nA,2024-05-01,1,", 1),
    ("site,date,depth,note\nA,2024-05-01,1,{cell}", 2),
    ("note,site,date,depth\r\n\r\n{cell},A,2024-05-01,1\r\n", 3),
    ("date,note,site,depth\n2024-05-01,{cell},A,1", 2),
  )
  if note.has('\n') or note.has('\r') {
    expect complaint(log).starts_with("{line_number}: ")
    expect complaint(log).ends_with("look for a stray quote, or put the note on one line")
  } else {
    expect rows_of(log) == [row_of("A,2024-05-01,1")]
  }
}

// Spaces around a cell are ignored, and so is a row of blank cells, but these aren't spaces.
test "a line break is refused at the edge of a cell too" {
  gap = each("\n", "\r", "\r\n")
  row = each(
    "\"A{gap}\",2024-05-01,1",
    "A,\"{gap}2024-05-01\",1",
    "A,2024-05-01,\"{gap}\"",
    "\"{gap}\",,",
  )
  found = complaint("site,date,depth\n{row}\nA,2024-05-02,1")
  expect found.starts_with("2: ") and found.ends_with("put the note on one line")
}

test "a note may have commas and dates, so long as it's on one line" {
  note =
    each("wet, cold, muddy,\nand windy", "visits:\n2024-05-01\n2024-05-08", "A,2024-05-01,1,\nx")
  top = "site,date,depth,notes\nA,2024-05-01,1,"
  expect complaint("{top}\"{note}\"") == "2: {open_quote}"
  expect rows_of("{top}\"{note.replace("\n", "")}\"").size == 1
}

// To CSV, two ditto marks are one quoted cell that holds all that's between them.
test "a quote that's left open is refused at its own line, in any column or in the header" {
  (log, line_number) = each(
    ("site,date,depth,\"\nA,2024-05-01,99,\"\nA,2024-05-02,1,", 1),
    ("site,date,depth\n\"A,2024-05-01,1\nA,2024-05-02,1", 2),
    ("site,date,depth\n\"A\nB\",2024-05-01,1", 2),
    ("site,date,depth,notes\nA,2024-05-01,1,\"\nA,2024-05-01,99,\"", 2),
    ("notes,site,date,depth\n\",A,2024-05-01,99\n\",A,2024-05-02,1", 2),
    ("date,notes,site,depth\n2024-05-01,\",A,99\n2024-05-02 6:30,\",A,1", 2),
    ("site,date,depth,notes\nA,2024-05-01,1,\"new\nA, 2024-05-02 ,99,\nA,2024-05-03,1,pipe 6\"", 2),
  )
  expect complaint(log) == "{line_number}: {open_quote}"
}

test "an open quote is reported ahead of any mistake on the next line" {
  next = each("A,5/2/2024,99,", "A,2024-05-02 24:00,99,", "A,,99,", "A,2024-05-02,99")
  expect complaint("site,date,depth,notes\nA,2024-05-02,1,\"\n{next}\"") == "2: {open_quote}"
}

table Flaw   | date: Str          | depth: Str | extra_cells: Int {
  flawless   | "2024-05-02"       | "99"       | 0
  us_date    | "5/2/2024"         | "99"       | 0
  midnight   | "2024-05-02 24:00" | "99"       | 0
  no_date    | ""                 | "dry"      | 0
  bad_depth  | "2024-05-02"       | ">50"      | 0
  cell_short | "2024-05-02"       | "99"       | -1
  cell_more  | "2024-05-02"       | "99"       | 1
}

// Writes a row with `note` in the column notes. Only the column spare is ever left out or doubled.
fn line_for(columns: [Str], flaw: Flaw, note: Str) -> Text {
  var cells = List<Text>()
  for column in columns {
    match column {
      "site" => cells.push("A")
      "date" => cells.push(flaw.date)
      "depth" => cells.push(flaw.depth)
      "notes" => cells.push(note)
      else => cells.grow_by(1 + flaw.extra_cells, "")
    }
  }

  cells.join(",")
}

test "two stray quotes never join two rows into one, whatever the order of the columns" (
  seed: u64,
) {
  var rng = random.new(seed), columns = ["site", "date", "depth", "notes", "spare"]
  rng.shuffle(edit columns)
  flaw = each(Flaw.all)
  (first, second) = each((Flaw.flawless, flaw), (flaw, Flaw.flawless))
  opening = line_for(columns, first, each(`"`, `"new`, `"wet, cold`))
  closing = line_for(columns, second, each(`"`, `pipe 6"`))
  expect rows_of("{columns.join(",")}\n{opening}\n{closing}") fails BadLog { .. }
}

// Each of these can be typed in two ways, which print the same.
table Glyph     | plain: Str   | twin: Str {
  accented      | "é"          | "e\u{301}"
  two_accents   | "ệ"          | "e\u{302}\u{323}"
  split_accent  | "ñ"          | "n\u{200b}\u{303}"
  hangul        | "한"         | "\u{1112}\u{1161}\u{11ab}"
  no_break      | " "          | "\u{a0}"
  narrow        | " "          | "\u{202f}"
  soft_hyphen   | ""           | "\u{ad}"
  zero_width    | ""           | "\u{200b}"
  word_joiner   | ""           | "\u{2060}"
  order_mark    | ""           | "\u{feff}"
  // These look different from all the others, and have to stay so.
  small         | "e"          | "e"
  capital       | "E"          | "E"
  digit         | "2"          | "2"
  superscript   | "²"          | "²"
  persian_break | "ی\u{200c}ه" | "ی\u{200c}ه"
}

test "a site's name is what it prints as, however it was typed" (glyphs: List<(Glyph, Bool)>) {
  typed = glyphs.map(((glyph, is_twin)) => if is_twin { glyph.twin } else { glyph.plain }).join("")
  printed = glyphs.map(((glyph, _)) => glyph.plain).join("")
  if printed.is_blank() {
    expect row_of("{typed},2024-05-01,1") fails BadLog { line: 2, problem: :bad_site }
  } else {
    expect row_of("{typed},2024-05-01,1").site == printed.trim()
  }
}

table Unseen  | text: Str {
  joiner      | "\u{200d}"
  non_joiner  | "\u{200c}"
  space       | " "
  tab         | "\t"
  no_break    | "\u{a0}"
  zero_width  | "\u{200b}"
  soft_hyphen | "\u{ad}"
}

test "nothing unseen at a name's ends is part of it, but a joiner inside it is" (
  before: List<Unseen>,
  after: List<Unseen>,
) {
  (start, end) = (before.map(one => one.text).join(""), after.map(one => one.text).join(""))
  name = each("Marsh", "é", "ی", "Fen\u{200c}A", "क्\u{200d}ष", "A \u{200d}\u{200c} B")
  expect row_of("{start}{name}{end},2024-05-01,1").site == name
  expect row_of("{start}{end},2024-05-01,1") fails BadLog { line: 2, problem: :bad_site }
}
