// Reads the graves file and the burials file into a Register.
import time { Date }
import ./cemetery { BadCell, Burial, Content, Depth, Kind, Listing, RecordFile }
import ./periods { Tenure, TenureEnd }
import ./register { Register }
import ./sheet { Row }

// Reads a row's cells, and notes each one that can't be read.
type Cells { row: Row, file: RecordFile, bad: List<BadCell> = [] }

fn Cells.read<T: Owned>(edit self, column: Str, expected: Str, parse: fn(Str) -> T?) -> T? {
  claim @bad.size == old @bad.size + if result is none { 1 } else { 0 }

  text = @row.cell(column)
  value = parse(text)
  if value is none {
    @bad.push(BadCell { file: @file, line: @row.line(), column, text, expected })
  }

  value
}

fn Cells.date(edit self, column: Str) -> Date? {
  @read(column, "a date (YYYY-MM-DD)", text => Date.parse(text))
}

fn Cells.depth(edit self, column: Str) -> Depth? {
  @read(column, "a whole number of centimetres above 0", text => {
    Depth.of(try sheet.whole_number(text))
  })
}

fn parse_tenure_end(text: Str) -> TenureEnd? {
  if text.equals_no_case_ascii("perpetual") { :perpetual } else { :last_day(try Date.parse(text)) }
}

fn Cells.listing(edit self) -> Listing? {
  claim (result is none) == (@bad.size > old @bad.size)

  dug_depth = @depth("dug_depth_cm")
  start = @date("tenure_start")
  end = @read("tenure_end", "a date (YYYY-MM-DD) or perpetual", parse_tenure_end)
  var burial_count: Int? = none
  if @row.has_column("burial_count") {
    burial_count = try @read("burial_count", "a whole number", sheet.whole_number)
  }

  tenure = Tenure { start: try start, end: try end }
  Listing { line: @row.line(), dug_depth: try dug_depth, tenure, burial_count }
}

fn Cells.burial(edit self) -> Burial? {
  claim (result is none) == (@bad.size > old @bad.size)

  kind = @read("kind", "coffin or ashes", text => Kind.from_name(text.lower_ascii()))
  date = @date("date")
  depth = @depth("depth_cm")
  Burial { line: @row.line(), kind: try kind, date: try date, depth: try depth }
}

// A row with no grave might belong to any of them, so no grave can be approved while it's there.
fn grave_name(row: Row) -> Str {
  name = row.cell("grave")
  if name.is_empty() {
    fail row.error("this row names no grave, so it could belong to any")
  }

  name
}

fn content_of(row: Row, file: RecordFile) -> Content {
  var cells = Cells { row, file }
  content: Content? = match file {
    :graves => cells.listing().map(listing => Content.listing(listing))
    :burials => cells.burial().map(burial => Content.burial(burial))
  }

  content else :unreadable(cells.bad)
}

pub fn add_graves(edit register: Register, text: Str) {
  columns = ["grave", "dug_depth_cm", "tenure_start", "tenure_end"]
  sheet.each_row(text, columns, row => register.add(grave_name(row), content_of(row, :graves)))
}

pub fn add_burials(edit register: Register, text: Str) {
  columns = ["grave", "kind", "date", "depth_cm"]
  sheet.each_row(text, columns, row => register.add(grave_name(row), content_of(row, :burials)))
}
