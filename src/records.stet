// Reads the graves file and the burials file, and gathers their rows by grave.
import time { Date }
import unicode
import ./cemetery { BadCell, Burial, Depth, Grave, Kind, Listing, RecordFile }
import ./periods { Tenure, TenureEnd }
import ./sheet { Row }

pub type Register { by_key: Map<Text, Grave> }

pub fn Register.new() -> Register { Register { by_key: Map() } }

// Reads a row's cells, and notes each one that can't be read.
type Cells { row: Row, file: RecordFile, bad: List<BadCell> = [] }

fn Cells.read<T: Owned>(edit self, column: Str, expected: Str, parse: fn(Str) -> T?) -> T? {
  claim @bad.size == old @bad.size + if result is none { 1 } else { 0 }

  text = @row.cell(column)
  value = parse(text)
  if value is none {
    @bad.push(BadCell { file: @file, line: @row.line(), column, text, expected })
  }

  value
}

fn Cells.date(edit self, column: Str) -> Date? {
  @read(column, "a date (YYYY-MM-DD)", text => Date.parse(text))
}

fn Cells.depth(edit self, column: Str) -> Depth? {
  @read(column, "a whole number of centimetres above 0", text => {
    Depth.of(try sheet.whole_number(text))
  })
}

fn parse_tenure_end(text: Str) -> TenureEnd? {
  if text.equals_no_case_ascii("perpetual") { :perpetual } else { :last_day(try Date.parse(text)) }
}

fn Cells.listing(edit self) -> Listing? {
  claim (result is none) == (@bad.size > old @bad.size)

  dug_depth = @depth("dug_depth_cm")
  start = @date("tenure_start")
  end = @read("tenure_end", "a date (YYYY-MM-DD) or perpetual", parse_tenure_end)
  var burial_count: Int? = none
  if @row.has_column("burial_count") {
    burial_count = try @read("burial_count", "a whole number", sheet.whole_number)
  }

  tenure = Tenure { start: try start, end: try end }
  Listing { line: @row.line(), dug_depth: try dug_depth, tenure, burial_count }
}

fn Cells.burial(edit self) -> Burial? {
  claim (result is none) == (@bad.size > old @bad.size)

  kind = @read("kind", "coffin or ashes", text => Kind.from_name(text.lower_ascii()))
  date = @date("date")
  depth = @depth("depth_cm")
  Burial { line: @row.line(), kind: try kind, date: try date, depth: try depth }
}

// A row with no grave might belong to any of them, so no grave can be approved while it's there.
fn grave_name(row: Row) -> Str {
  name = row.cell("grave")
  if name.is_empty() {
    fail row.error("this row names no grave, so it could belong to any")
  }

  name
}

fn Register.add_row(edit self, row: Row, file: RecordFile) {
  name = grave_name(row)
  edit grave = @by_key.get_or_insert_by(unicode.name_key(name), () => Grave { name })
  var cells = Cells { row, file }
  match file {
    :graves => if cells.listing() is some(listing) { grave.listings.push(listing) }
    :burials => if cells.burial() is some(burial) { grave.burials.push(burial) }
  }

  grave.bad_cells.extend(cells.bad)
}

pub fn Register.add_graves(edit self, text: Str) {
  columns = ["grave", "dug_depth_cm", "tenure_start", "tenure_end"]
  sheet.each_row(text, columns, row => @add_row(row, :graves))
}

pub fn Register.add_burials(edit self, text: Str) {
  sheet.each_row(text, ["grave", "kind", "date", "depth_cm"], row => @add_row(row, :burials))
}

// Lists the graves in the order in which they were first named.
pub fn Register.graves(self) -> List<Grave> { @by_key.values() }

// Returns the graves with these names, once each. One that neither file names has no records, and
// so goes for review.
pub fn Register.select(self, names: [Text]) -> List<Grave> {
  var keys = Set<Text>(), graves = List<Grave>()
  for name in names {
    key = unicode.name_key(name)
    if keys.add(key) {
      graves.push(@by_key.get(key) else Grave { name: unicode.trim(name) })
    }
  }

  graves
}

// Lists the names that the burials file has, and the graves file doesn't.
pub fn Register.unlisted_names(self) -> List<Text> {
  var names = List<Text>()
  for _, grave in @by_key {
    is_listed = not grave.listings.is_empty() or grave.bad_cells.any(cell => cell.file is :graves)
    if not is_listed { names.push(grave.name) }
  }

  names
}
