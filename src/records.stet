// Reads the graves file and the burials file into a Register.
import time { Date }
import ./cemetery { BadCell, Burial, Content, Depth, Kind, Listing, Record, RecordFile }
import ./names { names_no_grave }
import ./numbers { whole_number }
import ./periods { Tenure, TenureEnd }
import ./register { Register }
import ./sheet { BadFile, Row, Sheet, Table, TableRow, cell_under }

spec fn is_listing_in(listing: Listing, columns: [Text], cells: [Text]) -> Bool {
  cell_under("dug_depth_cm", columns, cells) is some(dug_depth)
    and whole_number(dug_depth) == listing.dug_depth
    and cell_under("tenure_start", columns, cells) is some(start)
    and Date.parse(start) == listing.tenure.start
    and cell_under("tenure_end", columns, cells) is some(end)
    and match listing.tenure.end {
      :perpetual => end.equals_no_case_ascii("perpetual")
      :last_day(last) => Date.parse(end) == last
    }
    and match listing.burial_count {
      some(stated) =>
        cell_under("burial_count", columns, cells) is some(count) and whole_number(count) == stated
      none => not columns.has("burial_count")
    }
}

spec fn is_burial_in(burial: Burial, columns: [Text], cells: [Text]) -> Bool {
  cell_under("kind", columns, cells) is some(kind)
    and kind.equals_no_case_ascii(burial.kind.name)
    and cell_under("date", columns, cells) is some(date)
    and Date.parse(date) == burial.date
    and cell_under("depth_cm", columns, cells) is some(depth)
    and whole_number(depth) == burial.depth
}

// Whether this is a column that the program reads, and the text isn't what it should hold.
spec fn is_unfit(text: Str, column: Str, file: RecordFile) -> Bool {
  match (file, column) {
    (:graves, "dug_depth_cm") | (:burials, "depth_cm") =>
      not (whole_number(text) is some(depth) and depth > 0)
    (:graves, "tenure_start") | (:burials, "date") => Date.parse(text) is none
    (:graves, "tenure_end") =>
      Date.parse(text) is none and not text.equals_no_case_ascii("perpetual")
    (:graves, "burial_count") => whole_number(text) is none
    (:burials, "kind") =>
      not (text.equals_no_case_ascii("coffin") or text.equals_no_case_ascii("ashes"))
    else => false
  }
}

spec fn is_bad_cell_in(cell: BadCell, file: RecordFile, columns: [Text], cells: [Text]) -> Bool {
  cell.file == file
    and cell_under(cell.column, columns, cells) == cell.text
    and is_unfit(cell.text, cell.column, file)
}

// Whether `content` is what a row says, or else names at least one cell that really can't be read.
spec fn is_reading_of(content: Content, file: RecordFile, columns: [Text], cells: [Text]) -> Bool {
  match content {
    :listing(listing) => file is :graves and is_listing_in(listing, columns, cells)
    :burial(burial) => file is :burials and is_burial_in(burial, columns, cells)
    :unreadable(bad) => bad.size > 0
      and every cell in bad { is_bad_cell_in(cell, file, columns, cells) }
  }
}

// Reads a row's cells, and notes each one that can't be read.
type Cells { row: Row, file: RecordFile, bad: List<BadCell> = [] }

fn Cells.read<T: Owned>(edit self, column: Str, expected: Str, parse: fn(Str) -> T?) -> T? {
  claim @bad.size == old @bad.size + if result is none { 1 } else { 0 }

  text = @row.cell(column)
  value = parse(text)
  if value is none {
    @bad.push(BadCell { file: @file, line: @row.line, column, text, expected })
  }

  value
}

fn Cells.date(edit self, column: Str) -> Date? {
  @read(column, "a date (YYYY-MM-DD)", text => Date.parse(text))
}

fn Cells.depth(edit self, column: Str) -> Depth? {
  @read(column, "a whole number of centimetres above 0", text => {
    Depth.of(try whole_number(text))
  })
}

fn parse_tenure_end(text: Str) -> TenureEnd? {
  if text.equals_no_case_ascii("perpetual") { :perpetual } else { :last_day(try Date.parse(text)) }
}

fn Cells.listing(edit self) -> Listing? {
  claim (result is none) == (@bad.size > old @bad.size)

  dug_depth = @depth("dug_depth_cm")
  start = @date("tenure_start")
  end = @read("tenure_end", "a date (YYYY-MM-DD) or perpetual", parse_tenure_end)
  var burial_count: Int? = none
  if @row.has_column("burial_count") {
    burial_count = try @read("burial_count", "a whole number", whole_number)
  }

  tenure = Tenure { start: try start, end: try end }
  Listing { line: @row.line, dug_depth: try dug_depth, tenure, burial_count }
}

fn Cells.burial(edit self) -> Burial? {
  claim (result is none) == (@bad.size > old @bad.size)

  kind = @read("kind", "coffin or ashes", text => Kind.from_name(text.lower_ascii()))
  date = @date("date")
  depth = @depth("depth_cm")
  Burial { line: @row.line, kind: try kind, date: try date, depth: try depth }
}

// A row with no grave might belong to any of them, so no grave can be approved while it's there.
fn grave_name(row: Row) -> Str {
  name = row.cell("grave")
  if names_no_grave(name) {
    fail row.error("this row names no grave, so it could belong to any")
  }

  name
}

fn content_of(row: Row, file: RecordFile) -> Content {
  claim is_reading_of(result, file, row.columns, row.cells)
  claim match result {
    :listing(listing) => listing.line == row.line
    :burial(burial) => burial.line == row.line
    :unreadable(bad) => every cell in bad { cell.line == row.line }
  }

  var cells = Cells { row, file }
  content: Content? = match file {
    :graves => cells.listing().map(listing => Content.listing(listing))
    :burials => cells.burial().map(burial => Content.burial(burial))
  }

  content else :unreadable(cells.bad)
}

// Whether there's exactly one record for each row that isn't blank, in order, and it's what that
// row says.
pub spec fn are_records_of(
  records: [Record],
  file: RecordFile,
  columns: [Text],
  rows: [TableRow],
) -> Bool {
  filled = rows.filter(row => sheet.is_filled(row.cells))
  records.size == filled.size and every i in 0..records.size {
    cell_under("grave", columns, filled[i].cells) == records[i].name
      and is_reading_of(records[i].content, file, columns, filled[i].cells)
  }
}

// Whether `records` are the whole of a file.
pub spec fn are_read_from(records: [Record], file: RecordFile, text: Str) -> Bool {
  any table: Table {
    sheet.is_table_of(text, table) and are_records_of(records, file, table.header.cells, table.rows)
  }
}

// Whether a register has the whole of both files, and nothing else.
pub spec fn holds_both_files(register: Register, graves: Str, burials: Str) -> Bool {
  any split in 0..=register.records.size {
    are_read_from(register.records[..split], :graves, graves)
      and are_read_from(register.records[split..], :burials, burials)
  }
}

spec fn are_all_counted(records: [Record]) -> Bool {
  every record in records {
    if record.content is :listing(listing) { listing.burial_count is not none }
  }
}

// Whether something shows that the burials weren't all lost: there is one, or each grave's are
// counted.
pub spec fn has_burials_or_counts(records: [Record]) -> Bool {
  (any record in records { not record.is_from_graves_file() }) or are_all_counted(records)
}

// Whether the records are all from this file, and have counts exactly if it has that column.
spec fn are_from_file(records: [Record], file: RecordFile, columns: [Text]) -> Bool {
  every record in records {
    record.is_from_graves_file() == (file is :graves)
      and if record.content is :listing(listing) {
        (listing.burial_count is not none) == columns.has("burial_count")
      }
  }
}

// Adds a record for each row that isn't blank, and returns whether there were any. `rows` is
// `text`, just opened.
fn add_rows(
  edit register: Register,
  file: RecordFile,
  take rows: Sheet,
  text: ProofOnly<Str>,
) -> Bool {
  proved require rows.is_at_start_of(text)
  claim if succeeds {
    (old register.records).is_prefix_of(register.records)
      and are_read_from(register.records[old register.records.size..], file, text)
      and are_from_file(
        register.records[old register.records.size..],
        file,
        (old rows).row().columns,
      )
      and result == (register.records.size > old register.records.size)
  }

  var has_rows = false
  spec columns = rows.row().columns
  spec var done: List<TableRow> = []
  spec var added: List<Record> = []
  while rows.next() {
    invariant sheet.are_first_rows_of(text, done)
    invariant rows.rows_left() == sheet.table_in(text)[done.size + 1..]
    invariant are_records_of(added, file, columns, done)
    invariant are_from_file(added, file, columns) and has_rows == (added.size > 0)

    row = rows.row()
    spec done += [TableRow { cells: row.cells }]
    if row.is_blank() { continue }

    name = grave_name(row)
    content = content_of(row, file)
    prove Record { name, content }.is_from_graves_file() == (file is :graves)
    spec added += [Record { name, content }]
    register.add(name, content)
    has_rows = true
  }

  spec table = Table { header: TableRow { cells: columns }, rows: done }
  prove are_records_of(added, file, table.header.cells, table.rows)
  prove register.records[old register.records.size..] == added
  has_rows
}

// The graves file, once it's read. Only `with_burials` gives up its Register, so no report can skip
// the check there.
pub type GravesFile { register: Register, has_uncounted_graves: Bool }
  claim @has_uncounted_graves or are_all_counted(@register.records)

pub spec fn GravesFile.records(self) -> [Record] { @register.records }

pub fn read_graves(text: Str) -> GravesFile {
  claim if succeeds { are_read_from(result.records(), :graves, text) }

  rows = sheet.open(text, ["grave", "dug_depth_cm", "tenure_start", "tenure_end"])
  has_counts = rows.row().has_column("burial_count")
  var register = Register.new()
  has_graves = add_rows(edit register, :graves, rows, proof_only(text))
  GravesFile { register, has_uncounted_graves: has_graves and not has_counts }
}

// Reads the burials file. A failed export can leave only its header, which would have every grave
// pass for empty, so that's refused unless each grave's burials are counted.
pub fn GravesFile.with_burials(take self, text: Str) -> Register {
  spec split = (old self).records().size
  claim if succeeds {
    (old self).records().is_prefix_of(result.records)
      and are_read_from(result.records[split..], :burials, text)
  }

  claim if succeeds { has_burials_or_counts(result.records) }

  has_uncounted_graves = @has_uncounted_graves
  var register = take @register
  rows = sheet.open(text, ["grave", "kind", "date", "depth_cm"])
  has_burials = add_rows(edit register, :burials, rows, proof_only(text))
  if has_uncounted_graves and not has_burials {
    fail BadFile {
      message: "it has no burials, so they may have been lost. "
        + "A burial_count of 0 in the graves file can confirm that a grave is empty",
    }
  }

  prove if has_burials { not register.records[split..][0].is_from_graves_file() }
  register
}
