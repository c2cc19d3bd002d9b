// Reads a CSV file as a spreadsheet saves it, with a header row that names its columns.
import csv
import unicode
import ./stray_quotes

// A file that can't be used at all. The message doesn't include the file's name.
pub data BadFile { message: Text }

// `line` is the line of the file on which the row starts.
pub data Row { line: Size, columns: [Text], cells: [Text] }

// The cell that's under a column's name, without the spaces around it.
pub spec fn cell_under(column: Str, columns: [Text], cells: [Text]) -> Str? {
  unicode.trim(try cells.get(try columns.find_where(name => name == column)))
}

pub fn Row.has_column(self, column: Str) -> Bool { @columns.has(column) }

pub fn Row.cell(self, column: Str) -> Str {
  claim cell_under(column, @columns, @cells) == result

  at = @columns.find_where(name => name == column)
    else panic("the column is known to be in the header")
  unicode.trim(@cells[at])
}

pub fn Row.error(self, message: Str) -> BadFile { BadFile { message: "line {@line}: {message}" } }

pub spec fn is_filled(cells: [Text]) -> Bool {
  any cell in cells { unicode.trim(cell) != "" }
}

pub fn Row.is_blank(self) -> Bool {
  claim result == not is_filled(@cells)

  @cells.all(cell => unicode.trim(cell).is_empty())
}

// A whole file, for claims. The program itself holds only one row at a time.
pub spec data Table { header: TableRow, rows: List<TableRow> }
pub data TableRow { cells: List<Text> }

// The cells of every row in a file, starting with its header, as the CSV library defines them.
pub spec fn table_in(text: Str) -> [List<List<u8>>] {
  csv.table_of(csv.without_bom(text, true), ',')
}

pub spec fn is_same_row(cells: [Text], bytes: [List<u8>]) -> Bool {
  cells.size == bytes.size and every i in 0..cells.size { cells[i] == bytes[i] }
}

// Whether `columns` are the names in a file's header, as they're compared.
pub spec fn are_columns_of(text: Str, columns: [Text]) -> Bool {
  table_in(text).size > 0 and any header: List<Text> {
    is_same_row(header, table_in(text)[0])
      and columns.size == header.size
      and every i in 0..header.size {
        unicode.name_key(header[i]) returns _ and unicode.name_key(header[i]) == columns[i]
      }
  }
}

// Whether `rows` are the first rows below a file's header, with none skipped.
pub spec fn are_first_rows_of(text: Str, rows: [TableRow]) -> Bool {
  rows.size < table_in(text).size
    and every i in 0..rows.size { is_same_row(rows[i].cells, table_in(text)[i + 1]) }
}

pub spec fn is_table_of(text: Str, table: Table) -> Bool {
  are_columns_of(text, table.header.cells)
    and are_first_rows_of(text, table.rows)
    and table.rows.size == table_in(text).size - 1
}

// A file whose rows are being read one at a time.
pub type Sheet { text: Str, reader: csv.Reader }
  claim @reader.separator_byte() == ',' and not @reader.is_exact()

pub spec fn Sheet.rows_left(self) -> [List<List<u8>>] { csv.table_of(@reader.remaining(), ',') }

// Whether the header of `text` has been read, and none of its other rows.
pub spec fn Sheet.is_at_start_of(self, text: Str) -> Bool {
  are_columns_of(text, @row().columns) and @rows_left() == table_in(text)[1..]
}

fn bad_file(error: csv.ParseError) -> BadFile {
  BadFile { message: "line {error.line}: {error.kind.message()}" }
}

// Stray quote marks often leave a row the wrong width, and then they're what has to be mended. The
// reader doesn't give the cells of such a row, so the file is read again to look for them.
fn Sheet.explain(self, error: csv.ParseError) -> BadFile {
  if error.kind is :wrong_cell_count {
    stray_quotes.check_rows_up_to(error.line, @text, @reader.names.size) catch e { return e }
  }

  bad_file(error)
}

// Reads the header, which has to have all of `columns`.
pub fn open(text: Str, columns: [Str]) -> Sheet fails BadFile {
  require columns.size > 0
  claim if succeeds { result.is_at_start_of(text) }

  var reader = csv.named_reader(text, ',') catch e { fail bad_file(e) }
  proof csv.table_splits_at_first_record(reader.names, csv.without_bom(text, true), ',')
  stray_quotes.check_row(reader.names, reader.names.size, reader.line)
  reader.rename_columns(name => unicode.name_key(name)) catch e { fail bad_file(e) }
  for column in columns {
    if not reader.names.has(column) {
      fail BadFile { message: "the header has no {column} column" }
    }
  }

  prove reader.names.has(columns[0])  // So there is a header, and the file isn't empty.
  Sheet { text, reader }
}

pub fn Sheet.row(self) -> Row {
  Row { line: @reader.line, columns: @reader.names, cells: @reader.row }
}

// Moves to the next row, or returns false if there are no more.
pub fn Sheet.next(edit self) -> Bool fails BadFile {
  claim if succeeds { result == ((old self).rows_left().size > 0) }
  claim if succeeds and result {
    is_same_row(@row().cells, (old self).rows_left()[0])
      and @rows_left() == (old self).rows_left()[1..]
  }

  claim @row().columns == (old self).row().columns

  has_row = @reader.next() catch e { fail @explain(e) }
  if has_row {
    stray_quotes.check_row(@reader.row, @reader.names.size, @reader.line)
  }

  has_row
}
