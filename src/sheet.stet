// Reads a CSV file as a spreadsheet saves it, with a header row that names its columns.
import csv
import unicode

// A file that can't be used at all. The message doesn't include the file's name.
pub data BadFile { message: Text }

pub type Row { reader: read csv.Reader }

pub fn Row.line(self) -> Size { @reader.line }

pub fn Row.has_column(self, column: Str) -> Bool { @reader.get(column) is not none }

pub fn Row.cell(self, column: Str) -> Str {
  unicode.trim(@reader.get(column) else panic("the column is known to be in the header"))
}

pub fn Row.error(self, message: Str) -> BadFile { BadFile { message: "line {@line()}: {message}" } }

// Calls `handle` for each row that isn't blank. The header has to have all of `columns`.
pub fn each_row(text: Str, columns: [Str], handle: fn(Row) fails BadFile) fails BadFile {
  {
    var reader = csv.named_reader(text, ',')
    reader.rename_columns(name => unicode.name_key(name))
    for column in columns {
      if not reader.names.has(column) {
        fail BadFile { message: "the header has no {column} column" }
      }
    }

    while reader.next() {
      if reader.row.any(cell => not unicode.trim(cell).is_empty()) { handle(Row { reader }) }
    }
  } catch csv.ParseError(e) {
    fail BadFile { message: "line {e.line}: {e.kind.message()}" }
  }
}

// Reads a number that has only digits, so that 1.8 metres can't pass for a depth.
pub fn whole_number(text: Str) -> Int? { Int.of(try text.to_u64()) }
