// Reads a CSV file as a spreadsheet saves it, with a header row that names its columns.
import csv
import unicode

// A file that can't be used at all. The message doesn't include the file's name.
pub data BadFile { message: Text }

// `line` is the line of the file on which the row starts.
pub data Row { line: Size, columns: [Text], cells: [Text] }

// The cell that's under a column's name, without the spaces around it.
pub spec fn cell_under(column: Str, columns: [Text], cells: [Text]) -> Str? {
  unicode.trim(try cells.get(try columns.find_where(name => name == column)))
}

pub fn Row.has_column(self, column: Str) -> Bool { @columns.has(column) }

pub fn Row.cell(self, column: Str) -> Str {
  claim cell_under(column, @columns, @cells) == result

  at = @columns.find_where(name => name == column)
    else panic("the column is known to be in the header")
  unicode.trim(@cells[at])
}

pub fn Row.error(self, message: Str) -> BadFile { BadFile { message: "line {@line}: {message}" } }

// Calls `handle` for each row that isn't blank. The header has to have all of `columns`.
pub fn each_row(text: Str, columns: [Str], handle: fn(Row) fails BadFile) fails BadFile {
  {
    var reader = csv.named_reader(text, ',')
    reader.rename_columns(name => unicode.name_key(name))
    for column in columns {
      if not reader.names.has(column) {
        fail BadFile { message: "the header has no {column} column" }
      }
    }

    while reader.next() {
      if reader.row.any(cell => not unicode.trim(cell).is_empty()) {
        handle(Row { line: reader.line, columns: reader.names, cells: reader.row })
      }
    }
  } catch csv.ParseError(e) {
    fail BadFile { message: "line {e.line}: {e.kind.message()}" }
  }
}

// Reads a number that has only digits, so that 1.8 metres can't pass for a depth.
pub fn whole_number(text: Str) -> Int? {
  claim (result is not none)
    == (text.size > 0
      and (every byte in text.bytes { byte.is_digit() })
      and value_of_digits(text, 10) <= Int.max_value())
  claim if result is some(number) { number == value_of_digits(text, 10) }

  Int.of(try text.to_u64())
}
