// Refuses a row that may have another hidden in it. To CSV, two stray quote marks, such as dittos,
// are a pair, which makes the line break between them part of a cell, and so joins two rows.
import csv
import ./sheet { BadFile }

const line_breaks = ascii_set("\r\n")

fn has_line_break(cell: Str) -> Bool { cell.bytes.find_in(line_breaks) is not none }

// The usual sign: the pair takes in the line break, and some of the commas on either side of it.
fn has_break_and_comma_in_a_cell(cells: [Text]) -> Bool {
  cells.any(cell => has_line_break(cell) and cell.has(','))
}

// A pair in one row's last cell and the next row's first takes in no comma. That leaves the joined
// row too wide, which is refused anyway, unless other pairs hide the extra commas inside cells.
// These two rows of nine cells read as one row of nine, with no A2:
//
//     ,,A1,coffin,1990-01-01,240,",","
//     ",",A2,coffin,2026-01-01,240,,,"
//
// But no comma is lost. Each row was typed with `width - 1` of them, so there are still that many
// on each side of the line break, counting both those between cells and those inside them.
fn has_whole_rows_around_a_break(cells: [Text], width: Size) -> Bool {
  commas = cells.join(",").count(",")
  var before = 0
  for cell in cells {
    after = commas - before
    if has_line_break(cell) and before >= width - 1 and after >= width - 1 { return true }
    before += cell.count(",") + 1
  }

  false
}

fn refusal(line: Size, sign: Str) -> BadFile {
  BadFile {
    message: "line {line}: {sign}, so it may hide a row. "
      + "Mend the quote marks, or put the cell on one line",
  }
}

// Checks the row that starts on `line`, in a file whose header has `width` cells.
pub fn check_row(cells: [Text], width: Size, line: Size) fails BadFile {
  if not cells.any(cell => has_line_break(cell)) { return }
  if has_break_and_comma_in_a_cell(cells) {
    fail refusal(line, "a cell has both a line break and a comma")
  }

  if has_whole_rows_around_a_break(cells, width) {
    fail refusal(line, "a cell's line break has a whole row's commas on each side")
  }
}

// Checks each row of a file that starts by `last_line`, however many cells it has.
pub fn check_rows_up_to(last_line: Int, text: Str, width: Size) fails BadFile {
  var reader = csv.reader(text, ',')
  while (reader.next() catch _ { false }) and reader.line <= last_line {
    check_row(reader.row, width, reader.line)
  }
}
