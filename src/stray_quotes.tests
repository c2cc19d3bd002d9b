// Reads whole files, since what matters is that no row is lost on the way to its grave.
import random
import ./records { listed, read_files }
import ./samples { burials_header, graves_header }

pub fn hidden_row(line: Int) -> BadFile {
  BadFile {
    message: "line {line}: a cell has both a line break and a comma, so it may hide a row. "
      + "Mend the quote marks, or put the cell on one line",
  }
}

pub fn joined_rows(line: Int) -> BadFile {
  BadFile {
    message: "line {line}: a cell's line break has a whole row's commas on each side, so it may "
      + "hide a row. Mend the quote marks, or put the cell on one line",
  }
}

// Writes rows of the burials file that have these notes, with the notes in column `at`.
fn burials_with_notes(notes: [Str], at: Size, newline: Str = "\n") -> Text {
  var text = ""
  for index, note in notes {
    var cells: List<Str> = if index == 0 {
      ["grave", "kind", "date", "depth_cm"]
    } else {
      ["A1", "coffin", "2025-06-01", "240"]
    }

    cells.insert(at, note)
    text.add("{cells.join(",")}{newline}")
  }

  text
}

// Types a burials file by hand, with a line for each of `names`, and some of `marks` in cells other
// than the grave's. If `may_be_short`, a line may stop once it has the columns that are read.
fn typed_burials(edit rng: random.Rng, names: [Str], marks: [Str], may_be_short: Bool) -> Text {
  var columns: List<Text> = ["grave", "kind", "date", "depth_cm"]
  for number in 0..rng.between(1, 4) { columns.push("note{number}") }
  if rng.chance(0.5) { rng.shuffle(edit columns) }
  last_read = columns.find_last_where(column => not column.starts_with("note"))
    else panic("four columns are read")

  var lines: List<Text> = [columns.join(",")]
  for name in names {
    size = if may_be_short { rng.between(last_read + 1, columns.size) } else { columns.size }
    var cells = List<Str>()
    for column in columns[..size] {
      mark = rng.choice(marks) else panic("there are marks")
      cells.push(match column[..] {
        "grave" => name
        _ if rng.chance(0.3) => mark
        "kind" => "coffin"
        "date" => "2025-06-01"
        "depth_cm" => "240"
        else => ""
      })
    }

    lines.push(cells.join(","))
  }

  lines.join(if rng.chance(0.5) { "\n" } else { "\r\n" })
}

test "ditto marks can't hide a coffin" {
  (at, newline) = (each(0..5), each("\n", "\r\n"))
  graves = "{graves_header}{listed}"
  ditto = `"`
  expect read_files(
    graves,
    burials_with_notes(["note", "Moss", ditto, ditto], at, newline),
  ) fails hidden_row(3)
  expect read_files(
    graves,
    burials_with_notes(["note", `"Moss`, "", "", `oak 6"`], at, newline),
  ) fails hidden_row(2)
  expect read_files(graves, burials_with_notes([ditto, ditto], at, newline)) fails hidden_row(1)
}

test "ditto marks can't hide a second listing" {
  header = "note,{graves_header}"
  expect read_files("{header}\",{listed}\",{listed}", burials_header) fails hidden_row(2)
}

test "a note can't both run over several lines and have commas" {
  note = each(
    "\"Flat 2, 1 High St,\nLeek, Staffs,\nST13 5AA\"",
    "\"Leek, Staffs\n\"",
    "\"\nLeek, Staffs\"",
    "\"Leek,\rStaffs\"",
  )
  burials = burials_with_notes(["note", "", note], each(0..5))
  expect read_files("{graves_header}{listed}", burials) fails hidden_row(3)
}

test "a note may run over several lines, or have commas" {
  note = each("\"moved\nin 1950\"", "\"\n\"", "\"Flat 2, 1 High St, Leek, Staffs, ST13 5AA\"")
  graves = read_files("{graves_header}{listed}", burials_with_notes(["note", note, ""], each(0..5)))
  expect graves[0].burials.map(burial => burial.line) == [2, 3 + note.count("\n")]
}

test "quote marks can't hide a coffin, however the commas fall" {
  (others, rows) = each(
    ("surname,undertaker,minister", `A0,ashes,2024-01-01,90,",","|A1,coffin,2025-06-01,240,",","`),
    ("note", `A0,coffin,1990-01-01,240,"Moss, J|A1,coffin,2025-06-01,240,oak 72"`),
    ("undertaker,note", `A0,coffin,1990-01-01,240,"|A1,coffin,2025-06-01,240,",oak`),
  )
  burials = "grave,kind,date,depth_cm,{others}\n{rows.replace("|", each("\n", "\r\n", "\r"))}\n"
  expect read_files("{graves_header}{listed}", burials) fails hidden_row(2)
}

test "stray quote marks are named even if they leave the row too wide or too narrow" {
  rows = each(
    `A1,"coffin,2025-06-01,240,|A2,coffin,2025-06-01,240,"`,
    `A1,coffin,2025-06-01,240,"|A2,",2025-06-01,240,`,
  )
  burials = "grave,kind,date,depth_cm,note\n\n{rows.replace("|", "\n")}"
  expect read_files("{graves_header}{listed}", burials) fails hidden_row(3)
}

test "a row that could be two whole rows is refused, and one that's a comma short isn't" {
  rows = `a,b,grave,kind,date,depth_cm,c,d,e|,,A1,coffin,1990-01-01,240,",","|`
    + `",",A2,coffin,2026-01-01,240,,,"`
  burials = rows.replace("|", "\n")
  expect read_files(graves_header, burials) fails joined_rows(2)

  (whole, short) = each((`240,",",`, `240,"",`), (`240,,,"`, `240,,"`))
  expect read_files(graves_header, burials.replace(whole, short)).size == 1
}

test "a file that's typed with stray quote marks is refused, or else loses no row" {
  (marks, may_be_short): (List<Str>, Bool) = each(
    ([`"`], false),
    ([`"`], true),
    ([`"`, `"Moss`, `"Moss, J`, `72"`, `oak, 72"`, `"Ng, A"`, `""`], false),
    ([`"`, `72"`, "\"In memory\nof Ann", "\"1 High St\nElton\"", "\"\n\"", `"Ng, A"`], false),
  )
  var rng = random.new(1), accepted = 0
  for _ in 0..20_000 {
    names = ["A1", "A2", "A3", "A4"][..rng.between(2, 4)]
    burials = typed_burials(edit rng, names, marks, may_be_short)
    graves = read_files(graves_header, burials) catch _ { continue }
    if graves.size != names.size { panic("a row of {burials} was lost") }
    accepted += 1
  }

  expect accepted > 100
}

// It takes six dittos in just the right cells to get past the other tests, so this tries them all.
test "no pattern of dittos joins two rows that have all their cells" {
  (before, after) = (each(0..=3), each(0..=3))
  notes = before + after
  columns = List.filled_by(notes, at => "note{at}")
  for pattern in 0..(1 << (2 * notes)) {
    marks = List.filled_by(2 * notes, at => Text(if ((pattern >> at) & 1) == 1 { `"` } else { "" }))
    var burials = ""
    for (others, cells) in [
      (columns[..], "grave,kind,date,depth_cm"),
      (marks[..notes], "A1,coffin,1990-01-01,240"),
      (marks[notes..], "A2,coffin,2026-01-01,240"),
    ] {
      var row = copy others
      row.insert(before, cells)
      burials.add("{row.join(",")}\n")
    }

    graves = read_files(graves_header, burials) catch _ { continue }
    expect graves.map(grave => grave.name) == ["A1", "A2"]
  }
}
