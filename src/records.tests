import random
import ./cemetery { Grave }
import ./samples { ashes, burials_header, coffin, day, dug_to, graves_header }
import ./sheet { BadFile }

fn read_files(graves: Str, burials: Str) -> List<Grave> {
  read_graves(graves).with_burials(burials).graves()
}

fn read_rows(graves: Str, burials: Str = "") -> List<Grave> {
  read_files("{graves_header}{graves}", "{burials_header}{burials}")
}

fn bad_columns(grave: Grave) -> List<Text> { grave.bad_cells.map(cell => cell.column) }

const listed = "A1,300,1980-01-01,2059-12-31\n"

test "burials join their grave, whatever its case and the spaces around it" {
  graves = read_rows(listed, "a1,Coffin,1990-01-01,300\n\n,,,\n A1 , ashes , 1995-06-07 , 90 \n")
  burials = [coffin("1990-01-01", 300), Burial { ..ashes("1995-06-07", 90), line: 5 }]
  expect graves == [Grave { name: "A1", listings: [dug_to(300)], burials }]
}

test "columns are found by name, and other columns are ignored" {
  graves = read_files(
    "Tenure_End,holder,grave,tenure_start,dug_depth_cm\n2059-12-31,\"Ng, A\",A1,1980-01-01,300",
    "{burials_header}A1,coffin,1990-01-01,300",
  )
  expect graves
    == [Grave { name: "A1", listings: [dug_to(300)], burials: [coffin("1990-01-01", 300)] }]
}

test "every listing is kept, and so is a grave that only has burials" {
  graves = read_rows("B2,300,1980-01-01,Perpetual\n{listed}{listed}", "A0,ashes,1995-06-07,90")
  expect graves.map(grave => (grave.name, grave.listings.size, grave.burials.size))
    == [("B2", 1, 0), ("A1", 2, 0), ("A0", 0, 1)]
  expect graves[0].listings[0].tenure == Tenure { start: day("1980-01-01"), end: :perpetual }
}

test "every blank cell is noted, and a blank end isn't a perpetual tenure" {
  graves = read_rows("A1,,,", "A1,,,")
  expect bad_columns(graves[0])
    == ["dug_depth_cm", "tenure_start", "tenure_end", "kind", "date", "depth_cm"]
  expect graves[0].listings == [] and graves[0].burials == []
}

test "a cell is never guessed at" {
  depth = each("0", "-90", "1.8", "6ft", "9223372036854775808")
  date = each("1990-02-30", "01/02/1990", "1990")
  graves = read_rows(listed, "A1,casket,{date},{depth}")
  expect graves[0].bad_cells.map(cell => cell.text) == ["casket", date, depth]
}

test "if there's a burial_count column, every grave needs a count" {
  header = "burial_count,{graves_header}"
  expect read_files("{header}0,{listed}", burials_header)[0].listings[0].burial_count == 0
  expect bad_columns(read_files("{header},{listed}", burials_header)[0]) == ["burial_count"]
}

test "a row that can't be tied to a grave stops the reading" {
  nameless = BadFile { message: "line 2: this row names no grave, so it could belong to any" }
  expect read_rows(listed, " ,coffin,2020-01-01,200") fails nameless
  expect read_rows(",300,1980-01-01,perpetual") fails nameless
  expect read_rows(listed, "coffin,2020-01-01,200") fails BadFile {
    message: "line 2: a row has a different number of cells than the header",
  }
}

test "a ditto that a spreadsheet saved isn't the name of a grave" {
  expect read_rows(
    listed,
    "A1,coffin,1990-01-01,300\n\"\"\"\",coffin,2025-06-01,240",
  ) fails BadFile { message: "line 3: this row names no grave, so it could belong to any" }
}

test "marks alone never name a grave, in either file, but may be part of a name" {
  marks = Text(`!"#$%&'()*+,-./:;<=>?@[\]^_{|}~ `)
    + "\u{201c}\u{201d}\u{2033}\u{3003}"  // These are other dittos,
    + "\u{2013}\u{2014}\u{2026}"          // dashes and dots,
    + "\u{a0}\u{200b}\u{feff}\u{1}"       // and what can't be seen.
  nameless = BadFile { message: "line 2: this row names no grave, so it could belong to any" }
  for first in marks.chars {
    for second in marks.chars {
      cell = "{first}{second}".replace(`"`, `""`)
      expect read_rows("\"{cell}\",300,1980-01-01,perpetual") fails nameless
      expect read_rows(listed, "\"{cell}\",coffin,2025-06-01,240") fails nameless
      for name in ["A", "7", "é", "墓", "Ⅳ"] {
        grave = "\"{cell}{name}\""
        expect read_rows("{grave},300,1980-01-01,perpetual", "{grave},ashes,1995-06-07,90").size
          == 1
      }
    }
  }
}

test "a burials file with no burials is refused, unless the graves are counted or there are none" {
  burials = burials_header + each("", ",,,\n")
  expect read_files("{graves_header}{listed}", burials) fails BadFile {
    message: "it has no burials, so they may have been lost. "
      + "A burial_count of 0 in the graves file can confirm that a grave is empty",
  }

  expect read_files("burial_count,{graves_header}0,{listed}", burials).size == 1
  expect read_files(graves_header, burials) == []
}

test "a burials file that lacks even its header is refused" {
  expect read_files("{graves_header}{listed}", "") fails BadFile {
    message: "the header has no grave column",
  }
}

pub fn hidden_row(line: Int) -> BadFile {
  BadFile {
    message: "line {line}: a cell has both a line break and a comma, so it may hide a row. "
      + "Mend the quote marks, or put the cell on one line",
  }
}

pub fn joined_rows(line: Int) -> BadFile {
  BadFile {
    message: "line {line}: a cell's line break has a whole row's commas on each side, so it may "
      + "hide a row. Mend the quote marks, or put the cell on one line",
  }
}

// Writes rows of the burials file that have these notes, with the notes in column `at`.
fn burials_with_notes(notes: [Str], at: Size, newline: Str = "\n") -> Text {
  var text = ""
  for index, note in notes {
    var cells: List<Str> = if index == 0 {
      ["grave", "kind", "date", "depth_cm"]
    } else {
      ["A1", "coffin", "2025-06-01", "240"]
    }

    cells.insert(at, note)
    text.add("{cells.join(",")}{newline}")
  }

  text
}

test "ditto marks can't hide a coffin" {
  (at, newline) = (each(0..5), each("\n", "\r\n"))
  graves = "{graves_header}{listed}"
  ditto = `"`
  expect read_files(
    graves,
    burials_with_notes(["note", "Moss", ditto, ditto], at, newline),
  ) fails hidden_row(3)
  expect read_files(
    graves,
    burials_with_notes(["note", `"Moss`, "", "", `oak 6"`], at, newline),
  ) fails hidden_row(2)
  expect read_files(graves, burials_with_notes([ditto, ditto], at, newline)) fails hidden_row(1)
}

test "ditto marks can't hide a second listing" {
  header = "note,{graves_header}"
  expect read_files("{header}\",{listed}\",{listed}", burials_header) fails hidden_row(2)
}

test "a note can't both run over several lines and have commas" {
  note = each(
    "\"Flat 2, 1 High St,\nLeek, Staffs,\nST13 5AA\"",
    "\"Leek, Staffs\n\"",
    "\"\nLeek, Staffs\"",
    "\"Leek,\rStaffs\"",
  )
  burials = burials_with_notes(["note", "", note], each(0..5))
  expect read_files("{graves_header}{listed}", burials) fails hidden_row(3)
}

test "a note may run over several lines, or have commas" {
  note = each("\"moved\nin 1950\"", "\"\n\"", "\"Flat 2, 1 High St, Leek, Staffs, ST13 5AA\"")
  graves = read_files("{graves_header}{listed}", burials_with_notes(["note", note, ""], each(0..5)))
  expect graves[0].burials.map(burial => burial.line) == [2, 3 + note.count("\n")]
}

test "quote marks can't hide a coffin, however the commas fall" {
  (others, rows) = each(
    ("surname,undertaker,minister", `A0,ashes,2024-01-01,90,",","|A1,coffin,2025-06-01,240,",","`),
    ("note", `A0,coffin,1990-01-01,240,"Moss, J|A1,coffin,2025-06-01,240,oak 72"`),
    ("undertaker,note", `A0,coffin,1990-01-01,240,"|A1,coffin,2025-06-01,240,",oak`),
  )
  burials = "grave,kind,date,depth_cm,{others}\n{rows.replace("|", each("\n", "\r\n", "\r"))}\n"
  expect read_files("{graves_header}{listed}", burials) fails hidden_row(2)
}

test "stray quote marks are named even if they leave the row too wide or too narrow" {
  rows = each(
    `A1,"coffin,2025-06-01,240,|A2,coffin,2025-06-01,240,"`,
    `A1,coffin,2025-06-01,240,"|A2,",2025-06-01,240,`,
  )
  burials = "grave,kind,date,depth_cm,note\n\n{rows.replace("|", "\n")}"
  expect read_files("{graves_header}{listed}", burials) fails hidden_row(3)
}

test "a row that could be two whole rows is refused, and one that's a comma short isn't" {
  rows = `a,b,grave,kind,date,depth_cm,c,d,e|,,A1,coffin,1990-01-01,240,",","|`
    + `",",A2,coffin,2026-01-01,240,,,"`
  burials = rows.replace("|", "\n")
  expect read_files(graves_header, burials) fails joined_rows(2)

  (whole, short) = each((`240,",",`, `240,"",`), (`240,,,"`, `240,,"`))
  expect read_files(graves_header, burials.replace(whole, short)).size == 1
}

// Types a burials file by hand, with a line for each of `names`, and some of `marks` in cells other
// than the grave's. If `may_be_short`, a line may stop once it has the columns that are read.
fn typed_burials(edit rng: random.Rng, names: [Str], marks: [Str], may_be_short: Bool) -> Text {
  var columns: List<Text> = ["grave", "kind", "date", "depth_cm"]
  for number in 0..rng.between(1, 4) { columns.push("note{number}") }
  if rng.chance(0.5) { rng.shuffle(edit columns) }
  last_read = columns.find_last_where(column => not column.starts_with("note"))
    else panic("four columns are read")

  var lines: List<Text> = [columns.join(",")]
  for name in names {
    size = if may_be_short { rng.between(last_read + 1, columns.size) } else { columns.size }
    var cells = List<Str>()
    for column in columns[..size] {
      mark = rng.choice(marks) else panic("there are marks")
      cells.push(match column[..] {
        "grave" => name
        _ if rng.chance(0.3) => mark
        "kind" => "coffin"
        "date" => "2025-06-01"
        "depth_cm" => "240"
        else => ""
      })
    }

    lines.push(cells.join(","))
  }

  lines.join(if rng.chance(0.5) { "\n" } else { "\r\n" })
}

test "a file that's typed with stray quote marks is refused, or else loses no row" {
  (marks, may_be_short): (List<Str>, Bool) = each(
    ([`"`], false),
    ([`"`], true),
    ([`"`, `"Moss`, `"Moss, J`, `72"`, `oak, 72"`, `"Ng, A"`, `""`], false),
    ([`"`, `72"`, "\"In memory\nof Ann", "\"1 High St\nElton\"", "\"\n\"", `"Ng, A"`], false),
  )
  var rng = random.new(1), accepted = 0
  for _ in 0..20_000 {
    names = ["A1", "A2", "A3", "A4"][..rng.between(2, 4)]
    burials = typed_burials(edit rng, names, marks, may_be_short)
    graves = read_files(graves_header, burials) catch _ { continue }
    if graves.size != names.size { panic("a row of {burials} was lost") }
    accepted += 1
  }

  expect accepted > 100
}

// It takes six dittos in just the right cells to get past the other tests, so this tries them all.
test "no pattern of dittos joins two rows that have all their cells" {
  (before, after) = (each(0..=3), each(0..=3))
  notes = before + after
  columns = List.filled_by(notes, at => "note{at}")
  for pattern in 0..(1 << (2 * notes)) {
    marks = List.filled_by(2 * notes, at => Text(if ((pattern >> at) & 1) == 1 { `"` } else { "" }))
    var burials = ""
    for (others, cells) in [
      (columns[..], "grave,kind,date,depth_cm"),
      (marks[..notes], "A1,coffin,1990-01-01,240"),
      (marks[notes..], "A2,coffin,2026-01-01,240"),
    ] {
      var row = copy others
      row.insert(before, cells)
      burials.add("{row.join(",")}\n")
    }

    graves = read_files(graves_header, burials) catch _ { continue }
    expect graves.map(grave => grave.name) == ["A1", "A2"]
  }
}
