import ./cemetery { Grave }
import ./samples { ashes, burials_header, coffin, day, dug_to, graves_header }
import ./sheet { BadFile }

pub fn read_files(graves: Str, burials: Str) -> List<Grave> {
  read_graves(graves).with_burials(burials).graves()
}

fn read_rows(graves: Str, burials: Str = "") -> List<Grave> {
  read_files("{graves_header}{graves}", "{burials_header}{burials}")
}

fn bad_columns(grave: Grave) -> List<Text> { grave.bad_cells.map(cell => cell.column) }

pub const listed = "A1,300,1980-01-01,2059-12-31\n"

test "burials join their grave, whatever its case and the spaces around it" {
  graves = read_rows(listed, "a1,Coffin,1990-01-01,300\n\n,,,\n A1 , ashes , 1995-06-07 , 90 \n")
  burials = [coffin("1990-01-01", 300), Burial { ..ashes("1995-06-07", 90), line: 5 }]
  expect graves == [Grave { name: "A1", listings: [dug_to(300)], burials }]
}

test "columns are found by name, and other columns are ignored" {
  graves = read_files(
    "Tenure_End,holder,grave,tenure_start,dug_depth_cm\n2059-12-31,\"Ng, A\",A1,1980-01-01,300",
    "{burials_header}A1,coffin,1990-01-01,300",
  )
  expect graves
    == [Grave { name: "A1", listings: [dug_to(300)], burials: [coffin("1990-01-01", 300)] }]
}

test "every listing is kept, and so is a grave that only has burials" {
  graves = read_rows("B2,300,1980-01-01,Perpetual\n{listed}{listed}", "A0,ashes,1995-06-07,90")
  expect graves.map(grave => (grave.name, grave.listings.size, grave.burials.size))
    == [("B2", 1, 0), ("A1", 2, 0), ("A0", 0, 1)]
  expect graves[0].listings[0].tenure == Tenure { start: day("1980-01-01"), end: :perpetual }
}

test "every blank cell is noted, and a blank end isn't a perpetual tenure" {
  graves = read_rows("A1,,,", "A1,,,")
  expect bad_columns(graves[0])
    == ["dug_depth_cm", "tenure_start", "tenure_end", "kind", "date", "depth_cm"]
  expect graves[0].listings == [] and graves[0].burials == []
}

test "a cell is never guessed at" {
  depth = each("0", "-90", "1.8", "6ft", "9223372036854775808")
  date = each("1990-02-30", "01/02/1990", "1990")
  graves = read_rows(listed, "A1,casket,{date},{depth}")
  expect graves[0].bad_cells.map(cell => cell.text) == ["casket", date, depth]
}

test "if there's a burial_count column, every grave needs a count" {
  header = "burial_count,{graves_header}"
  expect read_files("{header}0,{listed}", burials_header)[0].listings[0].burial_count == 0
  expect bad_columns(read_files("{header},{listed}", burials_header)[0]) == ["burial_count"]
}

test "a row that can't be tied to a grave stops the reading" {
  nameless = BadFile { message: "line 2: this row names no grave, so it could belong to any" }
  expect read_rows(listed, " ,coffin,2020-01-01,200") fails nameless
  expect read_rows(",300,1980-01-01,perpetual") fails nameless
  expect read_rows(listed, "coffin,2020-01-01,200") fails BadFile {
    message: "line 2: a row has a different number of cells than the header",
  }
}

test "a ditto that a spreadsheet saved isn't the name of a grave" {
  expect read_rows(
    listed,
    "A1,coffin,1990-01-01,300\n\"\"\"\",coffin,2025-06-01,240",
  ) fails BadFile { message: "line 3: this row names no grave, so it could belong to any" }
}

test "marks alone never name a grave, in either file, but may be part of a name" {
  marks = Text(`!"#$%&'()*+,-./:;<=>?@[\]^_{|}~ `)
    + "\u{201c}\u{201d}\u{2033}\u{3003}"  // These are other dittos,
    + "\u{2013}\u{2014}\u{2026}"          // dashes and dots,
    + "\u{a0}\u{200b}\u{feff}\u{1}"       // and what can't be seen.
  nameless = BadFile { message: "line 2: this row names no grave, so it could belong to any" }
  for first in marks.chars {
    for second in marks.chars {
      cell = "{first}{second}".replace(`"`, `""`)
      expect read_rows("\"{cell}\",300,1980-01-01,perpetual") fails nameless
      expect read_rows(listed, "\"{cell}\",coffin,2025-06-01,240") fails nameless
      for name in ["A", "7", "é", "墓", "Ⅳ"] {
        grave = "\"{cell}{name}\""
        expect read_rows("{grave},300,1980-01-01,perpetual", "{grave},ashes,1995-06-07,90").size
          == 1
      }
    }
  }
}

test "a burials file with no burials is refused, unless the graves are counted or there are none" {
  burials = burials_header + each("", ",,,\n")
  expect read_files("{graves_header}{listed}", burials) fails BadFile {
    message: "it has no burials, so they may have been lost. "
      + "A burial_count of 0 in the graves file can confirm that a grave is empty",
  }

  expect read_files("burial_count,{graves_header}0,{listed}", burials).size == 1
  expect read_files(graves_header, burials) == []
}

test "a burials file that lacks even its header is refused" {
  expect read_files("{graves_header}{listed}", "") fails BadFile {
    message: "the header has no grave column",
  }
}
