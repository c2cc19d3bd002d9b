// Compares the whole path, from the files' text to each entry's heading, with a plain model.
import ./records
import ./rules_file
import ./samples { burials_header, day, graves_header, rules_with, usual_rules_text }

fn report_on(graves: Str, burials: Str, rules: Str) -> Text {
  register = records.read_graves(graves).with_burials(burials)
  text(register, [], rules_file.read(rules), day("2027-03-01"))
}

// The model keeps dates as text, which sorts by date. "perpetual" sorts after every date.
data Past { kind: Text, date: Text, depth: Int }
data Plot { dug: Int, start: Text, end: Text, past: List<Past> }

// The layers of ground, each 30 cm thick and counted from 0, that a burial fills.
fn Past.layers(self) -> List<Int> {
  base = @depth / 30
  if @kind == "coffin" { [base - 2, base - 1] } else { [base - 1] }
}

fn model_needs_review(plot: Plot) -> Bool {
  if plot.start == "" or plot.end < plot.start { return true }
  for i, a in plot.past {
    if a.date == "" or a.date > "2027-03-01" or a.date > plot.end { return true }
    if a.depth > plot.dug or a.layers().has(-1) { return true }
    for j, b in plot.past {
      if i == j or (a.kind == "ashes" and b.kind == "ashes") { continue }
      if a.layers().any(layer => b.layers().has(layer)) { return true }
      if a.date > b.date and a.depth > b.depth { return true }
    }
  }

  false
}

// Digs down a layer at a time, until it meets remains or the bottom.
fn model_heading(plot: Plot, ashes_cover: Int, ashes_during_rest: Bool) -> Str {
  if model_needs_review(plot) { return "NEEDS REVIEW" }

  var clear = 0
  while clear < plot.dug and not plot.past.any(past => past.layers().has(clear / 30)) {
    clear += 30
  }

  is_held = plot.start <= "2027-03-01" and "2027-03-01" <= plot.end
  is_resting = plot.past.any(past => past.kind == "coffin" and past.date > "2007-03-01")
  coffin = is_held and not is_resting and clear >= 60 + 90
  ashes = is_held and (ashes_during_rest or not is_resting) and clear >= 30 + ashes_cover
  if coffin and ashes { return "COFFIN OR ASHES" }
  if coffin { "COFFIN ONLY" } else if ashes { "ASHES ONLY" } else { "NEITHER" }
}

// Every history of up to two burials, from values on each side of each rule's edge.
fn small_histories() -> List<List<Past>> {
  var singles = List<Past>()
  for kind in ["coffin", "ashes"] {
    for date in ["", "2007-03-01", "2007-03-02", "2027-03-02"] {
      for depth in [30, 180, 210, 270] { singles.push(Past { kind, date, depth }) }
    }
  }

  var histories: List<List<Past>> = [[]]
  for first in singles {
    histories.push([first])
    for second in singles { histories.push([first, second]) }
  }

  histories
}

fn small_plots() -> List<Plot> {
  tenures = [
    ("2027-03-01", "2027-03-01"),
    ("1980-01-01", "perpetual"),
    ("1980-01-01", "2007-03-01"),
    ("2027-03-02", "perpetual"),
    ("2027-03-01", "1980-01-01"),
    ("", "perpetual"),
  ]

  var plots = List<Plot>()
  for past in small_histories() {
    for dug in [120, 210, 270] {
      for (start, end) in tenures { plots.push(Plot { dug, start, end, past }) }
    }
  }

  plots
}

test "every small grave gets the heading that the model gives it" {
  (ashes_cover, ashes_during_rest) = each((60, true), (150, false))
  rules = rules_with([
    "ashes_cover_cm,{ashes_cover}",
    "ashes_during_rest,{if ashes_during_rest { "yes" } else { "no" }}",
  ])

  var graves = "{graves_header}", burials = "{burials_header}", expected = List<Text>()
  for number, plot in small_plots() {
    graves.add("#{number},{plot.dug},{plot.start},{plot.end}\n")
    for past in plot.past {
      burials.add("#{number},{past.kind},{past.date},{past.depth}\n")
    }

    expected.push("#{number}: {model_heading(plot, ashes_cover, ashes_during_rest)}")
  }

  report = report_on(graves, burials, rules)
  headings = report.lines().filter(line => line.starts_with("#"))
  expect headings.size == expected.size
  for at, heading in headings { expect heading == expected[at] }

  // The comparison would show little if some outcome never came up.
  only = if ashes_during_rest { "ASHES ONLY" } else { "COFFIN ONLY" }
  for label in ["COFFIN OR ASHES", only, "NEITHER", "NEEDS REVIEW"] {
    expect expected.any(line => line.ends_with(label))
  }
}

// A clerk relies on the count to notice a lost row, and may have headed its column in any way.
fn expect_count_is_checked_or_said_not_to_be(header: Str) {
  graves = "\"{header.replace(`"`, `""`)}\",{graves_header}2,A1,240,1980-01-01,perpetual"
  report = report_on(graves, "{burials_header}A1,coffin,1990-01-01,240", usual_rules_text)
  expect report.contains("A1: NEEDS REVIEW") != report.contains("Count   not checked")
}

test "a wrong count is noticed or said to be unchecked, under any header" (header: Text) {
  // A header that repeats another, or looks like rows, gets no report at all.
  expect_count_is_checked_or_said_not_to_be(header) catch _ {}
}

test "the same goes for a header that's one slip from burial_count" {
  (name, at, typed) = ("burial_count", each(0..12), each("", " ", "_", "s", "B"))
  expect_count_is_checked_or_said_not_to_be("{name[..at]}{typed}{name[at + each(0, 1)..]}")
}

type Input = graves | burials | rules

// Changes one byte of a file, or cuts the file short there.
test "a damaged file is refused or reported on" (input: Input, position: u16, new_byte: u8?) {
  var files = [
    "burial_count,{graves_header}2,A1,300,1980-01-01,perpetual\n0,\"A 2\",90,1980-01-01,2050-01-01\n",
    "{burials_header}A1,coffin,1992-02-29,300\nA1,ashes,2020-01-01,240\n",
    "{usual_rules_text}",
  ]

  var bytes = copy files[Int(input)].bytes
  at = Int(position) % bytes.size
  if new_byte is some(byte) { bytes[at] = byte } else { bytes.truncate(at) }
  files[Int(input)] = bytes.utf8_lossy()

  report = report_on(files[0], files[1], files[2]) catch e {
    expect not e.message.is_empty()
    return
  }

  expect report.ends_with(")\n")
}
