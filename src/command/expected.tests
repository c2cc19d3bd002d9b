// Spells out what the command should print. A test starts from one of the common entries, and gives
// just the lines that differ. None of this uses the code that writes the real report.
import server/scenarios { CommandResult }

// The report's heading, by default for the usual rules. `more` has the optional rules' lines.
pub fn heading_with(more: [Str] = [], rest_years: Str = "20", ashes: Str = "may") -> Text {
  """
    Grave reuse report for a burial on 2027-03-01
    A coffin takes 60 cm, with 90 cm of soil above.
    Ashes take 30 cm, with 45 cm of soil above.
    A coffin rests for {rest_years} years. Ashes {ashes} be added during a rest.
    """
    + more.map(line => "\n{line}").join("")
}

const usual_heading = heading_with()

// A grave's entry, without each line's label. A line that's empty isn't printed.
pub data Entry {
  name: Text,
  outcome: Text,
  reasons: List<Text> = [],
  coffin: Text = "",
  ashes: Text = "",
  tenure: Text = "",
  rest: Text = "",
  depth: Text = "",
  count: Text = "",
  later: Text = "",
  lift: List<Text> = [],
  space: Text = "",
}

fn labeled(label: Str, line: Str) -> Text {
  if line.is_empty() { "" } else { "\n  {label.pad_end(8)}{line}" }
}

fn Entry.text(self) -> Text {
  "{@name}: {@outcome}"
    + @reasons.map(reason => "\n  - {reason}").join("")
    + labeled("Coffin", @coffin)
    + labeled("Ashes", @ashes)
    + labeled("Tenure", @tenure)
    + labeled("Rest", @rest)
    + labeled("Depth", @depth)
    + labeled("Count", @count)
    + labeled("Later", @later)
    + @lift.map(urn => labeled("Lift", urn)).join("")
    + labeled("Space", @space)
}

pub fn urn(date: Str, depth: Int, line: Int) -> Text {
  "the ashes of {date} at {depth} cm (burials line {line})"
}

// The Depth line for a grave whose shallowest burial is this urn. An urn takes 30 cm.
pub fn above_urn(date: Str, depth: Int, line: Int, dug_depth: Int = 240) -> Text {
  "{depth - 30} cm free of {dug_depth} cm dug, above {urn(date, depth, line)}"
}

pub fn review_entry(name: Str, reasons: [Str]) -> Entry {
  Entry { name, outcome: "NEEDS REVIEW", reasons: reasons.map(reason => Text(reason)) }
}

// An empty grave whose tenure never ends.
pub fn empty_entry(name: Str, dug_depth: Int = 240) -> Entry {
  Entry {
    name,
    outcome: "COFFIN OR ASHES",
    coffin: "yes, at a depth of 150 to {dug_depth} cm",
    ashes: "yes, at a depth of 75 to {dug_depth} cm",
    tenure: "current, and perpetual",
    rest: "none, as no coffin is on record",
    depth: "{dug_depth} cm free of {dug_depth} cm dug, as no burial is on record",
    count: "not checked, as the graves file has no burial_count column",
    space: "ashes shallower than 180 cm would leave no room for a coffin",
  }
}

// Such a grave of 240 cm, with a rested coffin at the bottom that's on this line of the burials
// file.
pub fn rested_entry(
  name: Str,
  line: Int,
  buried: Str = "1990-01-01",
  since: Str = "2010-01-01",
) -> Entry {
  Entry {
    ..empty_entry(name),
    coffin: "yes, at a depth of 150 to 180 cm",
    ashes: "yes, at a depth of 75 to 180 cm",
    rest: "over since {since}, for the coffin of {buried}",
    depth: "180 cm free of 240 cm dug, above the coffin of {buried} at 240 cm (burials line {line})",
  }
}

// The same, while that coffin is still resting.
pub fn resting_entry(
  name: Str,
  line: Int,
  buried: Str = "2026-01-01",
  until: Str = "2046-01-01",
) -> Entry {
  Entry {
    ..rested_entry(name, line, buried),
    outcome: "ASHES ONLY",
    coffin: "no: the rest isn't over",
    rest: "not over until {until}, for the coffin of {buried}",
    later: "a coffin can be promised from {until}",
  }
}

fn totals_of(entries: [Entry]) -> Text {
  outcomes = ["coffin or ashes", "coffin only", "ashes only", "neither", "needs review"]
  counts = outcomes.map(outcome => {
    "{outcome}: {entries.count(entry => entry.outcome == outcome.upper_ascii())}"
  })

  "{entries.size} {if entries.size == 1 { "grave" } else { "graves" }} ({counts.join(", ")})"
}

// A whole report. `unlisted` has the names that its warning gives, if it has one.
pub fn report_of(
  entries: [Entry],
  heading: Str = usual_heading,
  unlisted: Str = "",
) -> CommandResult {
  var blocks: List<Text> = [heading]
  if not unlisted.is_empty() {
    blocks.push("""
      WARNING: burials are recorded in unlisted graves: {unlisted}
      Check that none is a misspelling of a grave that you mean to offer.
      """)
  }

  for entry in entries { blocks.push(entry.text()) }
  blocks.push(totals_of(entries))
  CommandResult { stdout: blocks.join("\n\n") + "\n" }
}

pub fn refusal(message: Str) -> CommandResult {
  CommandResult { exit_code: 2, stderr: "grave-reuse: {message}\n" }
}

pub const no_burials = "burials.csv: it has no burials, so they may have been lost. "
  + "A burial_count of 0 in the graves file can confirm that a grave is empty"
