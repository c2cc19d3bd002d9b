// Helpers that several modules' tests share.
import time { Date }
import ./cemetery { Burial, Depth, Listing, Rules, Space }
import ./periods { Tenure }

pub fn day(text: Str) -> Date { Date.parse(text) else panic("a test has a bad date") }

// A coffin needs 150 cm in all, and ashes need 75 cm.
pub const usual_rules = Rules {
  coffin: Space { height: 60, cover: 90 },
  ashes: Space { height: 30, cover: 45 },
  rest_years: 20,
  ashes_during_rest: true,
}

pub const usual_rules_text = """
  rule,value
  coffin_height_cm,60
  coffin_cover_cm,90
  ashes_height_cm,30
  ashes_cover_cm,45
  rest_years,20
  ashes_during_rest,yes
  """

// The usual rules file with these rows. Each replaces its rule's usual row, or else goes at the
// end.
pub fn rules_with(rows: [Str]) -> Text {
  var by_rule = Map<Text, Text>()
  for row in usual_rules_text.lines() { by_rule[row.cut(',').0] = row }
  for row in rows { by_rule[row.cut(',').0] = row }
  by_rule.values().join("\n")
}

pub const graves_header = "grave,dug_depth_cm,tenure_start,tenure_end\n"
pub const burials_header = "grave,kind,date,depth_cm\n"

// A grave whose tenure runs from 1980 to the end of 2059.
pub fn dug_to(dug_depth: Depth) -> Listing {
  tenure = Tenure { start: day("1980-01-01"), end: :last_day(day("2059-12-31")) }
  Listing { line: 2, dug_depth, tenure }
}

pub fn coffin(date: Str, depth: Depth) -> Burial {
  Burial { line: 2, kind: :coffin, date: day(date), depth }
}

pub fn ashes(date: Str, depth: Depth) -> Burial {
  Burial { line: 2, kind: :ashes, date: day(date), depth }
}
