// Reads the local rules. A guess could approve what a cemetery forbids, so the only rules that have
// a default are those for urns, which then allow nothing more.
import time { Date }
import ./cemetery { Rules, Space }
import ./numbers { whole_number }
import ./sheet { BadFile }

type Rule =
  | coffin_height_cm
  | coffin_cover_cm
  | ashes_height_cm
  | ashes_cover_cm
  | rest_years
  | ashes_during_rest
  | urns_per_level
  | lift_urns
  | opened_on

type Values { by_rule: Map<Rule, Text> }

fn Values.has(self, rule: Rule) -> Bool { @by_rule.has(rule) }

fn Values.text(self, rule: Rule) -> Str {
  @by_rule.get(rule) else fail BadFile { message: "the rule {rule.name} is missing" }
}

fn Values.number(self, rule: Rule, least: Int) -> Int {
  claim if succeeds { result >= least }

  if whole_number(@text(rule)) is some(number) and number >= least { return number }
  fail BadFile { message: "{rule.name} has to be a whole number, {least} or more" }
}

fn Values.space(self, height: Rule, cover: Rule) -> Space {
  Space { height: @number(height, least: 1), cover: @number(cover, least: 0) }
}

fn Values.yes_or_no(self, rule: Rule) -> Bool {
  match @text(rule).lower_ascii() {
    "yes" => true
    "no" => false
    else => fail BadFile { message: "{rule.name} has to be yes or no" }
  }
}

// The rule may be left out. But a blank may be a date that was lost, so it's refused.
fn Values.optional_date(self, rule: Rule) -> Date? {
  text = try @by_rule.get(rule)
  if Date.parse(text) is some(date) { return date }
  fail BadFile { message: "{rule.name} has to be a date (YYYY-MM-DD)" }
}

pub fn read(text: Str) -> Rules {
  var values = Values { by_rule: Map() }
  var rows = sheet.open(text, ["rule", "value"])
  while rows.next() {
    row = rows.row()
    if row.is_blank() { continue }

    name = row.cell("rule")
    rule = Rule.from_name(name.lower_ascii()) else fail row.error("there's no rule \"{name}\"")
    if values.has(rule) { fail row.error("{rule.name} is given twice") }
    values.by_rule[rule] = row.cell("value")
  }

  Rules {
    coffin: values.space(:coffin_height_cm, :coffin_cover_cm),
    ashes: values.space(:ashes_height_cm, :ashes_cover_cm),
    rest_years: values.number(:rest_years, least: 0),
    ashes_during_rest: values.yes_or_no(:ashes_during_rest),
    urns_per_level: if values.has(:urns_per_level) {
      values.number(:urns_per_level, least: 1)
    } else {
      1
    },
    lift_urns: values.has(:lift_urns) and values.yes_or_no(:lift_urns),
    opened_on: values.optional_date(:opened_on),
  }
}
