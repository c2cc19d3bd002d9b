import ./samples { day, rules_with, usual_rules, usual_rules_text }

fn error_in(text: Str) -> Text {
  _ = read(text) catch e { return e.message }
  "no error"
}

// Returns the error for the usual rules, with one rule set to this value.
fn error_with(rule: Str, value: Str) -> Text { error_in(rules_with(["{rule},{value}"])) }

// The same, with a row for that rule added twice.
fn error_with_two(rule: Str, value: Str) -> Text {
  error_in("{usual_rules_text}\n{rule},{value}\n{rule},{value}")
}

test "each rule reaches its own field" {
  expect read(usual_rules_text) == usual_rules
  expect read(rules_with(["ashes_during_rest,no"]))
    == Rules { ..usual_rules, ashes_during_rest: false }
}

test "a file may be as a spreadsheet saves it" {
  saved = usual_rules_text.upper_ascii().replace(",", " , ").replace("\n", "\r\n")
  expect read("\u{feff}{saved}\r\n,\r\n") == usual_rules
}

test "every rule is given exactly once" {
  expect error_in(usual_rules_text.replace("rest_years,20\n", ""))
    == "the rule rest_years is missing"
  expect error_in(usual_rules_text.replace("rest_years,20", "rest_years,20\nrest_years,2"))
    == "line 7: rest_years is given twice"
  expect error_in(usual_rules_text.replace("rest_years", "rest_months"))
    == "line 6: there's no rule \"rest_months\""
}

test "a value has to fit its rule" {
  expect error_with("coffin_height_cm", each("0", "0.6", "", "-60", "60cm", "9223372036854775808"))
    == "coffin_height_cm has to be a whole number, 1 or more"
  expect error_with("coffin_cover_cm", "-1")
    == "coffin_cover_cm has to be a whole number, 0 or more"
  expect error_with("coffin_cover_cm", "0") == "no error"
  expect error_with("ashes_during_rest", "maybe") == "ashes_during_rest has to be yes or no"
}

test "the opening may be left out, or else is one date" {
  expect read(usual_rules_text).opened_on is none
  expect read("{usual_rules_text}\n Opened_On , 1921-05-02 ")
    == Rules { ..usual_rules, opened_on: day("1921-05-02") }
  expect error_with("opened_on", each("", " ", "1921", "1921-02-29", "02/05/1921"))
    == "opened_on has to be a date (YYYY-MM-DD)"
  expect error_with_two("opened_on", "1921-05-02") == "line 9: opened_on is given twice"
}

test "urns_per_level is 1 if it's left out, or else is one whole number" {
  expect read(usual_rules_text).urns_per_level == 1
  expect read("{usual_rules_text}\nurns_per_level,4") == Rules { ..usual_rules, urns_per_level: 4 }
  expect error_with("urns_per_level", each("", " ", "0", "-1", "2.5", "yes"))
    == "urns_per_level has to be a whole number, 1 or more"
  expect error_with_two("urns_per_level", "1") == "line 9: urns_per_level is given twice"
}

test "lift_urns is no if it's left out, or else is yes or no once" {
  expect not read(usual_rules_text + each("", "\nlift_urns,no")).lift_urns
  expect read("{usual_rules_text}\nlift_urns,Yes") == Rules { ..usual_rules, lift_urns: true }
  expect error_with("lift_urns", each("", " ", "1", "maybe")) == "lift_urns has to be yes or no"
  expect error_with_two("lift_urns", "no") == "line 9: lift_urns is given twice"
}

test "a file that isn't a table of rules is refused" {
  expect read("") fails BadFile { message: "the header has no rule column" }
  expect error_in(usual_rules_text.replace("rule,value", "rule,amount"))
    == "the header has no value column"
  expect error_with("coffin_height_cm", "0,6")
    == "line 2: a row has a different number of cells than the header"
}
