import ./samples { day, usual_rules, usual_rules_text }

// Returns the error for the usual rules with one change.
fn error_after(from: Str, to: Str) -> Text {
  _ = read(usual_rules_text.replace(from, to)) catch e { return e.message }
  "no error"
}

test "each rule reaches its own field" {
  expect read(usual_rules_text) == usual_rules
  expect read(usual_rules_text.replace("yes", "no"))
    == Rules { ..usual_rules, ashes_during_rest: false }
}

test "a file may be as a spreadsheet saves it" {
  saved = usual_rules_text.upper_ascii().replace(",", " , ").replace("\n", "\r\n")
  expect read("\u{feff}{saved}\r\n,\r\n") == usual_rules
}

test "every rule is given exactly once" {
  expect error_after("rest_years,20\n", "") == "the rule rest_years is missing"
  expect error_after("rest_years,20", "rest_years,20\nrest_years,2")
    == "line 7: rest_years is given twice"
  expect error_after("rest_years", "rest_months") == "line 6: there's no rule \"rest_months\""
}

test "a value has to fit its rule" {
  expect error_after("60", each("0", "0.6", "", "-60", "60cm", "9223372036854775808"))
    == "coffin_height_cm has to be a whole number, 1 or more"
  expect error_after("90", "-1") == "coffin_cover_cm has to be a whole number, 0 or more"
  expect error_after("90", "0") == "no error"
  expect error_after("yes", "maybe") == "ashes_during_rest has to be yes or no"
}

test "the opening may be left out, or else is one date" {
  expect read(usual_rules_text).opened_on is none
  expect read("{usual_rules_text}\n Opened_On , 1921-05-02 ")
    == Rules { ..usual_rules, opened_on: day("1921-05-02") }
  expect error_after("yes", "yes\nopened_on,{each("", " ", "1921", "1921-02-29", "02/05/1921")}")
    == "opened_on has to be a date (YYYY-MM-DD)"
  expect error_after("yes", "yes\nopened_on,1921-05-02\nopened_on,1921-05-02")
    == "line 9: opened_on is given twice"
}

test "urns_per_level is 1 if it's left out, or else is one whole number" {
  expect read(usual_rules_text).urns_per_level == 1
  expect read("{usual_rules_text}\nurns_per_level,4") == Rules { ..usual_rules, urns_per_level: 4 }
  expect error_after("yes", "yes\nurns_per_level,{each("", " ", "0", "-1", "2.5", "yes")}")
    == "urns_per_level has to be a whole number, 1 or more"
  expect error_after("yes", "yes\nurns_per_level,1\nurns_per_level,1")
    == "line 9: urns_per_level is given twice"
}

test "lift_urns is no if it's left out, or else is yes or no once" {
  expect not read(usual_rules_text + each("", "\nlift_urns,no")).lift_urns
  expect read("{usual_rules_text}\nlift_urns,Yes") == Rules { ..usual_rules, lift_urns: true }
  expect error_after("yes", "yes\nlift_urns,{each("", " ", "1", "maybe")}")
    == "lift_urns has to be yes or no"
  expect error_after("yes", "yes\nlift_urns,no\nlift_urns,no") == "line 9: lift_urns is given twice"
}

test "a file that isn't a table of rules is refused" {
  expect read("") fails BadFile { message: "the header has no rule column" }
  expect error_after("value", "amount") == "the header has no value column"
  expect error_after("60", "0,6") == "line 2: a row has a different number of cells than the header"
}
