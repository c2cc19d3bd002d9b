import ./cemetery { Depth, Grave }
import ./review { judge }
import ./samples { ashes, coffin, day, dug_to, usual_rules }

fn reasons_for(dug_depth: Depth, burials: [Burial], date: Str) -> List<Text> {
  grave = Grave { name: "A1", listings: [dug_to(dug_depth)], burials }
  lines(judge(grave, usual_rules, day(date)), usual_rules)
}

test "an approval says how deep the burial may go" {
  expect reasons_for(240, [coffin("1990-05-06", 210)], "2027-03-01") == [
    "Coffin  yes, at a depth of 150 cm",
    "Ashes   yes, at a depth of 75 to 150 cm",
    "Tenure  current, and its last day is 2059-12-31",
    "Rest    over since 2010-05-06, for the coffin of 1990-05-06",
    "Depth   150 cm free of 240 cm dug, above the coffin of 1990-05-06 at 210 cm (burials line 2)",
    "Count   not checked, as the graves file has no burial_count column",
    "Space   these ashes would leave no room for a coffin",
  ]
}

test "a refusal gives each reason, and the facts behind it" {
  expect reasons_for(240, [coffin("2050-05-06", 240), ashes("2055-01-02", 120)], "2060-01-01") == [
    "Coffin  no: the tenure isn't current; the rest isn't over; too little depth, as 150 cm is needed",
    "Ashes   no: the tenure isn't current",
    "Tenure  ended on 2059-12-31",
    "Rest    not over until 2070-05-06, for the coffin of 2050-05-06",
    "Depth   90 cm free of 240 cm dug, above the ashes of 2055-01-02 at 120 cm (burials line 2)",
    "Count   not checked, as the graves file has no burial_count column",
  ]
}

test "an empty grave says that nothing is on record" {
  expect reasons_for(240, [], "1979-12-31")[2..] == [
    "Tenure  doesn't start until 1980-01-01",
    "Rest    none, as no coffin is on record",
    "Depth   240 cm free of 240 cm dug, as no burial is on record",
    "Count   not checked, as the graves file has no burial_count column",
  ]
}

expect rest_text(:running(day("9990-01-01"), none))
  == "not over until after the year 9999, for the coffin of 9990-01-01"

test "a gap in the records says where it is" {
  cell = BadCell { file: :burials, line: 4, column: "date", text: "1990", expected: "a date" }
  expect problem_text(:bad_cell(cell)) == "date is \"1990\", not a date (burials line 4)"
  expect problem_text(:bad_cell(BadCell { ..cell, text: "" })) == "date is missing (burials line 4)"
  expect problem_text(:not_listed([4])) == "it isn't in the graves file, but is on burials line 4"
  expect problem_text(:listed_again([2, 9])) == "it's listed more than once (graves lines 2, 9)"
  expect problem_text(:wrong_count(3, 2, 1))
    == "burial_count is 2 (graves line 3), but the burials file has 1"
}

test "a contradiction names the records that disagree" {
  urn = ashes("1990-01-01", 20)
  later = Burial { ..coffin("2070-01-01", 250), line: 3 }
  later_text = "the coffin of 2070-01-01 at 250 cm (burials line 3)"
  urn_text = "the ashes of 1990-01-01 at 20 cm (burials line 2)"
  expect reasons_for(240, [urn, later], "2027-03-01") == [
    "- too shallow to be wholly underground: {urn_text}",
    "- deeper than the dug depth of 240 cm: {later_text}",
    "- dated after the proposed date: {later_text}",
    "- dated after the tenure ended on 2059-12-31: {later_text}",
    "- buried later but deeper: {later_text} is beneath {urn_text}",
  ]
  expect problem_text(:overlap(later, urn)) == "{later_text} overlaps {urn_text}"
  expect problem_text(:tenure_backward(5, day("2000-01-01"), day("1999-01-01")))
    == "the tenure ends on 1999-01-01, before it starts on 2000-01-01 (graves line 5)"
}
