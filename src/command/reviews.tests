// Records that can't be right, and so send a grave for review.
import server/scenarios
import ./expected { Entry, empty_entry, heading_with, report_of, rested_entry, review_entry }
import ./machine { Files, files_with, listed }
import ../samples { burials_header, graves_header, rules_with }

const opening_rules = rules_with(["opened_on,1921-05-02"])
const opening_heading = heading_with(["The cemetery opened on 1921-05-02."])
const too_early = "dated before the cemetery opened on 1921-05-02"

test "every cell that can't be read is given, and no contradiction until they can" with scenarios {
  graves = "A1,,1980-01-01,perpetual\nA2,1.8,1980-01-01,\nA3,240,1980-01-01,perpetual\n"
  burials = "A3,coffin,1990-01-01,300\nA3,casket,01/02/1995,180\nA2,ashes,2001-02-29,0\n"
  expect files_with(graves, burials).run() == report_of([
    review_entry("A1", ["dug_depth_cm is missing (graves line 2)"]),
    review_entry("A2", [
      `dug_depth_cm is "1.8", not a whole number of centimetres above 0 (graves line 3)`,
      "tenure_end is missing (graves line 3)",
      `date is "2001-02-29", not a date (YYYY-MM-DD) (burials line 4)`,
      `depth_cm is "0", not a whole number of centimetres above 0 (burials line 4)`,
    ]),
    review_entry("A3", [
      `kind is "casket", not coffin or ashes (burials line 3)`,
      `date is "01/02/1995", not a date (YYYY-MM-DD) (burials line 3)`,
    ]),
  ])
}

test "a backward tenure, an urn above ground and a late burial are reviewed" with scenarios {
  graves = """
    B1,240,2000-01-01,1999-12-31
    B2,240,1980-01-01,perpetual
    B3,240,1980-01-01,2020-05-31
    """
  expect files_with(graves, "B2,ashes,2010-01-01,29\nB3,coffin,2027-03-02,240").run() == report_of([
    review_entry("B1", [
      "the tenure ends on 1999-12-31, before it starts on 2000-01-01 (graves line 2)",
    ]),
    review_entry("B2", [
      "too shallow to be wholly underground: the ashes of 2010-01-01 at 29 cm (burials line 2)",
    ]),
    review_entry("B3", [
      "dated after the proposed date: the coffin of 2027-03-02 at 240 cm (burials line 3)",
      "dated after the tenure ended on 2020-05-31: "
        + "the coffin of 2027-03-02 at 240 cm (burials line 3)",
    ]),
  ])
}

test "a burial from before the cemetery opened doesn't count as long rested" with scenarios {
  burials = "A1,coffin,0025-06-01,240\nA2,coffin,1921-05-02,240\nA3,ashes,1921-05-01,75"
  entries = [
    review_entry("A1", ["{too_early}: the coffin of 0025-06-01 at 240 cm (burials line 2)"]),
    rested_entry("A2", line: 3, buried: "1921-05-02", since: "1941-05-02"),
    review_entry("A3", ["{too_early}: the ashes of 1921-05-01 at 75 cm (burials line 4)"]),
  ]
  expect files_with(listed(["A1", "A2", "A3"]), burials, opening_rules).run()
    == report_of(entries, opening_heading)
}

test "a date before the opening comes after the burial's other faults" with scenarios {
  burials = "A1,coffin,1899-12-30,270\nA/1,coffin,2026-01-01,180"
  entries = [
    review_entry("A1", [
      "deeper than the dug depth of 240 cm: the coffin of 1899-12-30 at 270 cm (burials line 2)",
      "{too_early}: the coffin of 1899-12-30 at 270 cm (burials line 2)",
      `the unlisted grave "A/1" may be this one (burials line 3)`,
    ]),
    review_entry("A/1", ["it isn't in the graves file, but is on burials line 3"]),
  ]
  expect files_with(listed(["A1"]), burials, opening_rules).run()
    == report_of(entries, opening_heading, unlisted: "A/1")
}

test "without an opening date, no date is too early" with scenarios {
  expect files_with(listed(["A1"]), "A1,coffin,1899-12-30,240").run()
    == report_of([rested_entry("A1", line: 2, buried: "1899-12-30", since: "1919-12-30")])
}

test "a grave that's dug deeper than 500 cm goes for review" with scenarios {
  graves = """
    grave,dug_depth_cm,tenure_start,tenure_end,burial_count
    A1,2400,1950-01-01,perpetual,1
    A2,500,1950-01-01,perpetual,0
    A3,501,1950-01-01,perpetual,1
    """
  expect Files { graves, burials: "{burials_header}A1,coffin,1990-01-01,1500" }.run() == report_of([
    review_entry("A1", [
      "the dug depth of 2400 cm is more than 500 cm, so check its unit (graves line 2)",
    ]),
    Entry { ..empty_entry("A2", dug_depth: 500), count: "0 burials, and both files agree" },
    review_entry("A3", [
      "the dug depth of 501 cm is more than 500 cm, so check its unit (graves line 4)",
      "burial_count is 1 (graves line 4), but the burials file has 0",
    ]),
  ])
}

test "a misspelled burial_count doesn't turn that check off unnoticed" with scenarios {
  files = Files {
    graves: "Burial Count,{graves_header}2,{listed(["A1"])}",
    burials: "{burials_header}A1,coffin,1990-01-01,240",
  }

  expect files.run() == report_of([
    Entry {
      ..rested_entry("A1", line: 2),
      count: "not checked, as the graves file has no burial_count column",
    },
  ])
}
