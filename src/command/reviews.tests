// Records that can't be right, and so send a grave for review.
import server/scenarios
import ./expected { Entry, empty_entry, heading_with, report_of, rested_entry, review_entry }
import ./machine { Files, files_with, listed }
import ../samples { burials_header, graves_header, rules_with }

const opening_rules = rules_with(["opened_on,1921-05-02"])
const opening_heading = heading_with(["The cemetery opened on 1921-05-02."])
const too_early = "dated before the cemetery opened on 1921-05-02"

test "a burial from before the cemetery opened doesn't count as long rested" with scenarios {
  burials = "A1,coffin,0025-06-01,240\nA2,coffin,1921-05-02,240\nA3,ashes,1921-05-01,75"
  entries = [
    review_entry("A1", ["{too_early}: the coffin of 0025-06-01 at 240 cm (burials line 2)"]),
    rested_entry("A2", line: 3, buried: "1921-05-02", since: "1941-05-02"),
    review_entry("A3", ["{too_early}: the ashes of 1921-05-01 at 75 cm (burials line 4)"]),
  ]
  expect files_with(listed(["A1", "A2", "A3"]), burials, opening_rules).run()
    == report_of(entries, opening_heading)
}

test "a date before the opening comes after the burial's other faults" with scenarios {
  burials = "A1,coffin,1899-12-30,270\nA/1,coffin,2026-01-01,180"
  entries = [
    review_entry("A1", [
      "deeper than the dug depth of 240 cm: the coffin of 1899-12-30 at 270 cm (burials line 2)",
      "{too_early}: the coffin of 1899-12-30 at 270 cm (burials line 2)",
      `the unlisted grave "A/1" may be this one (burials line 3)`,
    ]),
    review_entry("A/1", ["it isn't in the graves file, but is on burials line 3"]),
  ]
  expect files_with(listed(["A1"]), burials, opening_rules).run()
    == report_of(entries, opening_heading, unlisted: "A/1")
}

test "without an opening date, no date is too early" with scenarios {
  expect files_with(listed(["A1"]), "A1,coffin,1899-12-30,240").run()
    == report_of([rested_entry("A1", line: 2, buried: "1899-12-30", since: "1919-12-30")])
}

test "a grave that's dug deeper than 500 cm goes for review" with scenarios {
  graves = """
    grave,dug_depth_cm,tenure_start,tenure_end,burial_count
    A1,2400,1950-01-01,perpetual,1
    A2,500,1950-01-01,perpetual,0
    A3,501,1950-01-01,perpetual,1
    """
  expect Files { graves, burials: "{burials_header}A1,coffin,1990-01-01,1500" }.run() == report_of([
    review_entry("A1", [
      "the dug depth of 2400 cm is more than 500 cm, so check its unit (graves line 2)",
    ]),
    Entry { ..empty_entry("A2", dug_depth: 500), count: "0 burials, and both files agree" },
    review_entry("A3", [
      "the dug depth of 501 cm is more than 500 cm, so check its unit (graves line 4)",
      "burial_count is 1 (graves line 4), but the burials file has 0",
    ]),
  ])
}

test "a misspelled burial_count doesn't turn that check off unnoticed" with scenarios {
  files = Files {
    graves: "Burial Count,{graves_header}2,{listed(["A1"])}",
    burials: "{burials_header}A1,coffin,1990-01-01,240",
  }

  expect files.run() == report_of([
    Entry {
      ..rested_entry("A1", line: 2),
      count: "not checked, as the graves file has no burial_count column",
    },
  ])
}
