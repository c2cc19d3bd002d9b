// The Later line, which says from when a resting grave can be promised.
import server/scenarios
import ./expected {
  Entry, above_urn, heading_with, report_of, rested_entry, resting_entry, review_entry,
}
import ./machine { asking_for, files_with, listed }
import ../samples { rules_with }

const resting_and_no_coffin_room = "no: the rest isn't over; too little depth, as 150 cm is needed"
const resting_and_no_ashes_room = "no: the rest isn't over; too little depth, as 75 cm is needed"

// A resting grave that can take nothing now, and has no Later line unless a test gives one.
fn refused_entry(
  name: Str,
  line: Int,
  buried: Str = "2015-04-20",
  until: Str = "2035-04-20",
) -> Entry {
  Entry {
    ..resting_entry(name, line, buried, until),
    outcome: "NEITHER",
    ashes: "no: the rest isn't over",
    later: "",
    space: "",
  }
}

test "a resting grave says from when a coffin can be promised" with scenarios {
  graves = """
    A1,240,1988-03-14,2063-03-13
    A2,240,2015-04-17,2065-04-16
    A3,300,1980-01-01,perpetual
    """
  burials = """
    A1,coffin,1988-03-18,240
    A2,coffin,2015-04-20,240
    A3,coffin,2010-09-06,240
    A3,coffin,1981-02-03,300
    A3,ashes,2024-06-01,180
    """
  expect files_with(graves, burials).run() == report_of([
    Entry {
      ..rested_entry("A1", line: 2, buried: "1988-03-18", since: "2008-03-18"),
      tenure: "current, and its last day is 2063-03-13",
    },
    Entry {
      ..resting_entry("A2", line: 3, buried: "2015-04-20", until: "2035-04-20"),
      tenure: "current, and its last day is 2065-04-16",
      later: "a coffin can be promised from 2035-04-20",
    },
    Entry {
      ..resting_entry("A3", line: 4, buried: "2010-09-06", until: "2030-09-06"),
      ashes: "yes, at a depth of 75 to 150 cm",
      depth: above_urn("2024-06-01", 180, line: 6, dug_depth: 300),
      later: "a coffin can be promised from 2030-09-06",
      space: "these ashes would leave no room for a coffin",
    },
  ])
}

test "a Later line names just the kinds that only the rest holds back" with scenarios {
  graves = """
    B1,240,2015-04-17,2090-04-16
    B2,210,1990-01-01,perpetual
    B3,240,2015-04-17,perpetual
    """
  burials = """
    B1,coffin,2015-04-20,240
    B2,coffin,1990-01-05,210
    B2,coffin,2019-11-30,150
    B3,coffin,2015-04-20,240
    B3,ashes,2020-05-01,75
    """
  entries = [
    Entry {
      ..refused_entry("B1", line: 2),
      tenure: "current, and its last day is 2090-04-16",
      later: "a coffin or ashes can be promised from 2035-04-20",
    },
    Entry {
      ..refused_entry("B2", line: 4, buried: "2019-11-30", until: "2039-11-30"),
      coffin: resting_and_no_coffin_room,
      depth: "90 cm free of 210 cm dug, above the coffin of 2019-11-30 at 150 cm (burials line 4)",
      later: "ashes can be promised from 2039-11-30",
    },
    Entry {
      ..refused_entry("B3", line: 5),
      coffin: resting_and_no_coffin_room,
      ashes: resting_and_no_ashes_room,
      depth: above_urn("2020-05-01", 75, line: 6),
    },
  ]
  expect files_with(graves, burials, rules_with(["ashes_during_rest,no"])).run()
    == report_of(entries, heading_with(ashes: "may not"))
}

test "there's no Later line if a refusal has another reason, or for a review" with scenarios {
  graves = """
    C1,240,1970-06-01,2020-05-31
    C2,240,2028-01-01,2077-12-31
    C3,180,2015-04-17,perpetual
    C4,180,2015-04-17,perpetual
    """
  burials = """
    C1,coffin,2015-04-20,240
    C2,coffin,2015-04-20,240
    C3,coffin,2015-04-20,180
    C4,coffin,2015-04-20,240
    """
  expect files_with(graves, burials).run() == report_of([
    Entry {
      ..refused_entry("C1", line: 2),
      coffin: "no: the tenure isn't current; the rest isn't over",
      ashes: "no: the tenure isn't current",
      tenure: "ended on 2020-05-31",
    },
    Entry {
      ..refused_entry("C2", line: 3),
      coffin: "no: the tenure isn't current; the rest isn't over",
      ashes: "no: the tenure isn't current",
      tenure: "doesn't start until 2028-01-01",
    },
    Entry {
      ..refused_entry("C3", line: 4),
      outcome: "ASHES ONLY",
      coffin: resting_and_no_coffin_room,
      ashes: "yes, at a depth of 75 to 120 cm",
      depth: "120 cm free of 180 cm dug, above the coffin of 2015-04-20 at 180 cm (burials line 4)",
    },
    review_entry("C4", [
      "deeper than the dug depth of 180 cm: the coffin of 2015-04-20 at 240 cm (burials line 5)",
    ]),
  ])
}

test "a Later line gives the Rest line's day, after a leap day too" with scenarios {
  graves = listed(["D1", "D2"]) + listed(["D3"], tenure_end: "2099-12-31")
  burials = """
    D1,coffin,2002-03-01,240
    D2,coffin,2002-03-02,240
    D3,coffin,2004-02-29,240
    """
  entries = [
    rested_entry("D1", line: 2, buried: "2002-03-01", since: "2027-03-01"),
    resting_entry("D2", line: 3, buried: "2002-03-02", until: "2027-03-02"),
    Entry {
      ..resting_entry("D3", line: 4, buried: "2004-02-29", until: "2029-03-01"),
      tenure: "current, and its last day is 2099-12-31",
    },
  ]
  expect files_with(graves, burials, rules_with(["rest_years,25"])).run()
    == report_of(entries, heading_with(rest_years: "25"))
}

test "a Later line counts on sharing and lifting, but brings no Lift lines" with scenarios {
  burials = """
    E1,coffin,2015-04-20,240
    E2,coffin,2016-08-15,240
    E2,ashes,2020-05-01,75
    E3,coffin,2017-01-09,240
    E3,ashes,2020-05-01,75
    E3,ashes,2021-05-01,75
    """
  rules = rules_with(["ashes_during_rest,no", "urns_per_level,2", "lift_urns,yes"])
  urn_rules = ["Up to 2 urns may share a level.", "Urns may be lifted for a coffin."]
  entries = [
    Entry {
      ..refused_entry("E2", line: 3, buried: "2016-08-15", until: "2036-08-15"),
      depth: above_urn("2020-05-01", 75, line: 4),
      later: "a coffin or ashes can be promised from 2036-08-15",
    },
    Entry {
      ..refused_entry("E3", line: 5, buried: "2017-01-09", until: "2037-01-09"),
      ashes: "{resting_and_no_ashes_room}, and the top level is full",
      depth: above_urn("2020-05-01", 75, line: 6),
      later: "a coffin can be promised from 2037-01-09",
    },
  ]
  expect files_with(listed(["E1", "E2", "E3"]), burials, rules).run(asking_for(["E2", "E3"]))
    == report_of(entries, heading_with(urn_rules, ashes: "may not"))
}

test "there's no Later line for a day after the year 9999" with scenarios {
  burials = "F1,coffin,1999-12-31,240\nF2,coffin,2000-01-01,240"
  entries = [
    resting_entry("F1", line: 2, buried: "1999-12-31", until: "9999-12-31"),
    Entry {
      ..resting_entry("F2", line: 3, buried: "2000-01-01", until: "after the year 9999"),
      later: "",
    },
  ]
  expect files_with(listed(["F1", "F2"]), burials, rules_with(["rest_years,8000"])).run()
    == report_of(entries, heading_with(rest_years: "8,000"))
}

test "a tenure that ends before the rest has a Space line, but no Later line" with scenarios {
  graves = "E1,240,2015-04-17,2035-04-19\nE2,240,2015-04-17,2035-04-20"
  expect files_with(graves, "E1,coffin,2015-04-20,240\nE2,coffin,2015-04-20,240").run()
    == report_of([
      Entry {
        ..resting_entry("E1", line: 2, buried: "2015-04-20", until: "2035-04-20"),
        tenure: "current, and its last day is 2035-04-19",
        later: "",
      },
      Entry {
        ..resting_entry("E2", line: 3, buried: "2015-04-20", until: "2035-04-20"),
        tenure: "current, and its last day is 2035-04-20",
      },
    ])
}

test "a day is promised only if the report for that day approves it" with scenarios {
  (tenure_end, is_held) = each(("2035-04-19", false), ("2035-04-20", true))
  files = files_with(listed(["A1"], tenure_end: tenure_end), "A1,coffin,2015-04-20,240")
  expect files.run() == report_of([
    Entry {
      ..resting_entry("A1", line: 2, buried: "2015-04-20", until: "2035-04-20"),
      tenure: "current, and its last day is {tenure_end}",
      later: if is_held { "a coffin can be promised from 2035-04-20" } else { "" },
    },
  ])

  expect files.run(asking_for([], date: "2035-04-20")).stdout
    .contains(if is_held { "\nA1: COFFIN OR ASHES\n" } else { "\nA1: NEITHER\n" })
}
