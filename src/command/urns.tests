// What the command says about urns: sharing a level, lifting them, and the last coffin space.
import server/scenarios
import ./expected {
  Entry, above_urn, empty_entry, heading_with, report_of, rested_entry, resting_entry, review_entry,
  urn,
}
import ./machine { files_with, listed }
import ../samples { rules_with }

const too_shallow_for_coffin = "no: too little depth, as 150 cm is needed"
const too_shallow_for_ashes = "no: too little depth, as 75 cm is needed"

// A grave with a rested coffin of 1990, in which urns leave no room for anything.
fn blocked_entry(name: Str, depth: Str) -> Entry {
  Entry {
    ..empty_entry(name),
    outcome: "NEITHER",
    coffin: too_shallow_for_coffin,
    ashes: too_shallow_for_ashes,
    rest: "over since 2010-01-01, for the coffin of 1990-01-01",
    depth,
    space: "",
  }
}

test "approved ashes say where they'd take the last coffin space" with scenarios {
  graves = """
    E1,240,1950-01-01,perpetual
    E2,179,1950-01-01,perpetual
    E3,149,1950-01-01,perpetual
    E4,240,1950-01-01,2020-05-31
    """
  expect files_with(graves, "E1,coffin,2015-04-20,240").run() == report_of([
    Entry {
      ..resting_entry("E1", line: 2, buried: "2015-04-20", until: "2035-04-20"),
      space: "ashes shallower than 180 cm would leave no room for a coffin",
    },
    Entry {
      ..empty_entry("E2", dug_depth: 179),
      space: "these ashes would leave no room for a coffin",
    },
    Entry {
      ..empty_entry("E3", dug_depth: 149),
      outcome: "ASHES ONLY",
      coffin: too_shallow_for_coffin,
      space: "",
    },
    Entry {
      ..empty_entry("E4"),
      outcome: "NEITHER",
      coffin: "no: the tenure isn't current",
      ashes: "no: the tenure isn't current",
      tenure: "ended on 2020-05-31",
      space: "",
    },
  ])
}

test "ashes may go beside the urns on the top level" with scenarios {
  burials = """
    A1,coffin,1990-01-01,240
    A1,ashes,2000-05-01,75
    A1,ashes,2001-05-01,75
    A2,coffin,1990-01-01,240
    A2,ashes,2000-05-01,120
    A3,coffin,1990-01-01,240
    A3,ashes,2000-05-01,75
    A3,ashes,2001-05-01,75
    A3,ashes,2002-05-01,75
    A3,ashes,2003-05-01,75
    A3,ashes,2004-05-01,75
    A4,coffin,1990-01-01,240
    A4,ashes,2000-05-01,60
    A5,coffin,1990-01-01,240
    A5,ashes,2000-05-01,105
    A5,ashes,2001-05-01,90
    A5,ashes,2002-05-01,75
    A5,ashes,2003-05-01,104
    A6,coffin,1990-01-01,240
    A6,ashes,2000-05-01,180
    """
  entries = [
    Entry {
      ..blocked_entry("A1", above_urn("2000-05-01", 75, line: 3)),
      outcome: "ASHES ONLY",
      ashes: "yes, at a depth of 75 cm beside 2 urns",
    },
    Entry {
      ..blocked_entry("A2", above_urn("2000-05-01", 120, line: 6)),
      outcome: "ASHES ONLY",
      ashes: "yes, at a depth of 75 to 90 cm, or at 120 cm beside 1 urn",
    },
    Entry {
      ..blocked_entry("A3", above_urn("2000-05-01", 75, line: 8)),
      ashes: "{too_shallow_for_ashes}, and the top level is full",
    },
    blocked_entry("A4", above_urn("2000-05-01", 60, line: 14)),
    Entry {
      ..blocked_entry("A5", above_urn("2002-05-01", 75, line: 18)),
      outcome: "ASHES ONLY",
      ashes: "yes, at a depth of 75 cm beside 3 urns",
    },
    Entry {
      ..blocked_entry("A6", above_urn("2000-05-01", 180, line: 21)),
      outcome: "COFFIN OR ASHES",
      coffin: "yes, at a depth of 150 cm",
      ashes: "yes, at a depth of 75 to 150 cm, or at 180 cm beside 1 urn",
      space: "ashes shallower than 180 cm would leave no room for a coffin",
    },
  ]
  graves = listed(["A1", "A2", "A3", "A4", "A5", "A6"])
  expect files_with(graves, burials, rules_with(["urns_per_level,4"])).run()
    == report_of(entries, heading_with(["Up to 4 urns may share a level."]))
}

test "the rules for urns change nothing if they're 1 and no" with scenarios {
  graves = listed(["D1"], dug_depth: 270) + listed(["D5"])
  burials = """
    D1,coffin,1982-02-10,270
    D1,ashes,1990-04-02,75
    D1,coffin,2003-09-15,210
    D5,coffin,1990-01-01,240
    D5,ashes,2000-05-01,75
    """
  entries = [
    review_entry("D1", [
      "buried later but deeper: the coffin of 2003-09-15 at 210 cm (burials line 4) "
        + "is beneath the ashes of 1990-04-02 at 75 cm (burials line 3)",
    ]),
    blocked_entry("D5", above_urn("2000-05-01", 75, line: 6)),
  ]
  expect files_with(graves, burials, rules_with(["urns_per_level,1", "lift_urns,no"])).run()
    == report_of(entries)
}

test "urns are lifted for a coffin that doesn't fit as things lie" with scenarios {
  graves = """
    B1,240,1950-01-01,perpetual
    B2,240,1950-01-01,perpetual
    B3,240,1950-01-01,perpetual
    B4,270,1950-01-01,perpetual
    B5,240,1950-01-01,perpetual
    B6,150,1950-01-01,perpetual
    B7,210,1950-01-01,perpetual
    """
  burials = """
    B1,coffin,1990-01-01,240
    B1,ashes,2000-05-01,75
    B2,coffin,1990-01-01,240
    B2,ashes,2000-05-01,75
    B2,ashes,2001-05-01,105
    B3,coffin,1990-01-01,240
    B3,ashes,2000-05-01,135
    B3,ashes,2001-05-01,105
    B3,ashes,2002-05-01,75
    B4,ashes,1980-01-01,270
    B4,coffin,1990-01-01,240
    B4,ashes,2000-05-01,120
    B5,coffin,1990-01-01,240
    B5,ashes,2000-05-01,180
    B6,ashes,2000-05-01,75
    B7,coffin,1990-01-01,210
    B7,ashes,2000-05-01,120
    """
  entries = [
    Entry {
      ..blocked_entry("B1", above_urn("2000-05-01", 75, line: 3)),
      outcome: "COFFIN ONLY",
      coffin: "yes, at a depth of 150 to 180 cm, after lifting 1 urn",
      lift: [urn("2000-05-01", 75, line: 3)],
    },
    Entry {
      ..blocked_entry("B2", above_urn("2000-05-01", 75, line: 5)),
      outcome: "COFFIN ONLY",
      coffin: "yes, at a depth of 165 to 180 cm, after lifting 2 urns",
      lift: [urn("2000-05-01", 75, line: 5), urn("2001-05-01", 105, line: 6)],
    },
    Entry {
      ..blocked_entry("B3", above_urn("2002-05-01", 75, line: 10)),
      coffin: "{too_shallow_for_coffin}, and lifting urns won't make room",
    },
    Entry {
      ..blocked_entry("B4", above_urn("2000-05-01", 120, line: 13, dug_depth: 270)),
      outcome: "COFFIN OR ASHES",
      coffin: "yes, at a depth of 150 to 180 cm, after lifting 1 urn",
      ashes: "yes, at a depth of 75 to 90 cm",
      lift: [urn("2000-05-01", 120, line: 13)],
    },
    Entry {
      ..blocked_entry("B5", above_urn("2000-05-01", 180, line: 15)),
      outcome: "COFFIN OR ASHES",
      coffin: "yes, at a depth of 150 cm",
      ashes: "yes, at a depth of 75 to 150 cm",
    },
    Entry {
      ..blocked_entry("B6", above_urn("2000-05-01", 75, line: 16, dug_depth: 150)),
      outcome: "COFFIN ONLY",
      coffin: "yes, at a depth of 150 cm, after lifting 1 urn",
      rest: "none, as no coffin is on record",
      lift: [urn("2000-05-01", 75, line: 16)],
    },
    Entry {
      ..blocked_entry("B7", above_urn("2000-05-01", 120, line: 18, dug_depth: 210)),
      outcome: "COFFIN OR ASHES",
      coffin: "yes, at a depth of 150 cm, after lifting 1 urn",
      ashes: "yes, at a depth of 75 to 90 cm",
      lift: [urn("2000-05-01", 120, line: 18)],
      space: "these ashes would leave no room for a coffin",
    },
  ]
  expect files_with(graves, burials, rules_with(["lift_urns,yes"])).run()
    == report_of(entries, heading_with(["Urns may be lifted for a coffin."]))
}

test "lifted urns go back in shared levels, and tenure and the rest still apply" with scenarios {
  graves = """
    C1,240,1950-01-01,perpetual
    C2,240,1950-01-01,perpetual
    C3,240,1950-01-01,2020-05-31
    C4,210,1950-01-01,perpetual
    C5,180,1950-01-01,perpetual
    """
  burials = """
    C1,coffin,1990-01-01,240
    C1,ashes,2000-05-01,105
    C1,ashes,2001-05-01,105
    C1,ashes,2002-05-01,75
    C2,coffin,2015-04-20,240
    C2,ashes,2020-05-01,75
    C3,coffin,1990-01-01,240
    C3,ashes,2000-05-01,75
    C3,ashes,2001-05-01,75
    C4,coffin,1990-01-01,210
    C4,ashes,2000-05-01,75
    C4,ashes,2001-05-01,75
    C5,coffin,1990-01-01,180
    """
  rules = rules_with([
    "ashes_during_rest,no",
    "opened_on,1921-05-02",
    "lift_urns,yes",
    "urns_per_level,2",
  ])
  heading = heading_with(
    more: [
      "Up to 2 urns may share a level.",
      "Urns may be lifted for a coffin.",
      "The cemetery opened on 1921-05-02.",
    ],
    ashes: "may not",
  )
  entries = [
    Entry {
      ..blocked_entry("C1", above_urn("2002-05-01", 75, line: 5)),
      outcome: "COFFIN OR ASHES",
      coffin: "yes, at a depth of 165 to 180 cm, after lifting 3 urns",
      ashes: "yes, at a depth of 75 cm beside 1 urn",
      lift: [
        urn("2000-05-01", 105, line: 3),
        urn("2001-05-01", 105, line: 4),
        urn("2002-05-01", 75, line: 5),
      ],
    },
    Entry {
      ..blocked_entry("C2", above_urn("2020-05-01", 75, line: 7)),
      coffin: "no: the rest isn't over",
      ashes: "no: the rest isn't over",
      rest: "not over until 2035-04-20, for the coffin of 2015-04-20",
      later: "a coffin or ashes can be promised from 2035-04-20",
    },
    Entry {
      ..blocked_entry("C3", above_urn("2000-05-01", 75, line: 9)),
      coffin: "no: the tenure isn't current",
      ashes: "no: the tenure isn't current; "
        + "too little depth, as 75 cm is needed, and the top level is full",
      tenure: "ended on 2020-05-31",
    },
    Entry {
      ..blocked_entry("C4", above_urn("2000-05-01", 75, line: 12, dug_depth: 210)),
      outcome: "COFFIN ONLY",
      coffin: "yes, at a depth of 150 cm, after lifting 2 urns",
      ashes: "{too_shallow_for_ashes}, and the top level is full",
      lift: [urn("2000-05-01", 75, line: 12), urn("2001-05-01", 75, line: 13)],
    },
    Entry {
      ..rested_entry("C5", line: 14),
      outcome: "ASHES ONLY",
      coffin: too_shallow_for_coffin,
      ashes: "yes, at a depth of 75 to 120 cm",
      depth: "120 cm free of 180 cm dug, above the coffin of 1990-01-01 at 180 cm (burials line 14)",
      space: "",
    },
  ]
  expect files_with(graves, burials, rules).run() == report_of(entries, heading)
}

test "a past lifting explains only a coffin that's wholly beneath an urn" with scenarios {
  graves = listed(["D1"], dug_depth: 270) + listed(["D2", "D3", "D4"])
  burials = """
    D1,coffin,1982-02-10,270
    D1,ashes,1990-04-02,75
    D1,coffin,2003-09-15,210
    D2,coffin,1990-01-01,180
    D2,ashes,2000-05-01,240
    D3,ashes,1985-05-01,200
    D3,coffin,1990-01-01,240
    D4,coffin,1970-01-01,180
    D4,coffin,1990-01-01,240
    """
  entries = [
    Entry {
      ..blocked_entry("D1", above_urn("1990-04-02", 75, line: 3, dug_depth: 270)),
      outcome: "COFFIN ONLY",
      coffin: "yes, at a depth of 150 cm, after lifting 1 urn",
      rest: "over since 2023-09-15, for the coffin of 2003-09-15",
      lift: [urn("1990-04-02", 75, line: 3)],
    },
    review_entry("D2", [
      "buried later but deeper: the ashes of 2000-05-01 at 240 cm (burials line 6) "
        + "is beneath the coffin of 1990-01-01 at 180 cm (burials line 5)",
    ]),
    review_entry("D3", [
      "the coffin of 1990-01-01 at 240 cm (burials line 8) "
        + "overlaps the ashes of 1985-05-01 at 200 cm (burials line 7)",
    ]),
    review_entry("D4", [
      "buried later but deeper: the coffin of 1990-01-01 at 240 cm (burials line 10) "
        + "is beneath the coffin of 1970-01-01 at 180 cm (burials line 9)",
    ]),
  ]
  expect files_with(graves, burials, rules_with(["lift_urns,yes"])).run()
    == report_of(entries, heading_with(["Urns may be lifted for a coffin."]))
}
