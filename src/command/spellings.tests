// Which names the command takes for one grave, and what it says of those that are only alike.
import server/scenarios
import ./expected { empty_entry, report_of, rested_entry, resting_entry, review_entry }
import ./machine { asking_for, files_with, listed }

test "a grave isn't approved while its latest coffin is under another spelling" with scenarios {
  files = files_with(listed(["A1", "A10"]), "A1,coffin,1990-01-01,240\nA 1,coffin,2026-01-01,180")
  entries = [
    review_entry("A1", [`the unlisted grave "A 1" may be this one (burials line 3)`]),
    empty_entry("A10"),
    review_entry("A 1", ["it isn't in the graves file, but is on burials line 3"]),
  ]
  expect files.run() == report_of(entries, unlisted: "A 1")
}

test "each other spelling is given after the other reasons, with --grave too" with scenarios {
  burials = """
    A1,coffin,1990-01-01,270
    a-01,coffin,2026,180
    A.1,ashes,2020-01-01,75
    A-01,ashes,2026-05-01,75
    """
  entry = review_entry("A1", [
    "deeper than the dug depth of 240 cm: the coffin of 1990-01-01 at 270 cm (burials line 2)",
    `the unlisted grave "a-01" may be this one (burials line 3)`,
    `the unlisted grave "A.1" may be this one (burials line 4)`,
  ])
  expect files_with(listed(["A1", "A2"]), burials).run(asking_for(["a1"]))
    == report_of([entry], unlisted: "a-01, A.1")
}

test "only a listed grave is told of another spelling, and only a row makes one" with scenarios {
  graves = "A1,,1920-01-01,perpetual\n{listed(["B1", "B1", "C1"])}"
  files = files_with(graves, "\"A\n1\",,,\nA.1,ashes,2020-01-01,75\nb01,,,")
  entries = [
    review_entry("A.1", ["it isn't in the graves file, but is on burials line 4"]),
    review_entry("A1", [
      "dug_depth_cm is missing (graves line 2)",
      "the unlisted grave \"A\u{fffd}1\" may be this one (burials line 2)",
      `the unlisted grave "A.1" may be this one (burials line 4)`,
    ]),
    review_entry("A/1", ["it isn't in the graves file"]),
    review_entry("B1", [
      "it's listed more than once (graves lines 3, 4)",
      `the unlisted grave "b01" may be this one (burials line 5)`,
    ]),
    review_entry("C.1", ["it isn't in the graves file"]),
    empty_entry("C1"),
  ]
  expect files.run(asking_for(["A.1", "A1", "A/1", "B1", "C.1", "C1"]))
    == report_of(entries, unlisted: "A\u{fffd}1, A.1, b01")
}

test "listed graves that are alike are decided, unless an unlisted one is too" with scenarios {
  graves = listed(["1-11", "11-1", "2-22", "22-2"])
  files = files_with(graves, "1-11,coffin,1990-01-01,240\n222,coffin,2026-01-01,240")
  entries = [
    rested_entry("1-11", line: 2),
    empty_entry("11-1"),
    review_entry("2-22", [`the unlisted grave "222" may be this one (burials line 3)`]),
    review_entry("22-2", [`the unlisted grave "222" may be this one (burials line 3)`]),
    review_entry("222", ["it isn't in the graves file, but is on burials line 3"]),
  ]
  expect files.run() == report_of(entries, unlisted: "222")
}

test "leading zeros don't tell names apart, but other zeros and letters do" with scenarios {
  burials = "7,coffin,2026-01-01,240\nÖ1,coffin,2026-01-01,240\nditto,ashes,2026-02-01,75"
  entries = [
    review_entry("007", [`the unlisted grave "7" may be this one (burials line 2)`]),
    empty_entry("70"),
    empty_entry("É1"),
    review_entry("7", ["it isn't in the graves file, but is on burials line 2"]),
    review_entry("Ö1", ["it isn't in the graves file, but is on burials line 3"]),
    review_entry("ditto", ["it isn't in the graves file, but is on burials line 4"]),
  ]
  expect files_with(listed(["007", "70", "É1"]), burials).run()
    == report_of(entries, unlisted: "7, Ö1, ditto")
}

test "names that differ only in invisible characters or spaces are one grave" with scenarios {
  graves = listed(["A1", "A1\u{200b}", "B 1", "B  1", "C 1", "C1", "D1"])
  burials = """
    A1\u{200b},coffin,2026-01-01,240
    C\u{a0}1,coffin,2026-01-01,240
    \u{200b} D\u{ad}1,coffin,2026-01-01,240
    """
  files = files_with(graves, burials)
  report = report_of([
    review_entry("A1", ["it's listed more than once (graves lines 2, 3)"]),
    review_entry("B 1", ["it's listed more than once (graves lines 4, 5)"]),
    resting_entry("C 1", line: 3),
    empty_entry("C1"),
    resting_entry("D1", line: 4),
  ])
  expect files.run() == report
  expect files.run(asking_for(["a\u{2060}1", "B\u{a0}1", "c  1", "C1", "D1 \u{200b}", "d1"]))
    == report
}

test "a name with a Turkish i keeps its coffin in capitals" with scenarios {
  graves = listed(["Çamlık 4", "Gazi 4", "Işık 1", "IŞIK 1", "Sarı 2"])
  burials = """
    ÇAMLIK 4,coffin,2026-01-01,240
    GAZİ 4,coffin,2026-01-01,240
    SARI-02,coffin,2026-01-01,240
    """
  entries = [
    resting_entry("Çamlık 4", line: 2),
    resting_entry("Gazi 4", line: 3),
    review_entry("Işık 1", ["it's listed more than once (graves lines 4, 5)"]),
    review_entry("Sarı 2", [`the unlisted grave "SARI-02" may be this one (burials line 4)`]),
    review_entry("SARI-02", ["it isn't in the graves file, but is on burials line 4"]),
  ]
  expect files_with(graves, burials).run() == report_of(entries, unlisted: "SARI-02")
}
