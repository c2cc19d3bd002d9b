// The report's layout, the options and the exit codes. command/ has the tests on other subjects.
import server/scenarios { CommandResult, start_command }
import ./command/expected { Entry, empty_entry, report_of, rested_entry, review_entry }
import ./command/machine { Files, asking_for, files_with, listed, on_a_machine, usual_arguments }
import ./samples { usual_rules_text }

// An empty grave that's too shallow even for ashes.
fn shallow_entry(name: Str, dug_depth: Int) -> Entry {
  Entry {
    ..empty_entry(name, dug_depth),
    outcome: "NEITHER",
    coffin: "no: too little depth, as 150 cm is needed",
    ashes: "no: too little depth, as 75 cm is needed",
    space: "",
  }
}

test "the report has the rules, an entry for each grave, and totals" with scenarios {
  graves = "A1,240,1980-01-01,perpetual\nA2,,1980-01-01,perpetual"
  expected = """
    Grave reuse report for a burial on 2027-03-01
    A coffin takes 60 cm, with 90 cm of soil above.
    Ashes take 30 cm, with 45 cm of soil above.
    A coffin rests for 20 years. Ashes may be added during a rest.

    A1: ASHES ONLY
      Coffin  no: the rest isn't over
      Ashes   yes, at a depth of 75 to 180 cm
      Tenure  current, and perpetual
      Rest    not over until 2035-04-20, for the coffin of 2015-04-20
      Depth   180 cm free of 240 cm dug, above the coffin of 2015-04-20 at 240 cm (burials line 2)
      Count   not checked, as the graves file has no burial_count column
      Later   a coffin can be promised from 2035-04-20
      Space   ashes shallower than 180 cm would leave no room for a coffin

    A2: NEEDS REVIEW
      - dug_depth_cm is missing (graves line 3)

    2 graves (coffin or ashes: 0, coffin only: 0, ashes only: 1, neither: 0, needs review: 1)

    """
  expect files_with(graves, "A1,coffin,2015-04-20,240").run() == CommandResult { stdout: expected }
}

test "--grave picks graves, and one that's unknown goes for review" with scenarios {
  files = files_with(listed(["A1"]) + listed(["A2"], dug_depth: 70), "A1,coffin,1990-01-01,240")
  expect files.run(asking_for(["a2", "Z9", "A2"]))
    == report_of([shallow_entry("A2", 70), review_entry("Z9", ["it isn't in the graves file"])])
}

test "chosen graves come once each in the order asked, without spaces around them" with scenarios {
  graves = listed(["D1"], dug_depth: 74) + listed(["D2"], dug_depth: 75) + listed(["D3"])
  files = files_with(graves, "D3,coffin,1990-01-01,240")
  expect files.run(asking_for(["d2", " d-1 ", "D1", "D2"])) == report_of([
    Entry { ..shallow_entry("D2", 75), outcome: "ASHES ONLY", ashes: "yes, at a depth of 75 cm" },
    review_entry("d-1", ["it isn't in the graves file"]),
    shallow_entry("D1", 74),
  ])
}

test "burials in unlisted graves are warned of, even in a report on another" with scenarios {
  files = files_with("{listed(["A1"])}A2,,,", "Al,coffin,2020-01-01,240\nA2,,,\nA3,,,")
  blocks = files.run(each(usual_arguments, asking_for(["A1"]))).stdout.split_text("\n\n").list()
  expect blocks[1].lines()[0] == "WARNING: burials are recorded in unlisted graves: Al, A3"
}

test "a name can't forge a line of the report" with scenarios {
  graves = "\"A1: COFFIN OR ASHES\nA2\",,1980-01-01,perpetual\n{listed(["A3"])}"
  expect files_with(graves, "A3,coffin,1990-01-01,240").run().stdout.lines()[5]
    == "A1: COFFIN OR ASHES\u{fffd}A2: NEEDS REVIEW"
}

test "a line break or a direction mark in a name is printed as U+FFFD" with scenarios {
  graves = "\"F1: COFFIN OR ASHES\nF2\",,1980-01-01,perpetual\n{listed(["F\u{200e}3"])}"
  expect files_with(graves, "F3,coffin,1990-01-01,241").run() == report_of([
    review_entry("F1: COFFIN OR ASHES\u{fffd}F2", ["dug_depth_cm is missing (graves line 2)"]),
    review_entry("F\u{fffd}3", [
      "deeper than the dug depth of 240 cm: the coffin of 1990-01-01 at 241 cm (burials line 2)",
    ]),
  ])
}

test "files may be as a spreadsheet saves them, and the last --date is used" with scenarios {
  files = Files {
    graves: "\u{feff}Tenure_End,Holder, Grave ,Burial_Count,Tenure_Start,Dug_Depth_cm\r\n"
      + "Perpetual,\"Ng, A\",C1,1,1980-01-01, 240 \r\n",
    burials: "\u{feff}DATE,DEPTH_CM,KIND,GRAVE\r\n,,,\r\n\r\n2007-03-01,240,Coffin, c1\r\n",
    rules: "\u{feff}{usual_rules_text.upper_ascii().replace("\n", "\r\n")}\r\n",
  }

  expect files.run(asking_for([], date: "2027-02-28") + " --date 2027-03-01") == report_of([
    Entry {
      ..rested_entry("C1", line: 4, buried: "2007-03-01", since: "2027-03-01"),
      count: "1 burial, and both files agree",
    },
  ])
}

test "the proposed date is required, and has to exist" with scenarios {
  date = each("", "--date 2027-02-29")
  result = files_with("", "").run("graves.csv burials.csv --rules rules.csv {date}")
  expect result.exit_code == 2 and result.stdout == "" and result.stderr.contains("--date")
}

test "a reader that goes away ends the tool with 141" with scenarios {
  on_a_machine(() => {
    files_with("", "").write()
    process = start_command(usual_arguments)
    process.close_output()
    expect process.wait_for_exit(1m) == 141
  })
}
