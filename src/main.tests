// These tests run the real main on a simulated machine.
import server/scenarios { CommandResult, run_command, start_command, write_file }
import ./command/expected { no_burials, refusal }
import ./command/machine { listed, usual_arguments }
import ./made_up { Cemetery }
import ./model
import ./samples { burials_header, graves_header, rules_with, usual_rules_text }

// Runs a test's commands on a machine that has the usual rules, and these rows in its files.
fn with_records(graves: Str, burials: Str, scene: fn()) {
  scenarios.run(main, autostart: false, () => {
    write_file("graves.csv", "{graves_header}{graves}")
    write_file("burials.csv", "{burials_header}{burials}")
    write_file("rules.csv", usual_rules_text)
    scene()
  })
}

test "the report has the rules, an entry for each grave, and totals" with scenarios {
  graves = "A1,240,1980-01-01,perpetual\nA2,,1980-01-01,perpetual"
  with_records(graves, "A1,coffin,2015-04-20,240", () => {
    expected = """
      Grave reuse report for a burial on 2027-03-01
      A coffin takes 60 cm, with 90 cm of soil above.
      Ashes take 30 cm, with 45 cm of soil above.
      A coffin rests for 20 years. Ashes may be added during a rest.

      A1: ASHES ONLY
        Coffin  no: the rest isn't over
        Ashes   yes, at a depth of 75 to 180 cm
        Tenure  current, and perpetual
        Rest    not over until 2035-04-20, for the coffin of 2015-04-20
        Depth   180 cm free of 240 cm dug, above the coffin of 2015-04-20 at 240 cm (burials line 2)
        Count   not checked, as the graves file has no burial_count column
        Later   a coffin can be promised from 2035-04-20
        Space   ashes shallower than 180 cm would leave no room for a coffin

      A2: NEEDS REVIEW
        - dug_depth_cm is missing (graves line 3)

      2 graves (coffin or ashes: 0, coffin only: 0, ashes only: 1, neither: 0, needs review: 1)

      """
    expect run_command(usual_arguments) == CommandResult { stdout: expected }
  })
}

fn entry_headings(report: Str) -> List<Text> {
  report.split_text("\n\n").list()[1..].map(block => Text(block.cut('\n').0))
}

test "--grave picks graves, and one that's unknown goes for review" with scenarios {
  graves = "A1,240,1980-01-01,perpetual\nA2,70,1980-01-01,perpetual"
  with_records(graves, "A1,coffin,1990-01-01,240", () => {
    report = run_command("{usual_arguments} --grave a2 --grave Z9 --grave A2").stdout
    expect entry_headings(report) == [
      "A2: NEITHER",
      "Z9: NEEDS REVIEW",
      "2 graves (coffin or ashes: 0, coffin only: 0, ashes only: 0, neither: 1, needs review: 1)",
    ]
    expect report.contains("Z9: NEEDS REVIEW\n  - it isn't in the graves file\n")
  })
}

test "burials in unlisted graves are warned of, even in a report on another" with scenarios {
  graves = "A1,240,1980-01-01,perpetual\nA2,,,"
  with_records(graves, "Al,coffin,2020-01-01,240\nA2,,,\nA3,,,", () => {
    report = run_command(usual_arguments + each("", " --grave A1")).stdout
    expect entry_headings(report)[0] == "WARNING: burials are recorded in unlisted graves: Al, A3"
  })
}

fn warning_of(names: Str) -> Text {
  """
    WARNING: burials are recorded in unlisted graves: {names}
    Check that none is a misspelling of a grave that you mean to offer.
    """
}

test "a name can't forge a line of the report" with scenarios {
  graves = "\"A1: COFFIN OR ASHES\nA2\",,1980-01-01,perpetual\n{listed(["A3"])}"
  with_records(graves, "A3,coffin,1990-01-01,240", () => {
    expect run_command(usual_arguments).stdout.lines()[5]
      == "A1: COFFIN OR ASHES\u{fffd}A2: NEEDS REVIEW"
  })
}

test "the proposed date is required, and has to exist" with scenarios {
  with_records("", "", () => {
    result =
      run_command(usual_arguments.replace("--date 2027-03-01", each("", "--date 2027-02-29")))
    expect result.exit_code == 2 and result.stdout == "" and result.stderr.contains("--date")
  })
}

test "a reader that goes away ends the tool with 141" with scenarios {
  with_records("", "", () => {
    process = start_command(usual_arguments)
    process.close_output()
    expect process.wait_for_exit(1m) == 141
  })
}

// Compares every line of the full report, and of one on a few chosen graves, with the model's.
// Returns the full report, or the refusal.
fn compare_with_model(cemetery: Cemetery) -> Text {
  write_file("graves.csv", cemetery.graves.text)
  write_file("burials.csv", cemetery.burials.text)
  write_file("rules.csv", cemetery.rules.file_text())

  var reports = List<Text>()
  for asked in [List<Text>(), cemetery.asked] {
    options = asked.map(name => " --grave '{name}'").join("")
    result = run_command("graves.csv burials.csv --rules rules.csv --date {cemetery.date}{options}")
    if model.is_refused(cemetery) {
      expect result == refusal(no_burials)
      reports.push(result.stderr)
      continue
    }

    expect result.exit_code == 0 and result.stderr == ""

    expected = model.report(cemetery, asked)
    for at, line in result.stdout.lines() { expect expected.get(at) == line }
    expect result.stdout == expected.join("\n") + "\n"
    reports.push(result.stdout)
  }

  reports[0]
}

test "any made-up cemetery gets the model's report" (seed: Int) with scenarios {
  with_records("", "", () => { _ = compare_with_model(made_up.cemetery(seed)) })
}

test "the made-up cemeteries bring up everything that a report can say" with scenarios {
  set_time_limit(120s)
  with_records("", "", () => {
    var reports = ""
    for seed in 0..600 { reports.add(compare_with_model(made_up.cemetery(seed))) }

    phrases = """
      : COFFIN OR ASHES|: COFFIN ONLY|: ASHES ONLY|: NEITHER|WARNING|it has no burials
      the tenure isn't current|the rest isn't over|too little depth
      doesn't start until|Tenure  ended on|and perpetual|its last day is
      no coffin is on|over since|not over until 2|after the year 9999
      over since 2027-03-01, for the coffin of 2012-02-29
      not over until 2027-03-01, for the coffin of 2012-02-29
      no burial is on|above the coffin|above the ashes|both files agree|not checked
      is missing|- dug_depth_cm|- tenure_start|- tenure_end|- burial_count is "|- kind|- date is
      - depth_cm|on burials line 2|on burials lines|more than once|before it starts
      the dug depth of 501 cm is more|free of 500 cm dug
      but the burials file has|deeper than the dug|too shallow|after the proposed date
      after the tenure ended|overlaps|is beneath|The cemetery opened|before the cemetery opened
      grave "Plot |grave "plot-0|grave "P.lot|grave "Plot\u{200b}|grave "Plot1/0
      Space   ashes shallower|Space   these ashes|may share a level|cm beside 1 urn|cm beside 2 urns
      , or at |the top level is full|Urns may be lifted|after lifting 1 urn|after lifting 2 urns
      won't make room|Lift    the ashes|Later   a coffin can|Later   ashes can|Later   a coffin or
      """
    expect phrases.replace("\n", "|").split('|').filter(phrase => reports.count(phrase) < 3) == []
  })
}
