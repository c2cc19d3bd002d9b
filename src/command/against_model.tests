// Runs the command on made-up cemeteries, and compares all that it prints with the model's report.
import server/scenarios { run_command }
import ./expected { no_burials, refusal }
import ./machine { Files, asking_for, on_a_machine }
import ../made_up { Cemetery }
import ../model

// Compares every line of the full report, and of one on a few chosen graves, with the model's.
// Returns the full report, or the refusal.
fn compare_with_model(cemetery: Cemetery) -> Text {
  rules = cemetery.rules.file_text()
  Files { graves: cemetery.graves.text, burials: cemetery.burials.text, rules }.write()

  var reports = List<Text>()
  for asked in [List<Text>(), cemetery.asked] {
    result = run_command(asking_for(asked.map(name => name[..]), cemetery.date))
    if model.is_refused(cemetery) {
      expect result == refusal(no_burials)
      reports.push(result.stderr)
      continue
    }

    expect result.exit_code == 0 and result.stderr == ""

    expected = model.report(cemetery, asked)
    for at, line in result.stdout.lines() { expect expected.get(at) == line }
    expect result.stdout == expected.join("\n") + "\n"
    reports.push(result.stdout)
  }

  reports[0]
}

test "any made-up cemetery gets the model's report" (seed: Int) with scenarios {
  on_a_machine(() => { _ = compare_with_model(made_up.cemetery(seed)) })
}

test "the made-up cemeteries bring up everything that a report can say" with scenarios {
  set_time_limit(120s)
  on_a_machine(() => {
    var reports = ""
    for seed in 0..600 { reports.add(compare_with_model(made_up.cemetery(seed))) }

    phrases = """
      : COFFIN OR ASHES|: COFFIN ONLY|: ASHES ONLY|: NEITHER|WARNING|it has no burials
      the tenure isn't current|the rest isn't over|too little depth
      doesn't start until|Tenure  ended on|and perpetual|its last day is
      no coffin is on|over since|not over until 2|after the year 9999
      over since 2027-03-01, for the coffin of 2012-02-29
      not over until 2027-03-01, for the coffin of 2012-02-29
      no burial is on|above the coffin|above the ashes|both files agree|not checked
      is missing|- dug_depth_cm|- tenure_start|- tenure_end|- burial_count is "|- kind|- date is
      - depth_cm|on burials line 2|on burials lines|more than once|before it starts
      the dug depth of 501 cm is more|free of 500 cm dug
      but the burials file has|deeper than the dug|too shallow|after the proposed date
      after the tenure ended|overlaps|is beneath|The cemetery opened|before the cemetery opened
      grave "Plot |grave "plot-0|grave "P.lot|grave "Plot\u{200b}|grave "Plot1/0
      Space   ashes shallower|Space   these ashes|may share a level|cm beside 1 urn|cm beside 2 urns
      , or at |the top level is full|Urns may be lifted|after lifting 1 urn|after lifting 2 urns
      won't make room|Lift    the ashes|Later   a coffin can|Later   ashes can|Later   a coffin or
      """
    expect phrases.replace("\n", "|").split('|').filter(phrase => reports.count(phrase) < 3) == []
  })
}
