// Files that the command refuses, and some near misses that it accepts.
import server/scenarios { CommandResult }
import ./expected {
  Entry, empty_entry, no_burials, refusal, report_of, rested_entry, resting_entry, review_entry,
}
import ./machine { Files, asking_for, files_with, listed, usual_arguments }
import ../samples { burials_header, graves_header, rules_with }
import ../stray_quotes { hidden_row, joined_rows }

test "a file that can't be used is named, and nothing is approved" with scenarios {
  files = files_with(listed(["A1"]), ",coffin,2015-04-20,240")
  expect files.run()
    == refusal("burials.csv: line 2: this row names no grave, so it could belong to any")
  expect files.run(usual_arguments.replace("burials.csv", "lost.csv"))
    == refusal("lost.csv: no such file or folder")
  expect files.run(usual_arguments.replace("burials.csv", "graves.csv"))
    == refusal("graves.csv: the header has no kind column")

  expect Files { ..files, rules: "rule,value" }.run()
    == refusal("rules.csv: the rule coffin_height_cm is missing")
  expect Files { ..files, rules: rules_with(["opened_on,1921"]) }.run()
    == refusal("rules.csv: opened_on has to be a date (YYYY-MM-DD)")
  expect Files { ..files, rules: rules_with(["urns_per_level,0"]) }.run()
    == refusal("rules.csv: urns_per_level has to be a whole number, 1 or more")
  expect Files { ..files, rules: rules_with(["lift_urns,"]) }.run()
    == refusal("rules.csv: lift_urns has to be yes or no")
}

test "a row that names no grave stops a report on any other" with scenarios {
  burials = "A1,coffin,1990-01-01,240\n\"\"\"\",coffin,2026-01-01,180\n"
  expect files_with(listed(["A1", "A2"]), burials).run(asking_for(["A2"]))
    == refusal("burials.csv: line 3: this row names no grave, so it could belong to any")
}

test "a burials file with no burials doesn't have every grave approved" with scenarios {
  files = files_with(each(listed(["A1", "A2"]), "A1,,,"), each("", ",,,\n\n"))
  expect files.run(each(usual_arguments, asking_for(["A1"]))) == refusal(no_burials)
}

test "with a burial_count column, a burials file may have no burials" with scenarios {
  header = "grave,dug_depth_cm,tenure_start,tenure_end,burial_count\n"
  graves = "{header}A1,240,1950-01-01,perpetual,0\nA2,240,1950-01-01,perpetual,1\n"
  expect Files { graves, burials: burials_header }.run() == report_of([
    Entry { ..empty_entry("A1"), count: "0 burials, and both files agree" },
    review_entry("A2", ["burial_count is 1 (graves line 3), but the burials file has 0"]),
  ])

  // It's the column that matters, even if no count can be read.
  expect Files { graves: "{header}A1,240,1950-01-01,perpetual,\n", burials: burials_header }.run()
    == report_of([review_entry("A1", ["burial_count is missing (graves line 2)"])])
}

test "stray quote marks can't give a grave the next one's coffin" with scenarios {
  burials = """
    grave,inscription,kind,date,depth_cm
    A1,"In memory
    of Ann,coffin,2026-01-01,240
    A2,",coffin,1990-01-01,240

    """
  files = Files {
    graves: "burial_count,{graves_header}1,{listed(["A1"])}1,{listed(["A2"])}",
    burials: burials.replace("\n", each("\n", "\r\n")),
  }

  expect files.run(each(usual_arguments, asking_for(["A1"])))
    == refusal("burials.csv: {hidden_row(2).message}")
}

test "dittos can't join two rows, even with no comma in the cell that joins them" with scenarios {
  burials = """
    a,b,grave,kind,date,depth_cm,c,d,e
    ,,A1,coffin,1990-01-01,240,",","
    ",",A2,coffin,2026-01-01,240,,,"

    """
  expect Files { graves: graves_header + listed(["A1", "A2"]), burials }.run()
    == refusal("burials.csv: {joined_rows(2).message}")
}

test "a real note can't have both a line break and a comma, in any file or header" with scenarios {
  files = files_with(listed(["A1", "A2"]), "A1,coffin,2026-01-01,240")
  note = "\"1 High St,\nElton\""
  graves = "holder,{graves_header},{listed(["A1"])}{note},{listed(["A2"])}"
  expect Files { ..files, graves }.run() == refusal("graves.csv: {hidden_row(3).message}")
  expect Files { ..files, burials: "{note},{burials_header},A1,coffin,2026-01-01,240" }.run()
    == refusal("burials.csv: {hidden_row(1).message}")
  expect Files { ..files, rules: "rule,value,note\nrest_years,20,{note}" }.run()
    == refusal("rules.csv: {hidden_row(2).message}")
}

test "a row may have line breaks in one cell and commas in another" with scenarios {
  burials = """
    grave,address,kind,date,depth_cm,notes
    A1,"1 High St
    Elton",coffin,1990-01-01,240,"oak, brass handles"
    A2,"2 Low St, Elton",coffin,2026-01-01,240,

    """
  expect Files { graves: graves_header + listed(["A1", "A2"]), burials }.run()
    == report_of([rested_entry("A1", line: 2), resting_entry("A2", line: 4)])
}
