// Runs the real main on a simulated machine, for main.tests and the tests in this folder.
import server/scenarios { CommandResult, run_command, write_file }
import ../main
import ../samples { burials_header, graves_header, usual_rules_text }

pub const usual_arguments = asking_for([])

// The command line, with --grave for each of these names.
pub fn asking_for(names: [Str], date: Str = "2027-03-01") -> Text {
  "graves.csv burials.csv --rules rules.csv --date {date}"
    + names.map(name => " --grave '{name}'").join("")
}

// The whole text of each file that the command reads.
pub data Files { graves: Text, burials: Text, rules: Text = usual_rules_text }

// Files that have these rows under the usual headers.
pub fn files_with(graves: Str, burials: Str, rules: Str = usual_rules_text) -> Files {
  Files { graves: "{graves_header}{graves}", burials: "{burials_header}{burials}", rules }
}

// Rows of the graves file, for graves that have been held since 1920.
pub fn listed(names: [Str], dug_depth: Int = 240, tenure_end: Str = "perpetual") -> Text {
  names.map(name => "{name},{dug_depth},1920-01-01,{tenure_end}\n").join("")
}

// Starts a machine that has no files, for a test that runs its own commands.
pub fn on_a_machine(scene: fn()) { scenarios.run(main.main, autostart: false, scene) }

pub fn Files.write(self) {
  write_file("graves.csv", @graves)
  write_file("burials.csv", @burials)
  write_file("rules.csv", @rules)
}

// Runs the command once, on a new machine that has just these files.
pub fn Files.run(self, arguments: Str = usual_arguments) -> CommandResult {
  var result = CommandResult {}
  on_a_machine(() => {
    @write()
    result = run_command(arguments)
  })

  result
}
