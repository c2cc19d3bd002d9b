// The command: reads the three files, and prints the report only if all of them could be used.
import cli
import io
import system
import time { Date }
import ./cemetery { Rules }
import ./records { GravesFile }
import ./register { Register }
import ./report
import ./rules_file
import ./sheet { BadFile }

// Reports which graves can take another coffin or ashes on a proposed date, and why.
data Options {
  graves: cli.File,   // CSV with the columns grave, dug_depth_cm, tenure_start and tenure_end
  burials: cli.File,  // CSV with the columns grave, kind, date and depth_cm
  rules: cli.File,    // CSV of the local rules, with the columns rule and value
  date: Date,         // the proposed date of the burial
  only: List<Text>,   // report on just this grave
}

Options is cli.Cli {
  graves as "GRAVES", burials as "BURIALS", date as "--date YYYY-MM-DD", only as "--grave NAME"
}

type BadInput { message: Text }

fn text_of(path: Path) -> Text {
  io.read_text(path) catch e { fail BadInput { message: "{e.unquoted()}" } }
}

fn refusal_of(path: Path, error: BadFile) -> BadInput {
  BadInput { message: "{path}: {error.message}" }
}

// Each file has its own function, so that its text is freed before the next is read.
fn load_rules(path: Path) -> Rules {
  text = text_of(path)
  rules_file.read(text) catch e { fail refusal_of(path, e) }
}

fn load_graves(path: Path) -> GravesFile {
  text = text_of(path)
  records.read_graves(text) catch e { fail refusal_of(path, e) }
}

fn load_burials(path: Path, take graves: GravesFile) -> Register {
  text = text_of(path)
  graves.with_burials(text) catch e { fail refusal_of(path, e) }
}

fn make_report(options: Options) -> Text {
  claim if succeeds { last report.text returned text and text == result }

  // The report is made from the whole of both files, and from what the clerk asked for.
  claim before report.text(register, asked, rules, date) {
    asked == options.only
      and date == options.date
      and (any io.read_text(path, _) returned text {
        path == options.rules.path() and rules_file.read(text) returns given and given == rules
      })
      and any io.read_text(graves_path, _) returned graves {
        any io.read_text(burials_path, _) returned burials {
          graves_path == options.graves.path()
            and burials_path == options.burials.path()
            and records.holds_both_files(register, graves, burials)
        }
      }
  }

  claim before report.text(register, _, _, _) { records.has_burials_or_counts(register.records) }

  rules = load_rules(options.rules.path())
  graves_file = load_graves(options.graves.path())
  register = load_burials(options.burials.path(), graves_file)
  report.text(register, options.only, rules, options.date)
}

fn main() -> u8 {
  options = cli.read<Options>("grave-reuse") catch e { return cli.report(e) }
  text = make_report(options) catch e {
    return io.report(2, "grave-reuse: {system.unquoted_line(e.message)}")
  }

  io.with_stdout(add => add(text)) catch e {
    return io.report(3, "grave-reuse: the report is incomplete: {e}")
  }

  0
}
