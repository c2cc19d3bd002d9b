// Lays out the report: the rules that were applied, an entry for each grave, and the totals.
import printf
import time { Date }
import ./cemetery { Grave, Rules }
import ./eligibility { can_take }
import ./reasons
import ./register { Register }
import ./review { Verdict, is_sound, judge }

table Outcome | label: Str {
  either      | "coffin or ashes"
  coffin_only | "coffin only"
  ashes_only  | "ashes only"
  neither     | "neither"
  review      | "needs review"
}

table outcome_for(takes_coffin: Bool, takes_ashes: Bool) -> Outcome {
  true  | true  => :either
  true  | false => :coffin_only
  false | true  => :ashes_only
  false | false => :neither
}

fn outcome_of(verdict: Verdict) -> Outcome {
  match verdict {
    :review(_) => :review
    :assessed(answers) => outcome_for(answers.coffin is :yes(_), answers.ashes is :yes(_))
  }
}

// The outcome that heads a grave's entry is the one that the rules give.
pub proof fn the_outcome_follows_the_rules(grave: Grave, rules: Rules, date: Date) {
  spec outcome = outcome_of(judge(grave, rules, date))
  claim (outcome is :review) == not is_sound(grave, rules, date)
  claim if is_sound(grave, rules, date) {
    (outcome is :either | :coffin_only)
        == can_take(:coffin, grave.listings[0], grave.burials, rules, date)
      and (outcome is :either | :ashes_only)
        == can_take(:ashes, grave.listings[0], grave.burials, rules, date)
  }
}

fn heading(rules: Rules, date: Date) -> Text {
  rest = rules.rest_years.with_noun("year", "years")
  ashes = if rules.ashes_during_rest { "may" } else { "may not" }
  var optional = ""
  if rules.urns_per_level > 1 {
    optional.add("Up to {rules.urns_per_level.with_commas()} urns may share a level.\n")
  }

  if rules.lift_urns { optional.add("Urns may be lifted for a coffin.\n") }
  if rules.opened_on is some(day) { optional.add("The cemetery opened on {day}.\n") }
  """
    Grave reuse report for a burial on {date}
    A coffin takes {rules.coffin.height} cm, with {rules.coffin.cover} cm of soil above.
    Ashes take {rules.ashes.height} cm, with {rules.ashes.cover} cm of soil above.
    A coffin rests for {rest}. Ashes {ashes} be added during a rest.
    {optional}
    """
}

// Names and cells come from the files, so a line break in one mustn't forge a line of the report.
fn add_line(edit report: Text, line: Str) {
  report.add(printf.replace_control_chars(line))
  report.add("\n")
}

fn totals(outcomes: [Outcome]) -> Text {
  var counts = List<Text>()
  for outcome in Outcome.all {
    counts.push("{outcome.label}: {outcomes.count(each => each == outcome).with_commas()}")
  }

  "\n{outcomes.size.with_noun("grave", "graves")} ({counts.join(", ")})\n"
}

// `unlisted` names the graves that only the burials file has. Each may be a misspelling of a grave
// in the report, so the clerk is warned of them whichever graves were asked for.
fn warning(unlisted: [Text]) -> Text {
  claim result.is_empty() == unlisted.is_empty()

  if unlisted.is_empty() { return "" }
  var lines = "\n"
  add_line(edit lines, "WARNING: burials are recorded in unlisted graves: {unlisted.join(", ")}")
  add_line(edit lines, "Check that none is a misspelling of a grave that you mean to offer.")
  lines
}

fn entry(name: Str, verdict: Verdict, rules: Rules) -> Text {
  var lines = "\n"
  add_line(edit lines, "{name}: {outcome_of(verdict).label.upper_ascii()}")
  for line in reasons.lines(verdict, rules) { add_line(edit lines, "  {line}") }
  lines
}

// Reports on the graves that `asked` names, or on all of them if it's empty.
pub fn text(take register: Register, asked: [Text], rules: Rules, date: Date) -> Text {
  // Each grave has one entry, which is made from that Grave alone, and the totals count those
  // entries.
  spec listed = if asked.size == 0 { (old register).graves() } else { (old register).select(asked) }
  claim result
    == heading(rules, date)
      + warning(register.unlisted_names())
      + listed.flat_map(grave => entry(grave.name, judge(grave, rules, date), rules).bytes)
      + totals(listed.map(grave => outcome_of(judge(grave, rules, date))))

  graves = if asked.is_empty() { register.graves() } else { register.select(asked) }
  var report = heading(rules, date) + warning(register.unlisted_names()), outcomes = List<Outcome>()
  drop(register)  // `graves` is a copy, and on large files the report needs the memory.

  spec top = report
  for at, grave in graves {
    invariant report
      == top
        + graves[..at].flat_map(done => entry(done.name, judge(done, rules, date), rules).bytes)
    invariant outcomes == graves[..at].map(done => outcome_of(judge(done, rules, date)))

    verdict = judge(grave, rules, date)
    outcomes.push(outcome_of(verdict))
    report.add(entry(grave.name, verdict, rules))
  }

  report + totals(outcomes)
}
