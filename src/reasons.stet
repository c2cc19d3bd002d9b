// Words the reasons for a verdict, as lines for a clerk to read.
import ./cemetery { BadCell, Burial, Kind, Listing, Rules }
import ./depths { Place, Shortage, SpaceLoss, least_depth }
import ./eligibility { Answer, Assessment, Later, Obstacle, Rest }
import ./review { Problem, Verdict, max_dug_depth }

fn burial_text(burial: Burial) -> Text {
  "the {burial.kind.name} of {burial.date} at {burial.depth} cm (burials line {burial.line})"
}

fn lines_text(lines: [Size]) -> Text {
  numbers = lines.map(line => "{line}").join(", ")
  if lines.size == 1 { "line {numbers}" } else { "lines {numbers}" }
}

fn bad_cell_text(cell: BadCell) -> Text {
  fault = if cell.text.is_empty() { "missing" } else { "\"{cell.text}\", not {cell.expected}" }
  "{cell.column} is {fault} ({cell.file.name} line {cell.line})"
}

fn problem_text(problem: Problem) -> Text {
  match problem {
    :bad_cell(cell) => bad_cell_text(cell)
    :not_listed(lines) if lines.is_empty() => "it isn't in the graves file"
    :not_listed(lines) => "it isn't in the graves file, but is on burials {lines_text(lines)}"
    :listed_again(lines) => "it's listed more than once (graves {lines_text(lines)})"
    :too_deep(line, dug_depth) =>
      "the dug depth of {dug_depth} cm is more than {max_dug_depth} cm, "
        + "so check its unit (graves line {line})"
    :tenure_backward(line, start, last) =>
      "the tenure ends on {last}, before it starts on {start} (graves line {line})"
    :wrong_count(line, stated, found) =>
      "burial_count is {stated} (graves line {line}), but the burials file has {found}"
    :below_dug_depth(burial, dug_depth) =>
      "deeper than the dug depth of {dug_depth} cm: {burial_text(burial)}"
    :above_ground(burial) => "too shallow to be wholly underground: {burial_text(burial)}"
    :after_proposed_date(burial) => "dated after the proposed date: {burial_text(burial)}"
    :after_tenure(burial, last) => "dated after the tenure ended on {last}: {burial_text(burial)}"
    :before_opening(burial, opened) =>
      "dated before the cemetery opened on {opened}: {burial_text(burial)}"
    :overlap(a, b) => "{burial_text(a)} overlaps {burial_text(b)}"
    :beneath_earlier(later, earlier) =>
      "buried later but deeper: {burial_text(later)} is beneath {burial_text(earlier)}"
    :lookalike(other) =>
      "the unlisted grave \"{other.name}\" may be this one (burials line {other.line})"
  }
}

fn tenure_text(assessment: Assessment) -> Text {
  match assessment.tenure {
    :starts(start) => "doesn't start until {start}"
    :ended(last) => "ended on {last}"
    :current => match assessment.listing.tenure.end {
      :perpetual => "current, and perpetual"
      :last_day(last) => "current, and its last day is {last}"
    }
  }
}

fn rest_text(rest: Rest) -> Text {
  match rest {
    :no_coffin => "none, as no coffin is on record"
    :over(buried, since) => "over since {since}, for the coffin of {buried}"
    :running(buried, some(first)) => "not over until {first}, for the coffin of {buried}"
    :running(buried, none) => "not over until after the year 9999, for the coffin of {buried}"
  }
}

fn depth_text(assessment: Assessment) -> Text {
  free = "{assessment.room.depth} cm free of {assessment.listing.dug_depth} cm dug"
  match assessment.room.above {
    some(burial) => "{free}, above {burial_text(burial)}"
    none => "{free}, as no burial is on record"
  }
}

// The column is optional, so this is the only sign that its header was misspelled.
fn count_text(listing: Listing) -> Text {
  match listing.burial_count {
    some(count) => "{count.with_noun("burial", "burials")}, and both files agree"
    none => "not checked, as the graves file has no burial_count column"
  }
}

table shortage_text(shortage: Shortage) -> Str {
  :plain           => ""
  :full_level      => ", and the top level is full"
  :despite_lifting => ", and lifting urns won't make room"
}

fn obstacle_text(obstacle: Obstacle, least: i128) -> Text {
  match obstacle {
    :tenure => "the tenure isn't current"
    :rest => "the rest isn't over"
    :depth(shortage) => "too little depth, as {least} cm is needed{shortage_text(shortage)}"
  }
}

fn place_text(place: Place) -> Text {
  range = if place.least == place.most { "{place.most}" } else { "{place.least} to {place.most}" }
  match place.way {
    :on_top => "{range} cm"
    :beside(urns) => "{range} cm beside {urns.with_noun("urn", "urns")}"
    :after_lifting(urns) => "{range} cm, after lifting {urns.size.with_noun("urn", "urns")}"
  }
}

fn answer_text(answer: Answer, least: i128) -> Text {
  match answer {
    :yes(places) => "yes, at a depth of " + places.map(place_text).join(", or at ")
    :no(obstacles) => "no: " + obstacles.map(obstacle => obstacle_text(obstacle, least)).join("; ")
  }
}

table kind_text(kind: Kind) -> Str {
  :coffin => "a coffin"
  :ashes  => "ashes"
}

fn later_text(later: Later) -> Text {
  "{later.kinds.map(kind_text).join(" or ")} can be promised from {later.from}"
}

fn space_text(loss: SpaceLoss) -> Text {
  match loss {
    :shallower_than(depth) => "ashes shallower than {depth} cm would leave no room for a coffin"
    :at_any_depth => "these ashes would leave no room for a coffin"
  }
}

fn assessment_lines(assessment: Assessment, rules: Rules) -> List<Text> {
  var details: List<Text> = [
    "Coffin  {answer_text(assessment.coffin, least_depth(:coffin, rules))}",
    "Ashes   {answer_text(assessment.ashes, least_depth(:ashes, rules))}",
    "Tenure  {tenure_text(assessment)}",
    "Rest    {rest_text(assessment.rest)}",
    "Depth   {depth_text(assessment)}",
    "Count   {count_text(assessment.listing)}",
  ]
  if assessment.later is some(later) { details.push("Later   {later_text(later)}") }
  if assessment.coffin is :yes(places) {
    for place in places {
      :after_lifting(urns) = place.way else continue
      for urn in urns { details.push("Lift    {burial_text(urn)}") }
    }
  }

  if assessment.space_loss is some(loss) { details.push("Space   {space_text(loss)}") }
  details
}

pub fn lines(verdict: Verdict, rules: Rules) -> List<Text> {
  match verdict {
    :review(problems) => problems.map(problem => "- {problem_text(problem)}")
    :assessed(assessment) => assessment_lines(assessment, rules)
  }
}
