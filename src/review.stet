// Finds gaps and contradictions in a grave's records. Only a grave that has none is assessed.
import time { Date }
import ./cemetery { BadCell, Burial, Grave, Listing, Rules, Unlisted }
import ./eligibility { Assessment, assess }
import ./periods { Tenure }

// A grave that's said to be deeper than this was probably measured in millimetres.
pub const max_dug_depth = 500

pub type Problem =
  | bad_cell(BadCell)
  | not_listed(burial_lines: List<Size>)
  | listed_again(lines: List<Size>)
  | too_deep(line: Size, dug_depth: Int)
  | tenure_backward(line: Size, start: Date, last_day: Date)
  | wrong_count(line: Size, stated: Int, found: Size)
  | below_dug_depth(Burial, dug_depth: Int)
  | above_ground(Burial)
  | after_proposed_date(Burial)
  | after_tenure(Burial, last_day: Date)
  | before_opening(Burial, opened_on: Date)
  | overlap(Burial, Burial)
  | beneath_earlier(later: Burial, earlier: Burial)
  | lookalike(Unlisted)

pub type Verdict = review(List<Problem>) | assessed(Assessment)

spec fn listing_is_sound(listing: Listing, burial_count: Int) -> Bool {
  listing.dug_depth <= max_dug_depth
    and not (listing.tenure.end is :last_day(last) and last < listing.tenure.start)
    and not (listing.burial_count is some(stated) and stated != burial_count)
}

spec fn burial_is_sound(burial: Burial, listing: Listing, rules: Rules, date: Date) -> Bool {
  burial.top(rules) >= 0
    and burial.depth <= listing.dug_depth
    and burial.date <= date
    and not (listing.tenure.end is :last_day(last) and last < burial.date)
    and not (rules.opened_on is some(opened) and burial.date < opened)
}

spec fn may_have_been_lifted(upper: Burial, lower: Burial, rules: Rules) -> Bool {
  rules.lift_urns and upper.kind is :ashes and lower.kind is :coffin
}

spec fn rests_on(upper: Burial, lower: Burial, rules: Rules) -> Bool {
  upper.depth <= lower.top(rules)
    and (upper.date >= lower.date or may_have_been_lifted(upper, lower, rules))
}

// A coffin fills the width of a grave, so any other burial is wholly above or below it, and the
// upper one wasn't buried first, unless it's an urn that was lifted. Urns may stand side by side.
spec fn can_share(a: Burial, b: Burial, rules: Rules) -> Bool {
  (a.kind is :ashes and b.kind is :ashes) or rests_on(a, b, rules) or rests_on(b, a, rules)
}

spec fn is_stacked(burials: [Burial], rules: Rules) -> Bool {
  every i in 0..burials.size {
    every j in 0..burials.size { i == j or can_share(burials[i], burials[j], rules) }
  }
}

// Whether a grave's records are complete and agree with each other.
pub spec fn is_sound(grave: Grave, rules: Rules, date: Date) -> Bool {
  grave.bad_cells.size == 0
    and grave.lookalikes.size == 0
    and grave.listings.size == 1
    and listing_is_sound(grave.listings[0], grave.burials.size)
    and (every burial in grave.burials { burial_is_sound(burial, grave.listings[0], rules, date) })
    and is_stacked(grave.burials, rules)
}

// Whether a problem is a real fault in a grave's listing, and quotes that listing.
spec fn is_listing_fault(problem: Problem, listing: Listing, burial_count: Int) -> Bool {
  match problem {
    :too_deep(line, dug_depth) =>
      line == listing.line and dug_depth == listing.dug_depth and dug_depth > max_dug_depth
    :tenure_backward(line, start, last) => line == listing.line
      and listing.tenure == Tenure { start, end: :last_day(last) }
      and last < start
    :wrong_count(line, stated, found) => line == listing.line
      and listing.burial_count == stated
      and found == burial_count
      and stated != found
    else => false
  }
}

// Whether a problem is a real fault in one of these burials. A Burial holds its own line.
spec fn is_burial_fault(
  problem: Problem,
  burials: [Burial],
  listing: Listing,
  rules: Rules,
  date: Date,
) -> Bool {
  match problem {
    :below_dug_depth(burial, dug_depth) =>
      burials.has(burial) and dug_depth == listing.dug_depth and burial.depth > dug_depth
    :above_ground(burial) => burials.has(burial) and burial.top(rules) < 0
    :after_proposed_date(burial) => burials.has(burial) and burial.date > date
    :after_tenure(burial, last) =>
      burials.has(burial) and listing.tenure.end == :last_day(last) and burial.date > last
    :before_opening(burial, opened) =>
      burials.has(burial) and rules.opened_on == opened and burial.date < opened
    else => false
  }
}

// Whether `a` and `b` are two different rows, of which at least one is a coffin.
spec fn are_coffin_and_other(a: Burial, b: Burial, burials: [Burial]) -> Bool {
  (a.kind is :coffin or b.kind is :coffin) and any i in 0..burials.size {
    any j in 0..burials.size { i != j and burials[i] == a and burials[j] == b }
  }
}

spec fn is_stacking_fault(problem: Problem, burials: [Burial], rules: Rules) -> Bool {
  match problem {
    :overlap(a, b) =>
      are_coffin_and_other(a, b, burials) and a.top(rules) < b.depth and b.top(rules) < a.depth
    :beneath_earlier(later, earlier) => are_coffin_and_other(later, earlier, burials)
      and later.date > earlier.date
      and later.top(rules) >= earlier.depth
      and not may_have_been_lifted(earlier, later, rules)
    else => false
  }
}

// Whether a problem is true of a grave, down to each line, date and depth that it quotes. A row
// that couldn't be read might be a listing or a burial, so then no contradiction is certain.
spec fn is_true_of(problem: Problem, grave: Grave, rules: Rules, date: Date) -> Bool {
  if problem is :bad_cell(cell) { return grave.bad_cells.has(cell) }
  if problem is :lookalike(unlisted) { return grave.lookalikes.has(unlisted) }
  grave.bad_cells.size == 0 and match problem {
    :not_listed(lines) =>
      grave.listings.size == 0 and lines == grave.burials.map(burial => burial.line)
    :listed_again(lines) =>
      grave.listings.size > 1 and lines == grave.listings.map(listing => listing.line)
    else => grave.listings is [listing]
      and (is_listing_fault(problem, listing, grave.burials.size)
        or is_burial_fault(problem, grave.burials, listing, rules, date)
        or is_stacking_fault(problem, grave.burials, rules))
  }
}

fn listing_problems(listing: Listing, burial_count: Size) -> List<Problem> {
  claim result.is_empty() == listing_is_sound(listing, burial_count)
  claim every problem: Problem {
    result.has(problem) == is_listing_fault(problem, listing, burial_count)
  }

  var problems = List<Problem>()
  if listing.dug_depth > max_dug_depth { problems.push(:too_deep(listing.line, listing.dug_depth)) }
  if listing.tenure.end is :last_day(last) and last < listing.tenure.start {
    problems.push(:tenure_backward(listing.line, listing.tenure.start, last))
  }

  if listing.burial_count is some(stated) and stated != burial_count {
    problems.push(:wrong_count(listing.line, stated, burial_count))
  }

  problems
}

fn burial_problems(burials: [Burial], listing: Listing, rules: Rules, date: Date) -> List<Problem> {
  claim result.is_empty()
    == every burial in burials { burial_is_sound(burial, listing, rules, date) }
  claim every problem: Problem {
    result.has(problem) == is_burial_fault(problem, burials, listing, rules, date)
  }

  var problems = List<Problem>()
  for burial in burials {
    if burial.depth > listing.dug_depth {
      problems.push(:below_dug_depth(burial, listing.dug_depth))
    }

    if burial.top(rules) < 0 { problems.push(:above_ground(burial)) }
    if burial.date > date { problems.push(:after_proposed_date(burial)) }
    if listing.tenure.end is :last_day(last) and burial.date > last {
      problems.push(:after_tenure(burial, last))
    }

    if rules.opened_on is some(opened) and burial.date < opened {
      problems.push(:before_opening(burial, opened))
    }
  }

  problems
}

fn clash(coffin: Burial, other: Burial, rules: Rules) -> Problem? {
  claim (result is none) == (rests_on(coffin, other, rules) or rests_on(other, coffin, rules))

  (upper, lower) = if coffin.depth < other.depth { (coffin, other) } else { (other, coffin) }
  if upper.depth > lower.top(rules) { return :overlap(coffin, other) }
  if rules.lift_urns and upper.kind is :ashes and lower.kind is :coffin { return none }
  if lower.date > upper.date { return :beneath_earlier(lower, upper) }
  none
}

// Two coffins are compared only from the one that's listed later, so they're reported once.
spec fn has_no_clash(burials: [Burial], at: Int, rules: Rules) -> Bool {
  burials[at].kind is :ashes or every j in 0..burials.size {
    (j >= at and burials[j].kind is :coffin) or can_share(burials[at], burials[j], rules)
  }
}

fn first_clash(burials: [Burial], at: Size, rules: Rules) -> Problem? {
  require at < burials.size
  claim (result is none) == has_no_clash(burials, at, rules)
  claim if result is some(problem) { is_stacking_fault(problem, burials, rules) }

  if burials[at].kind is :ashes { return none }
  for j, other in burials {
    if j >= at and other.kind is :coffin { continue }
    if clash(burials[at], other, rules) is some(problem) { return problem }
  }

  none
}

// Gives at most one problem for each coffin, so that a muddled grave can't swamp the report.
fn stacking_problems(burials: [Burial], rules: Rules) -> List<Problem> {
  claim result.is_empty() == is_stacked(burials, rules)
  claim every problem in result { is_stacking_fault(problem, burials, rules) }

  var problems = List<Problem>()
  for at in 0..burials.size {
    invariant problems.is_empty() == every i in 0..at { has_no_clash(burials, i, rules) }

    if first_clash(burials, at, rules) is some(problem) { problems.push(problem) }
  }

  problems
}

fn problems_in_own_rows(grave: Grave, rules: Rules, date: Date) -> List<Problem> {
  // With a row unread, the other checks would report problems that aren't there.
  if not grave.bad_cells.is_empty() { return grave.bad_cells.map(cell => Problem.bad_cell(cell)) }
  match grave.listings {
    [] => [:not_listed(grave.burials.map(burial => burial.line))]
    [listing] => listing_problems(listing, grave.burials.size)
      + burial_problems(grave.burials, listing, rules, date)
      + stacking_problems(grave.burials, rules)
    else => [:listed_again(grave.listings.map(listing => listing.line))]
  }
}

fn problems_in(grave: Grave, rules: Rules, date: Date) -> List<Problem> {
  claim result.is_empty() == is_sound(grave, rules, date)

  problems_in_own_rows(grave, rules, date) + grave.lookalikes.map(other => Problem.lookalike(other))
}

pub fn judge(grave: Grave, rules: Rules, date: Date) -> Verdict {
  claim (result is :assessed(_)) == is_sound(grave, rules, date)
  claim if result is :review(problems) { problems.size > 0 }
  claim if result is :review(problems) {
    every problem in problems { is_true_of(problem, grave, rules, date) }
  }

  // No true problem is left out, except that a coffin's clashes are cut down to one.
  claim every problem: Problem {
    if is_true_of(problem, grave, rules, date)
        and problem is not :overlap(_, _) | :beneath_earlier(_, _) {
      result is :review(problems) and problems.has(problem)
    }
  }

  claim if result is :assessed(assessment) {
    assessment == assess(grave.listings[0], grave.burials, rules, date)
  }

  problems = problems_in(grave, rules, date)
  if not problems.is_empty() { return :review(problems) }
  :assessed(assess(grave.listings[0], grave.burials, rules, date))
}
