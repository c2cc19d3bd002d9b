// Finds gaps and contradictions in a grave's records. Only a grave that has none is assessed.
import time { Date }
import ./cemetery { BadCell, Burial, Grave, Listing, Rules }
import ./eligibility { Assessment, assess }

pub type Problem =
  | bad_cell(BadCell)
  | not_listed(burial_lines: List<Size>)
  | listed_again(lines: List<Size>)
  | tenure_backward(line: Size, start: Date, last_day: Date)
  | wrong_count(line: Size, stated: Int, found: Size)
  | below_dug_depth(Burial, dug_depth: Int)
  | above_ground(Burial)
  | after_proposed_date(Burial)
  | after_tenure(Burial, last_day: Date)
  | overlap(Burial, Burial)
  | beneath_earlier(later: Burial, earlier: Burial)

pub type Verdict = review(List<Problem>) | assessed(Assessment)

spec fn listing_is_sound(listing: Listing, burial_count: Int) -> Bool {
  not (listing.tenure.end is :last_day(last) and last < listing.tenure.start)
    and not (listing.burial_count is some(stated) and stated != burial_count)
}

spec fn burial_is_sound(burial: Burial, listing: Listing, rules: Rules, date: Date) -> Bool {
  burial.top(rules) >= 0
    and burial.depth <= listing.dug_depth
    and burial.date <= date
    and not (listing.tenure.end is :last_day(last) and last < burial.date)
}

spec fn rests_on(upper: Burial, lower: Burial, rules: Rules) -> Bool {
  upper.depth <= lower.top(rules) and upper.date >= lower.date
}

// A coffin fills the width of a grave, so any other burial is wholly above or below it, and the
// upper one wasn't buried first. Urns may stand side by side.
spec fn can_share(a: Burial, b: Burial, rules: Rules) -> Bool {
  (a.kind is :ashes and b.kind is :ashes) or rests_on(a, b, rules) or rests_on(b, a, rules)
}

spec fn is_stacked(burials: [Burial], rules: Rules) -> Bool {
  every i in 0..burials.size {
    every j in 0..burials.size { i == j or can_share(burials[i], burials[j], rules) }
  }
}

// Whether a grave's records are complete and agree with each other.
pub spec fn is_sound(grave: Grave, rules: Rules, date: Date) -> Bool {
  grave.bad_cells.size == 0
    and grave.listings.size == 1
    and listing_is_sound(grave.listings[0], grave.burials.size)
    and (every burial in grave.burials { burial_is_sound(burial, grave.listings[0], rules, date) })
    and is_stacked(grave.burials, rules)
}

fn listing_problems(listing: Listing, burial_count: Size) -> List<Problem> {
  claim result.is_empty() == listing_is_sound(listing, burial_count)

  var problems = List<Problem>()
  if listing.tenure.end is :last_day(last) and last < listing.tenure.start {
    problems.push(:tenure_backward(listing.line, listing.tenure.start, last))
  }

  if listing.burial_count is some(stated) and stated != burial_count {
    problems.push(:wrong_count(listing.line, stated, burial_count))
  }

  problems
}

fn burial_problems(burials: [Burial], listing: Listing, rules: Rules, date: Date) -> List<Problem> {
  claim result.is_empty()
    == every burial in burials { burial_is_sound(burial, listing, rules, date) }

  var problems = List<Problem>()
  for burial in burials {
    if burial.depth > listing.dug_depth {
      problems.push(:below_dug_depth(burial, listing.dug_depth))
    }

    if burial.top(rules) < 0 { problems.push(:above_ground(burial)) }
    if burial.date > date { problems.push(:after_proposed_date(burial)) }
    if listing.tenure.end is :last_day(last) and burial.date > last {
      problems.push(:after_tenure(burial, last))
    }
  }

  problems
}

fn clash(coffin: Burial, other: Burial, rules: Rules) -> Problem? {
  claim (result is none) == (rests_on(coffin, other, rules) or rests_on(other, coffin, rules))

  (upper, lower) = if coffin.depth < other.depth { (coffin, other) } else { (other, coffin) }
  if upper.depth > lower.top(rules) { return :overlap(coffin, other) }
  if lower.date > upper.date { return :beneath_earlier(lower, upper) }
  none
}

// Two coffins are compared only from the one that's listed later, so they're reported once.
spec fn has_no_clash(burials: [Burial], at: Int, rules: Rules) -> Bool {
  burials[at].kind is :ashes or every j in 0..burials.size {
    (j >= at and burials[j].kind is :coffin) or can_share(burials[at], burials[j], rules)
  }
}

fn first_clash(burials: [Burial], at: Size, rules: Rules) -> Problem? {
  require at < burials.size
  claim (result is none) == has_no_clash(burials, at, rules)

  if burials[at].kind is :ashes { return none }
  for j, other in burials {
    if j >= at and other.kind is :coffin { continue }
    if clash(burials[at], other, rules) is some(problem) { return problem }
  }

  none
}

// Gives at most one problem for each coffin, so that a muddled grave can't swamp the report.
fn stacking_problems(burials: [Burial], rules: Rules) -> List<Problem> {
  claim result.is_empty() == is_stacked(burials, rules)

  var problems = List<Problem>()
  for at in 0..burials.size {
    invariant problems.is_empty() == every i in 0..at { has_no_clash(burials, i, rules) }

    if first_clash(burials, at, rules) is some(problem) { problems.push(problem) }
  }

  problems
}

fn problems_in(grave: Grave, rules: Rules, date: Date) -> List<Problem> {
  claim result.is_empty() == is_sound(grave, rules, date)

  // With a row unread, the other checks would report problems that aren't there.
  if not grave.bad_cells.is_empty() { return grave.bad_cells.map(cell => Problem.bad_cell(cell)) }
  match grave.listings {
    [] => [:not_listed(grave.burials.map(burial => burial.line))]
    [listing] => listing_problems(listing, grave.burials.size)
      + burial_problems(grave.burials, listing, rules, date)
      + stacking_problems(grave.burials, rules)
    else => [:listed_again(grave.listings.map(listing => listing.line))]
  }
}

pub fn judge(grave: Grave, rules: Rules, date: Date) -> Verdict {
  claim (result is :assessed(_)) == is_sound(grave, rules, date)
  claim if result is :review(problems) { problems.size > 0 }
  claim if result is :assessed(assessment) {
    assessment == assess(grave.listings[0], grave.burials, rules, date)
  }

  problems = problems_in(grave, rules, date)
  if not problems.is_empty() { return :review(problems) }
  :assessed(assess(grave.listings[0], grave.burials, rules, date))
}
