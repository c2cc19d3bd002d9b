// Promises about the tenure, the rest, and the day that a Later line gives.
part of promises

pub proof fn nothing_is_offered_without_the_right_to_bury(grave: Grave, rules: Rules, date: Date) {
  claim if any kind: Kind { offers(judge(grave, rules, date), kind) } {
    grave.bad_cells.size == 0 and grave.listings.size == 1 and every listing in grave.listings {
      date >= listing.tenure.start and if listing.tenure.end is :last_day(last) { date <= last }
    }
  }
}

// The rules find a rest's end by its anniversary. This counts days, so as not to share a slip
// there.
spec fn has_rested_in_days(buried: Date, rules: Rules, date: Date) -> Bool {
  time.days_between(buried, date) >= 365 * rules.rest_years
}

spec fn no_coffin_is_resting(grave: Grave, rules: Rules, date: Date) -> Bool {
  every burial in grave.burials {
    if burial.kind is :coffin { has_rested_in_days(burial.date, rules, date) }
  }
}

proof fn a_year_has_365_days(buried: Date, rules: Rules, date: Date) {
  claim if has_lain(buried, rules.rest_years, date) { has_rested_in_days(buried, rules, date) }
}

proof fn a_rest_has_all_its_days(grave: Grave, rules: Rules, date: Date) {
  claim every burial in grave.burials {
    if has_lain(burial.date, rules.rest_years, date) {
      has_rested_in_days(burial.date, rules, date)
    }
  } by {
    a_year_has_365_days(burial.date, rules, date)
  }
}

pub proof fn no_coffin_is_disturbed_early(grave: Grave, rules: Rules, date: Date) {
  claim if offers(judge(grave, rules, date), :coffin) { no_coffin_is_resting(grave, rules, date) }

  a_rest_has_all_its_days(grave, rules, date)
}

// A family that's told to wait for the rest to end isn't then told to wait again.
pub proof fn the_wait_ends_on_the_day_given(grave: Grave, rules: Rules, asked: Date, later: Date) {
  claim if judge(grave, rules, asked) is :assessed(first)
      and first.rest is :running(_, some(day_given))
      and judge(grave, rules, later) is :assessed(second) {
    (second.coffin is :no(obstacles) and obstacles.has(:rest)) == (later < day_given)
  }
}

spec fn promises_later(verdict: Verdict, kind: Kind, day: Date) -> Bool {
  verdict is :assessed(assessment) and assessment.promises(kind, day)
}

// A family that comes back on the day that it was promised isn't turned away.
pub proof fn a_promised_day_is_kept(
  grave: Grave,
  rules: Rules,
  asked: Date,
  kind: Kind,
  day: Date,
) {
  require promises_later(judge(grave, rules, asked), kind, day)
  claim asked < day and offers(judge(grave, rules, day), kind)
}

// Whether it's for a coffin or for ashes, the day is within the tenure and after every rest.
pub proof fn a_promised_day_wrongs_nobody(grave: Grave, rules: Rules, asked: Date) {
  claim if judge(grave, rules, asked) is :assessed(assessment) and assessment.later is some(later) {
    (every listing in grave.listings {
      later.from >= listing.tenure.start
        and if listing.tenure.end is :last_day(last) { later.from <= last }
    }) and no_coffin_is_resting(grave, rules, later.from)
  }

  if judge(grave, rules, asked) is :assessed(assessment) and assessment.later is some(later) {
    prove assessment.promises(later.kinds[0], later.from)
    a_rest_has_all_its_days(grave, rules, later.from)
  }
}
