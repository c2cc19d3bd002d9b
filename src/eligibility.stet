// Decides whether a grave can take a coffin or ashes, taking its records at their word.
import time { Date }
import ./cemetery { Burial, Kind, Listing, Rules }
import ./depths {
  Fit, Place, Room, Shortage, SpaceLoss, are_places_for, fit_ashes, fit_coffin, has_depth_for,
  is_loss_at, room_in, shortage_for, space_loss,
}
import ./periods { Tenure, TenureStatus, has_lain, rest_over_from }

// `buried` is the date of the latest coffin.
pub type Rest =
  | no_coffin
  | over(buried: Date, since: Date)
  | running(buried: Date, over_from: Date?)

pub type Obstacle = tenure | rest | depth(Shortage)

pub type Answer = yes(List<Place>) | no(List<Obstacle>)

// The kinds that are refused only for the rest, and the first day on which they can be buried.
pub data Later { kinds: List<Kind>, from: Date }

pub data Assessment {
  listing: Listing,
  tenure: TenureStatus,
  rest: Rest,
  room: Room,
  coffin: Answer,
  ashes: Answer,
  later: Later?,
  space_loss: SpaceLoss?,
}

pub spec fn Assessment.answer(self, kind: Kind) -> Answer {
  if kind is :coffin { @coffin } else { @ashes }
}

pub spec fn Assessment.promises(self, kind: Kind, day: Date) -> Bool {
  @later is some(later) and later.kinds.has(kind) and later.from == day
}

pub spec fn has_rested(burials: [Burial], rules: Rules, date: Date) -> Bool {
  every burial in burials {
    burial.kind is :ashes or has_lain(burial.date, rules.rest_years, date)
  }
}

// The whole rule, for claims.
pub spec fn can_take(
  kind: Kind,
  listing: Listing,
  burials: [Burial],
  rules: Rules,
  date: Date,
) -> Bool {
  listing.tenure.covers(date)
    and (has_rested(burials, rules, date) or (kind is :ashes and rules.ashes_during_rest))
    and has_depth_for(kind, listing, burials, rules)
}

spec fn is_latest_coffin(buried: Date, burials: [Burial]) -> Bool {
  (any burial in burials { burial.kind is :coffin and burial.date == buried })
    and every burial in burials { burial.kind is :ashes or burial.date <= buried }
}

// Whether every coffin has rested on `first` and on each later day, and on no earlier one.
spec fn is_first_day_after_rest(first: Date, burials: [Burial], rules: Rules) -> Bool {
  every day: Date { has_rested(burials, rules, day) == (day >= first) }
}

// Whether all that a Rest says is true of these burials on `date`.
spec fn Rest.is_true_of(self, burials: [Burial], rules: Rules, date: Date) -> Bool {
  match self {
    :no_coffin => every burial in burials { burial.kind is :ashes }
    :over(buried, since) => is_latest_coffin(buried, burials)
      and is_first_day_after_rest(since, burials, rules)
      and since <= date
    :running(buried, some(first)) => is_latest_coffin(buried, burials)
      and is_first_day_after_rest(first, burials, rules)
      and date < first
    :running(buried, none) => is_latest_coffin(buried, burials)
      and every day: Date { not has_rested(burials, rules, day) }
  }
}

fn rest_on(date: Date, burials: [Burial], rules: Rules) -> Rest {
  claim (result is not :running(_, _)) == has_rested(burials, rules, date)
  claim result.is_true_of(burials, rules, date)

  coffins = burials.filter(burial => burial.kind is :coffin)
  latest = coffins.max_by(coffin => coffin.date) else return :no_coffin
  match rest_over_from(latest.date, rules.rest_years) {
    some(first) if first <= date => :over(latest.date, first)
    over_from => :running(latest.date, over_from)
  }
}

fn answer_for(
  kind: Kind,
  tenure: TenureStatus,
  rest: Rest,
  take found: Fit,
  rules: Rules,
) -> Answer {
  waits_for_rest = kind is :coffin or not rules.ashes_during_rest

  var obstacles = List<Obstacle>()
  if tenure is not :current { obstacles.push(:tenure) }
  if waits_for_rest and rest is :running(_, _) { obstacles.push(:rest) }
  match take found {
    :at(places) => if obstacles.is_empty() { return :yes(places) }
    :too_shallow(shortage) => obstacles.push(:depth(shortage))
  }

  :no(obstacles)
}

fn after_rest(rest: Rest, tenure: Tenure, coffin: Answer, ashes: Answer) -> Later? {
  :running(_, some(from)) = rest else return none

  // The answers only say that the tenure is current now, and it may end before the rest does.
  if tenure.status(from) is not :current { return none }

  var kinds = List<Kind>()
  if coffin is :no([:rest]) { kinds.push(:coffin) }
  if ashes is :no([:rest]) { kinds.push(:ashes) }
  if kinds.is_empty() { none } else { Later { kinds, from } }
}

pub fn assess(listing: Listing, burials: [Burial], rules: Rules, date: Date) -> Assessment {
  claim every kind: Kind {
    (result.answer(kind) is :yes(_)) == can_take(kind, listing, burials, rules, date)
  }

  // A burial fits at each depth that's offered, and no usable depth is held back.
  claim every kind: Kind {
    if result.answer(kind) is :yes(places) { are_places_for(places, kind, listing, burials, rules) }
  }

  // A refusal gives every reason that applies, and no other.
  claim every kind: Kind {
    if result.answer(kind) is :no(obstacles) {
      obstacles.has(:tenure) == not listing.tenure.covers(date)
        and obstacles.has(:rest)
          == not (has_rested(burials, rules, date) or (kind is :ashes and rules.ashes_during_rest))
        and every shortage: Shortage {
          obstacles.has(:depth(shortage))
            == (not has_depth_for(kind, listing, burials, rules)
              and shortage == shortage_for(kind, listing, burials, rules))
        }
    }
  }

  // A kind that's refused only for the rest is promised the day that it's over, if the tenure
  // lasts.
  claim every kind: Kind {
    every day: Date {
      result.promises(kind, day)
        == (result.answer(kind) is :no([:rest])
          and is_first_day_after_rest(day, burials, rules)
          and listing.tenure.covers(day))
    }
  }

  claim if result.later is some(later) { later.kinds is [_] | [:coffin, :ashes] }

  // Approved ashes come with a warning exactly where they'd take the last room for a coffin.
  claim if result.ashes is :yes(places) and has_depth_for(:coffin, listing, burials, rules) {
    is_loss_at(result.space_loss, places, listing, burials, rules)
  } else {
    result.space_loss is none
  }

  // The facts that are quoted beside the answers are right.
  claim result.listing == listing and result.tenure == listing.tenure.status(date)
  claim result.rest.is_true_of(burials, rules, date)
  claim result.room.is_true_of(listing, burials, rules)

  tenure = listing.tenure.status(date)
  rest = rest_on(date, burials, rules)
  room = room_in(listing, burials, rules)
  coffin_fit = fit_coffin(room, listing, burials, rules)
  ashes = answer_for(:ashes, tenure, rest, fit_ashes(room, listing, burials, rules), rules)
  loss = if ashes is :yes(places) and coffin_fit is :at(_) {
    space_loss(places, listing, burials, rules)
  } else {
    none
  }

  coffin = answer_for(:coffin, tenure, rest, coffin_fit, rules)
  later = after_rest(rest, listing.tenure, coffin, ashes)
  Assessment { listing, tenure, rest, room, coffin, ashes, later, space_loss: loss }
}
