// The harm that must never happen, stated from a family's side. These claims deliberately use none
// of the terms in which the rules themselves are claimed.
import time { Date }
import ./cemetery { Burial, Grave, Kind, Record, Rules }
import ./depths { Place, has_no_coffin_over, liftable_means_uncovered }
import ./names { are_alike, is_same_grave }
import ./periods { has_lain }
import ./records { are_records_of, has_burials_or_counts, holds_both_files }
import ./register { Register, a_record_reaches_its_grave, is_gathered_from, is_in_graves_file }
import ./review { Verdict, judge }
import ./sheet { Table, TableRow, cell_under, is_filled, is_table_of }

spec fn offers(verdict: Verdict, kind: Kind) -> Bool {
  verdict is :assessed(assessment)
    and (if kind is :coffin { assessment.coffin } else { assessment.ashes }) is :yes(_)
}

pub proof fn nothing_is_offered_without_the_right_to_bury(grave: Grave, rules: Rules, date: Date) {
  claim if any kind: Kind { offers(judge(grave, rules, date), kind) } {
    grave.bad_cells.size == 0 and grave.listings.size == 1 and every listing in grave.listings {
      date >= listing.tenure.start and if listing.tenure.end is :last_day(last) { date <= last }
    }
  }
}

// The rules find a rest's end by its anniversary. This counts days, so as not to share a slip
// there.
spec fn has_rested_in_days(buried: Date, rules: Rules, date: Date) -> Bool {
  time.days_between(buried, date) >= 365 * rules.rest_years
}

spec fn no_coffin_is_resting(grave: Grave, rules: Rules, date: Date) -> Bool {
  every burial in grave.burials {
    if burial.kind is :coffin { has_rested_in_days(burial.date, rules, date) }
  }
}

proof fn a_year_has_365_days(buried: Date, rules: Rules, date: Date) {
  claim if has_lain(buried, rules.rest_years, date) { has_rested_in_days(buried, rules, date) }
}

proof fn a_rest_has_all_its_days(grave: Grave, rules: Rules, date: Date) {
  claim every burial in grave.burials {
    if has_lain(burial.date, rules.rest_years, date) {
      has_rested_in_days(burial.date, rules, date)
    }
  } by {
    a_year_has_365_days(burial.date, rules, date)
  }
}

pub proof fn no_coffin_is_disturbed_early(grave: Grave, rules: Rules, date: Date) {
  claim if offers(judge(grave, rules, date), :coffin) { no_coffin_is_resting(grave, rules, date) }

  a_rest_has_all_its_days(grave, rules, date)
}

// A date that can't be right may hide a recent burial, so no offer depends on one.
pub proof fn no_offer_relies_on_an_impossible_date(grave: Grave, rules: Rules, date: Date) {
  claim if any kind: Kind { offers(judge(grave, rules, date), kind) } {
    every burial in grave.burials {
      burial.date <= date and if rules.opened_on is some(opened) { opened <= burial.date }
    }
  }
}

// Depths that can't be centimetres may hide a full grave, so nothing is offered or promised on
// them.
pub proof fn no_offer_relies_on_an_impossible_depth(grave: Grave, rules: Rules, date: Date) {
  claim if judge(grave, rules, date) is :assessed(_) {
    (every listing in grave.listings { listing.dug_depth <= 500 })
      and every burial in grave.burials { burial.depth <= 500 }
  }
}

// This works out a burial's top for itself, so as not to share a slip in `Burial.top`.
spec fn is_above(depth: Int, burial: Burial, rules: Rules) -> Bool {
  height = if burial.kind is :coffin { rules.coffin.height } else { rules.ashes.height }
  depth + height <= burial.depth
}

// A gravedigger may pick any depth that the report gives.
pub proof fn every_offered_depth_is_safe(grave: Grave, rules: Rules, date: Date, depth: Int) {
  claim if judge(grave, rules, date) is :assessed(assessment) {
    every (answer, space) in [(assessment.coffin, rules.coffin), (assessment.ashes, rules.ashes)] {
      if answer is :yes(places) {
        every place in places {
          place.least <= place.most
            and if place.least <= depth <= place.most {
              depth - space.height >= space.cover
                and (every listing in grave.listings { depth <= listing.dug_depth })
                and every burial in grave.burials {
                  is_above(depth, burial, rules)
                    or (place.way is :beside(_) and burial.kind is :ashes and depth <= burial.depth)
                    or (place.way is :after_lifting(urns)
                      and burial.kind is :ashes
                      and urns.has(burial))
                }
            }
        }
      }
    }
  }
}

spec fn offers_lifting(verdict: Verdict, place: Place) -> Bool {
  verdict is :assessed(assessment)
    and assessment.coffin is :yes(places)
    and places.has(place)
    and place.way is :after_lifting(_)
}

// The urns that are named are all those that have no coffin over them, in the file's order.
pub proof fn only_uncovered_urns_are_lifted(grave: Grave, rules: Rules, date: Date, place: Place) {
  require offers_lifting(judge(grave, rules, date), place)
  claim rules.lift_urns
  claim place.way is :after_lifting(urns)
    and urns
      == grave.burials.filter(urn => urn.kind is :ashes and has_no_coffin_over(urn, grave.burials))

  liftable_means_uncovered(grave.listings[0], grave.burials, rules)
}

// However shallow the new coffin is laid, the ground over it has a place for each lifted urn.
pub proof fn lifted_urns_can_go_back(grave: Grave, rules: Rules, date: Date, place: Place) {
  require offers_lifting(judge(grave, rules, date), place)

  spec levels = (place.least - rules.coffin.height - rules.ashes.cover) / rules.ashes.height
  claim place.way is :after_lifting(urns) and levels * rules.urns_per_level >= urns.size
}

// Wherever ashes are offered, the urns that they'd be level with leave them a place.
pub proof fn no_level_is_overfilled(grave: Grave, rules: Rules, date: Date, depth: Int) {
  claim if judge(grave, rules, date) is :assessed(assessment)
      and assessment.ashes is :yes(places)
      and (any place in places { place.least <= depth <= place.most }) {
    grave.burials.count(
      urn => urn.kind is :ashes and (urn.depth - depth).abs() < rules.ashes.height
    ) < rules.urns_per_level
  }
}

// A cemetery that hasn't adopted the rules for urns never has one moved, or put beside another.
pub proof fn urns_are_left_alone_by_default(grave: Grave, rules: Rules, date: Date) {
  claim if rules.urns_per_level == 1
      and not rules.lift_urns
      and judge(grave, rules, date) is :assessed(assessment) {
    every answer in [assessment.coffin, assessment.ashes] {
      match answer {
        :yes(places) =>
          places is [place] and place.way is :on_top and place.most == assessment.room.depth
        :no(obstacles) => every obstacle in obstacles {
          obstacle is :tenure | :rest | :depth(:plain)
        }
      }
    }
  }
}

// A family that's told to wait for the rest to end isn't then told to wait again.
pub proof fn the_wait_ends_on_the_day_given(grave: Grave, rules: Rules, asked: Date, later: Date) {
  claim if judge(grave, rules, asked) is :assessed(first)
      and first.rest is :running(_, some(day_given))
      and judge(grave, rules, later) is :assessed(second) {
    (second.coffin is :no(obstacles) and obstacles.has(:rest)) == (later < day_given)
  }
}

spec fn promises_later(verdict: Verdict, kind: Kind, day: Date) -> Bool {
  verdict is :assessed(assessment) and assessment.promises(kind, day)
}

// A family that comes back on the day that it was promised isn't turned away.
pub proof fn a_promised_day_is_kept(
  grave: Grave,
  rules: Rules,
  asked: Date,
  kind: Kind,
  day: Date,
) {
  require promises_later(judge(grave, rules, asked), kind, day)
  claim asked < day and offers(judge(grave, rules, day), kind)
}

// Whether it's for a coffin or for ashes, the day is within the tenure and after every rest.
pub proof fn a_promised_day_wrongs_nobody(grave: Grave, rules: Rules, asked: Date) {
  claim if judge(grave, rules, asked) is :assessed(assessment) and assessment.later is some(later) {
    (every listing in grave.listings {
      later.from >= listing.tenure.start
        and if listing.tenure.end is :last_day(last) { later.from <= last }
    }) and no_coffin_is_resting(grave, rules, later.from)
  }

  if judge(grave, rules, asked) is :assessed(assessment) and assessment.later is some(later) {
    prove assessment.promises(later.kinds[0], later.from)
    a_rest_has_all_its_days(grave, rules, later.from)
  }
}

// The report says "no burial is on record" when nothing is named below the free ground.
pub proof fn a_used_grave_is_never_called_empty(grave: Grave, rules: Rules, date: Date) {
  claim if judge(grave, rules, date) is :assessed(assessment) {
    (assessment.room.above is none) == (grave.burials.size == 0)
  }
}

// Whether a row of the burials file is ashes, or else has lain for the whole rest.
spec fn needs_no_more_rest(row: TableRow, header: TableRow, rules: Rules, date: Date) -> Bool {
  cell_under("kind", header.cells, row.cells) is some(kind)
    and cell_under("date", header.cells, row.cells) is some(day)
    and Date.parse(day) is some(buried)
    and (kind.equals_no_case_ascii("ashes") or has_rested_in_days(buried, rules, date))
}

spec fn names_grave(row: TableRow, header: TableRow, grave: Grave) -> Bool {
  is_filled(row.cells)
    and cell_under("grave", header.cells, row.cells) is some(name)
    and is_same_grave(name, grave.name)
}

// A lost row would be the quietest way to a wrong approval, so this starts from the file's text.
// It holds for the full report, and for one on chosen graves.
pub proof fn no_coffin_in_the_file_is_overlooked(
  register: Register,
  graves: Str,
  burials: Str,
  asked: [Text],
  rules: Rules,
  date: Date,
  grave: Grave,
) {
  require holds_both_files(register, graves, burials)
  require register.graves().has(grave) or register.select(asked).has(grave)
  require offers(judge(grave, rules, date), :coffin)
  claim any table: Table {
    is_table_of(burials, table) and every row in table.rows {
      if names_grave(row, table.header, grave) {
        needs_no_more_rest(row, table.header, rules, date)
      }
    }
  }

  no_coffin_is_disturbed_early(grave, rules, date)
  prove is_gathered_from(grave, register.records)
  prove every table: Table {
    every split in 0..=register.records.size {
      if are_records_of(register.records[split..], :burials, table.header.cells, table.rows) {
        every row in table.rows {
          if names_grave(row, table.header, grave) {
            needs_no_more_rest(row, table.header, rules, date)
          }
        }
      }
    }
  } by {
    prove every row in table.rows {
      if names_grave(row, table.header, grave) {
        needs_no_more_rest(row, table.header, rules, date)
      }
    } by {
      filled = table.rows.filter(other => is_filled(other.cells))
      prove filled.has(row)
      if filled.find(row) is some(at) {
        record = register.records[split..][at]
        prove register.records.has(record)
        a_record_reaches_its_grave(record, register.records, grave)
        prove record.content is :burial(burial) and grave.burials.has(burial)
      }
    }
  }
}

// If an export lost every burial, only a grave that's stated to be empty is offered. main claims
// that it makes no report without the first of these conditions.
pub proof fn no_offer_relies_on_an_empty_file(
  register: Register,
  asked: [Text],
  rules: Rules,
  date: Date,
  grave: Grave,
) {
  require has_burials_or_counts(register.records)
  require every record in register.records { record.is_from_graves_file() }
  require register.graves().has(grave) or register.select(asked).has(grave)

  claim if any kind: Kind { offers(judge(grave, rules, date), kind) } {
    grave.listings is [listing] and listing.burial_count == 0
  }

  prove is_gathered_from(grave, register.records)
}

// Any row under a name like an offered grave's is accounted for, as its own or another listed
// grave's. That holds whether or not the row can be read, and for a report on chosen graves.
pub proof fn no_stray_burial_may_be_in_an_offered_grave(
  register: Register,
  asked: [Text],
  rules: Rules,
  date: Date,
  grave: Grave,
  record: Record,
) {
  require register.graves().has(grave) or register.select(asked).has(grave)
  require register.records.has(record), are_alike(record.name, grave.name)

  claim if any kind: Kind { offers(judge(grave, rules, date), kind) } {
    is_in_graves_file(record.name, register.records)
  }

  prove is_gathered_from(grave, register.records)
  prove if grave.listings.size > 0 { is_in_graves_file(grave.name, register.records) }
}
