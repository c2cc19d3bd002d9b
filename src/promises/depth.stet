// Promises about the depths that are offered, and about urns that share a level or are lifted.
part of promises

// This works out a burial's top for itself, so as not to share a slip in `Burial.top`.
spec fn is_above(depth: Int, burial: Burial, rules: Rules) -> Bool {
  height = if burial.kind is :coffin { rules.coffin.height } else { rules.ashes.height }
  depth + height <= burial.depth
}

// A gravedigger may pick any depth that the report gives.
pub proof fn every_offered_depth_is_safe(grave: Grave, rules: Rules, date: Date, depth: Int) {
  claim if judge(grave, rules, date) is :assessed(assessment) {
    every (answer, space) in [(assessment.coffin, rules.coffin), (assessment.ashes, rules.ashes)] {
      if answer is :yes(places) {
        every place in places {
          place.least <= place.most
            and if place.least <= depth <= place.most {
              depth - space.height >= space.cover
                and (every listing in grave.listings { depth <= listing.dug_depth })
                and every burial in grave.burials {
                  is_above(depth, burial, rules)
                    or (place.way is :beside(_) and burial.kind is :ashes and depth <= burial.depth)
                    or (place.way is :after_lifting(urns)
                      and burial.kind is :ashes
                      and urns.has(burial))
                }
            }
        }
      }
    }
  }
}

// The report says "no burial is on record" when nothing is named below the free ground.
pub proof fn a_used_grave_is_never_called_empty(grave: Grave, rules: Rules, date: Date) {
  claim if judge(grave, rules, date) is :assessed(assessment) {
    (assessment.room.above is none) == (grave.burials.size == 0)
  }
}

spec fn offers_lifting(verdict: Verdict, place: Place) -> Bool {
  verdict is :assessed(assessment)
    and assessment.coffin is :yes(places)
    and places.has(place)
    and place.way is :after_lifting(_)
}

// The urns that are named are all those that have no coffin over them, in the file's order.
pub proof fn only_uncovered_urns_are_lifted(grave: Grave, rules: Rules, date: Date, place: Place) {
  require offers_lifting(judge(grave, rules, date), place)
  claim rules.lift_urns
  claim place.way is :after_lifting(urns)
    and urns
      == grave.burials.filter(urn => urn.kind is :ashes and has_no_coffin_over(urn, grave.burials))

  liftable_means_uncovered(grave.listings[0], grave.burials, rules)
}

// However shallow the new coffin is laid, the ground over it has a place for each lifted urn.
pub proof fn lifted_urns_can_go_back(grave: Grave, rules: Rules, date: Date, place: Place) {
  require offers_lifting(judge(grave, rules, date), place)

  spec levels = (place.least - rules.coffin.height - rules.ashes.cover) / rules.ashes.height
  claim place.way is :after_lifting(urns) and levels * rules.urns_per_level >= urns.size
}

// Wherever ashes are offered, the urns that they'd be level with leave them a place.
pub proof fn no_level_is_overfilled(grave: Grave, rules: Rules, date: Date, depth: Int) {
  claim if judge(grave, rules, date) is :assessed(assessment)
      and assessment.ashes is :yes(places)
      and (any place in places { place.least <= depth <= place.most }) {
    grave.burials.count(
      urn => urn.kind is :ashes and (urn.depth - depth).abs() < rules.ashes.height
    ) < rules.urns_per_level
  }
}

// A cemetery that hasn't adopted the rules for urns never has one moved, or put beside another.
pub proof fn urns_are_left_alone_by_default(grave: Grave, rules: Rules, date: Date) {
  claim if rules.urns_per_level == 1
      and not rules.lift_urns
      and judge(grave, rules, date) is :assessed(assessment) {
    every answer in [assessment.coffin, assessment.ashes] {
      match answer {
        :yes(places) =>
          places is [place] and place.way is :on_top and place.most == assessment.room.depth
        :no(obstacles) => every obstacle in obstacles {
          obstacle is :tenure | :rest | :depth(:plain)
        }
      }
    }
  }
}
