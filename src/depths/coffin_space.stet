// Whether new ashes would take the last room that a grave has for a coffin.
part of depths

// The offered depths at which new ashes would take the room that a grave still has for a coffin.
pub type SpaceLoss = shallower_than(depth: Int) | at_any_depth

// `places` are those offered for ashes, in a grave that has depth for a coffin.
pub fn space_loss(
  places: [Place],
  listing: Listing,
  burials: [Burial],
  rules: Rules,
) -> SpaceLoss? {
  claim if are_places_for(places, :ashes, listing, burials, rules) {
    is_loss_at(result, places, listing, burials, rules)
  }

  prove every depth: Int {
    if fits_at(depth, :ashes, listing, burials, rules) {
      keeps_coffin_space(depth, listing, burials, rules)
        == fits_above_or_under(depth, listing, burials, rules)
    }
  } by {
    coffin_space_after(depth, listing, burials, rules)
  }

  // Wherever the new urn goes, it would be one more to lift.
  if rules.lift_urns {
    floor = floor_of(listing, burials, rules)
    if least_depth_under(urns_above(floor, burials, rules).size + 1, rules) <= floor { return none }
  }

  under_a_coffin = least_depth(:coffin, rules) + rules.ashes.height
  if places.all(place => place.least >= under_a_coffin) { return none }

  deep_enough = places.first_where(place => place.most >= under_a_coffin) else return :at_any_depth
  :shallower_than(max(deep_enough.least, Int(under_a_coffin)))
}

// Whether there would be depth for a coffin once ashes lay at `depth`. Dates play no part in that.
pub spec fn keeps_coffin_space(
  depth: Int,
  listing: Listing,
  burials: [Burial],
  rules: Rules,
) -> Bool {
  every urn: Burial {
    if urn.kind is :ashes and urn.depth == depth {
      has_depth_for(:coffin, listing, burials + [urn], rules)
    }
  }
}

// Whether a loss, or the lack of one, tells just which offered depths keep the room for a coffin.
pub spec fn is_loss_at(
  loss: SpaceLoss?,
  places: [Place],
  listing: Listing,
  burials: [Burial],
  rules: Rules,
) -> Bool {
  (every depth: Int {
    if is_offered(depth, places) {
      keeps_coffin_space(depth, listing, burials, rules) == match loss {
        none => true
        some(:shallower_than(least)) => depth >= least
        some(:at_any_depth) => false
      }
    }
  })
    and if loss is some(:shallower_than(least)) {
      is_offered(least, places) and any place in places { place.least < least }
    }
}
