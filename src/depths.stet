// Works out the depths at which a new burial fits in a grave, taking its records at their word.
import ./cemetery { Burial, Kind, Listing, Rules }

// The undisturbed ground runs from the surface down to `depth`, where it meets either the
// shallowest burial or the bottom of the grave.
pub data Room { depth: Int, above: Burial? }

// A new burial's base may lie at any depth from `least` to `most`.
pub data Place { least: Int, most: Int }

// Places are listed from the shallowest down.
pub type Fit = at(List<Place>) | too_shallow

// The offered depths at which new ashes would take the room that a grave still has for a coffin.
pub type SpaceLoss = shallower_than(depth: Int) | at_any_depth

// Whether digging down to `depth` stays inside the grave and reaches nobody's remains.
pub spec fn is_clear_to(depth: Int, listing: Listing, burials: [Burial], rules: Rules) -> Bool {
  depth <= listing.dug_depth and every burial in burials { depth <= burial.top(rules) }
}

pub spec fn depth_needed(kind: Kind, rules: Rules) -> Int {
  match kind {
    :coffin => rules.coffin.height + rules.coffin.cover
    :ashes => rules.ashes.height + rules.ashes.cover
  }
}

// Whether a new burial may have its base at `depth`.
pub spec fn fits_at(
  depth: Int,
  kind: Kind,
  listing: Listing,
  burials: [Burial],
  rules: Rules,
) -> Bool {
  depth >= depth_needed(kind, rules) and is_clear_to(depth, listing, burials, rules)
}

// Whether it fits at some depth.
pub spec fn has_depth_for(kind: Kind, listing: Listing, burials: [Burial], rules: Rules) -> Bool {
  is_clear_to(depth_needed(kind, rules), listing, burials, rules)
}

pub spec fn is_offered(depth: Int, places: [Place]) -> Bool {
  any place in places { place.least <= depth <= place.most }
}

// Whether the places have every depth at which the burial fits, and no other.
pub spec fn are_places_for(
  places: [Place],
  kind: Kind,
  listing: Listing,
  burials: [Burial],
  rules: Rules,
) -> Bool {
  places.size > 0 and (every place in places { place.least <= place.most }) and every depth: Int {
    is_offered(depth, places) == fits_at(depth, kind, listing, burials, rules)
  }
}

// Whether there would be depth for a coffin once ashes lay at `depth`. Dates play no part in that.
pub spec fn keeps_coffin_space(
  depth: Int,
  listing: Listing,
  burials: [Burial],
  rules: Rules,
) -> Bool {
  every urn: Burial {
    if urn.kind is :ashes and urn.depth == depth {
      has_depth_for(:coffin, listing, burials + [urn], rules)
    }
  }
}

// Whether a loss, or the lack of one, tells just which offered depths keep the room for a coffin.
pub spec fn is_loss_at(
  loss: SpaceLoss?,
  places: [Place],
  listing: Listing,
  burials: [Burial],
  rules: Rules,
) -> Bool {
  (every depth: Int {
    if is_offered(depth, places) {
      keeps_coffin_space(depth, listing, burials, rules) == match loss {
        none => true
        some(:shallower_than(least)) => depth >= least
        some(:at_any_depth) => false
      }
    }
  })
    and if loss is some(:shallower_than(least)) {
      is_offered(least, places) and any place in places { place.least < least }
    }
}

// Whether a Room is all of the clear ground, and names what lies under it.
pub spec fn Room.is_true_of(self, listing: Listing, burials: [Burial], rules: Rules) -> Bool {
  is_clear_to(@depth, listing, burials, rules) and match @above {
    some(burial) => burials.has(burial) and burial.top(rules) == @depth
    none => @depth == listing.dug_depth
  }
}

// The shallowest depth for the base of a new burial. The sum of two rules may not fit in an Int.
pub fn least_depth(kind: Kind, rules: Rules) -> i128 {
  claim result == depth_needed(kind, rules)

  space = rules.space(kind)
  i128(space.height) + space.cover
}

pub fn room_in(listing: Listing, burials: [Burial], rules: Rules) -> Room {
  claim result.is_true_of(listing, burials, rules)
  claim not is_clear_to(result.depth + 1, listing, burials, rules)

  match burials.min_by(burial => burial.top(rules)) {
    some(shallowest) if shallowest.top(rules) < listing.dug_depth => Room {
      depth: shallowest.top(rules),
      above: shallowest,
    }
    _ => Room { depth: listing.dug_depth, above: none }
  }
}

pub fn fit(kind: Kind, room: Room, rules: Rules) -> Fit {
  least = least_depth(kind, rules)
  if least > room.depth {
    :too_shallow
  } else {
    :at([Place { least: Int(least), most: room.depth }])
  }
}

// `places` are those offered for ashes, in a grave that has depth for a coffin.
pub fn space_loss(places: [Place], rules: Rules) -> SpaceLoss? {
  under_a_coffin = least_depth(:coffin, rules) + rules.ashes.height
  if places.all(place => place.least >= under_a_coffin) { return none }

  deep_enough = places.first_where(place => place.most >= under_a_coffin) else return :at_any_depth
  :shallower_than(max(deep_enough.least, Int(under_a_coffin)))
}
