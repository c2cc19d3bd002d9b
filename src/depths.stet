// Works out the depths at which a new burial fits in a grave, taking its records at their word.
import time { Date }
import ./cemetery { Burial, Kind, Listing, Rules }

part depths/sharing, depths/lifting, depths/coffin_space, proofs/depths

// The undisturbed ground runs from the surface down to `depth`, where it meets either the
// shallowest burial or the bottom of the grave.
pub data Room { depth: Int, above: Burial? }

// A new burial goes over all that's there, on a level that has some urns, or under lifted ones.
pub type Way = on_top | beside(urns: Size) | after_lifting(urns: List<Burial>)

// A new burial's base may lie at any depth from `least` to `most`.
pub data Place { least: Int, most: Int, way: Way }

// What more there is to say when a burial has too little depth.
pub type Shortage = plain | full_level | despite_lifting

// Places are listed from the shallowest down.
pub type Fit = at(List<Place>) | too_shallow(Shortage)

// Returns the one range of depths at which a coffin fits: over all that's there, or failing that,
// under lifted urns. If there's none, it says whether lifting was tried. `room` is from `room_in`.
pub fn fit_coffin(room: Room, listing: Listing, burials: [Burial], rules: Rules) -> Fit {
  if place_on_top(:coffin, room, rules) is some(place) { return :at([place]) }
  if not rules.lift_urns { return :too_shallow(:plain) }

  floor = floor_of(listing, burials, rules)
  urns = urns_above(floor, burials, rules)
  if urns.is_empty() { return :too_shallow(:plain) }

  least = least_depth_under(urns.size, rules)
  if least > floor { return :too_shallow(:despite_lifting) }
  :at([Place { least: Int(least), most: floor, way: :after_lifting(urns) }])
}

// Returns each place in which ashes fit: a range of depths over all that's there, the top level's
// depth, or both. If there's none, it says whether a shared top level is full.
pub fn fit_ashes(room: Room, listing: Listing, burials: [Burial], rules: Rules) -> Fit {
  var places = List<Place>(), shortage = Shortage.plain
  if place_on_top(:ashes, room, rules) is some(place) { places.push(place) }
  if rules.urns_per_level > 1 and top_level(listing, burials, rules) is some(level) {
    if level.urns >= rules.urns_per_level {
      shortage = :full_level
    } else if level.depth >= least_depth(:ashes, rules) {
      places.push(Place { least: level.depth, most: level.depth, way: :beside(level.urns) })
    }
  }

  if places.is_empty() { :too_shallow(shortage) } else { :at(places) }
}

pub fn room_in(listing: Listing, burials: [Burial], rules: Rules) -> Room {
  claim result.is_true_of(listing, burials, rules)
  claim not is_clear_to(result.depth + 1, listing, burials, rules)

  match burials.min_by(burial => burial.top(rules)) {
    some(shallowest) if shallowest.top(rules) < listing.dug_depth => Room {
      depth: shallowest.top(rules),
      above: shallowest,
    }
    _ => Room { depth: listing.dug_depth, above: none }
  }
}

// The shallowest depth for the base of a new burial. The sum of two rules may not fit in an Int.
pub fn least_depth(kind: Kind, rules: Rules) -> i128 {
  claim result == depth_needed(kind, rules)

  space = rules.space(kind)
  i128(space.height) + space.cover
}

fn place_on_top(kind: Kind, room: Room, rules: Rules) -> Place? {
  least = least_depth(kind, rules)
  if least > room.depth { return none }
  Place { least: Int(least), most: room.depth, way: :on_top }
}

// The top of the shallowest coffin, or else the bottom of the grave.
fn floor_of(listing: Listing, burials: [Burial], rules: Rules) -> Int {
  claim every depth: Int {
    is_over_coffins(depth, listing, burials, rules) == (depth <= result)
  }

  var floor: Int = listing.dug_depth
  for burial in burials {
    if burial.kind is :coffin { floor = min(floor, burial.top(rules)) }
  }

  floor
}

// The rest of this file defines the terms in which claims say what fits.

// Whether digging down to `depth` stays inside the grave and reaches nobody's remains.
pub spec fn is_clear_to(depth: Int, listing: Listing, burials: [Burial], rules: Rules) -> Bool {
  depth <= listing.dug_depth and every burial in burials { depth <= burial.top(rules) }
}

// The same as `is_clear_to`, if there were no urns.
spec fn is_over_coffins(depth: Int, listing: Listing, burials: [Burial], rules: Rules) -> Bool {
  depth <= listing.dug_depth
    and every burial in burials { burial.kind is :ashes or depth <= burial.top(rules) }
}

pub spec fn depth_needed(kind: Kind, rules: Rules) -> Int {
  match kind {
    :coffin => rules.coffin.height + rules.coffin.cover
    :ashes => rules.ashes.height + rules.ashes.cover
  }
}

// Whether a Room is all of the clear ground, and names what lies under it.
pub spec fn Room.is_true_of(self, listing: Listing, burials: [Burial], rules: Rules) -> Bool {
  is_clear_to(@depth, listing, burials, rules) and match @above {
    some(burial) => burials.has(burial) and burial.top(rules) == @depth
    none => @depth == listing.dug_depth
  }
}

// Whether a new burial may have its base at `depth`.
pub spec fn fits_at(
  depth: Int,
  kind: Kind,
  listing: Listing,
  burials: [Burial],
  rules: Rules,
) -> Bool {
  (depth >= depth_needed(kind, rules) and is_clear_to(depth, listing, burials, rules))
    or (kind is :ashes and fits_beside(depth, listing, burials, rules))
    or (kind is :coffin and fits_after_lifting(depth, listing, burials, rules))
}

// Whether it fits at some depth.
pub spec fn has_depth_for(kind: Kind, listing: Listing, burials: [Burial], rules: Rules) -> Bool {
  under_urns = depth_needed_under(liftable(listing, burials, rules).size, rules)
  is_clear_to(depth_needed(kind, rules), listing, burials, rules)
    or (kind is :ashes and any urn in burials { fits_beside(urn.depth, listing, burials, rules) })
    or (kind is :coffin and fits_after_lifting(under_urns, listing, burials, rules))
}

pub spec fn shortage_for(
  kind: Kind,
  listing: Listing,
  burials: [Burial],
  rules: Rules,
) -> Shortage {
  if kind is :ashes and rules.urns_per_level > 1 and has_full_top_level(listing, burials, rules) {
    :full_level
  } else if kind is :coffin and is_lifting_tried(listing, burials, rules) {
    :despite_lifting
  } else {
    :plain
  }
}

pub spec fn is_offered(depth: Int, places: [Place]) -> Bool {
  any place in places { place.least <= depth <= place.most }
}

// Whether the burial fits all through a place, in the way that it says.
spec fn Place.is_true_of(
  self,
  kind: Kind,
  listing: Listing,
  burials: [Burial],
  rules: Rules,
) -> Bool {
  @least <= @most and match @way {
    :on_top => @least == depth_needed(kind, rules) and is_clear_to(@most, listing, burials, rules)
    :beside(urns) => kind is :ashes
      and @least == @most
      and fits_beside(@most, listing, burials, rules)
      and urns == urns_overlapping(@most, burials, rules)
    :after_lifting(urns) => kind is :coffin
      and urns == liftable(listing, burials, rules)
      and fits_after_lifting(@least, listing, burials, rules)
      and fits_after_lifting(@most, listing, burials, rules)
  }
}

// Whether the places have every depth at which the burial fits, and no other, in order.
pub spec fn are_places_for(
  places: [Place],
  kind: Kind,
  listing: Listing,
  burials: [Burial],
  rules: Rules,
) -> Bool {
  places.size > 0
    and (every j in 0..places.size {
      every i in 0..j { places[i].most < places[j].least }
    })
    and (every place in places { place.is_true_of(kind, listing, burials, rules) })
    and every depth: Int {
      is_offered(depth, places) == fits_at(depth, kind, listing, burials, rules)
    }
}
