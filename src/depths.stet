// Works out the depths at which a new burial fits in a grave, taking its records at their word.
import time { Date }
import ./cemetery { Burial, Kind, Listing, Rules }

part proofs/depths

// The undisturbed ground runs from the surface down to `depth`, where it meets either the
// shallowest burial or the bottom of the grave.
pub data Room { depth: Int, above: Burial? }

// A new burial goes over all that's there, on a level that has some urns, or under lifted ones.
pub type Way = on_top | beside(urns: Size) | after_lifting(urns: List<Burial>)

// A new burial's base may lie at any depth from `least` to `most`.
pub data Place { least: Int, most: Int, way: Way }

// What more there is to say when a burial has too little depth.
pub type Shortage = plain | full_level | despite_lifting

// Places are listed from the shallowest down.
pub type Fit = at(List<Place>) | too_shallow(Shortage)

// The offered depths at which new ashes would take the room that a grave still has for a coffin.
pub type SpaceLoss = shallower_than(depth: Int) | at_any_depth

// Whether digging down to `depth` stays inside the grave and reaches nobody's remains.
pub spec fn is_clear_to(depth: Int, listing: Listing, burials: [Burial], rules: Rules) -> Bool {
  depth <= listing.dug_depth and every burial in burials { depth <= burial.top(rules) }
}

pub spec fn depth_needed(kind: Kind, rules: Rules) -> Int {
  match kind {
    :coffin => rules.coffin.height + rules.coffin.cover
    :ashes => rules.ashes.height + rules.ashes.cover
  }
}

// The same as `is_clear_to`, if there were no urns.
spec fn is_over_coffins(depth: Int, listing: Listing, burials: [Burial], rules: Rules) -> Bool {
  depth <= listing.dug_depth
    and every burial in burials { burial.kind is :ashes or depth <= burial.top(rules) }
}

// Whether the shallowest burial is an urn at `depth`.
spec fn is_top_level(depth: Int, listing: Listing, burials: [Burial], rules: Rules) -> Bool {
  (any urn in burials { urn.kind is :ashes and urn.depth == depth })
    and (every urn in burials { urn.kind is :coffin or depth <= urn.depth })
    and is_over_coffins(depth, listing, burials, rules)
}

spec fn urns_overlapping(depth: Int, burials: [Burial], rules: Rules) -> Int {
  burials.count(
    urn => urn.kind is :ashes and urn.top(rules) < depth and depth - rules.ashes.height < urn.depth
  )
}

spec fn fits_beside(depth: Int, listing: Listing, burials: [Burial], rules: Rules) -> Bool {
  is_top_level(depth, listing, burials, rules)
    and urns_overlapping(depth, burials, rules) < rules.urns_per_level
    and depth >= depth_needed(:ashes, rules)
}

spec fn has_full_top_level(listing: Listing, burials: [Burial], rules: Rules) -> Bool {
  any urn in burials {
    is_top_level(urn.depth, listing, burials, rules)
      and urns_overlapping(urn.depth, burials, rules) >= rules.urns_per_level
  }
}

// The urns that are above the shallowest coffin, or else above the bottom of the grave.
spec fn liftable(listing: Listing, burials: [Burial], rules: Rules) -> [Burial] {
  burials.filter(
    urn => urn.kind is :ashes and is_over_coffins(urn.top(rules) + 1, listing, burials, rules)
  )
}

spec fn depth_needed_under(urns: Int, rules: Rules) -> Int {
  levels = urns.ceil_div(rules.urns_per_level)
  rules.coffin.height + max(rules.coffin.cover, levels * rules.ashes.height + rules.ashes.cover)
}

spec fn is_lifting_tried(listing: Listing, burials: [Burial], rules: Rules) -> Bool {
  rules.lift_urns
    and not is_clear_to(depth_needed(:coffin, rules), listing, burials, rules)
    and liftable(listing, burials, rules).size > 0
}

spec fn fits_after_lifting(depth: Int, listing: Listing, burials: [Burial], rules: Rules) -> Bool {
  is_lifting_tried(listing, burials, rules)
    and depth >= depth_needed_under(liftable(listing, burials, rules).size, rules)
    and is_over_coffins(depth, listing, burials, rules)
}

// Whether a new burial may have its base at `depth`.
pub spec fn fits_at(
  depth: Int,
  kind: Kind,
  listing: Listing,
  burials: [Burial],
  rules: Rules,
) -> Bool {
  (depth >= depth_needed(kind, rules) and is_clear_to(depth, listing, burials, rules))
    or (kind is :ashes and fits_beside(depth, listing, burials, rules))
    or (kind is :coffin and fits_after_lifting(depth, listing, burials, rules))
}

// Whether it fits at some depth.
pub spec fn has_depth_for(kind: Kind, listing: Listing, burials: [Burial], rules: Rules) -> Bool {
  under_urns = depth_needed_under(liftable(listing, burials, rules).size, rules)
  is_clear_to(depth_needed(kind, rules), listing, burials, rules)
    or (kind is :ashes and any urn in burials { fits_beside(urn.depth, listing, burials, rules) })
    or (kind is :coffin and fits_after_lifting(under_urns, listing, burials, rules))
}

pub spec fn shortage_for(
  kind: Kind,
  listing: Listing,
  burials: [Burial],
  rules: Rules,
) -> Shortage {
  if kind is :ashes and rules.urns_per_level > 1 and has_full_top_level(listing, burials, rules) {
    :full_level
  } else if kind is :coffin and is_lifting_tried(listing, burials, rules) {
    :despite_lifting
  } else {
    :plain
  }
}

pub spec fn is_offered(depth: Int, places: [Place]) -> Bool {
  any place in places { place.least <= depth <= place.most }
}

// Whether the burial fits all through a place, in the way that it says.
spec fn Place.is_true_of(
  self,
  kind: Kind,
  listing: Listing,
  burials: [Burial],
  rules: Rules,
) -> Bool {
  @least <= @most and match @way {
    :on_top => @least == depth_needed(kind, rules) and is_clear_to(@most, listing, burials, rules)
    :beside(urns) => kind is :ashes
      and @least == @most
      and fits_beside(@most, listing, burials, rules)
      and urns == urns_overlapping(@most, burials, rules)
    :after_lifting(urns) => kind is :coffin
      and urns == liftable(listing, burials, rules)
      and fits_after_lifting(@least, listing, burials, rules)
      and fits_after_lifting(@most, listing, burials, rules)
  }
}

// Whether the places have every depth at which the burial fits, and no other, in order.
pub spec fn are_places_for(
  places: [Place],
  kind: Kind,
  listing: Listing,
  burials: [Burial],
  rules: Rules,
) -> Bool {
  places.size > 0
    and (every j in 0..places.size {
      every i in 0..j { places[i].most < places[j].least }
    })
    and (every place in places { place.is_true_of(kind, listing, burials, rules) })
    and every depth: Int {
      is_offered(depth, places) == fits_at(depth, kind, listing, burials, rules)
    }
}

// Whether there would be depth for a coffin once ashes lay at `depth`. Dates play no part in that.
pub spec fn keeps_coffin_space(
  depth: Int,
  listing: Listing,
  burials: [Burial],
  rules: Rules,
) -> Bool {
  every urn: Burial {
    if urn.kind is :ashes and urn.depth == depth {
      has_depth_for(:coffin, listing, burials + [urn], rules)
    }
  }
}

// Whether a loss, or the lack of one, tells just which offered depths keep the room for a coffin.
pub spec fn is_loss_at(
  loss: SpaceLoss?,
  places: [Place],
  listing: Listing,
  burials: [Burial],
  rules: Rules,
) -> Bool {
  (every depth: Int {
    if is_offered(depth, places) {
      keeps_coffin_space(depth, listing, burials, rules) == match loss {
        none => true
        some(:shallower_than(least)) => depth >= least
        some(:at_any_depth) => false
      }
    }
  })
    and if loss is some(:shallower_than(least)) {
      is_offered(least, places) and any place in places { place.least < least }
    }
}

// Whether a Room is all of the clear ground, and names what lies under it.
pub spec fn Room.is_true_of(self, listing: Listing, burials: [Burial], rules: Rules) -> Bool {
  is_clear_to(@depth, listing, burials, rules) and match @above {
    some(burial) => burials.has(burial) and burial.top(rules) == @depth
    none => @depth == listing.dug_depth
  }
}

// The shallowest depth for the base of a new burial. The sum of two rules may not fit in an Int.
pub fn least_depth(kind: Kind, rules: Rules) -> i128 {
  claim result == depth_needed(kind, rules)

  space = rules.space(kind)
  i128(space.height) + space.cover
}

pub fn room_in(listing: Listing, burials: [Burial], rules: Rules) -> Room {
  claim result.is_true_of(listing, burials, rules)
  claim not is_clear_to(result.depth + 1, listing, burials, rules)

  match burials.min_by(burial => burial.top(rules)) {
    some(shallowest) if shallowest.top(rules) < listing.dug_depth => Room {
      depth: shallowest.top(rules),
      above: shallowest,
    }
    _ => Room { depth: listing.dug_depth, above: none }
  }
}

// The top of the shallowest coffin, or else the bottom of the grave.
fn floor_of(listing: Listing, burials: [Burial], rules: Rules) -> Int {
  claim every depth: Int {
    is_over_coffins(depth, listing, burials, rules) == (depth <= result)
  }

  var floor: Int = listing.dug_depth
  for burial in burials {
    if burial.kind is :coffin { floor = min(floor, burial.top(rules)) }
  }

  floor
}

data Level { depth: Int, urns: Size }

fn top_level(listing: Listing, burials: [Burial], rules: Rules) -> Level? {
  claim every depth: Int {
    is_top_level(depth, listing, burials, rules) == (result is some(level) and level.depth == depth)
  }

  claim if result is some(level) {
    level.urns == urns_overlapping(level.depth, burials, rules) and level.urns > 0
  }

  depth = try burials.filter(burial => burial.kind is :ashes).map(urn => urn.depth).min()
  if depth > floor_of(listing, burials, rules) { return none }
  Level { depth, urns: burials.count(urn => urn.kind is :ashes and urn.top(rules) < depth) }
}

fn place_on_top(kind: Kind, room: Room, rules: Rules) -> Place? {
  least = least_depth(kind, rules)
  if least > room.depth { return none }
  Place { least: Int(least), most: room.depth, way: :on_top }
}

fn urns_above(floor: Int, burials: [Burial], rules: Rules) -> List<Burial> {
  burials.filter(urn => urn.kind is :ashes and urn.top(rules) < floor)
}

// The shallowest depth for the base of a coffin that has this many urns put back over it.
fn least_depth_under(urns: Size, rules: Rules) -> i128 {
  claim result == depth_needed_under(urns, rules)

  levels = urns.ceil_div(rules.urns_per_level)
  over_coffin = i128(levels) * rules.ashes.height + rules.ashes.cover
  max(over_coffin, i128(rules.coffin.cover)) + rules.coffin.height
}

pub fn fit_coffin(room: Room, listing: Listing, burials: [Burial], rules: Rules) -> Fit {
  if place_on_top(:coffin, room, rules) is some(place) { return :at([place]) }
  if not rules.lift_urns { return :too_shallow(:plain) }

  floor = floor_of(listing, burials, rules)
  urns = urns_above(floor, burials, rules)
  if urns.is_empty() { return :too_shallow(:plain) }

  least = least_depth_under(urns.size, rules)
  if least > floor { return :too_shallow(:despite_lifting) }
  :at([Place { least: Int(least), most: floor, way: :after_lifting(urns) }])
}

pub fn fit_ashes(room: Room, listing: Listing, burials: [Burial], rules: Rules) -> Fit {
  var places = List<Place>(), shortage = Shortage.plain
  if place_on_top(:ashes, room, rules) is some(place) { places.push(place) }
  if rules.urns_per_level > 1 and top_level(listing, burials, rules) is some(level) {
    if level.urns >= rules.urns_per_level {
      shortage = :full_level
    } else if level.depth >= least_depth(:ashes, rules) {
      places.push(Place { least: level.depth, most: level.depth, way: :beside(level.urns) })
    }
  }

  if places.is_empty() { :too_shallow(shortage) } else { :at(places) }
}

// `places` are those offered for ashes, in a grave that has depth for a coffin.
pub fn space_loss(
  places: [Place],
  listing: Listing,
  burials: [Burial],
  rules: Rules,
) -> SpaceLoss? {
  claim if are_places_for(places, :ashes, listing, burials, rules) {
    is_loss_at(result, places, listing, burials, rules)
  }

  prove every depth: Int {
    if fits_at(depth, :ashes, listing, burials, rules) {
      keeps_coffin_space(depth, listing, burials, rules)
        == fits_above_or_under(depth, listing, burials, rules)
    }
  } by {
    coffin_space_after(depth, listing, burials, rules)
  }

  // Wherever the new urn goes, it would be one more to lift.
  if rules.lift_urns {
    floor = floor_of(listing, burials, rules)
    if least_depth_under(urns_above(floor, burials, rules).size + 1, rules) <= floor { return none }
  }

  under_a_coffin = least_depth(:coffin, rules) + rules.ashes.height
  if places.all(place => place.least >= under_a_coffin) { return none }

  deep_enough = places.first_where(place => place.most >= under_a_coffin) else return :at_any_depth
  :shallower_than(max(deep_enough.least, Int(under_a_coffin)))
}
