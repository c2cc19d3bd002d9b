// Ashes that go beside the urns on a grave's top level.
part of depths

data Level { depth: Int, urns: Size }

fn top_level(listing: Listing, burials: [Burial], rules: Rules) -> Level? {
  claim every depth: Int {
    is_top_level(depth, listing, burials, rules) == (result is some(level) and level.depth == depth)
  }

  claim if result is some(level) {
    level.urns == urns_overlapping(level.depth, burials, rules) and level.urns > 0
  }

  depth = try burials.filter(burial => burial.kind is :ashes).map(urn => urn.depth).min()
  if depth > floor_of(listing, burials, rules) { return none }
  Level { depth, urns: burials.count(urn => urn.kind is :ashes and urn.top(rules) < depth) }
}

// Whether the shallowest burial is an urn at `depth`.
spec fn is_top_level(depth: Int, listing: Listing, burials: [Burial], rules: Rules) -> Bool {
  (any urn in burials { urn.kind is :ashes and urn.depth == depth })
    and (every urn in burials { urn.kind is :coffin or depth <= urn.depth })
    and is_over_coffins(depth, listing, burials, rules)
}

spec fn urns_overlapping(depth: Int, burials: [Burial], rules: Rules) -> Int {
  burials.count(
    urn => urn.kind is :ashes and urn.top(rules) < depth and depth - rules.ashes.height < urn.depth
  )
}

spec fn fits_beside(depth: Int, listing: Listing, burials: [Burial], rules: Rules) -> Bool {
  is_top_level(depth, listing, burials, rules)
    and urns_overlapping(depth, burials, rules) < rules.urns_per_level
    and depth >= depth_needed(:ashes, rules)
}

spec fn has_full_top_level(listing: Listing, burials: [Burial], rules: Rules) -> Bool {
  any urn in burials {
    is_top_level(urn.depth, listing, burials, rules)
      and urns_overlapping(urn.depth, burials, rules) >= rules.urns_per_level
  }
}
