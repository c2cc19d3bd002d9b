// A coffin that goes under urns, which are lifted for it and then put back.
part of depths

fn urns_above(floor: Int, burials: [Burial], rules: Rules) -> List<Burial> {
  burials.filter(urn => urn.kind is :ashes and urn.top(rules) < floor)
}

// The shallowest depth for the base of a coffin that has this many urns put back over it.
fn least_depth_under(urns: Size, rules: Rules) -> i128 {
  claim result == depth_needed_under(urns, rules)

  levels = urns.ceil_div(rules.urns_per_level)
  over_coffin = i128(levels) * rules.ashes.height + rules.ashes.cover
  max(over_coffin, i128(rules.coffin.cover)) + rules.coffin.height
}

// The urns that are above the shallowest coffin, or else above the bottom of the grave. An urn
// whose top is exactly level with that floor isn't above it, so the `+ 1` asks whether the urn's
// first centimetre is.
spec fn liftable(listing: Listing, burials: [Burial], rules: Rules) -> [Burial] {
  burials.filter(
    urn => urn.kind is :ashes and is_over_coffins(urn.top(rules) + 1, listing, burials, rules)
  )
}

spec fn depth_needed_under(urns: Int, rules: Rules) -> Int {
  levels = urns.ceil_div(rules.urns_per_level)
  rules.coffin.height + max(rules.coffin.cover, levels * rules.ashes.height + rules.ashes.cover)
}

spec fn is_lifting_tried(listing: Listing, burials: [Burial], rules: Rules) -> Bool {
  rules.lift_urns
    and not is_clear_to(depth_needed(:coffin, rules), listing, burials, rules)
    and liftable(listing, burials, rules).size > 0
}

spec fn fits_after_lifting(depth: Int, listing: Listing, burials: [Burial], rules: Rules) -> Bool {
  is_lifting_tried(listing, burials, rules)
    and depth >= depth_needed_under(liftable(listing, burials, rules).size, rules)
    and is_over_coffins(depth, listing, burials, rules)
}
