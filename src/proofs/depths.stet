// Lemmas for the claims about lifting and the last coffin space.
part of depths

// Ashes that go over every coffin are one more urn to lift, and change nothing else about lifting.
proof fn one_more_urn(urn: Burial, listing: Listing, burials: [Burial], rules: Rules) {
  require urn.kind is :ashes, is_over_coffins(urn.depth, listing, burials, rules)

  spec after = burials + [urn]
  claim every depth: Int {
    is_over_coffins(depth, listing, after, rules) == is_over_coffins(depth, listing, burials, rules)
  }

  claim liftable(listing, after, rules).size == liftable(listing, burials, rules).size + 1
}

// Whether a coffin could go either above new ashes at `depth`, or under them and the other urns.
spec fn fits_above_or_under(depth: Int, listing: Listing, burials: [Burial], rules: Rules) -> Bool {
  under = depth_needed_under(liftable(listing, burials, rules).size + 1, rules)
  depth >= depth_needed(:coffin, rules) + rules.ashes.height
    or (rules.lift_urns and is_over_coffins(under, listing, burials, rules))
}

proof fn coffin_space_after(depth: Int, listing: Listing, burials: [Burial], rules: Rules) {
  require fits_at(depth, :ashes, listing, burials, rules)

  spec fits = fits_above_or_under(depth, listing, burials, rules)
  claim keeps_coffin_space(depth, listing, burials, rules) == fits

  prove every urn: Burial {
    if urn.kind is :ashes and urn.depth == depth {
      has_depth_for(:coffin, listing, burials + [urn], rules) == fits
    }
  } by {
    one_more_urn(urn, listing, burials, rules)
  }

  spec some_urn = Burial {
    line: 0,
    kind: :ashes,
    date: Date { year: 2000, month: 1, day: 1 },
    depth,
  }

  prove has_depth_for(:coffin, listing, burials + [some_urn], rules) == fits
}

pub spec fn has_no_coffin_over(urn: Burial, burials: [Burial]) -> Bool {
  every other in burials { other.kind is :ashes or urn.depth < other.depth }
}

// In a grave whose records are sound, an urn is wholly above or below each coffin.
pub proof fn liftable_means_uncovered(listing: Listing, burials: [Burial], rules: Rules) {
  require every urn in burials {
    urn.depth <= listing.dug_depth and every other in burials {
      urn.kind is :coffin
        or other.kind is :ashes
        or urn.depth <= other.top(rules)
        or other.depth <= urn.top(rules)
    }
  }

  claim liftable(listing, burials, rules)
    == burials.filter(urn => urn.kind is :ashes and has_no_coffin_over(urn, burials))

  filter_same(
    burials,
    urn => urn.kind is :ashes and is_over_coffins(urn.top(rules) + 1, listing, burials, rules),
    urn => urn.kind is :ashes and has_no_coffin_over(urn, burials),
  )
}
