import ./cemetery { Depth, Space, UrnLimit }
import ./samples { ashes, coffin, day, dug_to, usual_rules }

// Returns the answers for a coffin and for ashes.
fn answers(
  dug_depth: Depth,
  burials: [Burial],
  date: Str = "2027-03-01",
  rules: Rules = usual_rules,
) -> (Answer, Answer) {
  assessment = assess(dug_to(dug_depth), burials, rules, day(date))
  (assessment.coffin, assessment.ashes)
}

fn between(least: Int, most: Int) -> Answer { :yes([Place { least, most, way: :on_top }]) }

test "an empty grave takes whatever fits, to the centimetre" {
  expect answers(150, []) == (between(150, 150), between(75, 150))
  expect answers(149, []) == (:no([:depth(:plain)]), between(75, 149))
  expect answers(75, []) == (:no([:depth(:plain)]), between(75, 75))
  expect answers(74, []) == (:no([:depth(:plain)]), :no([:depth(:plain)]))
}

test "a new burial goes above the shallowest remains" {
  expect answers(300, [coffin("1990-01-01", 210)]) == (between(150, 150), between(75, 150))
  expect answers(300, [coffin("1990-01-01", 209)]) == (:no([:depth(:plain)]), between(75, 149))
  expect answers(300, [ashes("1995-01-01", 75), coffin("1990-01-01", 300)])
    == (:no([:depth(:plain)]), :no([:depth(:plain)]))
}

test "each coffin restarts the rest, in whatever order they're listed" {
  first = coffin("1985-01-01", 300)
  second = coffin("2007-03-02", 240)
  burials = each([first, second], [second, first])
  expect answers(300, burials, "2027-03-01") == (:no([:rest]), between(75, 180))
  expect answers(300, burials, "2027-03-02") == (between(150, 180), between(75, 180))
}

test "ashes never start or restart a rest" {
  expect answers(300, [ashes("2027-02-28", 300)]) == (between(150, 270), between(75, 270))
  expect answers(300, [coffin("1990-01-01", 300), ashes("2027-02-28", 240)])
    == (between(150, 210), between(75, 210))
}

test "the local rules may make ashes wait for the rest too" {
  rules = Rules { ..usual_rules, ashes_during_rest: false }
  expect answers(300, [coffin("2020-01-01", 300)], rules: rules) == (:no([:rest]), :no([:rest]))
  expect answers(300, [coffin("1990-01-01", 300)], rules: rules)
    == (between(150, 240), between(75, 240))
}

test "a refusal gives all of its reasons" {
  expect answers(300, [], "2060-01-01") == (:no([:tenure]), :no([:tenure]))
  expect answers(180, [coffin("2050-01-01", 180)], "2060-01-01")
    == (:no([:tenure, :rest, :depth(:plain)]), :no([:tenure]))
}

fn ashes_beside(depths: [Depth], limit: UrnLimit) -> Answer {
  urns = depths.map(depth => ashes("2000-01-01", depth))
  answers(300, urns, rules: Rules { ..usual_rules, urns_per_level: limit }).1
}

fn beside(urns: Size, depth: Int) -> Place {
  Place { least: depth, most: depth, way: :beside(urns) }
}

test "a level takes urns up to its limit, and counts those that overlap it" {
  expect ashes_beside([75], 1) == :no([:depth(:plain)])
  expect ashes_beside([105, 75], 2) == :yes([beside(1, 75)])
  expect ashes_beside([104, 75], 2) == :no([:depth(:full_level)])
  expect ashes_beside([75, 75, 75], 2) == :no([:depth(:full_level)])
  expect ashes_beside([104, 75], Int.max_value()) == :yes([beside(2, 75)])
}

test "ashes need their soil beside an urn too, and may still go above a full level" {
  expect ashes_beside([74], 2) == :no([:depth(:plain)])
  expect ashes_beside([74, 74], 2) == :no([:depth(:full_level)])
  expect ashes_beside([105, 105], 2) == between(75, 75)
  expect ashes_beside([105], 2)
    == :yes([Place { least: 75, most: 75, way: :on_top }, beside(1, 105)])
}

test "an urn under a coffin isn't on a level that can be shared" {
  rules = Rules { ..usual_rules, urns_per_level: 2 }
  expect answers(300, [ashes("1985-01-01", 150), coffin("1990-01-01", 120)], rules: rules).1
    == :no([:depth(:plain)])
}

const lifting_rules = Rules { ..usual_rules, lift_urns: true }

fn under(urns: [Burial], least: Int, most: Int) -> Answer {
  :yes([Place { least, most, way: :after_lifting(urns) }])
}

test "lifted urns need room to go back under their soil, to the centimetre" {
  urns = [ashes("2000-01-01", 75), ashes("2001-01-01", 75), ashes("2002-01-01", 105)]
  expect answers(195, urns, rules: lifting_rules).0 == under(urns, 195, 195)
  expect answers(194, urns, rules: lifting_rules).0 == :no([:depth(:despite_lifting)])
  expect answers(194, urns, rules: Rules { ..lifting_rules, urns_per_level: 2 }).0
    == under(urns, 165, 194)
  expect answers(194, urns, rules: Rules { ..lifting_rules, urns_per_level: Int.max_value() }).0
    == under(urns, 150, 194)
}

test "only the urns above the shallowest coffin are lifted, and only if they have to be" {
  (buried, loose) = (ashes("1985-01-01", 240), ashes("2000-01-01", 75))
  expect answers(
    300,
    [loose, coffin("1980-01-01", 300), buried, coffin("1990-01-01", 210)],
    rules: lifting_rules,
  ).0 == under([loose], 150, 150)
  expect answers(300, [buried, coffin("1990-01-01", 209)], rules: lifting_rules).0
    == :no([:depth(:plain)])
  expect answers(300, [ashes("2000-01-01", 180)], rules: lifting_rules).0 == between(150, 150)
}

fn loss_in(dug_depth: Depth, burials: [Burial], rules: Rules = usual_rules) -> SpaceLoss? {
  assess(dug_to(dug_depth), burials, rules, day("2027-03-01")).space_loss
}

test "ashes keep the coffin space only if a coffin fits above them, to the centimetre" {
  expect loss_in(149, []) is none
  expect loss_in(each(150, 179), []) == :at_any_depth
  expect loss_in(each(180, 181), []) == :shallower_than(180)
  expect loss_in(300, [], Rules { ..usual_rules, ashes: Space { height: 30, cover: 149 } })
    == :shallower_than(180)
  expect loss_in(300, [], Rules { ..usual_rules, ashes: Space { height: 30, cover: 150 } }) is none
}

test "the coffin space counts during a rest, but only if ashes are approved" {
  resting = [coffin("2020-01-01", 300)]
  expect loss_in(300, resting) == :shallower_than(180)
  expect loss_in(300, resting, Rules { ..usual_rules, ashes_during_rest: false }) is none
}

test "the depth that keeps the coffin space is one that's offered" {
  rules = Rules { ..usual_rules, urns_per_level: 2 }
  expect loss_in(300, [ashes("2000-01-01", 209)], rules) == :shallower_than(209)
  expect loss_in(300, [ashes("2000-01-01", 210)], rules) == :shallower_than(180)
}

test "a coffin space that lifting gives is kept only if the new urn can go back too" {
  urn = [ashes("2000-01-01", 120)]
  expect loss_in(165, urn, lifting_rules) is none
  expect loss_in(164, urn, lifting_rules) == :at_any_depth
  expect loss_in(164, urn, Rules { ..lifting_rules, urns_per_level: 2 }) is none

  // Too many to lift, but deep enough for a coffin to go above them.
  crowd = List.filled(5, ashes("2000-01-01", 240))
  expect loss_in(240, crowd, lifting_rules) == :shallower_than(180)
}

fn later_in(dug_depth: Depth, burials: [Burial], rules: Rules = usual_rules) -> Later? {
  assess(dug_to(dug_depth), burials, rules, day("2027-03-01")).later
}

test "the later day is for each kind that only the rest holds back" {
  waiting = Rules { ..usual_rules, ashes_during_rest: false }
  from = day("2035-04-20")
  expect later_in(300, [coffin("2015-04-20", 210)]) == Later { kinds: [:coffin], from }
  expect later_in(300, [coffin("2015-04-20", 209)]) is none
  expect later_in(300, [coffin("2015-04-20", 210)], waiting)
    == Later { kinds: [:coffin, :ashes], from }
  expect later_in(300, [coffin("2015-04-20", 209)], waiting) == Later { kinds: [:ashes], from }
  expect later_in(300, [coffin("2015-04-20", 134)], waiting) is none
  expect later_in(300, [coffin("2007-03-01", 210)], waiting) is none
}

test "the later day may be the tenure's last, but not after it" {
  rules = Rules { ..usual_rules, rest_years: 40, ashes_during_rest: each(true, false) }
  expect later_in(300, [coffin("2019-12-31", 300)], rules)?.from == day("2059-12-31")
  expect later_in(300, [coffin("2020-01-01", 300)], rules) is none
}

test "the largest numbers don't overflow" {
  most = Int.max_value()
  rules = Rules { ..usual_rules, coffin: Space { height: most, cover: most }, rest_years: most }
  expect answers(most, [coffin("1990-01-01", 1)], rules: rules)
    == (:no([:rest, :depth(:plain)]), :no([:depth(:plain)]))
  expect answers(most, [], rules: rules) == (:no([:depth(:plain)]), between(75, most))
  expect loss_in(most, [], Rules { ..usual_rules, coffin: Space { height: most, cover: 0 } })
    == :at_any_depth

  tall_urns = Rules { ..lifting_rules, ashes: Space { height: most, cover: most } }
  expect answers(most, List.filled(3, ashes("1990-01-01", most)), rules: tall_urns)
    == (:no([:depth(:despite_lifting)]), :no([:depth(:plain)]))
}
