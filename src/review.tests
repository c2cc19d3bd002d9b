import ./samples { ashes, coffin, day, dug_to, usual_rules }
import ./periods { Tenure }

fn problems_of(grave: Grave, rules: Rules = usual_rules) -> List<Problem> {
  match judge(grave, rules, day("2027-03-01")) {
    :review(problems) => problems
    :assessed(_) => []
  }
}

fn problems_with(burials: [Burial], listing: Listing = dug_to(300)) -> List<Problem> {
  problems_of(Grave { name: "A1", listings: [listing], burials })
}

test "a grave has to be listed exactly once" {
  expect problems_with([]) == []
  expect problems_of(Grave { name: "A1", burials: [coffin("1990-01-01", 200)] })
    == [:not_listed([2])]
  again = Listing { ..dug_to(300), line: 7 }
  expect problems_of(Grave { name: "A1", listings: [dug_to(300), again] })
    == [:listed_again([2, 7])]
}

test "a bad cell sends an otherwise sound grave for review" {
  cell = BadCell { file: :burials, line: 3, column: "date", text: "", expected: "a date" }
  expect problems_of(Grave { name: "A1", listings: [dug_to(300)], bad_cells: [cell] })
    == [:bad_cell(cell)]
}

test "a stated count of burials has to match" {
  listing = Listing { ..dug_to(300), burial_count: 1 }
  expect problems_with([coffin("1990-01-01", 300)], listing) == []
  expect problems_with([], listing) == [:wrong_count(2, 1, 0)]
}

test "a tenure can't end before it starts, or before a burial" {
  start = day("2000-01-01")
  one_day = Listing { ..dug_to(300), tenure: Tenure { start, end: :last_day(start) } }
  expect problems_with([coffin("1950-01-01", 300), ashes("2000-01-01", 90)], one_day) == []

  late = ashes("2000-01-02", 90)
  expect problems_with([late], one_day) == [:after_tenure(late, start)]

  eve = day("1999-12-31")
  backward = Listing { ..dug_to(300), tenure: Tenure { start, end: :last_day(eve) } }
  expect problems_with([], backward) == [:tenure_backward(2, start, eve)]
}

test "a burial lies between the surface and the dug depth" {
  expect problems_with([coffin("1990-01-01", 300), coffin("1991-01-01", 60)]) == []
  deep = coffin("1990-01-01", 301)
  shallow = coffin("1991-01-01", 59)
  expect problems_with([deep, shallow]) == [:below_dug_depth(deep, 300), :above_ground(shallow)]
}

test "a past burial can't be after the proposed date" {
  expect problems_with([ashes("2027-03-01", 90)]) == []
  late = ashes("2027-03-02", 90)
  expect problems_with([late]) == [:after_proposed_date(late)]
}

test "the opening judges only burials, and is the last of a burial's own faults" {
  opened = day("2070-01-01")
  rules = Rules { ..usual_rules, opened_on: opened }
  date = day("2027-03-01")
  expect judge(Grave { name: "A1", listings: [dug_to(300)] }, rules, date) is :assessed(_)

  urn = ashes("2069-12-31", 301)
  expect judge(Grave { name: "A1", listings: [dug_to(300)], burials: [urn] }, rules, date)
    == :review([
      :below_dug_depth(urn, 300),
      :after_proposed_date(urn),
      :after_tenure(urn, day("2059-12-31")),
      :before_opening(urn, opened),
    ])
}

test "nothing shares a coffin's space, but urns may stand side by side" {
  lower = coffin("1990-01-01", 300)
  upper = coffin("1990-01-01", 241)
  urn = ashes("1995-01-01", 241)
  expect problems_with([lower, coffin("1990-01-01", 240)]) == []
  expect problems_with([lower, upper]) == [:overlap(upper, lower)]
  expect problems_with([lower, lower]) == [:overlap(lower, lower)]
  expect problems_with(each([lower, urn], [urn, lower])) == [:overlap(lower, urn)]
  expect problems_with([urn, urn, ashes("1999-01-01", 250)]) == []
}

test "a burial can't have been made beneath an earlier one" {
  earlier = each(coffin("1990-01-01", 200), ashes("1990-01-01", 200))
  later = coffin("1990-01-02", 300)
  expect problems_with(each([earlier, later], [later, earlier]))
    == [:beneath_earlier(later, earlier)]
}

fn problems_if_lifting(burials: [Burial]) -> List<Problem> {
  grave = Grave { name: "A1", listings: [dug_to(300)], burials }
  problems_of(grave, Rules { ..usual_rules, lift_urns: true })
}

test "where urns may be lifted, a coffin may be wholly beneath an earlier one" {
  later = coffin("1990-01-02", 300)
  (touching, overlapping) = (ashes("1990-01-01", 240), ashes("1990-01-01", 241))
  expect problems_if_lifting(each([touching, later], [later, touching])) == []
  expect problems_if_lifting([touching, overlapping, later]) == [:overlap(later, overlapping)]
}

test "lifting doesn't explain a burial beneath an earlier coffin" {
  earlier = coffin("1990-01-01", 200)
  later = each(coffin("1990-01-02", 300), ashes("1990-01-02", 300))
  expect problems_if_lifting(each([earlier, later], [later, earlier]))
    == [:beneath_earlier(later, earlier)]
}
