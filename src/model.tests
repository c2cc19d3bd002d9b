// A slow, plain version of the whole report, which shares no code with the real one. It keeps dates
// as text, which sorts by date, and "perpetual" sorts after every date.
import unicode
import ./made_up { Cemetery, FileRow, LocalRules }

const spaces = " \u{a0}\u{2003}"
const invisibles = "\u{200b}\u{ad}\u{2060}"

fn trimmed(text: Str) -> Str { unicode.trim_where(text, char => spaces.contains("{char}")) }

fn FileRow.cell(self, column: Str) -> Str { trimmed(@cells[column]) }
fn FileRow.word(self, column: Str) -> Text { @cell(column).lower_ascii() }
fn FileRow.number(self, column: Str) -> Int { number_in(@cell(column)) }

// Returns -1 for anything but digits.
fn number_in(text: Str) -> Int { text.parse_digits(10) else -1 }

fn is_date(text: Str) -> Bool {
  [year, month, day] = text.split('-').map(part => number_in(part)) else return false
  is_leap = year % 4 == 0 and (year % 100 != 0 or year % 400 == 0)
  lengths = [31, if is_leap { 29 } else { 28 }, 31, 30, 31, 30, 31, 31, 30, 31, 30, 31]
  text.size == 10 and 1 <= month <= 12 and 1 <= day <= lengths[month - 1]
}

// Returns what a column should hold, if this cell doesn't.
fn wanted(column: Str, word: Str) -> Str? {
  match column {
    "dug_depth_cm" | "depth_cm" if number_in(word) < 1 => "a whole number of centimetres above 0"
    "burial_count" if number_in(word) < 0 => "a whole number"
    "tenure_start" | "date" if not is_date(word) => "a date (YYYY-MM-DD)"
    "tenure_end" if not is_date(word) and word != "perpetual" => "a date (YYYY-MM-DD) or perpetual"
    "kind" if word != "coffin" and word != "ashes" => "coffin or ashes"
    else => none
  }
}

fn bad_cells(file: Str, rows: [FileRow], columns: [Str]) -> List<Text> {
  var found = List<Text>()
  for row in rows {
    for column in columns {
      if row.cells.has(column) and wanted(column, row.word(column)) is some(what) {
        fault = if row.cell(column) == "" {
          "missing"
        } else {
          "\"{row.cell(column)}\", not {what}"
        }

        found.push("{column} is {fault} ({file} line {row.line})")
      }
    }
  }

  found
}

data Past { is_coffin: Bool, date: Text, top: Int, base: Int, words: Text }

fn past_of(row: FileRow, rules: LocalRules) -> Past {
  (kind, date, base) = (row.word("kind"), row.word("date"), row.number("depth_cm"))
  Past {
    is_coffin: kind == "coffin",
    date,
    top: base - if kind == "coffin" { rules.coffin_height } else { rules.ashes_height },
    base,
    words: "the {kind} of {date} at {base} cm (burials line {row.line})",
  }
}

// Each coffin is compared with all the ashes and with the coffins before it, until one clashes.
fn clashes(pasts: [Past], rules: LocalRules) -> List<Text> {
  var found = List<Text>()
  for i, a in pasts {
    for j, b in pasts {
      if not a.is_coffin or (b.is_coffin and j >= i) { continue }
      if max(a.top, b.top) < min(a.base, b.base) {
        found.push("{a.words} overlaps {b.words}")
      } else if a.date > b.date and a.base > b.base and (b.is_coffin or rules.lift_urns != "yes") {
        found.push("buried later but deeper: {a.words} is beneath {b.words}")
      } else if b.date > a.date and b.base > a.base {
        found.push("buried later but deeper: {b.words} is beneath {a.words}")
      } else {
        continue
      }

      break
    }
  }

  found
}

fn contradictions(listing: FileRow, pasts: [Past], rules: LocalRules, date: Str) -> List<Text> {
  (start, end) = (listing.word("tenure_start"), listing.word("tenure_end"))
  dug = listing.number("dug_depth_cm")
  place = "(graves line {listing.line})"
  var found = List<Text>()
  if dug > 500 {
    found.push("the dug depth of {dug} cm is more than 500 cm, so check its unit {place}")
  }

  if end < start {
    found.push("the tenure ends on {end}, before it starts on {start} {place}")
  }

  if listing.cells.has("burial_count") and listing.number("burial_count") != pasts.size {
    stated = listing.cell("burial_count")
    found.push("burial_count is {stated} {place}, but the burials file has {pasts.size}")
  }

  for past in pasts {
    if past.base > dug {
      found.push("deeper than the dug depth of {dug} cm: {past.words}")
    }

    if past.top < 0 {
      found.push("too shallow to be wholly underground: {past.words}")
    }

    if past.date > date { found.push("dated after the proposed date: {past.words}") }
    if past.date > end {
      found.push("dated after the tenure ended on {end}: {past.words}")
    }

    if rules.opened_on is some(opened) and past.date < opened {
      found.push("dated before the cemetery opened on {opened}: {past.words}")
    }
  }

  found + clashes(pasts, rules)
}

fn line_numbers(rows: [FileRow]) -> Text {
  (if rows.size == 1 { "line " } else { "lines " }) + rows.map(row => "{row.line}").join(", ")
}

fn problems(listings: [FileRow], burials: [FileRow], cemetery: Cemetery) -> List<Text> {
  bad = bad_cells("graves", listings, [
    "dug_depth_cm", "tenure_start", "tenure_end", "burial_count",
  ]) + bad_cells("burials", burials, ["kind", "date", "depth_cm"])
  if bad.size > 0 { return bad }
  if listings.size > 1 {
    return ["it's listed more than once (graves {line_numbers(listings)})"]
  }

  if listings.size == 1 {
    pasts = burials.map(row => past_of(row, cemetery.rules))
    return contradictions(listings[0], pasts, cemetery.rules, cemetery.date)
  }

  if burials.size == 0 { return ["it isn't in the graves file"] }
  ["it isn't in the graves file, but is on burials {line_numbers(burials)}"]
}

// Returns whether the rest is over, the words for it, and any first day on which it's over.
fn rest(pasts: [Past], years: Int, date: Str) -> (Bool, Text, Text?) {
  latest = pasts.filter(past => past.is_coffin).map(past => past.date).max()
    else return (true, "none, as no coffin is on record", none)
  whose = "for the coffin of {latest}"
  year = number_in(latest[..4]) + years
  if year > 9999 {
    return (false, "not over until after the year 9999, {whose}", none)
  }

  anniversary = "{year}{latest[4..]}"
  first = if is_date(anniversary) { anniversary } else { "{year}-03-01" }
  state = if first <= date { "over since" } else { "not over until" }
  (first <= date, "{state} {first}, {whose}", first)
}

// The depths at which a burial fits, the words for each place, and the words for there being none.
data Offer {
  depths: List<Int> = [],
  places: List<Text> = [],
  shortage: Text,
  lifted: List<Past> = [],
}

fn Offer.add(edit self, least: Int, most: Int, how: Str = "") {
  if least > most { return }
  for depth in least..=most { @depths.push(depth) }
  @places.push("{least}{if most > least { " to {most}" } else { "" }} cm{how}")
}

fn offer_on_top(least: Int, free: Int) -> Offer {
  var offer = Offer { shortage: "too little depth, as {least} cm is needed" }
  offer.add(least, free)
  offer
}

// Lifts the urns, and puts them back one at a time. Returns them, and a coffin's least and greatest
// depth under them.
fn lifting(dug: Int, pasts: [Past], rules: LocalRules) -> (List<Past>, Int, Int) {
  bottom = pasts.filter(past => past.is_coffin).map(past => past.top).min() else dug
  urns =
    pasts.filter(past => rules.lift_urns == "yes" and not past.is_coffin and past.base <= bottom)
  var over_coffin = rules.ashes_cover, vacant = 0
  for _ in urns {
    if vacant == 0 {
      over_coffin += rules.ashes_height
      vacant = rules.urns_per_level else 1
    }

    vacant -= 1
  }

  (urns, rules.coffin_height + max(rules.coffin_cover, over_coffin), bottom)
}

fn coffin_offer(free: Int, dug: Int, pasts: [Past], rules: LocalRules) -> Offer {
  var offer = offer_on_top(rules.coffin_height + rules.coffin_cover, free)
  (urns, least, most) = lifting(dug, pasts, rules)
  if offer.depths.is_empty() and urns.size > 0 {
    offer.add(least, most, ", after lifting {urns.size.with_noun("urn")}")
    offer.shortage += ", and lifting urns won't make room"
    offer.lifted = urns
  }

  offer
}

fn ashes_offer(free: Int, pasts: [Past], rules: LocalRules) -> Offer {
  var offer = offer_on_top(rules.ashes_height + rules.ashes_cover, free)
  first = pasts.min_by(past => past.base) else return offer
  if first.is_coffin { return offer }

  limit = rules.urns_per_level else 1
  level = pasts.count(past => max(past.top, first.top) < min(past.base, first.base))
  if level < limit and first.top >= rules.ashes_cover {
    offer.add(first.base, first.base, " beside {level.with_noun("urn")}")
  }

  if level >= limit and limit > 1 { offer.shortage += ", and the top level is full" }
  offer
}

fn answer(is_held: Bool, has_rested: Bool, offer: Offer) -> Text {
  var against = List<Text>()
  if not is_held { against.push("the tenure isn't current") }
  if not has_rested { against.push("the rest isn't over") }
  if offer.depths.is_empty() { against.push(offer.shortage) }
  if against.size > 0 { return "no: {against.join("; ")}" }
  "yes, at a depth of {offer.places.join(", or at ")}"
}

// Goes by the words of the two answers. `end` is the tenure's last day.
fn later_lines(coffin: Str, ashes: Str, rest_over: Text?, end: Str) -> List<Text> {
  first = rest_over else return []
  if first > end { return [] }

  waiting = "no: the rest isn't over"
  match (coffin == waiting, ashes == waiting) {
    (true, true) => ["Later   a coffin or ashes can be promised from {first}"]
    (true, false) => ["Later   a coffin can be promised from {first}"]
    (false, true) => ["Later   ashes can be promised from {first}"]
    (false, false) => []
  }
}

fn has_coffin_space(dug: Int, pasts: [Past], rules: LocalRules) -> Bool {
  least = rules.coffin_height + rules.coffin_cover
  if least <= dug and pasts.all(past => least <= past.top) { return true }

  (urns, under_urns, most) = lifting(dug, pasts, rules)
  urns.size > 0 and under_urns <= most
}

// Buries an urn at each offered depth in turn, and looks at whether a coffin would still fit.
fn space_lines(offered: [Int], dug: Int, pasts: [Past], rules: LocalRules) -> List<Text> {
  if not has_coffin_space(dug, pasts, rules) { return [] }

  keeping = offered.filter(base => {
    urn = Past { is_coffin: false, date: "", top: base - rules.ashes_height, base, words: "" }
    has_coffin_space(dug, pasts + [urn], rules)
  })

  if keeping == offered { return [] }
  match keeping.min() {
    some(depth) => ["Space   ashes shallower than {depth} cm would leave no room for a coffin"]
    none => ["Space   these ashes would leave no room for a coffin"]
  }
}

const labels: List<Text> = [
  "coffin or ashes", "coffin only", "ashes only", "neither", "needs review",
]

// Returns a sound grave's label, and the lines below it.
fn assessment(listing: FileRow, pasts: [Past], rules: LocalRules, date: Str) -> (Text, List<Text>) {
  (start, end) = (listing.word("tenure_start"), listing.word("tenure_end"))
  tenure = if date < start {
    "doesn't start until {start}"
  } else if date > end {
    "ended on {end}"
  } else if end == "perpetual" {
    "current, and perpetual"
  } else {
    "current, and its last day is {end}"
  }

  // Digs down a centimetre at a time, until it meets remains or the bottom.
  dug = listing.number("dug_depth_cm")
  var free = 0
  while free < dug and not pasts.any(past => past.top == free) { free += 1 }
  below = match pasts.first_where(past => past.top == free) {
    some(past) => "above {past.words}"
    none => "as no burial is on record"
  }

  count = if listing.cells.has("burial_count") {
    "{pasts.size.with_noun("burial")}, and both files agree"
  } else {
    "not checked, as the graves file has no burial_count column"
  }

  is_held = start <= date <= end
  (has_rested, rest_words, rest_over) = rest(pasts, rules.rest_years, date)
  for_coffin = coffin_offer(free, dug, pasts, rules)
  coffin = answer(is_held, has_rested, for_coffin)
  lifted: List<Past> = if coffin.starts_with("yes") { for_coffin.lifted } else { [] }
  may_add_ashes = has_rested or rules.ashes_during_rest
  for_ashes = ashes_offer(free, pasts, rules)
  ashes = answer(is_held, may_add_ashes, for_ashes)
  label = labels[2 * Int(coffin.starts_with("no")) + Int(ashes.starts_with("no"))]
  offered: List<Int> = if ashes.starts_with("yes") { for_ashes.depths } else { [] }
  (
    label,
    [
      "Coffin  {coffin}",
      "Ashes   {ashes}",
      "Tenure  {tenure}",
      "Rest    {rest_words}",
      "Depth   {free} cm free of {dug} cm dug, {below}",
      "Count   {count}",
    ]
      + later_lines(coffin, ashes, rest_over, end)
      + lifted.map(urn => "Lift    {urn.words}")
      + space_lines(offered, dug, pasts, rules),
  )
}

// Knows only the characters that the made-up names have.
fn as_read(name: Str) -> Text {
  var plain = name.lower_ascii().replace("ı", "i").replace("İ", "i")
  for char in invisibles.chars { plain = plain.replace("{char}", "") }
  for char in spaces.chars { plain = plain.replace("{char}", " ") }
  plain.words().list().join(" ")
}

fn is_same(a: Str, b: Str) -> Bool { as_read(a) == as_read(b) }

fn rows_of(name: Str, rows: [FileRow]) -> List<FileRow> {
  rows.filter(row => is_same(row.cell("grave"), name))
}

// Writes each run of digits as its number, and then keeps the letters and digits, in lower case.
// As they're read, the made-up names have only ASCII letters.
fn as_compared(name: Str) -> List<u8> {
  var numbered = List<u8>()
  for run in as_read(name).bytes.chunks_by(byte => byte.is_digit()) {
    if run.parse_digits(10) is some(number) {
      numbered.extend("{number}")
    } else {
      numbered.extend(run)
    }
  }

  numbered.filter(byte => byte.is_letter() or byte.is_digit())
}

fn other_spellings(name: Str, unlisted: [Text], cemetery: Cemetery) -> List<Text> {
  unlisted.filter(other => as_compared(other) == as_compared(name)).map(other => {
    line = rows_of(other, cemetery.burials.rows)[0].line
    "the unlisted grave \"{other}\" may be this one (burials line {line})"
  })
}

fn entry(name: Str, unlisted: [Text], cemetery: Cemetery) -> (Text, List<Text>) {
  listings = rows_of(name, cemetery.graves.rows)
  burials = rows_of(name, cemetery.burials.rows)
  var found = problems(listings, burials, cemetery)
  if listings.size > 0 { found += other_spellings(name, unlisted, cemetery) }
  if found.size > 0 { return ("needs review", found.map(problem => "- {problem}")) }

  pasts = burials.map(row => past_of(row, cemetery.rules))
  assessment(listings[0], pasts, cemetery.rules, cemetery.date)
}

// Keeps the first spelling of each name.
fn once_each(names: [Text]) -> List<Text> {
  var kept = List<Text>()
  for name in names {
    if not kept.any(other => is_same(other, name)) { kept.push(name) }
  }

  kept
}

// Whether there's no report, as nothing shows that the burials weren't all lost.
pub fn is_refused(cemetery: Cemetery) -> Bool {
  cemetery.burials.rows.is_empty()
    and cemetery.graves.rows.any(row => not row.cells.has("burial_count"))
}

// Returns the lines of the report on the graves in `asked`, or on all of them if that's empty.
pub fn report(cemetery: Cemetery, asked: [Text]) -> List<Text> {
  rules = cemetery.rules
  var lines: List<Text> = [
    "Grave reuse report for a burial on {cemetery.date}",
    "A coffin takes {rules.coffin_height} cm, with {rules.coffin_cover} cm of soil above.",
    "Ashes take {rules.ashes_height} cm, with {rules.ashes_cover} cm of soil above.",
    "A coffin rests for {rules.rest_years.with_noun("year")}. Ashes "
      + "{if rules.ashes_during_rest { "may" } else { "may not" }} be added during a rest.",
  ]
  if rules.urns_per_level is some(limit) and limit > 1 {
    lines.push("Up to {limit} urns may share a level.")
  }

  if rules.lift_urns == "yes" { lines.push("Urns may be lifted for a coffin.") }
  if rules.opened_on is some(opened) { lines.push("The cemetery opened on {opened}.") }
  lines.push("")

  known =
    once_each((cemetery.graves.rows + cemetery.burials.rows).map(row => Text(row.cell("grave"))))
  unlisted = known.filter(name => rows_of(name, cemetery.graves.rows).is_empty())
  if unlisted.size > 0 {
    lines.push("WARNING: burials are recorded in unlisted graves: {unlisted.join(", ")}")
    lines.push("Check that none is a misspelling of a grave that you mean to offer.")
    lines.push("")
  }

  var given = List<Text>()
  for name in if asked.is_empty() {
    known
  } else {
    once_each(asked.map(name => Text(trimmed(name))))
  } {
    (label, details) = entry(name, unlisted, cemetery)
    given.push(label)
    shown = known.first_where(other => is_same(other, name)) else name
    lines.push("{shown}: {label.upper_ascii()}")
    for detail in details { lines.push("  {detail}") }
    lines.push("")
  }

  counts = labels.map(label => "{label}: {given.count(other => other == label)}")
  lines + ["{given.size.with_noun("grave")} ({counts.join(", ")})"]
}
