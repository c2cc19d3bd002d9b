// Makes up cemeteries, as rows of text, whose dates and depths lie close to the edges of their
// rules.
import random { Rng }

pub data LocalRules {
  coffin_height: Int,
  coffin_cover: Int,
  ashes_height: Int,
  ashes_cover: Int,
  rest_years: Int,
  ashes_during_rest: Bool,
  urns_per_level: Int? = none,
  lift_urns: Text? = none,
  opened_on: Text? = none,
}

pub data FileRow { line: Int, cells: Map<Text, Text> }
pub data File { text: Text, rows: List<FileRow> }

// `asked` has the names for --grave.
pub data Cemetery { rules: LocalRules, date: Text, graves: File, burials: File, asked: List<Text> }

pub fn LocalRules.file_text(self) -> Text {
  """
    rule,value
    {if @opened_on is some(day) { "opened_on,{day}" } else { "" }}
    {if @lift_urns is some(word) { "lift_urns,{word}" } else { "" }}
    {if @urns_per_level is some(limit) { "urns_per_level,{limit}" } else { "" }}
    ashes_during_rest,{if @ashes_during_rest { "yes" } else { "no" }}
    rest_years,{@rest_years}
    ashes_cover_cm,{@ashes_cover}
    ashes_height_cm,{@ashes_height}
    coffin_cover_cm,{@coffin_cover}
    coffin_height_cm,{@coffin_height}
    """
}

fn pick<T: Copy>(edit rng: Rng, choices: [T]) -> T { rng.choice(choices) else panic("no choices") }

// Returns 0 most of the time, and otherwise 1 or -1.
fn slip(edit rng: Rng) -> Int {
  if rng.chance(0.15) { pick(edit rng, [-1, 1]) } else { 0 }
}

// Now and then this gives a 29 February that doesn't exist.
fn date_in(edit rng: Rng, year: Int) -> Text {
  day = if rng.chance(if year % 4 == 0 { 0.5 } else { 0.02 }) {
    "02-29"
  } else {
    pick(edit rng, ["01-01", "02-28", "03-01", "03-02", "12-31"])
  }

  "{year.clamp(1000, 9999)}-{day}"
}

fn spelling(edit rng: Rng, name: Str) -> Text {
  pick(edit rng, ["{name}", "{name}", name.lower_ascii(), name.upper_ascii(), " {name} "])
}

// Another way to type a grave's name, which may also differ in what can't be seen.
fn name_spelling(edit rng: Rng, name: Str) -> Text {
  var typed = ""
  for char in spelling(edit rng, name).chars {
    typed.add(match char {
      ' ' => pick(edit rng, [" ", " ", "  ", "\u{a0}", "\u{2003} "])
      'i' | 'I' => pick(edit rng, ["i", "I", "ı", "İ"])
      else => "{char}"
    })

    if rng.chance(0.03) {
      typed.add(pick(edit rng, ["\u{200b}", "\u{ad}", "\u{2060}"]))
    }
  }

  typed
}

// A few plots have a letter after their number.
fn letter_of(number: Int) -> Str {
  if number % 5 == 4 { " i" } else { "" }
}

// Some of these are like the plot's own name, some are like another plot's, and some like none.
fn misspelling(edit rng: Rng, number: Int) -> Text {
  word = pick(edit rng, ["Plot", "Plot", "Plot ", "plot-", "P.lot", "Plot\u{200b}", "Plat"])
  digits = pick(edit rng, [
    "{number}",
    "{number}",
    "0{number}",
    "00{number}",
    "{number}0",
    "{number / 10}/0{number % 10}",
    "{number / 10}/0{number % 10}",
  ])
  "{word}{digits}{letter_of(number)}{pick(edit rng, ["", "", ".", "\u{200b}"])}"
}

type Cells = Map<Text, Text>

// Returns a grave's row and its burials' rows. The burials are stacked from the top down, each
// older than the one above it, and then a slip may spoil that. An urn may overlap the one before,
// or be older than a coffin beneath it.
fn grave_rows(edit rng: Rng, name: Str, rules: LocalRules, year: Int) -> (Cells, List<Cells>) {
  coffin_need = rules.coffin_height + rules.coffin_cover
  ashes_need = rules.ashes_height + rules.ashes_cover
  var depth = pick(edit rng, [0, coffin_need, coffin_need, ashes_need, 250, 400]) + slip(edit rng)
  rest = min(rules.rest_years, 100)
  var buried = year - pick(edit rng, [0, 1, rest, rest, 110]) + slip(edit rng)
  var burials = List<Cells>()
  var follows_urn = false
  for _ in 0..rng.below(6) {
    kind = pick(edit rng, ["coffin", "ashes"])
    depth += if kind == "coffin" {
      rules.coffin_height
    } else if follows_urn and rng.chance(0.6) {
      pick(edit rng, [0, 0, rules.ashes_height / 2, rules.ashes_height - 1])
    } else {
      rules.ashes_height
    }

    follows_urn = kind == "ashes"
    was_lifted = kind == "ashes" and rules.lift_urns is not none and rng.chance(0.2)
    burials.push(Map.of_pairs([
      ("grave", name_spelling(edit rng, name)),
      ("kind", spelling(edit rng, kind)),
      ("date", date_in(edit rng, if was_lifted { buried - 40 } else { buried })),
      ("depth_cm", "{depth}"),
    ]))
    depth += slip(edit rng)
    buried -= pick(edit rng, [0, 1, 1, 4, 30])
  }

  start = date_in(edit rng, year - pick(edit rng, [0, 1, 50, 50, 200]))
  end = date_in(edit rng, year + pick(edit rng, [-1, 0, 1, 50, 50]))
  dug = if rng.chance(0.1) {
    pick(edit rng, [500, 501, 10 * depth])
  } else {
    depth + pick(edit rng, [0, 0, 50])
  }

  listing: Cells = Map.of_pairs([
    ("grave", name_spelling(edit rng, name)),
    ("dug_depth_cm", "{dug}"),
    ("tenure_start", start),
    ("tenure_end", if rng.chance(0.3) { spelling(edit rng, "perpetual") } else { end }),
    ("burial_count", "{burials.size + slip(edit rng)}"),
  ])
  (listing, burials)
}

// Writes the rows and columns in any order, spoils a few cells, and notes the line on which each
// row starts. Blank rows, and notes of two lines, keep that from being just the row's number.
fn write_file(edit rng: Rng, take columns: List<Text>, take rows: List<Cells>) -> File {
  columns.push("note")
  rng.shuffle(edit columns)
  rng.shuffle(edit rows)
  newline = pick(edit rng, ["\n", "\r\n"])
  mark = pick(edit rng, ["", "\u{feff}"])
  header = columns.map(column => spelling(edit rng, column)).join(",")
  var file = File { text: "{mark}{header}", rows: [] }
  for row in rows {
    if rng.chance(0.1) {
      file.text.add(newline + ",".repeat(pick(edit rng, [0, columns.size - 1])))
    }

    file.text.add(newline)

    var cells = Cells()
    for column in columns {
      cells[column] = if column == "note" {
        pick(edit rng, ["", "by the yew", "\"Ng, A\"", "\"moved{newline}in 1950\""])
      } else if column != "grave" and rng.chance(0.01) {
        pick(edit rng, ["", " ", "0", "-5", "1.8", "urn", "1990", "1990-13-01"])
      } else {
        row[column]
      }
    }

    file.rows.push(FileRow { line: file.text.count("\n") + 1, cells })
    file.text.add(cells.values().join(","))
  }

  if rng.chance(0.5) { file.text.add(newline) }
  file
}

pub fn cemetery(seed: Int) -> Cemetery {
  var rng = random.new(seed)
  var rules = LocalRules {
    coffin_height: pick(edit rng, [1, 60, 75]),
    coffin_cover: pick(edit rng, [0, 76, 90]),
    ashes_height: pick(edit rng, [2, 30, 80]),
    ashes_cover: pick(edit rng, [0, 45, 100]),
    rest_years: pick(edit rng, [0, 1, 15, 15, 20, 100, 9000]),
    ashes_during_rest: rng.chance(0.5),
  }

  if rng.chance(0.6) { rules.urns_per_level = pick(edit rng, [1, 2, 2, 3, 4]) }
  if rng.chance(0.6) {
    rules.lift_urns = pick(edit rng, ["yes", "yes", "yes", "no"])
  }

  // A rest of 15 years that ends in 2027 began in a leap year.
  (year, day) = pick(edit rng, [
    (2027, "02-28"),
    (2027, "03-01"),
    (2028, "02-29"),
    (2100, "03-01"),
    (2000, "01-01"),
    (9999, "12-31"),
  ])

  // The opening may be later than a tenure's dates, or even than the proposed date.
  if rng.chance(0.4) {
    age = pick(edit rng, [0, 1, 15, 20, 110, 110, 150])
    rules.opened_on = "{year - age}-{pick(edit rng, ["01-01", "03-01", "03-02", "12-31"])}"
  }

  // Some names start with others, as Plot1 and Plot10 do.
  var listings = List<Cells>(), burials = List<Cells>()
  for number in 0..rng.below(30) {
    (listing, its_burials) = grave_rows(edit rng, "Plot{number}{letter_of(number)}", rules, year)
    times_listed = if rng.chance(0.1) { pick(edit rng, [0, 0, 2, 3]) } else { 1 }
    listings.grow_by(times_listed, listing)
    burials.extend(its_burials)

    // Rows under other spellings, a few of which are listed graves themselves.
    while rng.chance(0.15) {
      other = misspelling(edit rng, number)
      (other_listing, other_burials) = grave_rows(edit rng, other, rules, year)
      if rng.chance(0.3) { listings.push(other_listing) }
      burials.extend(other_burials)
    }
  }

  if rng.chance(0.05) { burials.clear() }  // The export failed.

  var columns: List<Text> = ["grave", "dug_depth_cm", "tenure_start", "tenure_end"]
  if rng.chance(0.5) { columns.push("burial_count") }
  var asked = List<Text>()
  for _ in 0..rng.between(1, 8) {
    number = rng.below(20)
    name = if rng.chance(0.2) {
      misspelling(edit rng, number)
    } else {
      "Plot{number}{letter_of(number)}"
    }

    asked.push(name_spelling(edit rng, name))
  }

  Cemetery {
    rules,
    date: "{year}-{day}",
    graves: write_file(edit rng, columns, listings),
    burials: write_file(edit rng, ["grave", "kind", "date", "depth_cm"], burials),
    asked,
  }
}
