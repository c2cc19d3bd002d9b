# Grave reuse eligibility report

This terminal command tells a cemetery clerk whether each grave can take a coffin, ashes or neither on
a proposed date, and why. Run it before you promise a family space in an existing grave. A grave whose
records are missing or contradictory goes for review instead. The command only reads its files.

## Running a report
Build the program once with `stet build`. Then give it the graves, the burials, the local rules and the
date of the burial. This command uses the files in example/:

    tmp/main example/graves.csv example/burials.csv --rules example/rules.csv --date 2027-03-01 --grave A2 --grave B1

It prints:

    Grave reuse report for a burial on 2027-03-01
    A coffin takes 60 cm, with 90 cm of soil above.
    Ashes take 30 cm, with 45 cm of soil above.
    A coffin rests for 20 years. Ashes may be added during a rest.

    A2: ASHES ONLY
      Coffin  no: the rest isn't over
      Ashes   yes, at a depth of 75 to 180 cm
      Tenure  current, and its last day is 2065-04-16
      Rest    not over until 2035-04-20, for the coffin of 2015-04-20
      Depth   180 cm free of 240 cm dug, above the coffin of 2015-04-20 at 240 cm (burials line 3)
      Count   1 burial, and both files agree
      Later   a coffin can be promised from 2035-04-20
      Space   ashes shallower than 180 cm would leave no room for a coffin

    B1: NEEDS REVIEW
      - deeper than the dug depth of 180 cm: the coffin of 1979-02-15 at 210 cm (burials line 7)

    2 graves (coffin or ashes: 0, coffin only: 0, ashes only: 1, neither: 0, needs review: 1)

Leave out `--grave` to report on every grave.

- **Each answer is for one more burial,** so "coffin or ashes" doesn't promise room for both.
- **The tenure** is the period when someone holds the right to bury there. **The rest** is the time for
  which a coffin must lie undisturbed.
- **A Later line** gives the first day after the rest, if the rest is all that stands in the way.
- **A Space line** warns that these ashes could take the last room for a coffin.
- **If a grave needs review,** promise nothing. Mend the lines that it names, and run the report again.

The exit code is 0 if the report was printed, whatever it says. It's 2 for a bad option or a refused
file, and 3 if the report couldn't be written (141 for a closed pipe).

## The three files
Each is UTF-8 CSV with a header row. Columns may be in any order, and others are ignored. Dates are
YYYY-MM-DD. Depths are whole centimetres, from the surface down to the **base** of the grave, coffin
or urn.

| File | Columns |
|-|-|
| graves | `grave`, `dug_depth_cm`, `tenure_start`, `tenure_end` (its last day, or `perpetual`), and optionally `burial_count` |
| burials | `grave`, `kind` (`coffin` or `ashes`), `date`, `depth_cm` |
| rules | `rule`, `value`, with one row for each rule below |

If the register says how many burials each grave holds, put that in `burial_count`. Without it, a
burial that was left out of the burials file can't be noticed.

| Rule | Meaning |
|-|-|
| `coffin_height_cm`, `ashes_height_cm` | The depth that one burial takes, with any layer that separates it from the next |
| `coffin_cover_cm`, `ashes_cover_cm` | The soil required between the surface and the top of a new burial |
| `rest_years` | How long a coffin must lie undisturbed |
| `ashes_during_rest` | `yes` if ashes may be added during a rest, or `no` |
| `urns_per_level` | Optional: how many urns may share a level, 1 or more. It's 1 if left out |
| `lift_urns` | Optional: `yes` if urns may be lifted for a coffin and put back, or `no`. It's `no` if left out |
| `opened_on` | Optional: the day that the cemetery opened, which catches a burial typed as `0025-06-01` |

**After lifting urns, record each one's new depth** in the burials file, and leave its date as it is.

## What can still be missed
Each of these can have a grave approved that shouldn't be.
- **Some burials were lost, but not all.** Only `burial_count` shows that. A file that's cut inside its
  last cell can also change its meaning, as when `rest_years,20` becomes `rest_years,2`.
- **Stray quote marks join rows without a comma in the cell that joins them,** in one of two rare ways.
  Either a row was also typed without some of its cells, or the header and every row are joined alike,
  so that the file just seems to have more columns.
- **A name is misspelled in a way that isn't caught,** such as `ditto`, `12.0` for `12`, a Cyrillic or
  full-width `A`, a lost accent, or two names in one cell. So is a slip in front of a zero: `A1 05` is
  like `A15`, and not like `A105`. These get only a warning about unlisted graves at the top of the
  report, and not even that if the graves file lists both spellings.
- **A depth is wrong, but the dug depth is at most 500 cm,** and the grave's depths agree with each
  other. That includes a lifted urn's old depth, unless it overlaps the new coffin.
- **A burial's year is too early,** so that its coffin counts as long rested. `opened_on` catches only
  the dates before it, and without that rule no date is too early.
- **The year in `--date` is wrong.** Today's date plays no part, so check the report's first line.

## How a grave is decided
A grave can take a burial when all three of these hold:
- **The tenure is current.** Its first and last days both count.
- **The rest is over,** which it is on the anniversary of the latest coffin. Ashes never restart the
  rest, and skip this test if the rules say so.
- **Enough depth remains.** The burial and its soil fit above the shallowest coffin or ashes, or above
  the bottom of an empty grave. Or else it fits in one of the next two ways.

**Beside other urns.** If the shallowest burial is an urn, new ashes may go at exactly its depth. They
need their soil, and that level has to hold fewer than `urns_per_level`.

**Under lifted urns.** With `lift_urns`, a coffin that doesn't fit as things lie may go under the urns.
All those above the shallowest coffin are lifted, or all of them if there's no coffin, and a Lift line
names each. They have to fit back above the new coffin, under the soil for ashes.

**A Later line** is given only if the tenure still holds on its day, so for a burial after that day,
check the tenure too. It assumes that nobody else is buried there in the meantime, not even ashes that
the same entry approves. For the depths and any urns to lift, run the report with that `--date`.

## When a grave goes for review
- One of its cells is blank or unreadable, or it isn't in the graves file exactly once.
- It's dug deeper than 500 cm, which suggests millimetres.
- Its tenure ends before it starts, or its `burial_count` doesn't match the burials file.
- A burial is below the dug depth or partly above ground.
- A burial is dated after the proposed date, after the tenure, or before `opened_on`.
- A coffin and another burial overlap, or the later of the two is the deeper. But with `lift_urns`, a
  coffin may be wholly beneath an earlier urn.
- It's listed, and an unlisted grave (one that only the burials file has) has a name like its own.

Case and invisible characters don't matter in a grave's name, and any run of spaces counts as one. Two
names are **alike** if all else that differs is leading zeros, spaces or marks. So `A 1` and `a-01` are
like `A1`, and `A10` and `É1` are not. A name is printed as it was first written, except that control
characters and direction marks are printed as U+FFFD (�).

## When a file is refused
The command then prints no report, even with `--grave`. It refuses a file in these cases:
- A required rule or column is missing, or any rule is blank, invalid or given twice.
- A row has the wrong number of cells or names no grave, since it could belong to any grave.
- The burials file has no burials at all, as a failed export can leave, while the graves file lists a
  grave and has no `burial_count` column. A count of 0 confirms that a grave is empty.
- Stray quote marks, such as dittos (`"`), may have joined two rows. That's so if any cell has both a
  line break and a comma, even a real note, or if a row has a whole row's commas on each side of a line
  break. Mend the quote marks, or put the cell on one line.

NOTES.md has the finer rules.

## What's proved, and what's only tested
The proofs cover the way from the rows of the graves and burials files to the facts in each entry. For
any rows, rules and date, they show the following.
- **No row is lost.** Every row that isn't blank reaches the grave that it names, read as written or
  marked as unreadable. Each grave has one entry, which is the same with `--grave`.
- **If the burials file has no burials,** no grave is approved unless its `burial_count` is 0.
- **A grave goes for review exactly when it has one of the faults above.** It then gets at least one
  reason, each of which is true, and no approval or later day.
- **Any other grave is approved exactly when it passes the tests of tenure, rest and depth,** and a
  refusal names just the tests that failed. So no coffin is approved while one that the burials file
  has for that grave is still resting.
- **Every offered depth fits.** It's within the dug depth, leaves the required soil, and is above
  everyone there except the urns beside it or lifted for it. No level is overfilled, lifted urns have
  room to go back, and no depth that the rules allow is left out.
- **A later day is kept.** With the same records and rules, the report for that day approves what was
  promised.
- **Approved ashes have a Space warning** exactly when, at some offered depth, they'd take the last room
  for a coffin.

The steps before and after that are **only tested, and the proofs rely on them:**
- Reading the rules file and the command line is only tested.
- So is splitting a file into rows, numbering its lines and deciding just when to refuse it. The proofs
  don't cover a row that stray quote marks have hidden.
- So is deciding which names are the same grave or alike. To the proofs, a burial under a name that
  doesn't match is another grave's.
- So are the report's words, order and totals, that each fact is printed, and the exit codes.

The tests compare every printed line with an independent model's, on hundreds of made-up cemeteries.
Others put every Unicode character in a name, type tens of thousands of files with stray quote marks,
and run 500,000 graves with a million burials. To check a change, run `stet prove --thorough` and then
`stet test --thorough --scripts`.
