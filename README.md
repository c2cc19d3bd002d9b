# Grave reuse eligibility report

A terminal command that tells a cemetery clerk whether each grave can take a coffin, ashes or
neither on a proposed date, and why. A grave whose records are missing or contradictory goes for
review instead. The command only reads its files.

Build it with `stet build`, and try it on the files in example/:

    tmp/main example/graves.csv example/burials.csv --rules example/rules.csv --date 2027-03-01

Add `--grave A2 --grave B1` to report on just those graves:

    Grave reuse report for a burial on 2027-03-01
    A coffin takes 60 cm, with 90 cm of soil above.
    Ashes take 30 cm, with 45 cm of soil above.
    A coffin rests for 20 years. Ashes may be added during a rest.

    A2: ASHES ONLY
      Coffin  no: the rest isn't over
      Ashes   yes, at a depth of 75 to 180 cm
      Tenure  current, and its last day is 2065-04-16
      Rest    not over until 2035-04-20, for the coffin of 2015-04-20
      Depth   180 cm free of 240 cm dug, above the coffin of 2015-04-20 at 240 cm (burials line 3)
      Count   1 burial, and both files agree
      Later   a coffin can be promised from 2035-04-20
      Space   ashes shallower than 180 cm would leave no room for a coffin

    B1: NEEDS REVIEW
      - deeper than the dug depth of 180 cm: the coffin of 1979-02-15 at 210 cm (burials line 7)

    2 graves (coffin or ashes: 0, coffin only: 0, ashes only: 1, neither: 0, needs review: 1)

Each answer is for one more burial: "coffin or ashes" doesn't promise room for both. The exit code is
0 if the report was printed, whatever it says, 2 for a bad option or an unusable file, and 3 if the
report couldn't be written (141 for a closed pipe).

## The files
All three are UTF-8 CSV with a header row. Columns may be in any order, and others are ignored. Dates
are YYYY-MM-DD. Depths are whole centimetres, from the surface down to the **base** of the grave,
coffin or urn.

| File | Columns |
|-|-|
| graves | `grave`, `dug_depth_cm`, `tenure_start`, `tenure_end` (its last day, or `perpetual`), and optionally `burial_count` |
| burials | `grave`, `kind` (`coffin` or `ashes`), `date`, `depth_cm` |
| rules | `rule`, `value`, with one row for each rule below, though the optional ones may be left out |

If the register says how many burials each grave holds, put that in `burial_count`. Without it, a
burial that was left out of the burials file can't be noticed, and each answer says that the count
wasn't checked.

| Rule | Meaning |
|-|-|
| `coffin_height_cm`, `ashes_height_cm` | The depth that one burial takes, with any layer that separates it from the next |
| `coffin_cover_cm`, `ashes_cover_cm` | The soil required between the surface and the top of a new burial |
| `rest_years` | How long a coffin must lie undisturbed |
| `ashes_during_rest` | `yes` if ashes may be added during a rest, or `no` |
| `urns_per_level` | Optional: how many urns may share a level, 1 or more. It's 1 if left out |
| `lift_urns` | Optional: `yes` if urns may be lifted for a coffin and put back, or `no`. It's `no` if left out |
| `opened_on` | Optional: the date on which the cemetery opened. The report's heading repeats it |

`opened_on` catches a burial that's typed as `0025-06-01`, or exported as `1899-12-30`. The day itself
is sound, and tenure dates and the proposed date aren't judged by it. Without it no date is too early,
so such a coffin counts as long rested. Even with it, a wrong year after the opening can't be noticed.

If an optional rule is blank, invalid or given twice, the rules file is refused.

## How a grave is decided
A grave can take a burial when all three of these hold:
- **Tenure** is current. Its first and last days both count.
- **The rest** is over, which it is on the anniversary of the latest coffin. From 29 February, that's
  1 March in a year that has none. Ashes never restart the rest, and skip this test if the rules say so.
- **Enough depth** remains: the burial and its soil fit above the shallowest coffin or ashes, or above
  the bottom of an empty grave. Or else it fits beside urns or under lifted ones, as below.

**Side by side.** If the shallowest burial is an urn, its depth is the top level. Every urn that
overlaps it, and doesn't merely touch, is on that level too. New ashes may also go at exactly that
depth, if the level holds fewer than `urns_per_level` and they'd have their soil. A level that's over
the limit is full, and isn't sent for review.

    Ashes   yes, at a depth of 75 to 90 cm, or at 120 cm beside 1 urn

**Lifting.** With `lift_urns` set to `yes`, a coffin that doesn't fit as things lie may go under the
urns. All those above the shallowest coffin are lifted, or all of them if there's no coffin. The new
coffin may go down to that coffin's top, or else the dug depth. The urns have to fit back above it, in
as few levels as the limit allows, and under the soil for ashes. The entry names each one, and its
Depth line still describes the grave as it lies.

    Coffin  yes, at a depth of 150 to 180 cm, after lifting 1 urn
    Lift    the ashes of 2000-05-01 at 75 cm (burials line 3)

**After a lifting, record each urn's new depth** in its row of the burials file, and leave its date as
it is. An old depth that overlaps the new coffin sends the grave for review. Any other can't be
noticed, so a later answer could offer the ground where the urn now lies.

**The last coffin space.** If ashes are approved in a grave that has depth for a coffin, even during a
rest, a Space line warns when some offered depth would take that away. It gives the shallowest offered
depth that keeps the room, or says that none does. Room includes lifting where it's allowed, with the
new urn counted.

**After the rest.** If the rest is the only reason for refusing a coffin, ashes or both, a Later line
names them and gives the first day on which the rest is over. There's no line if that's after the year
9999, or **if the tenure will have ended by then**, since nobody would hold the right to bury. For a
burial after that day, check the tenure's last day too. The rest of the entry, and the totals, still
answer for the proposed date.

    Later   a coffin or ashes can be promised from 2035-04-20

The line assumes that nobody else is buried there in the meantime, not even ashes that the same entry
approves. It gives no depths and brings no Lift lines, even if the coffin would need urns lifted. To
get those, run the report with `--date` set to the day of the burial.

A grave goes for review when:
- one of its cells is blank or unreadable, or it isn't in the graves file exactly once
- it's dug deeper than 500 cm, which suggests millimetres. Exactly 500 is sound, and this fault is
  given before the grave's other contradictions
- its tenure ends before it starts, or its `burial_count` doesn't match the burials file
- a burial is below the dug depth, partly above ground, or dated after the proposed date or the tenure
- a burial is dated before `opened_on`, if the rules give it
- a coffin and another burial overlap, or the later of the two is the deeper. But with `lift_urns` set
  to `yes`, a coffin may be wholly beneath an earlier urn
- it's listed, and an unlisted grave (one that only the burials file has) has a name like its own

**Which names are one grave.** Case and invisible characters, such as a zero-width space, are ignored.
Any run of white space is then taken as one space, or as none at either end. `i`, `I`, `ı` and `İ` are
one letter, but other accents count. Names that then match are one grave, in both files and for
`--grave`. `A 1` and `A1` still differ. A name is printed as it was first written.

**Which names are alike.** Starting from the name as it's read above, the leading zeros come off each
run of the digits 0 to 9 (a run of only zeros keeps one), and then all but letters and digits is
dropped. So `A 1` and `a-01` are like `A1`, and `A10` and `É1` are not. No burial is moved, and listed
graves that are only like each other, such as `1-11` and `11-1`, are decided separately.

## When a file is refused
A refusal prints no report and exits with 2, with `--grave` too.

A file is refused if a required rule or column is missing, a row has the wrong number of cells, or
a row names no grave, since such a row could belong to any of them.

A burials file with **no burials at all**, as a failed export can leave, is refused if the graves file
lists any grave and has no `burial_count` column. Blank rows aren't burials. With that column each
grave is decided as usual, and a count of 0 confirms that it's empty.

Stray quote marks, such as dittos (`"`), can join one row to the next. So a file is refused if **any
cell has both a line break and a comma**. That goes for all three files, for headers, and for real
notes too. The message gives the line on which the row starts: mend the quote marks, or put the cell on
one line. A cell with only line breaks, or only commas, is accepted, with one exception. If a row has
enough commas for a whole row both before and after a line break, counting those inside its cells, it
could be two rows that dittos have joined, and it's refused in the same way.

NOTES.md has the finer rules.

## What can still be missed
Each of these can have a grave approved that shouldn't be.
- **Some burials were lost, but not all.** Only `burial_count` shows that. A file that's cut inside its
  last cell can also change its meaning, as when `rest_years,20` becomes `rest_years,2`.
- **Stray quote marks join rows without a comma in the cell that joins them,** in one of two rare ways.
  Either a row was also typed without some of its cells, or the header and every row are joined alike,
  so that the file just seems to have more columns.
- **A name is misspelled in some other way,** such as `ditto`, `12.0` for `12`, a Cyrillic or full-width
  `A`, a lost accent, or two names in one cell. So is a slip in front of a zero: `A1 05` is like `A15`,
  and not like `A105`. These get only the warning about unlisted graves, and not even that if the
  graves file lists both spellings.
- **A depth is wrong, but the dug depth is at most 500 cm,** and the grave's depths agree with each other.
- **The year in `--date` is wrong.** Today's date plays no part, so check the report's first line.

## What's proved, and what's tested
The proofs cover the way from the rows of the graves and burials files to the facts in each entry, for
any rows, rules and date. The steps before and after that are only tested, so **everything that's
called proved below relies on these:**
- **Reading the rules file and the command line,** including the defaults for rules that are left out.
- **Splitting a file into rows,** numbering its lines, and accepting or refusing it. The proofs take a
  row or a date to be what Stet's libraries say it is, so they don't cover a row that stray quote marks
  have hidden.
- **Comparing names:** which are the same grave, and which are alike. To the proofs, a burial under a
  name that doesn't match is another grave's.
- **Writing the report:** its words, order and totals, that each fact is printed (the Later, Lift and
  Space lines too), and the exit codes.

**Proved of the records**
- Every row that isn't blank reaches the grave that it names, once, and no other grave. It's read as
  written, or else at least one of its cells is marked as unreadable, and each such cell really is.
- The full report has one entry for each grave that either file names, and no others. `--grave` gives
  the same entry for each grave that's asked for.
- The report warns of unlisted graves exactly when there are some.
- If the burials file has no burials, no grave is approved unless its `burial_count` is 0. Just when
  such a file is refused is only tested.

**Proved of reviews**
- A grave goes for review exactly when it has one of the faults listed above. It's then given at least
  one reason, and no approval or later day.
- No grave is approved if it's dug, or has a burial, deeper than 500 cm.
- Each reason is true of the grave, and has the dates and depths of the rows at fault.
- Once a grave is listed exactly once and its cells can be read, every contradiction is given, except
  that some overlaps and out-of-order burials may be left out.
- A listed grave's review names every unlisted grave that's like it, and no other, even if the unlisted
  grave's rows can't be read. That each is named only once is only tested, and so is that all of a
  row's unreadable cells are given.

**Proved of the answers for all other graves**
- A coffin, or ashes, is approved exactly when it passes the tests of tenure, rest and depth. A refusal
  names each test that failed, and no other.
- No coffin is approved while any coffin that the burials file has for that grave is still resting.
- Every depth that's offered is within the dug depth, above every coffin, and leaves room for the
  required soil. It's above every urn too, except those that it's beside or that are to be lifted.
  No depth that the rules allow is left out.
- Ashes are never offered a place on a full level, and the count of urns beside them is right.
- Urns are lifted only if the rules allow it, and a coffin doesn't fit otherwise. They're just the ones
  with no coffin over them. At any offered depth for the coffin, they have room to go back under their
  soil without overfilling a level.
- Without the two rules for urns, an approval is one range of depths above all earlier burials, and
  nothing is lifted.
- A refusal for depth adds that the top level is full, or that lifting won't make room, exactly when
  that's so and the rules allow sharing or lifting.
- Approved ashes have a Space warning exactly when, at some offered depth, they'd take the last room for
  a coffin. It's right about which offered depths keep the room.
- The day that's given for the end of a rest is the first on which every coffin has rested. The latest
  coffin, the tenure dates and the shallowest burial that an entry quotes are the right ones.
- That day is promised for a coffin, or for ashes, exactly when the rest is the only reason for refusing
  it and the tenure covers the day. With the same records and rules, the report for that day approves
  what was promised.

**The tests.** One test makes up hundreds of cemeteries, with varied rules, dates and mistakes, and
compares every line that the command prints, with and without `--grave`, with an independent model's.
Another compares the headings of some 19,000 small graves with a second model's, and a script runs
500,000 graves with a million burials. Others put every Unicode character in a name, and type tens of
thousands of files with stray quote marks, each of which has to be refused or lose no row. Arithmetic
and indexes are checked at run time where they aren't proved safe.
