# Grave reuse eligibility report

A terminal command that tells a cemetery clerk whether each grave can take a coffin, ashes or
neither on a proposed date, and why. A grave whose records are missing or contradictory goes for
review instead. The command only reads its files.

Build it with `stet build`, and try it on the files in example/:

    tmp/main example/graves.csv example/burials.csv --rules example/rules.csv --date 2027-03-01

Add `--grave A2 --grave B1` to report on just those graves:

    Grave reuse report for a burial on 2027-03-01
    A coffin takes 60 cm, with 90 cm of soil above.
    Ashes take 30 cm, with 45 cm of soil above.
    A coffin rests for 20 years. Ashes may be added during a rest.

    A2: ASHES ONLY
      Coffin  no: the rest isn't over
      Ashes   yes, at a depth of 75 to 180 cm
      Tenure  current, and its last day is 2065-04-16
      Rest    not over until 2035-04-20, for the coffin of 2015-04-20
      Depth   180 cm free of 240 cm dug, above the coffin of 2015-04-20 at 240 cm (burials line 3)
      Count   1 burial, and both files agree

    B1: NEEDS REVIEW
      - deeper than the dug depth of 180 cm: the coffin of 1979-02-15 at 210 cm (burials line 7)

    2 graves (coffin or ashes: 0, coffin only: 0, ashes only: 1, neither: 0, needs review: 1)

Each answer is for one more burial: "coffin or ashes" doesn't promise room for both. The exit code is
0 if the report was printed, whatever it says, 2 for a bad option or an unusable file, and 3 if the
report couldn't be written (141 for a closed pipe).

## The files
All three are UTF-8 CSV with a header row. Columns may be in any order, and others are ignored. Dates
are YYYY-MM-DD. Depths are whole centimetres, from the surface down to the **base** of the grave,
coffin or urn.

| File | Columns |
|-|-|
| graves | `grave`, `dug_depth_cm`, `tenure_start`, `tenure_end` (its last day, or `perpetual`), and optionally `burial_count` |
| burials | `grave`, `kind` (`coffin` or `ashes`), `date`, `depth_cm` |
| rules | `rule`, `value`, with one row for each rule below, though `opened_on` may be left out |

If the register says how many burials each grave holds, put that in `burial_count`. Without it, a
burial that was left out of the burials file can't be noticed, and each answer says that the count
wasn't checked.

| Rule | Meaning |
|-|-|
| `coffin_height_cm`, `ashes_height_cm` | The depth that one burial takes, with any layer that separates it from the next |
| `coffin_cover_cm`, `ashes_cover_cm` | The soil required between the surface and the top of a new burial |
| `rest_years` | How long a coffin must lie undisturbed |
| `ashes_during_rest` | `yes` if ashes may be added during a rest, or `no` |
| `opened_on` | Optional: the date on which the cemetery opened. The report's heading repeats it |

`opened_on` catches a burial that's typed as `0025-06-01`, or exported as `1899-12-30`. The day itself
is sound, and tenure dates and the proposed date aren't judged by it. Without it no date is too early,
so such a coffin counts as long rested. Even with it, a wrong year after the opening can't be noticed.
If the rule is blank, isn't a date or is given twice, the rules file is refused.

## How a grave is decided
A grave can take a burial when all three of these hold:
- **Tenure** is current. Its first and last days both count.
- **The rest** is over, which it is on the anniversary of the latest coffin. From 29 February, that's
  1 March in a year that has none. Ashes never restart the rest, and skip this test if the rules say so.
- **Enough depth** remains: the burial and its soil fit above the shallowest coffin or ashes, or above
  the bottom of an empty grave.

A grave goes for review when:
- one of its cells is blank or unreadable, or it isn't in the graves file exactly once
- its tenure ends before it starts, or its `burial_count` doesn't match the burials file
- a burial is below the dug depth, partly above ground, or dated after the proposed date or the tenure
- a burial is dated before `opened_on`, if the rules give it
- a coffin and another burial overlap, or the later of the two is the deeper
- it's listed, and an unlisted grave (one that only the burials file has) has a name like its own

To compare two names, the leading zeros come off each run of the digits 0 to 9 (a run of only zeros
keeps one), then all but letters and digits is dropped, and case is ignored. So `A 1` and `a-01` are
like `A1`, and `A10` and `É1` are not. No burial is moved, and listed graves that are only like each
other, such as `1-11` and `11-1`, are decided separately. Any other misspelling, such as `ditto`, gets
only the warning about unlisted graves, so the grave that was meant can still be approved.

No report is printed if a required rule or column is missing, a row has the wrong number of cells, or
a row names no grave, since such a row could belong to any of them. Nor is one printed if stray quote
marks, such as dittos (`"`), are found to join one row to the next. One rare case can be missed: if a
row that they join was also typed without its last cells, a row can be lost, which only
`burial_count` would show. NOTES.md has the finer rules.

## What's proved, and what's tested
These are proved for any files, rules and date, in any run that produces a report.

**From the files to the report**
- Every row of the graves and burials files that isn't blank reaches the grave that it names, once,
  and no other grave. It's read as written, or else it leaves at least one cell marked as unreadable,
  and each such cell really is.
- The full report has one entry for each grave that either file names, and no others. `--grave` gives
  one for each grave asked for, and it's the entry that the full report has. The totals are made from
  the outcomes of those entries.
- The warning is there exactly when some grave is only in the burials file.

**Reviews**
- A grave goes for review, with at least one reason and no approval, exactly when its records have one
  of the faults above.
- Each reason is true of the grave, and carries the dates, depths and line numbers of the rows at fault.
- Once a grave is listed exactly once and its cells can be read, every contradiction is listed, except
  that some overlaps and out-of-order burials may be left out.
- A listed grave's review names every unlisted grave that's like it, with its first line, and no other.
  So no grave is approved while one like it is unlisted, with `--grave` too, and even if the unlisted
  grave's rows can't be read. Which names are alike is only tested.
- No grave is approved that has a burial dated before `opened_on`. Reading that rule is only tested.

**Answers**
- Any other grave is approved for a coffin, or for ashes, exactly when the three tests pass, and a
  refusal names each test that failed and no other.
- Every depth in the range that's offered is within the dug depth, above all earlier remains, and
  leaves room for the required soil. No usable depth is left out of the range.
- The day that's given for the end of a rest is the first on which every coffin has rested. The
  coffin, the tenure dates and the shallowest burial that are quoted are the right ones.
- When a coffin is approved, every coffin that the burials file has for that grave has lain at least
  365 days for each year of the rest.

**Where the proofs stop.** They take a row to be what Stet's CSV library says it is, so they don't
cover a line that stray quote marks have made part of another row. They trust Stet's libraries to
read a date and to say which names match, so a burial under a misspelled name counts as another
grave's. They take the comparison that finds like names as given. They end at the facts that go into
an entry, before those are put into words. They don't say that any file is accepted.

**Only tested**
- which files are accepted or refused, including those where quote marks hide a row
- that graves' names match whatever their case, and which names are alike
- reading the rules file and the command line, printing, and the exit codes
- that a row's line number is where it starts in the file, and that all of its unreadable cells are listed
- the wording and order of the report, including its headings, the names in the warning and the counts,
  and that a review names each unlisted grave only once

One test makes up hundreds of cemeteries, with varied rules, dates and mistakes, and compares every
line that the command prints, with and without `--grave`, with an independent model's. Another
compares the headings of some 19,000 small graves with a second model's, and a script runs 500,000
graves with a million burials. Arithmetic and indexes are checked at run time where they aren't proved
safe.
