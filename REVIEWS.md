# Reviews
Both bugs below have since been fixed, and items 1, 9 and 12 have become rules. The owner settled the
other items as the program behaves. README.md and NOTES.md say what holds today.

## 2027-01-06, of commit 9803690
One bug was found. Unless a case says otherwise, it uses example/rules.csv, `--date 2027-03-01`, and
graves that are 240 cm deep, with a perpetual tenure from 1950-01-01 and no `burial_count`.

### Bug: a name in capitals can lose its coffin, and the grave is approved
graves.csv and burials.csv:

    grave,dug_depth_cm,tenure_start,tenure_end
    Çamlık 4,240,1950-01-01,perpetual

    grave,kind,date,depth_cm
    ÇAMLIK 4,coffin,2026-01-01,240

- **The right answer** is `ASHES ONLY`, with the rest running until 2046-01-01, or at least a review.
  The second name is just the first in capitals, as the Turkish `ı` has the capital `I`. NOTES.md says
  that names match whatever their case, and README.md that case is ignored in finding like names.
- **The program** says `Çamlık 4: COFFIN OR ASHES`, with `Coffin  yes, at a depth of 150 to 240 cm` and
  `no burial is on record`, with `--grave` too. That offers the place of a coffin buried 14 months
  before. `ÇAMLIK 4` is taken for an unlisted grave, so the general warning is the only sign.
- If the graves file has both spellings, the grave isn't reviewed as listed twice. The first is
  approved as empty, and there's no warning at all.
- `Işık 1` and `IŞIK 1` do the same. `Gazi 4` and `GAZİ 4` don't match either, but go for review.

### For the owner to decide
Each was tried, and could hurt a family. None is counted as a bug, as the project states the limit or
an owner could have wanted it.
1. **One grave listed under two like names gives no warning.** List both `A1` and `A1` with a
   zero-width space, and put a coffin of 2026 under the second. `--grave A1` approves a coffin as in an
   empty grave. `A 1` with an ordinary and with a no-break space does the same. Listed graves are
   meant to be decided separately, but nobody can see that these names differ. Should they be reviewed?
2. **Without `burial_count`, a lost row means an approval.** A burials file that's cut at the end of a
   row is accepted, and the entry only says that the count wasn't checked. Stray quote marks can hide
   a row too: under a fifth column for notes, `A1,coffin,1990-01-01,240,"Beloved` followed by
   `A2,coffin,2026-01-01,240"` has A2 approved for a coffin. With the count, A2 goes for review.
3. **Other spellings get only the general warning.** A grave is approved for a coffin though its coffin
   of 2026 is under `12.0` for `12`, `1,000` for `1000`, `A1 05` for `A105`, `ditto`, or a full-width or
   Cyrillic `A1`. So is `Οδός 1` with its coffin under `ΟΔΟΣ 1`, as Greek capitals drop their accents.
4. **A lifted urn's old depth isn't noticed.** With `lift_urns`, an urn at 120 cm is lifted for a coffin
   at 240 cm, and put back at 75 cm. If its row isn't changed, ashes are then offered `75 to 90 cm`,
   where it lies. The entry that asks for the lifting doesn't remind the clerk.
5. **Without `opened_on`,** a coffin of `0025-06-01` or `1899-12-30` counts as long rested.
6. **An entry can offer the same room twice.** A grave of 210 cm with a coffin of 2015-04-20 at the bottom
   is approved for ashes, and promised a coffin from 2035-04-20. Only the Space line says that any ashes
   would break that promise.
7. **The Later line and the tenure.** With that coffin in a grave of 240 cm, and a tenure to 2030-01-01,
   there's no Later line and no reason why, though the ticket's words ask for one. That's the open
   question in NOTES.md. With a tenure to 2035-04-20, the line says "from 2035-04-20", which holds for
   that one day.
8. **A second `--date` silently replaces the first,** though a rule that's given twice is refused. The
   heading does show the date that was used.

### What else was tried, with nothing wrong
- 120,000 random graves under 400 sets of rules, against a separate model of the reviews, depths,
  reasons for refusal, count of lifted urns, and Later and Space lines, with many dates around
  29 February. Each of the 57,714 approvals was then recorded as a burial, and no grave went for review.
- The 24 given cases match, apart from the two that turns.jsonl replaces.
- Rules and depths at the largest whole number, and the years 0000 and 9999.
- Quote marks, dittos, notes over several lines, a byte-order mark, line endings, UTF-16, a file that's
  empty, doubled or cut inside a depth, pipes for files, the report as input, and a full disk.
- 500,000 graves with a million burials take about 3 s. One grave with 50,000 urns and then 50,000
  coffins takes 14 s, against 0.6 s for 10,000 of each, but no real grave is like that.

## 2027-01-06, a second review, of commit 6624b24
The code is as it was for the review above, so that review's bug and questions stand. One more bug was
found. Cases use the same rules, date and graves as above, unless they say otherwise.

### Bug: stray quote marks can join two complete rows, and a resting coffin is lost
It takes a cell that runs over two lines, and two stray quote marks, so it's rare. Here A1's
inscription lacks its closing quote mark, and A2's is a ditto. graves.csv and burials.csv:

    grave,dug_depth_cm,tenure_start,tenure_end,burial_count
    A1,240,1950-01-01,perpetual,1
    A2,240,1950-01-01,perpetual,1

    grave,inscription,kind,date,depth_cm
    A1,"In memory
    of Ann,coffin,2026-01-01,240
    A2,",coffin,1990-01-01,240

- **The right answer** is to refuse the file with exit code 2, as happens if the inscription is on one
  line. README.md says that just one case can be missed, in which a row "was also typed without its last
  cells", and that's the limit that the owner accepted. Both of these rows have all five cells. The
  finer test in NOTES.md does let this file through, so the two pages disagree.
- **The program** exits with 0, and says `A1: COFFIN OR ASHES`, `over since 2010-01-01, for the coffin of
  1990-01-01` and `1 burial, and both files agree`. A1 has been given A2's coffin in place of its own,
  which was buried 14 months before. **So `burial_count` doesn't protect A1.** Only A2 goes for review,
  and `--grave A1` shows no sign of trouble. Without the count, A2 is approved too, as empty.
- The two-line cell may be a sound one in another column. Without `burial_count`, this has A2 approved
  for a coffin as empty. It's refused if the address is on one line.

      grave,address,kind,date,depth_cm,notes
      A1,"1 High St
      Elton",coffin,1990-01-01,240,"
      A2,2 Low St,coffin,2026-01-01,240,slab 6"

### For the owner to decide
Each was tried, and none is counted as a bug. The numbers go on from the list above.

9. **No depth is too great.** A grave typed in millimetres, 2400 deep with a coffin of 1990 at 1500, is
   too full for another. But it's approved for one at `150 to 1440 cm`. Should there be a greatest depth?
10. **A slip in the proposed year gives an approval.** `--date 2072-03-01` approves a coffin over one of
    2026, and `--date 2026-03-01` approves a grave whose tenure ended on 2026-06-30. The report shows
    the date, but doesn't say that it's past or decades away, as today's date plays no part.
11. **A file that's cut inside its last cell can change its meaning.** If the rules end with
    `rest_years,20`, cut to `rest_years,2`, a coffin is approved over one of 2020, and the heading says
    2 years. If `grave` is the last column, `A12` cut to `A1` has A12 approved as empty, with no warning.
12. **A burials file that has only its header** has every grave approved as empty, with no warning. An
    export that failed could look like that. It's the worst case of item 2.
13. **A burial under two graves' names approves both.** With a coffin of 2026 under `"A1, A2"`, both are
    approved as empty. The warning says `unlisted graves: A1, A2`, which reads as two graves that are
    plainly listed, so a clerk may dismiss it.
14. **Urns are never checked against each other.** An urn's row that's typed twice counts as two urns,
    so with `urns_per_level` at 2 a family is told that the top level is full. An urn of 2020 that's
    wholly beneath one of 1990 isn't reviewed either, though the report would never have offered that.

### What else was tried, with nothing wrong
- 6,000 files of complete rows with two stray quote marks, and columns in any order. All 3,000 with no
  cell over two lines were refused. Of the 3,000 that could have such cells, 120 showed the bug.
- Line numbers in 1,500 files with blank rows, notes over several lines, a byte-order mark, and LF or
  CRLF. A file whose lines end in CR alone is refused.
- Every character of Unicode 14 against its other cases and its composed and decomposed forms, in
  17,073 pairs of names. Only the dotless `ı` of the bug above failed to match.
- 12,345 marks, signs and invisible characters, each put inside a name. All sent the listed grave for
  review, except the Greek iota subscript, whose capital is a letter.
- Control characters and line separators in names, odd values for `--grave`, malformed dates, and two
  exports joined with their headers.
- Files reached through good, broken and looping links, the wrong file for the burials, the report
  written onto an input, a closed output, and 200 runs while the burials file was being replaced.
- Each of these took under a second: 300,000 graves that each have a lookalike, 30,000 uses of
  `--grave`, 200,000 urns or clashing coffins in one grave, a million blank rows, and 16,384 columns.
