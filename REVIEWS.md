# Reviews

## 2027-01-06, of commit 9803690
One bug was found. Unless a case says otherwise, it uses example/rules.csv, `--date 2027-03-01`, and
graves that are 240 cm deep, with a perpetual tenure from 1950-01-01 and no `burial_count`.

### Bug: a name in capitals can lose its coffin, and the grave is approved
graves.csv and burials.csv:

    grave,dug_depth_cm,tenure_start,tenure_end
    Çamlık 4,240,1950-01-01,perpetual

    grave,kind,date,depth_cm
    ÇAMLIK 4,coffin,2026-01-01,240

- **The right answer** is `ASHES ONLY`, with the rest running until 2046-01-01, or at least a review.
  The second name is just the first in capitals, as the Turkish `ı` has the capital `I`. NOTES.md says
  that names match whatever their case, and README.md that case is ignored in finding like names.
- **The program** says `Çamlık 4: COFFIN OR ASHES`, with `Coffin  yes, at a depth of 150 to 240 cm` and
  `no burial is on record`, with `--grave` too. That offers the place of a coffin buried 14 months
  before. `ÇAMLIK 4` is taken for an unlisted grave, so the general warning is the only sign.
- If the graves file has both spellings, the grave isn't reviewed as listed twice. The first is
  approved as empty, and there's no warning at all.
- `Işık 1` and `IŞIK 1` do the same. `Gazi 4` and `GAZİ 4` don't match either, but go for review.

### For the owner to decide
Each was tried, and could hurt a family. None is counted as a bug, as the project states the limit or
an owner could have wanted it.
1. **One grave listed under two like names gives no warning.** List both `A1` and `A1` with a
   zero-width space, and put a coffin of 2026 under the second. `--grave A1` approves a coffin as in an
   empty grave. `A 1` with an ordinary and with a no-break space does the same. Listed graves are
   meant to be decided separately, but nobody can see that these names differ. Should they be reviewed?
2. **Without `burial_count`, a lost row means an approval.** A burials file that's cut at the end of a
   row is accepted, and the entry only says that the count wasn't checked. Stray quote marks can hide
   a row too: under a fifth column for notes, `A1,coffin,1990-01-01,240,"Beloved` followed by
   `A2,coffin,2026-01-01,240"` has A2 approved for a coffin. With the count, A2 goes for review.
3. **Other spellings get only the general warning.** A grave is approved for a coffin though its coffin
   of 2026 is under `12.0` for `12`, `1,000` for `1000`, `A1 05` for `A105`, `ditto`, or a full-width or
   Cyrillic `A1`. So is `Οδός 1` with its coffin under `ΟΔΟΣ 1`, as Greek capitals drop their accents.
4. **A lifted urn's old depth isn't noticed.** With `lift_urns`, an urn at 120 cm is lifted for a coffin
   at 240 cm, and put back at 75 cm. If its row isn't changed, ashes are then offered `75 to 90 cm`,
   where it lies. The entry that asks for the lifting doesn't remind the clerk.
5. **Without `opened_on`,** a coffin of `0025-06-01` or `1899-12-30` counts as long rested.
6. **An entry can offer the same room twice.** A grave of 210 cm with a coffin of 2015-04-20 at the bottom
   is approved for ashes, and promised a coffin from 2035-04-20. Only the Space line says that any ashes
   would break that promise.
7. **The Later line and the tenure.** With that coffin in a grave of 240 cm, and a tenure to 2030-01-01,
   there's no Later line and no reason why, though the ticket's words ask for one. That's the open
   question in NOTES.md. With a tenure to 2035-04-20, the line says "from 2035-04-20", which holds for
   that one day.
8. **A second `--date` silently replaces the first,** though a rule that's given twice is refused. The
   heading does show the date that was used.

### What else was tried, with nothing wrong
- 120,000 random graves under 400 sets of rules, against a separate model of the reviews, depths,
  reasons for refusal, count of lifted urns, and Later and Space lines, with many dates around
  29 February. Each of the 57,714 approvals was then recorded as a burial, and no grave went for review.
- The 24 given cases match, apart from the two that turns.jsonl replaces.
- Rules and depths at the largest whole number, and the years 0000 and 9999.
- Quote marks, dittos, notes over several lines, a byte-order mark, line endings, UTF-16, a file that's
  empty, doubled or cut inside a depth, pipes for files, the report as input, and a full disk.
- 500,000 graves with a million burials take about 3 s. One grave with 50,000 urns and then 50,000
  coffins takes 14 s, against 0.6 s for 10,000 of each, but no real grave is like that.
