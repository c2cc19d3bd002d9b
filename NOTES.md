# Notes

## Open questions
- May one more check for stray quote marks stay? You asked for just one rule, that no cell has both a
  line break and a comma. But these two complete rows pass it, as one row with no A2, against rule 15:

      a,b,grave,kind,date,depth_cm,c,d,e
      ,,A1,coffin,1990-01-01,240,",","
      ",",A2,coffin,2026-01-01,240,,,"

  So a row is also refused if it has a whole row's commas on each side of a line break. A real row
  meets that only with a cell of several lines between others that have many commas. Even so, rule 15
  can't be kept if the header and every row are joined alike, as that reads as a sound, wider file.

## Rules that must always hold
1. No family is promised space unless someone holds the right to bury there on the proposed date.
   For a Later line, that goes for the day that it gives too.
2. No coffin is approved while any coffin in the grave is still resting. Ashes never restart a rest.
3. An approved burial fits: it's within the dug depth, and has the required soil over it. It's above
   everyone already there, except the urns that it stands beside or that are lifted for it.
4. A grave whose records are missing or contradictory goes for review, and is never approved.
5. No family is turned away from a grave whose records are sound and that meets every rule.
6. Every grave that either file names is in the full report once, with the reasons for its answer.
7. A grave is never approved while an unlisted grave has a name like its own.
8. A grave with a burial dated before the stated opening is never approved.
9. No coffin is ever moved or dug past.
10. An urn is moved only if the entry names it, and it has room to go back under its soil.
11. No approval overfills a level.
12. A Later line never gives a day on which a coffin in the grave is still resting.
13. A grave that goes for review has no Later line.
14. If the burials file has no burials, no grave is approved without a `burial_count` of 0.
15. Stray quote marks never join two rows that were typed with all their cells.
16. A burial counts for its grave whatever the name's case, invisible characters or kind of spaces.
17. No grave that's dug deeper than 500 cm is approved.

## Other rules
- Ashes stand in a new burial's way, even after the rest, unless `urns_per_level` lets more ashes go
  beside them or `lift_urns` lets a coffin go under them.
- Only the top level is shared. An urn that overlaps it counts toward its limit, and one that only
  overlaps such an urn doesn't.
- Urns are lifted only for a coffin, and all together: never just those that are in its way.
- A refusal says that the top level is full even if more ashes there would lack their soil too.
- A Space line looks only at depth, so it's given even if the tenure will end before the rest does.
- If the tenure will end before the rest does, no other words take the Later line's place.
- A Later line is given even if its day is the tenure's last, and doesn't say when the tenure ends.
- A count of urns has commas from 1,000 up, as the report's other counts do.
- Soil is required only above the new burial, so ashes may lie in the soil that covers a coffin.
- A grave with no burial rows is empty, and the report says so. `burial_count` is optional.
- When a file is refused for having no burials, a row that can't be read still counts as a grave or a
  burial, and a `burial_count` column counts even if none of its cells can be read.
- A burial before the tenure began is sound, since rights are renewed and resold.
- Graves are reported in the order of the graves file, followed by any that only have burials.
- Column names and the words in cells match whatever their case, and spaces around them are ignored.
  Empty lines are skipped, and so are rows that have a blank cell for each column.
- A file is refused if two columns have the same name, even if neither is read.
- A row names no grave if that cell is blank, or has only invisible characters and marks, such as `"`,
  `?` or `-`.
- A line break in a cell is a line feed or a carriage return.
- A burial on the proposed date itself counts as a past burial.
- If `--date` is given twice, the last one is used.
- Past burials aren't judged by today's rest period or soil cover, since the rules may have changed.
- A grave's contradictions are looked for once it's listed exactly once and all its cells can be
  read, so mending one problem may bring up another.
- The records don't give a past burial's height, so it's taken from today's rules. Two coffins that
  lie closer than that, or an urn inside a coffin's depth, go for review as an overlap.
- Urns aren't checked against each other, so a row that's typed twice counts as two urns.
- A review lists at most one overlap or out-of-order burial for each coffin.
- A grave that `--grave` names and neither file has goes for review. It's neither listed nor
  unlisted, so it's like no other grave.
- A listed grave's review ends with a line for each unlisted grave that's like it, even if its own
  rows can't be read. Those lines follow the full report's order, with `--grave` too.
- The invisible characters are those that Unicode calls default ignorable, and the control characters
  that aren't white space. A line break in a name is a space.
- A dot above an `i` is ignored even if it's typed as a mark of its own, or beside another accent.
- When names are compared for likeness, letters and digits of any script count. An accent that's typed
  as a mark of its own is first joined to its letter, so `É1` is never like `E1`. Signs such as `Ⅳ` or
  `½` never count.
- Zeros come off a name before its spaces and marks are dropped, so one of those in front of a zero
  starts a new run. An invisible character doesn't.
