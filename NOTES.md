# Notes

## Rules that must always hold
1. No family is promised space unless someone holds the right to bury there on the proposed date.
   For a Later line, that goes for the day that it gives too.
2. While any coffin in a grave is still resting, no coffin is approved there, and no Later line gives
   such a day. Ashes never restart a rest.
3. An approved burial fits. It's within the dug depth, has the required soil over it, and overfills no
   level. It's above everyone already there, except the urns that it stands beside or that are lifted
   for it. No coffin is ever moved or dug past, and an urn is moved only if the entry names it and it
   has room to go back under its soil.
4. Records that can't be trusted never yield an approval or a Later line. A grave goes for review if
   its records are missing or contradictory, if an unlisted grave has a name like its own, if a burial
   is dated before the stated opening, or if it's dug deeper than 500 cm. If the burials file has no
   burials, no grave is approved without a `burial_count` of 0.
5. No family is turned away from a grave whose records are sound and that meets every rule.
6. Every grave that either file names is in the full report once, with the reasons for its answer.
7. Stray quote marks never join two rows that were typed with all their cells. The one exception is a
   file whose header and every row are joined alike, since that reads as a sound, wider file.
8. A burial counts for its grave whatever the name's case, invisible characters or kind of spaces.

## Other rules
**Files and options**
- Column names and the words in cells match whatever their case, and spaces around them are ignored.
  Empty lines are skipped, and so are rows that have a blank cell for each column.
- A file is refused if two columns have the same name, even if neither is read.
- A row names no grave if that cell is blank, or has only invisible characters and marks, such as `"`,
  `?` or `-`.
- A line break in a cell is a line feed or a carriage return. But a file whose rows end in a carriage
  return alone is refused.
- When a file is refused for having no burials, a row that can't be read still counts as a grave or a
  burial, and a `burial_count` column counts even if none of its cells can be read.
- If `--date` is given twice, the last one is used.

**Names**
- The invisible characters are those that Unicode calls default ignorable, and the control characters
  that aren't white space. A line break in a name is a space.
- A dot above an `i` is ignored even if it's typed as a mark of its own, or beside another accent.
- When names are compared for likeness, letters and digits of any script count, and signs such as `Ⅳ`
  or `½` don't. An accent that's typed as a mark of its own is first joined to its letter.
- Zeros come off a name before its spaces and marks are dropped, so one of those in front of a zero
  starts a new run of digits. An invisible character doesn't.
- A grave that `--grave` names and neither file has goes for review. It's neither listed nor
  unlisted, so it's like no other grave.

**Reviews**
- A burial on the proposed date itself counts as a past burial.
- A burial before the tenure began is sound, since rights are renewed and resold.
- Past burials aren't judged by today's rest period or soil cover, since the rules may have changed.
- The records don't give a past burial's height, so it's taken from today's rules. Two coffins that
  lie closer than that, or an urn inside a coffin's depth, go for review as an overlap.
- Urns aren't checked against each other, so a row that's typed twice counts as two urns.
- A grave's contradictions are looked for once it's listed exactly once and all its cells can be
  read, so mending one problem may bring up another.
- A review lists at most one overlap or out-of-order burial for each coffin.
- A listed grave's review ends with a line for each unlisted grave that's like it, even if its own
  rows can't be read. Those lines follow the full report's order, with `--grave` too.

**Answers**
- Graves are reported in the order of the graves file, followed by any that only have burials.
- A grave with no burial rows is empty, and the report says so.
- Soil is required only above the new burial, so ashes may lie in the soil that covers a coffin.
- An urn that only overlaps another urn on the top level, and not the shallowest, isn't on that level.
- A refusal says that the top level is full even if more ashes there would lack their soil too.
- A Space line looks only at depth, so it's given even if the tenure will end before the rest does.
- A Later line is given even if its day is the tenure's last.
- A count of urns has commas from 1,000 up, as the totals do.
