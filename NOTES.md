# Notes

## Rules that must always hold
1. No family is promised space unless someone holds the right to bury there on the proposed date.
   For a Later line, that goes for the day that it gives too.
2. While any coffin in a grave is still resting, no coffin is approved there, and no Later line gives
   such a day. Ashes never restart a rest.
3. An approved burial fits. It's within the dug depth, has the required soil over it, and overfills no
   level. It's above everyone already there, except the urns that it stands beside or that are lifted
   for it. No coffin is ever moved or dug past, and an urn is moved only if the entry names it and it
   has room to go back under its soil.
4. Records that can't be trusted never yield an approval or a Later line. A grave goes for review if
   its records are missing or contradictory, if an unlisted grave has a name like its own, if a burial
   is dated before the stated opening, or if it's dug deeper than 500 cm. If the burials file has no
   burials, no grave is approved without a `burial_count` of 0.
5. No family is turned away from a grave whose records are sound and that meets every rule.
6. Every grave that either file names is in the full report once, with the reasons for its answer.
7. Stray quote marks never join two rows that were typed with all their cells. The one exception is a
   file whose header and every row are joined alike, since that reads as a sound, wider file.
8. A burial counts for its grave whatever the name's case, invisible characters or kind of spaces.

## Other rules
**Files and options**
- Column names and the words in cells match whatever their case, and spaces around them are ignored.
  Empty lines are skipped, and so are rows that have a blank cell for each column.
- A file is refused if two columns have the same name, even if neither is read.
- A row names no grave if that cell is blank, or has only invisible characters and marks, such as `"`,
  `?` or `-`.
- The checks for stray quote marks cover all three files and their headers, and count the commas
  inside cells too. The message gives the line on which the row starts.
- A line break in a cell is a line feed or a carriage return. But a file whose rows end in a carriage
  return alone is refused.
- When a file is refused for having no burials, a row that can't be read still counts as a grave or a
  burial, and a `burial_count` column counts even if none of its cells can be read.
- If `--date` is given twice, the last one is used.

**Names**
- Names match in the same way in both files and for `--grave`. Any run of white space is one space, or
  none at either end, so `A 1` and `A1` are two graves.
- The invisible characters are those that Unicode calls default ignorable, and the control characters
  that aren't white space. A line break in a name is a space.
- `i`, `I`, `ı` and `İ` are one letter, but other accents count. A dot above an `i` is ignored even if
  it's typed as a mark of its own, or beside another accent.
- When names are compared for likeness, letters and digits of any script count, and signs such as `Ⅳ`
  or `½` don't. An accent that's typed as a mark of its own is first joined to its letter.
- For likeness, the leading zeros come off each run of the digits 0 to 9, and a run of only zeros keeps
  one. That's done before spaces and marks are dropped, so one of those in front of a zero starts a new
  run. An invisible character doesn't.
- No burial is moved to a grave with a like name. Listed graves that are only like each other, such as
  `1-11` and `11-1`, are decided separately.
- A grave that `--grave` names and neither file has goes for review. It's neither listed nor
  unlisted, so it's like no other grave.

**Reviews**
- A burial on the proposed date itself counts as a past burial.
- A burial before the tenure began is sound, since rights are renewed and resold.
- A burial on the day of `opened_on` is sound. That day doesn't judge tenure dates or the proposed date.
- Past burials aren't judged by today's rest period or soil cover, since the rules may have changed.
- The records don't give a past burial's height, so it's taken from today's rules. Two coffins that
  lie closer than that, or an urn inside a coffin's depth, go for review as an overlap.
- Urns aren't checked against each other, so a row that's typed twice counts as two urns.
- A grave's contradictions are looked for once it's listed exactly once and all its cells can be
  read, so mending one problem may bring up another.
- A review then gives every contradiction, starting with a dug depth over 500 cm. But it lists at most
  one overlap or out-of-order burial for each coffin.
- A listed grave's review ends with a line for each unlisted grave that's like it, even if its own
  rows can't be read. Those lines follow the full report's order, with `--grave` too.

**Answers**
- The heading repeats the rules, with `opened_on` if it's given.
- Graves are reported in the order of the graves file, followed by any that only have burials.
- A grave with no burial rows is empty, and the report says so. Without a `burial_count` column, each
  answer says that the count wasn't checked.
- A rest from 29 February ends on 1 March in a year that has none.
- Soil is required only above the new burial, so ashes may lie in the soil that covers a coffin.
- A Later line names a coffin, ashes or both, and is given even if its day is the tenure's last. There's
  none for a day after the year 9999. The rest of the entry, and the totals, answer for the proposed date.

**Urns**
- The top level has every urn that overlaps the shallowest, and not one that merely touches it or only
  overlaps another. A level that's over the limit is full, and isn't sent for review.
- A refusal for depth adds that the top level is full, or that lifting won't make room, if that's so and
  the rules allow sharing or lifting. It says that the level is full even if more ashes there would lack
  their soil too.
- Under lifted urns, a coffin may go down to the shallowest coffin's top, or else the dug depth. The urns
  go back in as few levels as the limit allows. The Depth line still describes the grave as it lies.
- A Space line gives the shallowest offered depth that keeps the room for a coffin, or says that none
  does. Room includes lifting where it's allowed, with the new urn counted. The line looks only at depth,
  so it's given during a rest, even if the tenure will end before the rest does.
- A count of urns has commas from 1,000 up, as the totals do.
