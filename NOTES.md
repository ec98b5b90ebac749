# Notes

## What must always hold
1. Each of my dates is in exactly one of my codes, and no other date is in any. The room is never
   booked twice.
2. No code is longer than the one that the old writer gives for that code's dates.
3. Every code fits the width that I gave, and I never get more codes than the old writer needs.
4. The same dates, width and spare give the same codes, whatever the order of my list.
5. I'm never given a code until the old reader has expanded every code, old and new, and found that
   each writer's codes give each of my dates exactly once.
6. A line that isn't a date is never skipped or guessed at: I get an error, and no code.
7. With `--spare 9`, I can call off any one meeting by adding one exception or deleting one listed
   date. Just that date goes, and its code still fits the field.
8. With no width, my code is never longer than a series for each season. Seasons follow one another,
   each with no exceptions, and may have any patterns, the same or different.

## Other rules
- A list with no dates has the empty code, at any width. No other code is empty.
- In a list of dates or of codes, blank lines, spaces around a line and a byte-order mark are
  ignored. An error names the first bad line, and blank lines count toward its number.
- A pattern needn't be one that anybody meant. Any series that shortens the code may be used.
- A split keeps patterns. A series with too many exceptions is cut into shorter series, where that
  takes fewer codes than listing its dates. Patterns that run side by side go in separate codes if
  need be, so the codes' dates may interleave, and a date that they'd share is left out of all but
  one. If the split finds one code that will do, that's the only one.
- Plain lists use the spare room, with no warning, only where the split that's found would break
  rule 3. Then the codes with at least as many dates as one of the old writer's full fields are kept.
  The other dates are listed in order, and the first lists fill their fields, until the rest can
  leave the room.
