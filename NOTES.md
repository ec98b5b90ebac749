# Notes

## Open questions
None. The owner has said that legacy/roomcode.py has the calendar's real notation and stays as it is,
that there's no default width, that a code needn't be the shortest possible, and that a plain list
may use the spare room, with no warning, where rule 3 below would otherwise be broken.

## What must always hold
1. Each of my dates is in exactly one of my codes, and no other date is in any. The room is never
   booked twice.
2. No code is longer than the one that the old writer gives for that code's dates.
3. Every code fits the width that I gave, and I never get more codes than the old writer needs.
4. The same dates, width and spare give the same codes, whatever the order of my list.
5. I'm never given a code until the old reader has expanded every code, old and new, and found that
   each writer's codes give each of my dates exactly once.
6. A line that isn't a date is never skipped or guessed at: I get an error, and no code.
7. With `--spare 9`, I can call off any one meeting by adding one exception or deleting one listed
   date. Just that date goes, and its code still fits the field.
8. With no width, my code is never longer than a series for each season. Seasons follow one another,
   each with no exceptions, and may have any patterns, the same or different.

## Other rules
- A date that's listed twice counts once.
- A list with no dates has the empty code, at any width. No other code is empty.
- In a list of dates or of codes, blank lines, spaces around a line and a byte-order mark are
  ignored. An error names the first bad line, and blank lines count toward its number.
- A code has its series first, by their first dates, and then its single dates, in order.
- A series that's written begins and ends on a meeting. It's only used if it makes the code shorter:
  it's shorter than a list of the dates that no other term gives. So two dates are always listed.
- A date is only listed if no series gives it.
- A pattern needn't be one that anybody meant. Any series that shortens the code may be used.
- With a spare above 0, no date is given by two series of a code. With no spare, or 0, it may be.
- The code that's written with no width is the only one if it fits the width, less any spare, and
  keeps that rule. Otherwise the dates are split among codes, which are in the order of their earliest
  dates, and whose dates may interleave. If the split finds one code that will do, that's the only one.
- No two codes would fit in one field with a comma between them, and leave the spare room.
- Every code leaves the spare room, unless the split that's found has more codes than the old writer
  needs at the whole width. Then the codes with at least as many dates as one of its full fields are
  kept. The other dates are listed in order, and the first lists fill their fields, until the rest
  can leave the room. A code with a series always leaves it.
- `--spare 0` without `--width` is a wrong command line, like any other spare.
- A series with too many exceptions is cut into shorter series, where that takes fewer codes than
  listing its dates.
- Patterns that run side by side stay patterns, in separate codes if need be. A date that series in
  different codes would share is left out of all but one.
- Take up to four meetings on different weekdays, each weekly, fortnightly or at positions in the
  month. If each fits a field as one series with its exceptions, less any spare, they take no more
  codes than those series need when kept whole.
