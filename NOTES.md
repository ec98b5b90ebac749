# Notes

## Open questions
May `--spare` take more codes than the old writer needs? Its ticket has every code leave the room, and
doesn't lift rule 3 below. Some lists can't have both: three unrelated dates fill one of the old
writer's fields at width 28, and take two codes that leave 9 free. Until the owner says otherwise,
rule 3 wins there, and codes that only list dates use the room. A cancellation shortens such a code.

The owner has said that legacy/roomcode.py has the calendar's real notation and stays as it is, that
there's no default width, and that a code needn't be the shortest possible.

## What must always hold
1. Each of my dates is in exactly one of my codes, and no other date is in any. The room is never
   booked twice.
2. No code is longer than the one that the old writer gives for that code's dates.
3. Every code fits the width that I gave, and I never get more codes than the old writer needs.
4. The same dates, width and spare give the same codes, whatever the order of my list.
5. I'm never given a code until the old reader has expanded every code, old and new, and found that
   each writer's codes give each of my dates exactly once.
6. A line that isn't a date is never skipped or guessed at: I get an error, and no code.
7. With `--spare 9`, I can add an exception to any one series, and its code still fits the field.

## Other rules
- A date that's listed twice counts once.
- A list with no dates has the empty code, at any width. No other code is empty.
- In a list of dates or of codes, blank lines, spaces around a line and a byte-order mark are
  ignored. An error names the first bad line, and blank lines count toward its number.
- A code has its series first, by their first dates, and then its single dates, in order.
- A series that's written begins and ends on a meeting. It's only used if it makes the code shorter:
  it's shorter than a list of the dates that no other term gives. So two dates are always listed.
- A date is only listed if no series gives it.
- A pattern needn't be one that anybody meant. Any series that shortens the code may be used.
- A pattern that stops and starts takes no more characters than a series for each season.
- A code that fits the width, less any spare, is the same as with no width. Otherwise the dates are
  split among codes, which are in the order of their earliest dates, and whose dates may interleave.
  If the split happens to find one shorter code that fits, that's the only one.
- No two codes would fit in one field with a comma between them, and leave the spare room.
- Every code leaves the spare room, unless the split that's found has more codes than the old writer
  needs at the whole width. Then the codes with at least as many dates as one of its full fields are
  kept. The other dates are listed in order, and the first lists fill their fields, until the rest
  can leave the room. A code with a series always leaves it.
- `--spare 0` without `--width` is a wrong command line, like any other spare.
- A series with too many exceptions is cut into shorter series, where that takes fewer codes than
  listing its dates.
- Patterns that run side by side stay patterns, in separate codes if need be. A date that series in
  different codes would share is left out of all but one.
