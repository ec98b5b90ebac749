# Notes

## Open questions
- **Is this the calendar's real notation?** SPEC.md names its parts but gives no grammar, and no
  Python module came with it. So legacy/roomcode.py was written here, first, and it defines the
  notation. If a module is already in use, it has to take that file's place, and the writer's
  spelling has to follow it.
- **How wide is the field?** SPEC.md doesn't say, so no width is assumed, and a code is
  printed however long it is. Dates with no pattern can still overflow the field: a hundred of
  them in three years take about 600 characters. Given a width, such a code could be refused.
- **Does a code have to be the shortest possible?** SPEC.md only asks that it's no longer than the
  old writer's, so the search settles for a short one. A timetable whose weekdays change each term
  can come out nearly a third longer than a series for each term. A wider search would be slower.

## What must always hold
1. My code expands to exactly the dates that I gave: no meeting is added, and none is lost.
2. My code is never longer than the one that the old writer gives for the same dates.
3. The order in which I list my dates makes no difference to my code.
4. I'm never given a code until the old reader has expanded it, and the old writer's, to my dates.
5. A line that isn't a date is never skipped or guessed at: I get an error, and no code.

## Other rules
- A date that's listed twice counts once.
- A list with no dates has the empty code.
- In a list, blank lines, spaces around a date and a byte-order mark are ignored.
- `expand` takes one code, and ignores only the whitespace around it.
- A code has its series first, by their first dates, and then its single dates, in order.
- A series that's written begins and ends on a meeting. It's only used if it makes the code shorter:
  it's shorter than a list of the dates that no other term gives. So two dates are always listed.
- A date is only listed if no series gives it.
- A pattern needn't be one that anybody meant. Any series that shortens the code may be used.
