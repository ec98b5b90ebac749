# roomcode

A room calendar stores each repeating meeting as a short code, in a text field of limited size. The
calendar's older Python module, legacy/roomcode.py, can read any code, but its writer only lists the
dates one by one, and soon overflows the field. This page calls those the *old reader* and the *old
writer*.

roomcode replaces the old writer. You give it a plain list of dates, and it finds the daily, weekly
and monthly patterns in them, chooses which exceptions are worth stating, and prints a short code for
exactly those dates. The old reader still decides what a code means.

## Writing a code
Run `stet build` to make tmp/main. It needs Python 3.11 or later and a C compiler. If you move the
program, keep the folder main.foreign beside it.

This meeting is on Mondays, from 4 January to 22 February 2027, except on 25 January.

    $ printf '2027-%s\n' 01-04 01-11 01-18 02-01 02-08 02-15 02-22 > dates
    $ tmp/main write dates
    20270104-20270222Wm!20270125

`compare` prints the old writer's code and the new one, with their lengths. `expand` reads any number
of codes, one on each line, and prints all their dates in order, each once.

    $ tmp/main compare dates
    old 62 20270104,20270111,20270118,20270201,20270208,20270215,20270222
    new 28 20270104-20270222Wm!20270125
    $ echo 20270101-20270228M@2t | tmp/main expand
    2027-01-12
    2027-02-09

Each command reads a file, or standard input if none is named. A list has one YYYY-MM-DD on each
line, from the year 1 to 9999, in any order. A date that's listed twice counts once. The exit code is
1 for a bad date or code, 2 for a wrong command line or a failure to read or write, and 3 if the codes
fail the check that's described under "Checked on every run".

## Reading a code
A code is *terms* with commas between them. A term is either a single date or a *series*, which is a
first date, a last date and a pattern. A series may end with *exceptions*, which each take one date
out of it. The top of legacy/roomcode.py has the grammar.

| Term | Means |
|-|-|
| `20270104` | 4 January 2027 |
| `20270104-20270414D10` | every tenth day, from 4 January to 14 April |
| `20270105-20270624W2tr` | Tuesday and Thursday of every other week. The weekdays are `mtwrfsu` |
| `20270115-20271231M@15@L` | the 15th and the last day of each month |
| `20270112-20271029M3@2t@Lf` | the second Tuesday and the last Friday of every third month |
| `20270104-20270628Wm!20270531` | Mondays, except 31 May |

## Fitting the field
`write` and `compare` take `--width N`, the most characters that the calendar's field holds, from 8
to 1000000. There's no default width. If the code doesn't fit, the dates are *split* among a few
codes that do, one on each line, in the order of their earliest dates. Enter each as a booking of its
own, since no date is in two of them.

    $ tmp/main write --width 19 dates
    20270104-20270118Wm
    20270201-20270222Wm

The old writer would list as many dates as fit in one field, and go on in the next, so it needs four
fields for these. You never get more codes than it needs. `compare` prints a line for each field that
either writer needs.

## Leaving room to call off a meeting
You call off a meeting by adding an exception, which takes nine characters, to the series that gives
its date. Add `--spare N` to `--width` to leave N characters of each field free, from 0 to the width
less 8. Any `--spare` without a `--width`, even 0, is a wrong command line.

The first code above fits a field of 30 characters, but another exception wouldn't. With `--spare 9`
you get two codes that have room for one. To call off 15 February, add `!20270215` to the second.

    $ tmp/main write --width 30 --spare 9 dates
    20270104-20270118Wm
    20270201-20270222Wm
    $ echo '20270201-20270222Wm!20270215' | tmp/main expand
    2027-02-01
    2027-02-08
    2027-02-22

With any spare above 0, no two series of a code give the same date, so one exception is enough. With
no spare, or 0, they may, and then each of them needs the exception.

The old writer leaves no spare room, and you still never get more codes than it needs. So if the
split that's found to leave the room has more, as it often does for dates with no pattern, some codes
just list their dates and use the room. To call off a listed meeting, delete its date. A code with a
series always leaves the room.

## Limits
A code is short, but isn't always the shortest possible, most of all where several schedules overlap.
The codes of a split are few, but aren't always the fewest possible.

A few years of meetings take about a second. Ten years of dates with no pattern take a few seconds at
any width, a few thousand that are scattered over all the centuries take about ten, and all 3.6
million dates of the calendar take one to two minutes.

## How sure it is
### Proved
These hold for every run that doesn't panic or go on forever.

**The room is booked on exactly your dates.**
- A list with a line that's neither blank nor a date is refused, and the error is for the first such
  line. From any other list, exactly the dates on its lines are read.
- Each date is in exactly one code, and no other date is in any. That goes by this program's own
  account of what a code means, in src/notation.stet and `Series.meets`. That the old reader takes a
  code the same way is tested, and checked on every run.
- `write` and `compare` print those codes, only once they've passed the check below, and print nothing
  to standard output if the list or the codes are refused. They fail only for a bad line, a failure to
  read or write, or a failed check, and each of those has the exit code that's given above.

**The codes fit, and take no more room than a plain list.**
- No code is longer than eight digits for each of its dates with commas between them. That the old
  writer gives that length is tested.
- Every code fits the width. There are no more codes than a plain list of the dates would need, with
  as many in each field as fit.
- If the code that's written with no width fits, leaves any spare room, and with a spare gives no date
  twice, it's the only code. Otherwise the codes are in the order of their earliest dates, and none is
  empty. No two of them, joined by a comma, would fit and leave the spare room.

**A spare leaves room to call off a meeting.**
- Every code with a series leaves the spare room, so with 9 to spare, one more exception fits.
- With a spare above 0, no date is given by two terms of a code.
- A spare gives the codes of a narrower field: `--width 80 --spare 9` gives those of `--width 71`,
  unless one of those gives a date twice, or they're more than a plain list needs at the whole width.

**The codes are predictable and tidy.**
- Lists with the same dates get the same codes at the same width and spare, whatever their order and
  repeats.
- In each code, series come first, by their first dates, and then single dates, in order.
- Each series begins and ends on a meeting, and is shorter than a list of the dates that no other term
  gives. No listed date is given by another term, and two dates alone are always listed.

### Checked on every run
Before `write` or `compare` prints anything, the old reader expands every code of both writers. Each
writer's codes have to give every date exactly once, and the new ones mustn't be more, or longer in
all. Otherwise no code is printed. When two short codes are joined into one, that's checked to fit
the width less the spare, and the program panics if it doesn't.

### Only tested
A writer that listed every date would meet all that's proved, so how well this one finds patterns is
only tested.
- The search ends without a panic, and finds patterns and uses them.
- With no width, a code is never longer than a series for each *season*. Seasons are stretches that
  follow one another, as school terms do. Each has no exceptions, and may have any interval, weekdays
  or positions in the month.
- A split cuts a series with too many exceptions, and keeps patterns that run side by side.
- Take up to four meetings on different weekdays, each weekly, fortnightly or at positions in the
  month. If each fits a field, less any spare, as one series with its exceptions, they take no more
  codes than those series need when kept whole.
- Where lists have to use the spare room, few of them do, and the fuller series are kept.
- The old reader drops just the one date from a code that's been edited to call it off.
- The old writer puts as many dates in each field as fit.

The Python module, the `expand` command and the time that a run takes are only tested too. So are
reading the command line with its width and spare, the exit code for a wrong one, opening the file
that was named, and the error messages.

## Where things are
The modules are in src/. Start with writer.stet, which applies the rules for a width and a spare. The
searches only propose series, and proved code makes exact codes of whatever they propose, so a search
can change without touching a proof.

| To change | See |
|-|-|
| The command | main.stet is the command itself. dates.stet reads a list, and expansion.stet reads codes. comparison.stet has the old reader check the result, through old_module.stet. |
| What a code is | series.stet defines a series, and periods.stet steps through its days. price.stet says what the parts of a code cost, and field.stet what a field holds. notation.stet says how a code's text is read, for the claims alone. |
| Making exact codes | code.stet makes one code, and leaves out any series that doesn't pay. booking.stet makes those of a split. |
| The search for a whole code | search.stet chooses among the series that discovery.stet finds, with positions.stet for months. chart.stet keeps track of what each would save. |
| Seasons and rotas | seasons.stet finds seasons, with slot_choice.stet. rotas.stet finds rotas, such as four weeks on and one off. |
| The search for a split | arrangement.stet takes the best of shuffle.stet's random orders of series, a rota, and side_by_side.stet's whole meetings. reshaping.stet varies a series, and layout.stet fills fields with pieces of them. |

A module's tests are beside it. Those of the whole writer go by subject, in writer.tests for whole
codes, and in seasons.tests, rotas.tests, splits.tests, side_by_side.tests and spares.tests. Their
helpers are in samples.tests and writing.tests. The scripts in test/ try the built program, and the
one in slow/ gives it the whole calendar. Run those in test/ with `stet test --thorough --scripts`,
since they check its speed, and without `--thorough` it isn't optimized.

legacy/roomcode.py has the calendar's real notation, and stays as it is. NOTES.md has the rules that
must always hold.
