# roomcode

Writes a room calendar's short code for a repeating meeting. It finds daily, weekly and monthly
patterns in a plain list of dates, and chooses which exceptions are worth stating. It replaces the
writer in the calendar's older Python module, legacy/roomcode.py, which lists dates one by one. That
module's reader still decides what a code means.

## Running it
`stet build` makes tmp/main, and needs Python 3.11 or later and a C compiler. Keep the folder
main.foreign beside the program.

    $ printf '2027-%s\n' 01-04 01-06 01-11 01-13 01-20 01-25 01-27 > dates
    $ tmp/main write dates
    20270104-20270127Wmw!20270118
    $ tmp/main compare dates
    old 62 20270104,20270106,20270111,20270113,20270120,20270125,20270127
    new 29 20270104-20270127Wmw!20270118
    $ echo 20270101-20270228M@2t | tmp/main expand
    2027-01-12
    2027-02-09
    $ printf '2027-%s\n' 01-04 01-11 01-18 02-01 02-08 02-15 02-22 | tmp/main write --width 19
    20270104-20270118Wm
    20270201-20270222Wm

Each command reads a file, or standard input if none is named. A list has one YYYY-MM-DD on each
line, from the year 1 to 9999, in any order. A date that's listed twice counts once. The exit code is 1
for a bad date or code, 2 for a wrong command line or a failure to read or write, and 3 if the codes
fail the check that's described below.

`write` and `compare` take `--width N`, the most characters that the calendar's field holds, from 8
to 1000000. If the code doesn't fit, the dates are split among a few codes that do, one on each line,
in the order of their earliest dates. Enter each as a booking of its own: no date is in two of them.
`compare` then prints a line for each field that either writer needs. `expand` reads any number of
codes, one on each line, and prints all their dates in order, each once.

Take up to four meetings on different weekdays, each weekly, fortnightly or at positions in the month.
If each fits a field as one series with its exceptions, less any spare, they take no more codes than
those series need when kept whole. Beyond that, the codes are few, but aren't always the fewest.

Add `--spare N` to `--width` to leave N characters of each field free, from 0 to the width less 8.
Any `--spare` without a `--width`, even 0, is a wrong command line.
With `--spare 9` there's room to add an exception, such as `!20270315`, to the series that gives that
date, and that calls off the meeting. With any spare above 0, no two series of a code give the same
date. Without one they may, and then each of them needs the exception.

The old writer's fields stay as they are, and you never get more codes than it needs. So if the split
that's found to leave the room has more, as it often does for dates with no pattern, some codes list
their dates and use the room. To call off one of those meetings, delete its date. A code with a
series always leaves the room.

A few years of meetings take about a second. Ten years of dates with no pattern take a few seconds at
any width, a few thousand that are scattered over all the centuries take about ten, and all 3.6
million dates of the calendar take one to two minutes.

## The code
A code is terms with commas between them. The top of legacy/roomcode.py has the grammar.

| Term | Means |
|-|-|
| `20270104` | 4 January 2027 |
| `20270104-20270414D10` | every tenth day, from 4 January to 14 April |
| `20270105-20270624W2tr` | Tuesday and Thursday of every other week. The weekdays are `mtwrfsu` |
| `20270115-20271231M@15@L` | the 15th and the last day of each month |
| `20270112-20271029M3@2t@Lf` | the second Tuesday and the last Friday of every third month |
| `20270104-20270628Wm!20270531` | Mondays, except 31 May |

## How sure it is
**Proved,** for every run that doesn't panic or go on forever:
- A list with a line that's neither blank nor a date is refused, and the error is for the first such
  line. From any other list, exactly the dates on its lines are read.
- Each date is in exactly one code, and no other date is in any. That goes by this program's own
  account of what a code means, in src/notation.stet and `Series.meets`. That the old reader takes a
  code the same way is tested, and checked on every run.
- No code is longer than eight digits for each of its dates with commas between them. That the old
  writer gives that length is tested.
- Every code fits the width. There are no more codes than a plain list of the dates would need, with
  as many in each field as fit.
- Every code with a series leaves the spare room, so with 9 to spare, one more exception fits.
- With a spare above 0, no date is given by two terms of a code.
- A spare gives the codes of a narrower field: `--width 80 --spare 9` gives those of `--width 71`,
  unless one of those gives a date twice, or they're more than a plain list needs at the whole width.
- If the code that's written with no width fits, leaves any spare room, and with a spare gives no date
  twice, it's the only code. Otherwise the codes are in the order of their earliest dates, and none is
  empty. No two of them, joined by a comma, would fit and leave the spare room.
- Lists with the same dates get the same codes at the same width and spare, whatever their order and
  repeats.
- In each code, series come first, by their first dates, and then single dates, in order. Each series
  begins and ends on a meeting, and is shorter than a list of the dates that no other term gives. No
  listed date is given by another term, and two dates alone are always listed.
- `write` and `compare` print those codes, only once they've passed the check below, and print nothing
  to standard output if the list or the codes are refused. They fail only for a bad line, a failure to
  read or write, or a failed check, and each of those has the exit code that's given above.

**Checked on every run** of `write` and `compare`: the old reader expands every code of both writers,
each writer's have to give every date exactly once, and the new ones mustn't be more, or longer in
all. Otherwise no code is printed. When two short codes are joined into one, that's checked to fit
the width less the spare, and the program panics if it doesn't.

**Only tested:**
- That the search ends without a panic, and that patterns are found and used at all. A writer that
  listed every date would meet all the claims. The code is short, but isn't always the shortest
  possible, most of all where several schedules overlap.
- That a split cuts a series with too many exceptions, and keeps patterns that run side by side, and
  that up to four meetings on different weekdays take no more codes than their whole series need.
- That with no width, a code is never longer than a series for each season. The seasons follow one
  another, each with no exceptions, and may have any intervals, weekdays or positions in the month.
- That the old reader drops just the one date from a code that's been edited to call it off.
- That where lists have to use the spare room, few of them do, and the fuller series are kept.
- That each of the old writer's fields has as many dates as fit, and how long a run takes.
- The Python module, and the `expand` command.
- Reading the command line, with its width and spare, and the exit code for a wrong one.
- Opening the file that was named, and the error messages.

## Where things are
src/writer.stet is the writer. src/search.stet chooses among the series that src/discovery.stet finds
and src/chart.stet prices. It also tries the shortest cut of the dates into seasons, which
src/seasons.stet finds with src/slot_choice.stet. src/code.stet makes an exact code of whatever was
chosen, and leaves out any series that doesn't pay, so the search can change without touching a
proof. src/notation.stet says how a code's text is read, for the claims. src/comparison.stet has the
old reader check the result.

A code that doesn't fit is split in the same way. src/arrangement.stet tries series in different
orders, and src/layout.stet fills fields with pieces of them. src/side_by_side.stet tries keeping each
weekday's meetings whole instead. src/booking.stet makes exact codes of whatever was drafted.
