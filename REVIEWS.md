# Reviews

## 2027-01-07, at 023ab85
Each input below is a code. Its dates go to the writer by `echo CODE | tmp/main expand | tmp/main write`.

### Bug: a pattern that stops and starts can take more than a series for each season
NOTES.md and TICKET.md rule this out for every pattern. So the right answer is no longer than the
input, which has a series for each season. The dates were exact each time.

1. Tuesday, Wednesday and Saturday in four seasons. It has to take 87 characters at most, and takes 105.

       in   20271016-20271027Wtws,20271109-20271124Wtws,20271218-20280101Wtws,20280125-20280226Wtws
       out  20271016-20271229M@3t@3s@4t@Lw,20271020-20271113W3tws,20271222-20280101Wws,20280125-20280226Wtws,20271117

2. The 15th and the last day of the month, in four seasons. It has to take 95 at most, and takes 126.

       in   20270630-20271015M@15@L,20271215-20280315M@15@L,20280815-20290131M@15@L,20290715-20290930M@15@L
       out  20270715-20280215M@15@31!20271031!20271115,20280815-20290131M@15@L,20290715-20290930M@15@L,20270630,20270930,20280229,20280315

3. The smallest that was found has two seasons. It has to take 43 at most, and takes 44.

       in   20270121-20270201Wmrs,20270213-20270222Wmrs
       out  20270121-20270222M@1@2s@3m@3r@3s@4s@Lm@Lr@Ls

It happened in 5 of about 5,000 drawn weekly schedules, and in 17 of about 2,000 with two positions in
the month. It didn't happen in about 5,000 that met daily, every few days, every other week, or at one
position in the month.

### For the owner to decide
1. **One exception doesn't call off a meeting that two series of a code share.** Take the 1st of the
   month and Mondays, `20270901-20280601M@1,20270906-20271227Wm`. With `--width 49 --spare 9` that's
   also the code that's written. Add `!20271101` to either series, and the room is still booked on
   1 November, with no warning. Adding it to both takes 58 characters, which don't fit. Rule 7 holds
   to the letter, but that one cancellation means entering the booking again. Of 3,041 drawn lists
   with `--spare 9`, 280 had such a date, and 179 had no room to call it off. Should a spare keep a
   code's series from sharing a date?
2. **A plain list can use the spare room, and nothing says so when it does.** This is the open
   question in NOTES.md, and it came up in 358 of those 3,041 lists. `20270104-20270118Wm` with
   `--width 27 --spare 9` gives `20270104,20270111,20270118`, which leaves 1 free, and exit code 0.
   A date can still be deleted from it, but the ticket says that each code leaves the room.
3. **Rarely, a list uses the room though rule 3 doesn't force it to.** This was 1 of 8,215 lists that
   were built from codes that leave it. These six leave 9 of 30 free, and the old writer needs six too:
   `20270123-20270220W2s`, `20270204-20270213D3`, `20270225-20270301D2`, `20270312-20270326Wf`,
   `20270322,20270609` and `20270419,20270531`. With `--width 30 --spare 9`, their dates get six codes,
   of which `20270123,20270225,20270301` leaves 4 free. NOTES.md allows that, since it goes by the
   split that's found.

### Tried, with nothing found
- 6,000 drawn lists at many widths and spares, with overlapping schedules, days off and both ends of
  the calendar. The old reader found each date once, every code fitted, and every series left the
  room. A fifth were also shuffled with repeats, and run through `compare`.
- Lines that look like dates, odd spaces and encodings, an empty list, a file cut short, links, a
  folder, closed input and output, the program piped into itself, and bad codes for `expand`.
- The edges and spellings of `--width` and `--spare`, and Python files of the same names in the
  working folder.
- Long lists. Ten dense years took under 4 s, a hundred under 10 s, and 3,000 dates over all the
  centuries about 14 s. The slowest was about a minute, to split 400,000 Mondays with days off.

## 2027-01-07, second review, at 1fa8db0
The first review checked that a split is exact and fits. This one mostly checked that it's *few* codes,
on lists built from a known answer. Inputs are codes, as above, with any options given to `write`. The
dates were exact, and every code fitted, each time.

### Bug 1: a split breaks up patterns that run side by side, and takes up to four times the codes
NOTES.md says that such patterns "stay patterns, in separate codes if need be". The width's ticket (at
dccde93) lists that among its limits on "the fewest possible isn't always required". Each term of each
input below fits a field, and no two terms share a date. So the right answer keeps them whole, or takes
no more codes than that does. Each extra code is a booking to enter, and there's no warning.

1. Every Saturday but two, every Friday, and two monthly meetings, for five years, with `--width 50`.
   Three codes do, since the Fridays and Thursdays share one of 44 characters. It takes **12**, all made
   of quarterly positions, such as `20270305-20311226M3@1f@1s@2r@2f@2s@3f@3s@4m@4r@4f`. With
   `--width 60`, two codes do, and it takes five.

       in   20270102-20311227Ws!20271002!20300803,20270114-20311225M@2r@4r,20270125-20311222M@4m!20310224,20270205-20311226Wf

2. Four patterns with no exceptions, with `--width 30`, or `--width 39 --spare 9`. Four codes do, and it
   takes **10**. The first and third Fridays are cut into eight fortnightly pieces, in eight codes.
   The narrower `--width 24` takes five.

       in   20270104-20281218W2m,20270105-20281226Wt,20270120-20281220W2w,20270305-20281215M@1f@3f

3. The plainest: every Wednesday of 2027, and the second and fourth Fridays, with `--width 25`, or
   `--width 34 --spare 9`. Two codes do, and it takes **four**. The Wednesdays are spread over three of
   them. The narrower `--width 24` takes three.

       in   20270106-20271229Ww,20270108-20271224M@2f@4f
       out  20270106-20271208M@1w@2w
            20270108-20271215M@2f@3w
            20270122-20271224M@4f
            20270127-20271229M@4w@Lw

Of 3,000 drawn lists with two to four weekly or monthly meetings on different weekdays, 163 took more
codes than their own terms do, and 12 took at least twice as many. That was 141 of 1,176 at widths from
20 to 32, and 22 of 1,824 from 40 to 64. Rotas do it too, in 14 of 400: twelve days on and twelve off,
from 2027-03-07 to 2028-03-06, takes eight codes with `--width 41`, where six of two `D24` series do.

### Bug 2: a last day or last weekday, every second or third month, can overshoot a series for each season
This breaks the same rule as the first review's bug, but with just one position, and with the two that
TICKET.md names. README.md only admits it for several weekdays or several positions.

1. The last day of every other month, in two seasons. It has to take 43 characters at most, and takes 58.

       in   20270731-20280531M2@L,20290131-20290930M2@L
       out  20270731-20290731M2@31!20280731,20270930,20271130,20290930

2. The last Wednesday of every other month, in three seasons. It has to take 68 at most, and takes 72.

       in   20280628-20281025M2@Lw,20300227-20300626M2@Lw,20311231-20320428M2@Lw
       out  20280830-20311231M20@Lw,20281025-20320225W87w,20280628,20300227,20320428

It happened in 33 of 3,000 such lists with short seasons. It didn't happen in 7,000 that met at one
position in every month. The first review's bug also showed once in 1,000 lists that met every two to
four weeks, with `W2mr`.

### For the owner to decide
1. **Weekdays that change from term to term can nearly double a code, or cost a second booking.**
   README.md names this gap. `20270322-20270521Wmwf,20270531-20270804Wmtw` has 43 characters, and is
   written with 78. With `--width 43` it takes two codes, though with `--width 50` the program finds
   those 43 characters itself. Of 3,000 drawn lists, 78 were longer than a series for each term, and 46
   of those were split at the width of that one code. Should the seasons rule cover these too?

### Tried, with nothing found
- 3,800 lists of one pattern with days off, against cutting it at each exception that doesn't fit. They
  had school terms, thirty years, a mistyped year, or `--spare 9`. Just one took a code more (`M@31`).
- 800 splits of rotas in weeks, and of several days of the month. None took more codes than its terms.
- Times for ten years at eight densities or in bursts, at seven widths and spares, and with a stray date
  in the year 1 or 9999: all under 3 s. A second Tuesday until 9999 took up to 16 s.
- An empty or hostile environment, a link to the program, a folder with spaces, a missing main.foreign,
  odd file names, a pipe that stalls for 35 s in mid-date, and forty runs at once.
- For `expand`: control characters, bytes that aren't UTF-8, lines of 5 MB, and 5,000 codes.
