# Reviews

## 2027-01-07, at 023ab85
Each input below is a code. Its dates go to the writer by `echo CODE | tmp/main expand | tmp/main write`.

### Bug: a pattern that stops and starts can take more than a series for each season
NOTES.md and TICKET.md rule this out for every pattern. So the right answer is no longer than the
input, which has a series for each season. The dates were exact each time.

1. Tuesday, Wednesday and Saturday in four seasons. It has to take 87 characters at most, and takes 105.

       in   20271016-20271027Wtws,20271109-20271124Wtws,20271218-20280101Wtws,20280125-20280226Wtws
       out  20271016-20271229M@3t@3s@4t@Lw,20271020-20271113W3tws,20271222-20280101Wws,20280125-20280226Wtws,20271117

2. The 15th and the last day of the month, in four seasons. It has to take 95 at most, and takes 126.

       in   20270630-20271015M@15@L,20271215-20280315M@15@L,20280815-20290131M@15@L,20290715-20290930M@15@L
       out  20270715-20280215M@15@31!20271031!20271115,20280815-20290131M@15@L,20290715-20290930M@15@L,20270630,20270930,20280229,20280315

3. The smallest that was found has two seasons. It has to take 43 at most, and takes 44.

       in   20270121-20270201Wmrs,20270213-20270222Wmrs
       out  20270121-20270222M@1@2s@3m@3r@3s@4s@Lm@Lr@Ls

It happened in 5 of about 5,000 drawn weekly schedules, and in 17 of about 2,000 with two positions in
the month. It didn't happen in about 5,000 that met daily, every few days, every other week, or at one
position in the month.

### For the owner to decide
1. **One exception doesn't call off a meeting that two series of a code share.** Take the 1st of the
   month and Mondays, `20270901-20280601M@1,20270906-20271227Wm`. With `--width 49 --spare 9` that's
   also the code that's written. Add `!20271101` to either series, and the room is still booked on
   1 November, with no warning. Adding it to both takes 58 characters, which don't fit. Rule 7 holds
   to the letter, but that one cancellation means entering the booking again. Of 3,041 drawn lists
   with `--spare 9`, 280 had such a date, and 179 had no room to call it off. Should a spare keep a
   code's series from sharing a date?
2. **A plain list can use the spare room, and nothing says so when it does.** This is the open
   question in NOTES.md, and it came up in 358 of those 3,041 lists. `20270104-20270118Wm` with
   `--width 27 --spare 9` gives `20270104,20270111,20270118`, which leaves 1 free, and exit code 0.
   A date can still be deleted from it, but the ticket says that each code leaves the room.
3. **Rarely, a list uses the room though rule 3 doesn't force it to.** This was 1 of 8,215 lists that
   were built from codes that leave it. These six leave 9 of 30 free, and the old writer needs six too:
   `20270123-20270220W2s`, `20270204-20270213D3`, `20270225-20270301D2`, `20270312-20270326Wf`,
   `20270322,20270609` and `20270419,20270531`. With `--width 30 --spare 9`, their dates get six codes,
   of which `20270123,20270225,20270301` leaves 4 free. NOTES.md allows that, since it goes by the
   split that's found.

### Tried, with nothing found
- 6,000 drawn lists at many widths and spares, with overlapping schedules, days off and both ends of
  the calendar. The old reader found each date once, every code fitted, and every series left the
  room. A fifth were also shuffled with repeats, and run through `compare`.
- Lines that look like dates, odd spaces and encodings, an empty list, a file cut short, links, a
  folder, closed input and output, the program piped into itself, and bad codes for `expand`.
- The edges and spellings of `--width` and `--spare`, and Python files of the same names in the
  working folder.
- Long lists. Ten dense years took under 4 s, a hundred under 10 s, and 3,000 dates over all the
  centuries about 14 s. The slowest was about a minute, to split 400,000 Mondays with days off.
