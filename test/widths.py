#!/usr/bin/env -S python3 -B
"""Runs the built program, $PROGRAM, on years of dates at several widths."""

import os
import random

from support import days_from, roomcode, run

TEN_YEARS = days_from(2027, 3653)


def processor_time():
    """Returns the seconds that the runs have taken. Other work on the machine hardly affects it."""
    return sum(os.times()[2:4])


def split(dates, width, spare=0):
    """Returns the codes, once it has checked the rules in README.md about a width and a spare."""
    text = "".join(f"{date}\n" for date in dates)
    options = ["--width", str(width)] + (["--spare", str(spare)] if spare else [])
    before = processor_time()
    output = run(["write", *options], text)
    seconds = processor_time() - before
    assert seconds < 10, (len(dates), width, seconds)
    assert run(["expand"], output) == text

    codes = output.splitlines()
    expanded = [roomcode.expand(code) for code in codes]
    assert sorted(date for some in expanded for date in some) == dates
    assert expanded == sorted(expanded)
    sizes = sorted(map(len, codes))
    assert sizes[-1] <= width
    assert all(len(code) + spare <= width for code in codes if "-" in code)
    if spare:
        terms = [term for code in codes for term in code.split(",")]
        assert sum(len(roomcode.expand(term)) for term in terms) == len(dates)
    assert len(codes) == 1 or sizes[0] + 1 + sizes[1] + spare > width
    assert len(codes) <= len(range(0, len(dates), (width + 1) // 9))
    return codes


# The share of days that have a meeting. The search is slowest at a little over nine in ten.
for share, widths in {0.1: [8, 19, 80, 1_000_000], 0.5: [18, 30, 1000], 0.92: [255]}.items():
    rng = random.Random(1)
    dates = [date for date in TEN_YEARS if rng.random() < share]
    for width in widths:
        split(dates, width)

# Dense dates share many, so a spare has them split a second time.
for share, width in [(0.5, 89), (0.5, 1_000_000), (0.92, 264)]:
    rng = random.Random(1)
    split([date for date in TEN_YEARS if rng.random() < share], width, spare=9)

# A long pattern is still cut or shared out, though the search gets fewer tries.
weekdays = [date for date in TEN_YEARS if date.weekday() < 5]
assert len(split(weekdays, 19)) == 5
holidays = set(weekdays[10::25])
assert len(split([date for date in weekdays if date not in holidays], 80)) <= len(holidays) // 7 + 1

# With 9 to spare, a meeting of any series can be called off. The second list has too little pattern
# for every code to leave the room.
rng = random.Random(1)
working_days = [date for date in weekdays if date not in holidays]
scattered = [date for date in TEN_YEARS if rng.random() < 0.02]
for dates, width, all_leave_room in [(working_days, 80, True), (scattered, 28, False)]:
    codes = split(dates, width, spare=9)
    assert all(len(code) + 9 <= width for code in codes) == all_leave_room
    for code in codes:
        for term in code.split(","):
            if "-" in term:
                cancelled = f"{term}!{term[:8]}"
                assert roomcode.expand(cancelled) == roomcode.expand(term)[1:]
                assert len(code.replace(term, cancelled)) <= width
