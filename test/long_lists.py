#!/usr/bin/env -S python3 -B
"""Runs the built program, $PROGRAM, on fifty years of dates of several shapes."""

import collections
import random

from support import days_from, roomcode, run

rng = random.Random(1)
DAYS = days_from(2000, 18_263)

# Each shape says which days have a meeting, and the most that its code may be of the old length.
SHAPES = {
    "every day": (lambda day: True, 0.0002),
    "working days, with holidays": (lambda day: day.weekday() < 5 and rng.random() > 0.04, 0.05),
    "school terms": (lambda day: day.weekday() in (1, 3) and day.month not in (7, 8), 0.03),
    "no pattern": (lambda day: rng.random() < 0.1, 1),
    # The search runs out of effort here, and proposes series that later ones have made useless.
    "four days in five": (lambda day: rng.random() < 0.8, 0.25),
}


def check_terms(code):
    """Checks the rules in README.md about a code's terms."""
    terms = code.split(",")
    assert terms == sorted(terms, key=lambda term: (len(term) == 8, term[:8]))
    terms_giving = collections.Counter(day for term in terms for day in roomcode.expand(term))
    for term in terms:
        days = roomcode.expand(term)
        listed = roomcode.write(day for day in days if terms_giving[day] == 1)
        if len(term) == 8:
            assert listed == term, term
        else:
            assert roomcode.write([days[0], days[-1]]) == f"{term[:8]},{term[9:17]}", term
            assert len(term) < len(listed), term


for name, (meets, share) in SHAPES.items():
    lines = [f"{day}\n" for day in DAYS if meets(day)]
    code = run(["write"], "".join(lines)).rstrip("\n")
    assert run(["expand"], code) == "".join(lines), name
    old_length = 9 * len(lines) - 1
    assert len(code) <= share * old_length, (name, len(code), old_length)
    check_terms(code)

    rng.shuffle(lines)
    assert run(["compare"], "".join(lines)).endswith(f"\nnew {len(code)} {code}\n"), name
