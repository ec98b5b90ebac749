"""The room calendar's code for repeating meetings.

    code     = [term {"," term}]
    term     = date | date "-" date pattern {"!" date}
    pattern  = "D" [interval] | "W" [interval] weekday {weekday} | "M" [interval] position {position}
    position = "@" (day of the month | "L") | "@" ("1".."5" | "L") weekday
    weekday  = "m" | "t" | "w" | "r" | "f" | "s" | "u"
    date     = YYYYMMDD

A code stands for all the dates of all its terms. A term with a pattern runs from its first date
through its second, and meets in every interval-th day, week or month, counting from the one that
holds the first date. Weeks begin on Monday. "L" is the last, and a month that lacks a position has
no meeting for it. Each "!" takes one date out of its own term.
"""

import calendar
import datetime
import re

WEEKDAYS = "mtwrfsu"

_DATE = "[0-9]{8}"
_POSITION = f"@(?:[1-5L][{WEEKDAYS}]|3[01]|[12][0-9]|[1-9L])"
_SERIES = re.compile(
    f"({_DATE})-({_DATE})([DWM])([1-9][0-9]{{0,6}})?([^!]*)((?:!{_DATE})*)"
)


class BadCode(ValueError):
    """The text isn't a code."""


def write(dates):
    """Returns a code that lists the dates one by one."""
    return ",".join(f"{d.year:04}{d.month:02}{d.day:02}" for d in sorted(set(dates)))


def expand(code):
    """Returns the dates that a code stands for, in order, each of them once."""
    dates = set()
    for term in code.split(",") if code else []:
        dates |= _expand_term(term)
    return sorted(dates)


def _expand_term(term):
    if re.fullmatch(_DATE, term):
        return {_date(term)}

    match = _SERIES.fullmatch(term)
    if not match:
        raise BadCode(f"{term!r} is neither a date nor a series")
    first, last, unit, interval, choices, exceptions = match.groups()
    first, last = _date(first), _date(last)
    if last < first:
        raise BadCode(f"{term!r} ends before it begins")

    expander, allowed = _UNITS[unit]
    if not re.fullmatch(allowed, choices):
        raise BadCode(f"{term!r} has no valid pattern")
    days = expander(first, last, int(interval or 1), choices)
    span = range(first.toordinal(), last.toordinal() + 1)
    dates = {datetime.date.fromordinal(day) for day in days if day in span}
    return dates - {_date(text) for text in exceptions.split("!")[1:]}


def _date(text):
    try:
        return datetime.date(int(text[:4]), int(text[4:6]), int(text[6:]))
    except ValueError:
        raise BadCode(f"{text!r} isn't a date") from None


# These three give ordinals, since the week of 9999-12-31 runs past the last date that Python has.


def _daily(first, last, interval, _choices):
    return range(first.toordinal(), last.toordinal() + 1, interval)


def _weekly(first, last, interval, weekdays):
    for monday in range(first.toordinal() - first.weekday(), last.toordinal() + 1, 7 * interval):
        for letter in weekdays:
            yield monday + WEEKDAYS.index(letter)


def _monthly(first, last, interval, positions):
    for index in range(first.year * 12 + first.month - 1, last.year * 12 + last.month, interval):
        year, month = index // 12, index % 12 + 1
        for position in positions.split("@")[1:]:
            for day in _days_at(year, month, position):
                yield datetime.date(year, month, day).toordinal()


def _days_at(year, month, position):
    """Returns the day of the month that a position names, in a sequence that's empty if it has none."""
    first_weekday, length = calendar.monthrange(year, month)
    days = range(1, length + 1)
    if position[-1] in WEEKDAYS:
        days = days[(WEEKDAYS.index(position[-1]) - first_weekday) % 7 :: 7]
        position = position[:-1]
    return days[-1:] if position == "L" else days[int(position) - 1 : int(position)]


_UNITS = {
    "D": (_daily, ""),
    "W": (_weekly, f"[{WEEKDAYS}]+"),
    "M": (_monthly, f"(?:{_POSITION})+"),
}
