"""The Python side of old_module.stet."""

import roomcode
from stet import BadCode


def write(dates):
    return roomcode.write(dates)


def expand(code):
    try:
        return roomcode.expand(code)
    except roomcode.BadCode as error:
        raise BadCode(str(error)) from None
