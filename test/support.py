"""What the Python scripts here share: the old module, and a way to run the built program."""

import datetime
import os
import subprocess
import sys

sys.path.insert(0, os.path.join(os.path.dirname(__file__), "..", "legacy"))
import roomcode


def days_from(year, count):
    """Returns so many dates in a row, from the start of a year."""
    return [datetime.date(year, 1, 1) + datetime.timedelta(days) for days in range(count)]


def run(args, text):
    """Returns what $PROGRAM prints for some input, and raises an error if it fails."""
    return subprocess.run(
        [os.environ["PROGRAM"], *args], input=text, stdout=subprocess.PIPE, text=True, check=True
    ).stdout
