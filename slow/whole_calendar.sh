#!/bin/sh
# Gives the built program, $PROGRAM, every date that there is. It takes about six minutes.
set -eu

code=00010101-99991231D
test "$(echo $code | "$PROGRAM" expand | "$PROGRAM" write)" = $code

# The narrowest field takes the most codes, and they all read back.
dates=$(echo $code | "$PROGRAM" expand | cksum)
test "$(echo $code | "$PROGRAM" expand | "$PROGRAM" write --width 8 | "$PROGRAM" expand | cksum)" = "$dates"

# The most spare room takes as many, and they have to be listed again in the old writer's 33 fields.
test "$(echo $code | "$PROGRAM" expand | "$PROGRAM" write --width 1000000 --spare 999992 | wc -l)" -eq 33
