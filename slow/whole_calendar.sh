#!/bin/sh
# Gives the built program, $PROGRAM, every date that there is. It takes about four minutes.
set -eu

code=00010101-99991231D
test "$(echo $code | "$PROGRAM" expand | "$PROGRAM" write)" = $code

# The narrowest field takes the most codes, and they all read back.
dates=$(echo $code | "$PROGRAM" expand | cksum)
test "$(echo $code | "$PROGRAM" expand | "$PROGRAM" write --width 8 | "$PROGRAM" expand | cksum)" = "$dates"
