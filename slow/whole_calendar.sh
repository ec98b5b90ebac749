#!/bin/sh
# Gives the built program, $PROGRAM, every date that there is. It takes about two minutes.
set -eu

code=00010101-99991231D
test "$(echo $code | "$PROGRAM" expand | "$PROGRAM" write)" = $code
