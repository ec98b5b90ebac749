#!/bin/sh
# Tries the built program, $PROGRAM, on real files and pipes. It runs in an empty folder.
set -eu

printf '2027-03-01\n2027-01-04\n' > dates
test "$("$PROGRAM" write dates)" = 20270104,20270301
test "$("$PROGRAM" write < dates)" = 20270104,20270301
test "$(echo 2030-01-01 | "$PROGRAM" write dates)" = 20270104,20270301

status=0
echo tomorrow | "$PROGRAM" write > out 2> err || status=$?
test "$status" = 1
test ! -s out
grep -q 'line 1: expected a date' err

status=0
"$PROGRAM" rewrite dates > out 2> err || status=$?
test "$status" = 2
test ! -s out

for command in write compare; do
  "$PROGRAM" $command --help > out
  grep -q -e '--spare N  leave N characters' out
done

# A code that couldn't be written isn't reported as a success.
if [ -w /dev/full ]; then
  status=0
  "$PROGRAM" write dates > /dev/full 2> err || status=$?
  test "$status" = 2
  grep -q 'the output was lost' err
fi
