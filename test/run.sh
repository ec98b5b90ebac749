#!/bin/sh
# Tries the built program, $PROGRAM, on real files and pipes. It runs in an empty folder.
set -eu

printf '2027-03-01\n2027-01-04\n' > dates
test "$("$PROGRAM" write dates)" = 20270104,20270301
test "$("$PROGRAM" write < dates)" = 20270104,20270301
test "$(echo 2030-01-01 | "$PROGRAM" write dates)" = 20270104,20270301

status=0
echo tomorrow | "$PROGRAM" write > out 2> err || status=$?
test "$status" = 1
test ! -s out
grep -q 'line 1: expected a date' err

status=0
"$PROGRAM" rewrite dates > out 2> err || status=$?
test "$status" = 2
test ! -s out

for command in write compare; do
  "$PROGRAM" $command --help > out
  grep -q -e '--spare N  leave N characters' out
done

# This is README.md's example of calling off a meeting.
printf '2027-%s\n' 01-04 01-11 01-18 02-01 02-08 02-15 02-22 > dates
"$PROGRAM" write --width 30 --spare 9 dates > out
printf '%s\n' 20270104-20270118Wm 20270201-20270222Wm | cmp - out
echo '20270201-20270222Wm!20270215' | "$PROGRAM" expand > out
printf '2027-%s\n' 02-01 02-08 02-22 | cmp - out

# A code that couldn't be written isn't reported as a success.
if [ -w /dev/full ]; then
  status=0
  "$PROGRAM" write dates > /dev/full 2> err || status=$?
  test "$status" = 2
  grep -q 'the output was lost' err
fi
