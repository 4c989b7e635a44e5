#!/bin/sh
# A report that can't be written has to end with exit code 3, or part of one could pass for all.
set -eu

if [ ! -c /dev/full ]; then
  echo "this system has no /dev/full" > "$SKIP_FILE"
  exit 0
fi

cat > description <<'END'
care office
plan Free
  premium $0 a month
  for office
    stage covered: plan pays 100%
family Lee
  people Ann
  year 2027
END

code=0
"$PROGRAM" description > /dev/full 2> errors || code=$?
test "$code" -eq 3
grep -q '^whopays: the output is incomplete' errors

# A reader that stops early, as head does, ends it quietly with 141. This report is too long for a
# pipe to hold.
awk 'BEGIN { for (i = 0; i < 100; i++) print "Jan 1 Ann office $1 every day" }' >> description
{
  code=0
  "$PROGRAM" description 2> errors || code=$?
  echo "$code" > code
} | head -n 1 > /dev/null
test "$(cat code)" -eq 141
test ! -s errors
