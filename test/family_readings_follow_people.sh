#!/bin/sh
# Runs the built program, $PROGRAM, on three people with credits in every year that can be written,
# half of them for life. It checks from the printed page that each person's readings are their own
# credits, up to each limit, and that the family's are just its people's added up.
set -eu
. "$(dirname "$0")/helpers.sh"

cat > plans <<'END'
care drugs
plan Capped
  premium $0 a month
  counter cap: $10 per person, $25 per family, $150,000 per person for life, $440,000 per family for life
  for anything else
    stage first: plan pays 100% toward cap
    stage then: family pays 100%
END

# A has twice the credits of the others, and so reaches the limit for life long before they do.
awk 'BEGIN {
  print "family F\npeople A, B, C"
  for (year = 1000; year <= 9999; year++) {
    printf "year %d\n", year
    for (i = 0; i < 8; i++) {
      person = substr("AABC", i % 4 + 1, 1)
      printf "credit %s $%d.01 toward cap%s\n", person, year % 21, i < 4 ? " for life" : ""
    }
  }
}' > families

"$PROGRAM" plans families > report

sed 's/ (full)//g' report | check_report '
  function check_people(totals) {
    sum = 0
    for (at = NF - 5; at < NF; at += 2) {
      check(cents($(at + 1)) == totals[$at ":"] + 0, "a reading for a person is wrong")
      sum += cents($(at + 1))
    }
  }
  /^F under/ { split("", yearly) }
  /^Credit for/ {
    credits++
    life[$3] = least(life[$3] + cents($4), 15000000)
    if ($NF != "life") yearly[$3] = least(yearly[$3] + cents($4), 1000)
  }
  /per person/ { if (/for life/) check_people(life); else check_people(yearly) }
  /per family/ {
    readings++
    last = cents($NF)
    check(last == least(sum, cents($2)), "a reading for the family is wrong")
  }
  END {
    check(credits == 72000 && readings == 18000, "some lines are missing")
    check(last == 44000000, "the limit for life never filled")
  }
'
