#!/bin/sh
# Runs the built program, $PROGRAM, on one family with credits in every year that can be written,
# and checks from the printed page that each reading is the credits and bills so far, up to its
# limit, and that the family pays for no credit.
set -eu
. "$(dirname "$0")/helpers.sh"

cat > plans <<'END'
care drugs
plan Deductible
  premium $0 a month
  counter deductible: $100 per person, $500,000 per family for life
  for anything else
    stage first: family pays 100% toward deductible
    stage then: plan pays 100%
END

# Some years' credits are more than the yearly limit, and the limit for life fills on the way.
awk 'BEGIN {
  print "family F\npeople A"
  for (year = 1000; year <= 9999; year++) {
    printf "year %d\nJan 1 A drugs $40\n", year
    for (i = 0; i < 10; i++) printf "credit A $%d.01 toward deductible\n", year % 13
  }
}' > families

"$PROGRAM" plans families > report

check_report '
  function count(amount) {
    yearly = least(yearly + amount, 10000)
    life = least(life + amount, 50000000)
  }
  /^F under/ { yearly = 0 }
  /^Credit for A:/ { credits++; count(cents($4)) }
  /^Total/ {
    share = least(4000, least(10000 - yearly, 50000000 - life))
    check(cents($2) == 4000 && cents($3) == share, "the bill is split wrongly")
    shares += share
    count(share)
  }
  /per person/ { readings++; check(cents($6) == yearly, "the yearly reading is wrong") }
  /for life +\$/ { readings++; check(cents($7) == life, "the reading for life is wrong") }
  /^Deductible +\$/ { cost = cents($4) }
  END {
    check(credits == 90000 && readings == 18000, "some lines are missing")
    check(life == 50000000, "the limit for life never filled")
    check(shares > 0 && cost == shares, "the cost is not the share of the bills")
  }
' < report
