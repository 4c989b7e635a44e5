#!/bin/sh
# Runs the built program, $PROGRAM, on a large workforce, and checks from the printed page that
# the parts of every bill add up to it.
set -eu
. "$(dirname "$0")/helpers.sh"

cat > plans <<'END'
care drugs, hospital
plan Thirds
  premium $100 a month
  counter deductible: $500.01 per person, $777.77 per family
  counter maximum: $1,234.56 per person, $2,000.03 per family
  counter benefit: $9,000.07 per person for life
  for anything else
    stage deductible: family pays 100% toward deductible, maximum
    stage shared: family pays 33.33% toward maximum; plan pays 66.67% toward benefit
    stage covered: plan pays 100% toward benefit
    stage uncovered: family pays 100%
plan Halves
  premium $50 a month
  for anything else
    stage shared: family pays 50%
END

# 2,000 families with 53 + 12 + 1 bills each.
awk 'BEGIN {
  for (i = 1; i <= 2000; i++) {
    printf "family F%d\npeople A, B\nyear 2027\n", i
    printf "Jan 1 A drugs $%d.%02d every week\n", i % 300, i % 97
    printf "Jan 9 B drugs $0.01 every month\nMar 5 B hospital $%d.37\n", i * 11
  }
}' > families

"$PROGRAM" plans families > report

check_report '
  function end_bill() { check(unpaid == 0, "the bill above is " unpaid " cents out") }
  { last_line = $0 }
  /Thirds overtook Halves/ { overtakes++ }
  /^Date +Who/ { in_bills = 1; next }
  !in_bills { next }
  /^Total/ { end_bill(); in_bills = 0; next }
  /^ / { unpaid -= cents($2) + cents($3); next }
  { end_bill(); bills++; unpaid = cents($5) - cents($7) - cents($8) }
  END {
    check(bills == 2 * 2000 * 66, "checked " bills " bills")
    check(overtakes > 0, "Thirds never overtook Halves")
    check(last_line ~ /^F2000 /, "the overview does not end with the last family")
  }
' < report
