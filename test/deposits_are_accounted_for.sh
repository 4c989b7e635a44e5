#!/bin/sh
# Runs the built program, $PROGRAM, on one family with every year that can be written, and checks
# from the printed page that every cent deposited in its account is paid out, lost or left.
set -eu
. "$(dirname "$0")/helpers.sh"

cat > plans <<'END'
care drugs, hospital
plan Saver
  premium $100 a month
  account $150.01 a month
  account only for drugs
  account carries over up to $333.33
  for anything else
    stage shared: family pays 33.33%
plan Halves
  premium $50 a month
  for anything else
    stage shared: family pays 50%
END

# Some years need all the deposits and more, and some need few of them.
awk 'BEGIN {
  print "family F\npeople A"
  for (year = 1000; year <= 9999; year++) {
    printf "year %d\nJan 9 A drugs $%d.37 every month\n", year, year % 13 * 40
    printf "Mar 5 A drugs $%d\nMar 5 A hospital $900\n", year % 7 * 500
  }
}' > families

"$PROGRAM" plans families > report

check_report '
  /^Date +Account/ { in_account = 1; kept = balance; balance = 0; next }
  /^$/ { in_account = 0 }
  in_account {
    amount = cents($(NF - 1))
    if ($3 == "carried") { check(amount == kept, "this was not what was kept"); balance += amount }
    else if ($3 == "deposit") { deposited += amount; balance += amount }
    else if ($3 == "lost") { lost += amount; balance -= amount }
    else { paid += amount; balance -= amount }
    check(balance == cents($NF) && balance >= 0, "the balance is wrong")
    check($0 !~ /hospital/, "the account paid for other care")
  }
  /^Saver +\$/ { table_paid = cents($4); left = cents($7) }
  END {
    check(deposited == 9000 * 12 * 15001, "a deposit is missing")
    check(paid > 0 && lost > 0 && table_paid == paid, "the cost table disagrees")
    check(deposited == paid + lost + left, "some cents are missing")
  }
' < report
