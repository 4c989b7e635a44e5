# What the scripts that check a printed report share. They source this, and it isn't a test itself.

# Runs an awk program over the report on standard input. The program may call these functions, and
# the first check that doesn't hold ends it with exit code 1, without its END block.
check_report() {
  awk '
    function cents(amount) { gsub(/[$,.]/, "", amount); return amount + 0 }
    function least(a, b) { return a < b ? a : b }
    function check(holds, what) { if (!holds) { print what ", at line " NR; failed = 1; exit 1 } }
    END { if (failed) exit 1 }
  '"$1"
}
