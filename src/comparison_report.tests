import ./runs

const low = "plan Low\npremium $10 a month\nfor office\nstage all: family pays 100%\n"
const high = "plan High\npremium $50 a month\nfor office\nstage all: family pays 20%\n"

// Compares the plans for a family of one, whose lines from 2027 on are given.
fn compare(plans: Str, years: Str) -> Text {
  run = runs.of("care office\n{plans}family Lee\npeople Ann\nyear 2027\n{years}")
  text(run.family, run.statements)
}

test "the plans are ranked, and each overtake says what was paid that day" {
  years = "Feb 2 Ann office $200\nyear 2028\nMar 1 Ann office $1,000\nMar 1 Ann office $500"
  expect compare("{low}{high}", years) == """
    Lee: what each plan costs
    =========================
    Plan   Premiums  Share of bills  Cost to family  Plan paid
    High  $1,200.00         $340.00       $1,540.00  $1,360.00
    Low     $240.00       $1,700.00       $1,940.00      $0.00

    Cost in     High        Low
    2027     $640.00    $320.00
    2028     $900.00  $1,620.00

    Date         Became cheaper     Cost so far    Against  After
    Feb 2, 2027  High overtook Low      $140.00    $220.00  Ann's $200.00 office bill
    May 1, 2027  Low overtook High      $250.00    $290.00  premiums
    Mar 1, 2028  High overtook Low    $1,090.00  $1,850.00  premiums and 2 bills for $1,500.00

    High costs the least, $400.00 less than Low.


    """
}

test "a tie names every plan in it" {
  expect compare("{low}{high}", "Dec 31 Ann office $600")
    .ends_with("No plan overtook another.\n\nLow and High tie for the least, at $720.00.\n\n")
}

test "one plan has nothing to be compared with" {
  expect compare(low, "") == """
    Lee: what each plan costs
    =========================
    Plan  Premiums  Share of bills  Cost to family  Plan paid
    Low    $120.00           $0.00         $120.00      $0.00


    """
}

test "the saving is against the next cheapest plan, and a tie for second isn't a tie" {
  (twin, dear) = (high.replace("High", "Twin"), high.replace("High", "Dear").replace("$50", "$51"))
  expect compare("{dear}{high}{twin}{low}", "Dec 31 Ann office $599.98")
    .ends_with("\nLow costs the least, $0.02 less than High.\n\n")
  expect compare("{dear}{high}{twin}{low}", "Dec 31 Ann office $600")
    .ends_with("\nHigh and Twin and Low tie for the least, at $720.00.\n\n")
}

test "an account of $0 still gives the cost table its columns" {
  expect compare("{low}account $0 a year\n", "") == """
    Lee: what each plan costs
    =========================
    Plan  Premiums  Share of bills  Account paid  Cost to family  Plan paid  Left in account
    Low    $120.00           $0.00         $0.00         $120.00      $0.00            $0.00


    """
}

test "an overtake names a payback by either of its two plans, and not by a third" {
  saver = "{low.replace("Low", "Saver")}account $1 a month\n"
  expect compare(
    "{low}{high}{saver}",
    "Feb 2 Ann office $200\nMay 1 Ann office $5\nJun 1 Ann office $500",
  )
    .contains("""
      Date         Became cheaper       Cost so far  Against  After
      Feb 2, 2027  High overtook Low        $140.00  $220.00  Ann's $200.00 office bill
      Feb 2, 2027  High overtook Saver      $140.00  $218.00  Ann's $200.00 office bill
      Apr 1, 2027  Saver overtook High      $236.00  $240.00  premiums and payback
      May 1, 2027  Low overtook High        $255.00  $291.00  premiums and Ann's $5.00 office bill
      Jun 1, 2027  High overtook Low        $441.00  $765.00  premiums and Ann's $500.00 office bill
      Jun 1, 2027  High overtook Saver      $441.00  $759.00  premiums and payback and Ann's $500.00 office bill

      """)
}
