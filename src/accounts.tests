import ./large_amounts { TooLarge }
import ./runs

// Returns each year's entries, under a plan that leaves the family half of every bill. The plan's
// account lines and the family's lines from 2027 on are given with | between them.
fn entries(account: Str, years: Str) -> List<List<Text>> {
  text = """
    care office, drugs
    plan Half
      premium $0 a month
      {account}
      for anything else
        stage all: family pays 50%
    family Lee
      people Ann
      year 2027
      {years}
    """
  statement = runs.of(text.replace("|", "\n")).statements[0]
  statement.years.map(year => year.account.map(summary))
}

// As in "3/5 office 20 80", which ends with the amount and the balance.
fn summary(entry: Entry) -> Text {
  cause: Text = match entry.cause {
    :carried_over => "carried"
    :deposit => "deposit"
    :payback => "payback"
    :bill(bill) => bill.care
    :lost => "lost"
  }

  "{entry.date.month}/{entry.date.day} {cause} {entry.amount} {entry.balance}".replace(".00", "")
}

test "an account pays the family's share while its balance lasts" {
  bills = "Jan 1 Ann office $80|Mar 5 Ann drugs $200|Jun 9 Ann office $2"
  expect entries("account $100 a year", bills)
    == [["1/1 deposit 100 100", "1/1 office 40 60", "3/5 drugs 60 0"]]
}

test "no account, or an empty one, has no entries" {
  account = each("", "account $0 a year", "account $0 a month|account carries over")
  expect entries(account, "Mar 5 Ann office $80|year 2028") == [[], []]
}

test "a deposit pays back what's owed before that day's bills" {
  expect entries("account $10 a month", "Jan 2 Ann office $50|Mar 1 Ann drugs $16")[0][..9] == [
    "1/1 deposit 10 10",
    "1/2 office 10 0",
    "2/1 deposit 10 10",
    "2/1 payback 10 0",
    "3/1 deposit 10 10",
    "3/1 payback 5 5",
    "3/1 drugs 5 0",
    "4/1 deposit 10 10",
    "4/1 payback 3 7",
  ]
}

test "other kinds of care aren't paid, now or later" {
  expect entries("account $10 a month|account only for drugs", "Jan 2 Ann office $50")
    == entries("account $10 a month", "")
}

test "an earlier year's bill is never paid" {
  years = entries("account $10 a month|account carries over", "Dec 2 Ann office $900|year 2028")
  expect years[0].last() == "12/2 office 120 0"
  expect years[1].all(entry => entry.contains("deposit")) and years[1].size == 12
}

test "the balance is lost after December 31's bills, unless it carries over" {
  years = "Dec 31 Ann office $60|year 2030"
  first: List<Text> = ["1/1 deposit 100 100", "12/31 office 30 70"]
  expect entries("account $100 a year{each("", "|account carries over up to $0")}", years)
    == [first + ["12/31 lost 70 0"], ["1/1 deposit 100 100", "12/31 lost 100 0"]]
  expect entries("account $100 a year|account carries over", years)
    == [first, ["1/1 carried 70 70", "1/1 deposit 100 170"]]
  expect entries("account $100 a year|account carries over up to $70", years)
    == [first, ["1/1 carried 70 70", "1/1 deposit 100 170", "12/31 lost 100 70"]]
}

test "deposits that are too large to add up are refused" {
  largest = "account $92,233,720,368,547,758.07 a year"
  expect entries(largest, "Mar 5 Ann office $0.14")[0].last() == "12/31 lost 92233720368547758 0"
  expect entries(largest, "year 2028") fails TooLarge { .. }
  expect entries("account $7,686,143,364,045,646.50 a month", "")[0].last()
    == "12/31 lost 92233720368547758 0"
  expect entries("account $7,686,143,364,045,646.51 a month", "") fails TooLarge { .. }
}
