import ./runs

test "a year that isn't listed costs nothing, and a day's payments are added together" {
  text = """
    care office
    plan Half
      premium $10 a month
      for office
        stage all: family pays 50%
    plan Free
      premium $0 a month
      for office
        stage all: plan pays 100%
    family Lee
      people Ann
      year 1000
        Jan 1 Ann office $2
        Jan 1 Ann office $4
      year 9999
        Dec 31 Ann office $8
    """
  running = of(runs.of(text).statements)
  expect running.days.size == 25
  expect [0, 11, 12, 24].map(at => "{running.days[at]} {running.costs[0][at]}")
    == ["1000-01-01 13.00", "1000-12-01 123.00", "9999-01-01 133.00", "9999-12-31 247.00"]
  expect running.costs[1] == running.days.map(_ => Money(0))
}

test "each of an account's payments counts on its own date, so a cost so far can fall" {
  text = """
    care office
    plan Saver
      premium $1 a month
      account $10 a month
      for office
        stage all: family pays 100%
    family Lee
      people Ann
      year 2027
        Jan 2 Ann office $25
    """
  running = of(runs.of(text).statements)
  expect running.costs[0][..5] == [1, 16, 7, 3, 4]
  expect running.costs[0].last() == 12
}
