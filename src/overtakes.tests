import ./runs

expect overtaking_days([], []).is_empty()
expect overtaking_days([2, 2, 9, 9], [1, 3, 3, 10]) == [1, 3]

test "leading from the start, or after a draw with no loss before it, isn't overtaking" {
  expect overtaking_days([1, 2], [2, 3]).is_empty()
  expect overtaking_days([1, 1], [1, 2]).is_empty()
  expect overtaking_days([1, 3, 3], [2, 3, 4]).is_empty()
}

test "drawing level isn't overtaking, but going on to lead is" {
  expect overtaking_days([2, 2, 4], [1, 2, 3]).is_empty()
  expect overtaking_days([2, 2, 2, 2], [1, 2, 2, 3]) == [3]
}

// Each of these plans has a monthly premium, and leaves the family a percentage of every bill.
const terms: List<(Text, Int, Int)> = [("Low", 1, 100), ("Mid", 2, 50), ("High", 4, 0)]

type Month = Int where 1 <= it <= 12
type Day = Int where 1 <= it <= 3
type HalfBill = Int where 0 <= it <= 8
data DrawnBill { is_second_year: Bool, month: Month, day: Day, half: HalfBill }

fn DrawnBill.year(self) -> time.Year {
  if @is_second_year { 2028 } else { 2027 }
}

fn found_in(bills: [DrawnBill]) -> List<Text> {
  var text = "care any\n"
  for (name, premium, percent) in terms {
    text += "plan {name}\npremium ${premium} a month\nfor any\nstage all: family pays {percent}%\n"
  }

  text += "family Lee\npeople Ann\n"
  for year in 2027..=2028 {
    text += "year {year}\n"
    for bill in bills.filter(drawn => drawn.year() == year) {
      text += "{time.month_names[bill.month - 1]} {bill.day} Ann any ${bill.half * 2}\n"
    }
  }

  find(runs.of(text).statements).map(o => {
    "{o.date} {o.cheaper.plan} {o.cheaper.cost_so_far} {o.dearer.plan} {o.dearer.cost_so_far}"
  })
}

test "a bill can put a plan ahead, and premiums can take its lead away" {
  expect found_in([DrawnBill { is_second_year: false, month: 2, day: 3, half: 3 }])
    == ["2027-02-03 Mid 7.00 Low 8.00", "2027-04-01 Low 10.00 Mid 11.00"]
}

test "overtakes agree with a walk through the calendar" (bills: List<DrawnBill>) {
  var expected = List<Text>(), costs = [0; 3], was_dearer = Set<(Int, Int)>()
  for date in Date { year: 2027, month: 1, day: 1 }.through(Date {
    year: 2028,
    month: 12,
    day: 31,
  }) {
    if date.day > 3 { continue }
    billed = bills.sum(bill => {
      if Date { year: bill.year(), month: bill.month, day: bill.day } == date {
        bill.half * 2
      } else {
        0
      }
    })

    for at, (_, premium, percent) in terms {
      costs[at] += billed * percent / 100 + if date.day == 1 { premium } else { 0 }
    }

    for a in 0..3 {
      for b in 0..3 {
        if costs[a] > costs[b] { was_dearer.add((a, b)) }
        if costs[a] < costs[b] and was_dearer.has((a, b)) {
          was_dearer.retain(pair => pair != (a, b))
          expected.push("{date} {terms[a].0} {costs[a]}.00 {terms[b].0} {costs[b]}.00")
        }
      }
    }
  }

  expect found_in(bills) == expected
}
