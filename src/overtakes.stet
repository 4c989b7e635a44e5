// Finds when one plan overtook another, from what each had cost the family day by day.
import time { Date }
import ./money { Money }
import ./statements { Statement }

// A plan overtakes its rival on a day when it has cost less so far, if it had cost more the last
// time that the two differed.
spec fn overtakes_on(day: Int, costs: [Money], rival: [Money]) -> Bool {
  costs[day] < rival[day] and any earlier in 0..day {
    costs[earlier] > rival[earlier]
      and every between in earlier + 1..day { costs[between] == rival[between] }
  }
}

// Takes two plans' costs so far on the same days, and returns the positions of the days on which
// the first overtook the second.
fn overtaking_days(costs: [Money], rival: [Money]) -> List<Size> {
  require costs.size == rival.size
  claim every day in result { day < costs.size }
  claim every day in 0..costs.size { result.has(day) == overtakes_on(day, costs, rival) }

  var days = List<Size>(), was_dearer = false
  spec var last_difference = -1
  for day, cost in costs {
    // `was_dearer` describes the latest day on which the two differed, if there has been one.
    invariant every since in last_difference + 1..day { costs[since] == rival[since] }
    invariant if last_difference >= 0 { costs[last_difference] != rival[last_difference] }
    invariant was_dearer
      == (last_difference >= 0 and costs[last_difference] > rival[last_difference])

    if cost == rival[day] { continue }
    if cost < rival[day] and was_dearer { days.push(day) }
    was_dearer = cost > rival[day]
    spec last_difference = day
  }

  days
}

// What a plan had cost the family by the end of each day that has a premium or a bill. The dates
// depend only on the family, so they're the same for every plan.
data RunningCosts { dates: List<Date>, costs: List<Money> }

fn running_costs(statement: Statement) -> RunningCosts {
  var payments = List<(Date, Money)>()
  for year in statement.years {
    for month in 1..=12 {
      payments.push(
        (Date { year: year.number, month, day: premium_day }, statement.monthly_premium)
      )
    }

    for split in year.splits { payments.push((split.bill.date, split.family_pays())) }
  }

  payments.sort_by(payment => payment.0)
  var running = RunningCosts { dates: [], costs: [] }, so_far: Money = 0
  for same_day in payments.chunks_by(payment => payment.0) {
    so_far += same_day.sum(payment => payment.1)
    running.dates.push(same_day[0].0)
    running.costs.push(so_far)
  }

  running
}

// The day of each month on which premiums are paid.
pub const premium_day = 1

pub data Standing { plan: Text, cost_so_far: Money }

pub data Overtake { date: Date, cheaper: Standing, dearer: Standing }

// Takes one family's statements, and returns the overtakes between every two of them, by date.
pub fn find(family_statements: [Statement]) -> List<Overtake> {
  running = family_statements.map(running_costs)
  var found = List<Overtake>()
  for at, own in running {
    for rival_at, rival in running {
      for day in overtaking_days(own.costs, rival.costs) {
        found.push(Overtake {
          date: own.dates[day],
          cheaper: Standing { plan: family_statements[at].plan, cost_so_far: own.costs[day] },
          dearer: Standing {
            plan: family_statements[rival_at].plan,
            cost_so_far: rival.costs[day],
          },
        })
      }
    }
  }

  found.sort_by(overtake => overtake.date)
  found
}
