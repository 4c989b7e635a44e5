// Finds when one plan overtook another, from what each had cost the family day by day.
import time { Date }
import ./money { Money }
import ./running_costs
import ./statements { Statement }

// A plan overtakes its rival on a day when it has cost less so far, if it had cost more the last
// time that the two differed.
spec fn overtakes_on(day: Int, costs: [Money], rival: [Money]) -> Bool {
  costs[day] < rival[day] and any earlier in 0..day {
    costs[earlier] > rival[earlier]
      and every between in earlier + 1..day { costs[between] == rival[between] }
  }
}

// Takes two plans' costs so far on the same days, and returns the positions of the days on which
// the first overtook the second.
fn overtaking_days(costs: [Money], rival: [Money]) -> List<Size> {
  require costs.size == rival.size
  claim every day in result { day < costs.size }
  claim every day in 0..costs.size { result.has(day) == overtakes_on(day, costs, rival) }

  var days = List<Size>(), was_dearer = false
  spec var last_difference = -1
  for day, cost in costs {
    // `was_dearer` describes the latest day on which the two differed, if there has been one.
    invariant every since in last_difference + 1..day { costs[since] == rival[since] }
    invariant if last_difference >= 0 { costs[last_difference] != rival[last_difference] }
    invariant was_dearer
      == (last_difference >= 0 and costs[last_difference] > rival[last_difference])

    if cost == rival[day] { continue }
    if cost < rival[day] and was_dearer { days.push(day) }
    was_dearer = cost > rival[day]
    spec last_difference = day
  }

  days
}

pub data Standing { plan: Text, cost_so_far: Money }

pub data Overtake { date: Date, cheaper: Standing, dearer: Standing }

// Takes one family's statements, and returns the overtakes between every two of them, by date.
pub fn find(family_statements: [Statement]) -> List<Overtake> {
  running = running_costs.of(family_statements)
  var found = List<Overtake>()
  for at, own in running.costs {
    for rival_at, rival in running.costs {
      for day in overtaking_days(own, rival) {
        found.push(Overtake {
          date: running.days[day],
          cheaper: Standing { plan: family_statements[at].plan, cost_so_far: own[day] },
          dearer: Standing { plan: family_statements[rival_at].plan, cost_so_far: rival[day] },
        })
      }
    }
  }

  found.sort_by(overtake => overtake.date)
  found
}
