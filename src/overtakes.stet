// Finds when one plan overtook another, from what each had cost the family day by day.
import time { Date }
import ./money { Money }
import ./running_costs { cost_by }
import ./statements { Statement }

// A plan overtakes its rival on a day when it has cost less so far, if it had cost more the last
// time that the two differed.
spec fn overtakes_on(day: Int, costs: [Money], rival: [Money]) -> Bool {
  costs[day] < rival[day] and any earlier in 0..day {
    costs[earlier] > rival[earlier]
      and every between in earlier + 1..day { costs[between] == rival[between] }
  }
}

// Takes two plans' costs so far on the same days, and returns the positions of the days on which
// the first overtook the second.
fn overtaking_days(costs: [Money], rival: [Money]) -> List<Size> {
  require costs.size == rival.size
  claim every day in result { day < costs.size }
  claim every later in 0..result.size {
    every earlier in 0..later { result[earlier] < result[later] }
  }

  claim every day in 0..costs.size { result.has(day) == overtakes_on(day, costs, rival) }

  var days = List<Size>(), was_dearer = false
  spec var last_difference = -1
  for day, cost in costs {
    // `was_dearer` describes the latest day on which the two differed, if there has been one.
    invariant every since in last_difference + 1..day { costs[since] == rival[since] }
    invariant if last_difference >= 0 { costs[last_difference] != rival[last_difference] }
    invariant was_dearer
      == (last_difference >= 0 and costs[last_difference] > rival[last_difference])

    if cost == rival[day] { continue }
    if cost < rival[day] and was_dearer { days.push(day) }
    was_dearer = cost > rival[day]
    spec last_difference = day
  }

  days
}

pub data Standing { plan: Text, cost_so_far: Money }

pub data Overtake { date: Date, cheaper: Standing, dearer: Standing }

// Takes one family's statements, and returns the overtakes between every two of them, by date.
pub fn find(family_statements: [Statement]) -> List<Overtake> {
  // Each overtake that's reported happened, on that date and with those costs.
  claim every overtake in result { is_real(overtake, family_statements) }

  // None is missed, on any date of the calendar.
  claim every own in family_statements {
    every rival in family_statements { has_all(result, own, rival) }
  }

  // None is listed twice. An overtake knows its plans only by their names.
  claim if have_own_names(family_statements) { has_no_repeats(result) }

  claim every later in 0..result.size {
    every earlier in 0..later { result[earlier].date <= result[later].date }
  }

  running = running_costs.of(family_statements)
  var found = List<Overtake>()
  for at, own in family_statements {
    invariant every overtake in found { is_real(overtake, family_statements) }

    // Nothing has been missed for the plans so far.
    invariant every done in 0..at {
      every rival in family_statements { has_all(found, family_statements[done], rival) }
    }

    invariant if have_own_names(family_statements) {
      has_no_repeats(found) and are_before(found, family_statements, at, 0)
    }

    for rival_at, rival in family_statements {
      // What was found for the earlier plans is still there.
      invariant every done in 0..at {
        every other in family_statements { has_all(found, family_statements[done], other) }
      }

      // So is what was found for this plan, against the rivals so far.
      invariant every done in 0..rival_at { has_all(found, own, family_statements[done]) }

      invariant if have_own_names(family_statements) {
        has_no_repeats(found) and are_before(found, family_statements, at, rival_at)
      }

      found.append(
        overtakes_by(own, running.costs[at], rival, running.costs[rival_at], running.days)
      )
    }
  }

  found.sort_by(overtake => overtake.date)
  found
}

// Returns the times that one plan overtook its rival, given what each had cost by these days.
fn overtakes_by(
  own: Statement,
  costs: [Money],
  rival: Statement,
  rival_costs: [Money],
  days: [Date],
) -> List<Overtake> {
  proved require running_costs.are_in_order(days)
  proved require running_costs.follow(costs, days, own)
    and running_costs.follow(rival_costs, days, rival)
  claim every overtake in result {
    overtake.is_of(own, rival) and overtook(own, rival, overtake.date)
  }

  claim has_all(result, own, rival) and has_no_repeats(result)

  positions = overtaking_days(costs, rival_costs)
  found = positions.map(day => Overtake {
    date: days[day],
    cheaper: Standing { plan: own.plan, cost_so_far: costs[day] },
    dearer: Standing { plan: rival.plan, cost_so_far: rival_costs[day] },
  })

  prove every at, day in positions {
    found[at].is_of(own, rival) and overtook(own, rival, days[day])
  } by {
    is_on_the_calendar(own, costs, rival, rival_costs, days, day)
  }

  prove every date: Date {
    if overtook(own, rival, date) {
      any day in positions { days[day] == date }
    }
  } by {
    is_among_the_days(own, costs, rival, rival_costs, days, date)
  }

  found
}

// The rest of this file gives the terms that the claims use, and ties the days to the calendar.

// Whether a plan had cost less than its rival by the end of this date, for the first time since it
// had last cost more.
spec fn overtook(own: Statement, rival: Statement, date: Date) -> Bool {
  cost_by(own, date) < cost_by(rival, date)
    and any earlier: Date { lags_from(own, rival, earlier, date) }
}

// Whether the plan had cost more on the earlier date, and never less between then and `date`.
spec fn lags_from(own: Statement, rival: Statement, earlier: Date, date: Date) -> Bool {
  earlier < date and cost_by(own, earlier) > cost_by(rival, earlier) and every between: Date {
    if earlier < between < date { cost_by(own, between) >= cost_by(rival, between) }
  }
}

spec fn Overtake.is_of(self, own: Statement, rival: Statement) -> Bool {
  @cheaper.plan == own.plan
    and @cheaper.cost_so_far.units == cost_by(own, @date)
    and @dearer.plan == rival.plan
    and @dearer.cost_so_far.units == cost_by(rival, @date)
}

spec fn is_real(overtake: Overtake, all: [Statement]) -> Bool {
  any own in all {
    any rival in all {
      overtake.is_of(own, rival) and overtook(own, rival, overtake.date)
    }
  }
}

spec fn has_all(found: [Overtake], own: Statement, rival: Statement) -> Bool {
  every date: Date {
    if overtook(own, rival, date) {
      any overtake in found { overtake.date == date and overtake.is_of(own, rival) }
    }
  }
}

spec fn have_own_names(all: [Statement]) -> Bool {
  every later in 0..all.size {
    every earlier in 0..later { all[earlier].plan != all[later].plan }
  }
}

spec fn has_no_repeats(found: [Overtake]) -> Bool {
  every later in 0..found.size {
    every earlier in 0..later { found[earlier] != found[later] }
  }
}

// Whether none of these is by the plan at `own` over the one at `rival`, or of any later pair.
spec fn are_before(found: [Overtake], all: [Statement], own: Int, rival: Int) -> Bool {
  every overtake in found {
    every at, cheaper in all {
      every rival_at, dearer in all {
        if overtake.cheaper.plan == cheaper.plan and overtake.dearer.plan == dearer.plan {
          at < own or (at == own and rival_at < rival)
        }
      }
    }
  }
}

proof fn is_on_the_calendar(
  own: Statement,
  costs: [Money],
  rival: Statement,
  rival_costs: [Money],
  days: [Date],
  day: Int,
) {
  require running_costs.are_in_order(days)
  require running_costs.follow(costs, days, own) and running_costs.follow(rival_costs, days, rival)
  require 0 <= day < days.size and overtakes_on(day, costs, rival_costs)
  claim overtook(own, rival, days[day])
  claim cost_by(own, days[day]) == costs[day].units
    and cost_by(rival, days[day]) == rival_costs[day].units

  prove every at, date in days { running_costs.days_through(days, date) == at + 1 }
  prove every earlier in 0..day {
    if costs[earlier] > rival_costs[earlier]
        and every between in earlier + 1..day { costs[between] == rival_costs[between] } {
      lags_from(own, rival, days[earlier], days[day])
    }
  }
}

proof fn is_among_the_days(
  own: Statement,
  costs: [Money],
  rival: Statement,
  rival_costs: [Money],
  days: [Date],
  date: Date,
) {
  require running_costs.are_in_order(days)
  require running_costs.follow(costs, days, own) and running_costs.follow(rival_costs, days, rival)
  require overtook(own, rival, date)
  claim running_costs.days_through(days, date) > 0
  claim days[running_costs.days_through(days, date) - 1] == date
  claim overtakes_on(running_costs.days_through(days, date) - 1, costs, rival_costs)

  day = running_costs.days_through(days, date) - 1
  prove every at, each in days { running_costs.days_through(days, each) == at + 1 }
  prove every at, each in days {
    cost_by(own, each) == costs[at].units and cost_by(rival, each) == rival_costs[at].units
  }

  prove every earlier: Date {
    if lags_from(own, rival, earlier, date) {
      days[day] == date and overtakes_on(day, costs, rival_costs)
    }
  } by {
    start = running_costs.days_through(days, earlier) - 1
    has_a_last_difference(costs, rival_costs, start, day)
  }
}

proof fn has_a_last_difference(costs: [Money], rival: [Money], start: Int, day: Int) {
  require 0 <= start < day < costs.size and costs.size == rival.size
  require costs[start] > rival[start] and costs[day] < rival[day]
  require every between in start + 1..day { costs[between] >= rival[between] }
  decreases day - start
  claim overtakes_on(day, costs, rival)

  if range_list(start + 1, day).first_where(between => costs[between] > rival[between])
      is some(later) {
    has_a_last_difference(costs, rival, later, day)
  }
}
