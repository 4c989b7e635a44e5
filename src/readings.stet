// Where a family's limits stood at the end of a year.
import ./histories { History, from_bills }
import ./money { Money }
import ./plans
import ./stages { Limit }

// A limit has a total for each person, or one for the family.
pub data Reading { limit: Limit, totals: List<Money> }

// The rest of this file gives the terms that the claims use.

// Whether there's a reading for each limit that outlasts a bill, and each is right.
pub spec fn are_readings(readings: [Reading], history: History, year: Int) -> Bool {
  readings.map(reading => reading.limit) == history.limits.filter(limit => limit.scope != :per_bill)
    and every reading in readings { reading.is_right(history, year) }
}

// Whether it's what the credits and bills so far put toward its limit. No total is beyond the
// limit, and none lacks a cent that a bill put there.
pub spec fn Reading.is_right(self, history: History, year: Int) -> Bool {
  @totals.size
      == (if @limit.scope is :per_person | :per_person_for_life { history.people } else { 1 })
    and every person, total in @totals {
      total.units == history.counted(@limit, person, year)
        and from_bills(history.splits, @limit, person, year) <= total.units
        and total <= @limit.amount
    }
}

// Whether no reading for the family is more than its people's matching readings added up.
pub spec fn are_backed_by_people(readings: [Reading]) -> Bool {
  every whole in readings {
    every own in readings {
      if whole.limit.counter == own.limit.counter
          and (whole.limit.scope, own.limit.scope) is (:per_family, :per_person)
            | (:per_family_for_life, :per_person_for_life) {
        whole.totals.sum(total => total.units) <= own.totals.sum(total => total.units)
      }
    }
  }
}

// No counter has two limits with one scope, so the match that `counted` finds is the only one.
pub proof fn right_readings_are_backed(readings: [Reading], history: History, year: Int) {
  require plans.have_own_scopes(history.limits) and are_readings(readings, history, year)
  claim are_backed_by_people(readings)
}
