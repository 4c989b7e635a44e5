// Takes a family's credits and bills through its ledger one at a time, and reads the counters.
import time
import ./families { Bill, Credit }
import ./histories { History, are_paid_in_turn, from_bills }
import ./ledger { Ledger, Meter, Occasion }
import ./plans { Plan }
import ./readings { Reading, are_backed_by_people, are_readings, right_readings_are_backed }
import ./splits { Split }
import ./stages { Limit, Stages }

// A family's counters, part of the way through its bills.
pub type Books {
  counters: Ledger,
  people: Size,
  bill_number: Size = 0,
  pub readonly history: ProofOnly<History>,
}
  claim @history.limits == @counters.limits() and @history.people == @people

  // No bill that's still to come has been counted yet.
  claim every meter in @counters.meters {
    every number: Int {
      if number > @bill_number { meter.total(:bill(number)) == 0 }
    }
  }

  // Each counter is where the credits and bills so far have put it, and it lacks none of the bills'
  // money.
  claim every meter in @counters.meters {
    every person: Size {
      every year: time.Year {
        standing(meter, person, year) == @history.counted(meter.limit, person, year)
          and from_bills(@history.splits, meter.limit, person, year)
            <= standing(meter, person, year)
      }
    }
  }

pub fn Books.new(limits: [Limit], people: Size) -> Books {
  claim result.history == histories.empty(limits, people)

  Books { counters: Ledger(limits), people, history: proof_only(histories.empty(limits, people)) }
}

pub fn Books.credit_all(edit self, credits: [Credit]) {
  proved require every credit in credits { credit.person < @history.people }
  claim @history == (old @history).with_credits(credits)

  for credit in credits { @credit(credit) }
}

fn Books.credit(edit self, credit: Credit) {
  proved require credit.person < @history.people
  claim @history == (old @history).with_credits([credit])

  @counters.credit(credit, Occasion.without_bill(credit.person, credit.year))
  @history = proof_only(@history.with_credits([credit]))
}

pub fn Books.pay_all(edit self, plan: Plan, bills: [Bill]) -> List<Split> {
  proved require plan.has_limits_in(@history.limits)
  proved require every bill in bills { bill.person < @history.people }
  claim result.map(split => split.bill) == bills and @history == (old @history).with_splits(result)
  claim are_paid_in_turn(result, old @history, plan)

  var splits = List<Split>()
  for bill in bills { splits.push(@pay(plan.stages_for(bill.care), bill)) }

  splits
}

fn Books.pay(edit self, stages: Stages, bill: Bill) -> Split {
  // A stage whose counter had no meter would never end, and would take the whole bill.
  proved require every stage in stages { stage.has_limits_in(@history.limits) }
  proved require bill.person < @history.people
  claim result.bill == bill and @history == (old @history).with_splits([result])
  claim ledger.is_split_by(result.parts, bill.amount, stages, (old @history).rooms_for(bill))

  @bill_number += 1
  occasion = Occasion { bill_number: @bill_number, person: bill.person, year: bill.date.year }
  prove @counters.rooms(occasion) == @history.rooms_for(bill)
  split = Split(bill, @counters.pay(stages, occasion, bill.amount))
  prove @history.has_room_for(split)
  @history = proof_only(@history.with_splits([split]))
  split
}

pub fn Books.read_meters(self, year: time.Year) -> List<Reading> {
  proved require plans.have_own_scopes(@history.limits)
  claim are_readings(result, @history, year)
  claim are_backed_by_people(result)

  var readings = List<Reading>()
  for done, meter in @counters.meters {
    invariant readings.map(reading => reading.limit)
      == @counters.limits()[..done].filter(limit => limit.scope != :per_bill)
    invariant every reading in readings { reading.is_right(@history, year) }

    prove every person: Size {
      standing(meter, person, year) == @history.counted(meter.limit, person, year)
    }

    totals = match meter.limit.scope {
      :per_bill => continue
      :per_person => List.filled_by(@people, person => meter.total(:person_in_year(person, year)))
      :per_family => [meter.total(:family_in_year(year))]
      :per_person_for_life => List.filled_by(@people, person => meter.total(:person(person)))
      :per_family_for_life => [meter.total(:family)]
    }

    readings.push(Reading { limit: meter.limit, totals })
  }

  proof right_readings_are_backed(readings, @history, year)
  readings
}

// The rest of this file gives the terms that the claims use.

// The cents that a new bill for this person in this year finds on the meter. A limit per bill
// begins empty for each bill, and no other kind needs the bill's number.
spec fn standing(meter: Meter, person: Size, year: time.Year) -> Int {
  if meter.limit.scope == :per_bill { return 0 }
  meter.total(Occasion.without_bill(person, year).bucket(meter.limit.scope)).units
}
