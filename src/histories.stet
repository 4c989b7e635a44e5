// Says where a family's counters should stand, given all of its credits and bills so far. Only the
// claims use this, and the code in ledger.stet is proved against it.
import ./families { Bill, Credit }
import ./ledger { Room }
import ./plans { Plan }
import ./splits { Split }
import ./stages { Limit }

// What has happened so far to a family of this many people, under these limits.
pub spec data History { limits: [Limit], people: Int, credits: [Credit], splits: [Split] }

pub spec fn empty(limits: [Limit], people: Int) -> History {
  History { limits, people, credits: [], splits: [] }
}

pub spec fn History.with_credits(self, later: [Credit]) -> History {
  History { ..self, credits: @credits + later }
}

pub spec fn History.with_splits(self, later: [Split]) -> History {
  History { ..self, splits: @splits + later }
}

// Whether each of these bills is split by the stages for its care, with the room that the history
// and the bills before it left.
pub spec fn are_paid_in_turn(later: [Split], history: History, plan: Plan) -> Bool {
  every at, split in later {
    ledger.is_split_by(
      split.parts,
      split.bill.amount,
      plan.stages_of(split.bill.care),
      history.with_splits(later[..at]).rooms_for(split.bill),
    )
  }
}

// The room that the next bill finds under each limit.
pub spec fn History.rooms_for(self, bill: Bill) -> [Room] {
  @limits.map(limit => Room {
    limit,
    cents: limit.amount.units - @counted(limit, bill.person, bill.date.year),
  })
}

// Whether the next bill puts no more toward any limit than there's room for.
pub spec fn History.has_room_for(self, split: Split) -> Bool {
  every limit in @limits {
    ledger.total_toward(split.parts, limit.counter)
      <= limit.amount.units - @counted(limit, split.bill.person, split.bill.date.year)
  }
}

// The cents that have been put toward a limit, as it stands for one person in one year. A family's
// limit that has a match for one person counts just what its people's have counted.
pub spec fn History.counted(self, limit: Limit, person: Int, year: Int) -> Int {
  if @limits.first_where(other => other.is_personal_match(limit)) is some(own) {
    min(@counted_for_all(own, year), limit.amount.units)
  } else {
    @counted_alone(limit, person, year)
  }
}

spec fn History.counted_for_all(self, own: Limit, year: Int) -> Int {
  range_list(0, @people).sum(person => @counted_alone(own, person, year))
}

// A limit that no other holds back counts all of its credits and bills, until it's full.
spec fn History.counted_alone(self, limit: Limit, person: Int, year: Int) -> Int {
  min(
    from_credits(@credits, limit, person, year) + from_bills(@splits, limit, person, year),
    limit.amount.units,
  )
}

spec fn from_credits(credits: [Credit], limit: Limit, person: Int, year: Int) -> Int {
  credits.sum(credit => {
    is_counted = credit.counters.has(limit.counter) and match limit.scope {
      :per_bill => false
      :per_person => credit.person == person and credit.year == year and not credit.is_for_life
      :per_family => credit.year == year and not credit.is_for_life
      :per_person_for_life => credit.person == person
      :per_family_for_life => true
    }

    if is_counted { credit.amount.units } else { 0 }
  })
}

pub spec fn from_bills(splits: [Split], limit: Limit, person: Int, year: Int) -> Int {
  splits.sum(split => {
    is_counted = match limit.scope {
      :per_bill => false
      :per_person => split.bill.person == person and split.bill.date.year == year
      :per_family => split.bill.date.year == year
      :per_person_for_life => split.bill.person == person
      :per_family_for_life => true
    }

    if is_counted { ledger.total_toward(split.parts, limit.counter) } else { 0 }
  })
}

// A credit changes the people's total just by what it changes for its own person.
pub proof fn credit_is_for_one_person(before: History, credit: Credit, own: Limit, year: Int) {
  about before.with_credits([credit]).counted_for_all(own, year)

  require credit.person < before.people and own.scope is :per_person | :per_person_for_life

  spec after = before.with_credits([credit])
  claim after.counted_for_all(own, year) - before.counted_for_all(own, year)
    == after.counted_alone(own, credit.person, year)
      - before.counted_alone(own, credit.person, year)

  sum_differs_at(
    range_list(0, before.people),
    credit.person,
    person => after.counted_alone(own, person, year),
    person => before.counted_alone(own, person, year),
  )
}

// A bill changes the people's total just by what it changes for its own person.
proof fn bill_is_for_one_person(before: History, split: Split, own: Limit, year: Int) {
  require split.bill.person < before.people and own.scope is :per_person | :per_person_for_life

  spec after = before.with_splits([split])
  claim after.counted_for_all(own, year) - before.counted_for_all(own, year)
    == after.counted_alone(own, split.bill.person, year)
      - before.counted_alone(own, split.bill.person, year)

  sum_differs_at(
    range_list(0, before.people),
    split.bill.person,
    person => after.counted_alone(own, person, year),
    person => before.counted_alone(own, person, year),
  )
}

// A bill that stays within every limit adds all of its money to each that covers it.
pub proof fn bill_is_counted_in_full(
  before: History,
  split: Split,
  limit: Limit,
  person: Int,
  year: Int,
) {
  about before.with_splits([split]).counted(limit, person, year)

  require split.bill.person < before.people
    and before.limits.has(limit)
    and before.has_room_for(split)

  spec after = before.with_splits([split])
  spec added = from_bills([split], limit, person, year)
  claim after.counted(limit, person, year) == before.counted(limit, person, year) + added

  prove ledger.total_toward(split.parts, limit.counter) >= 0
  prove 0 <= added <= limit.amount.units - before.counted(limit, person, year)
  if before.limits.first_where(other => other.is_personal_match(limit)) is some(own) {
    prove before.limits.has(own)
      and before.limits.first_where(other => other.is_personal_match(own)) is none
    prove after.counted_alone(own, split.bill.person, year)
      == before.counted_alone(own, split.bill.person, year) + added
    bill_is_for_one_person(before, split, own, year)
  }
}
