import ./money { Percent }

fn stage(percent: Percent, family: List<Text> = [], plan: List<Text> = []) -> Frozen<Stage> {
  Frozen.of(Stage { name: "", family_percent: percent, family_toward: family, plan_toward: plan })
}

fn limit(counter: Str, amount: Money, scope: Scope) -> Limit { Limit { counter, amount, scope } }

// Pays a bill, and returns what the family and the plan paid in each stage.
fn Ledger.split(edit self, stages: Stages, amount: Money, person: Size = 0) -> Text {
  @pay(stages, Occasion { bill_number: 0, person, year: 2027 }, amount)
    .map(part => "{part.shares.family}/{part.shares.plan}")
    .join(" ")
}

fn medical_stages() -> Stages {
  [stage(100, family: ["deductible", "maximum"]), stage(20, family: ["maximum"]), stage(0)]
}

fn medical_ledger() -> Ledger {
  Ledger([
    limit("deductible", 1000, :per_person),
    limit("deductible", 1500, :per_family),
    limit("maximum", 2000, :per_person),
  ])
}

test "one bill can cross every stage" {
  var ledger = medical_ledger()
  expect ledger.split(medical_stages(), 10_000) == "1000.00/0.00 1000.00/4000.00 0.00/4000.00"
}

test "a limit takes effect at its cent" {
  var ledger = medical_ledger()
  expect ledger.split(medical_stages(), 999.99) == "999.99/0.00 0.00/0.00 0.00/0.00"
  expect ledger.split(medical_stages(), 0.06) == "0.01/0.00 0.01/0.04 0.00/0.00"
}

test "the family's deductible can end a person's early" {
  var ledger = medical_ledger()
  expect ledger.split(medical_stages(), 1000, person: 0) == "1000.00/0.00 0.00/0.00 0.00/0.00"
  expect ledger.split(medical_stages(), 1000, person: 1) == "500.00/0.00 100.00/400.00 0.00/0.00"
  expect ledger.split(medical_stages(), 1000, person: 2) == "0.00/0.00 200.00/800.00 0.00/0.00"
}

test "a limit on what the plan pays hands the rest back to the family" {
  var ledger = Ledger([limit("benefit", 1000, :per_person)])
  expect ledger.split([stage(20, plan: ["benefit"]), stage(100)], 2000)
    == "250.00/1000.00 750.00/0.00"
}

test "a counter that both clauses name counts the whole bill" {
  var ledger = Ledger([limit("spending", 1000, :per_person)])
  expect ledger.split([stage(25, family: ["spending"], plan: ["spending"]), stage(0)], 1200)
    == "250.00/750.00 0.00/200.00"
}

test "a part lists the limits that it reached" {
  var ledger = medical_ledger()
  parts = ledger.pay(medical_stages(), Occasion { bill_number: 0, person: 0, year: 2027 }, 1200)
  expect parts.map(part => part.filled) == [[limit("deductible", 1000, :per_person)], [], []]
}

test "a part lists every limit that it fills at once, and none that had no room" {
  (first, second) = (limit("a", 10, :per_bill), limit("b", 10, :per_family))
  var ledger = Ledger([first, limit("closed", 0, :per_person), second])
  parts = ledger.pay(
    [stage(100, family: ["closed"]), stage(100, family: ["a", "b"]), stage(0)],
    Occasion { bill_number: 0, person: 0, year: 2027 },
    10,
  )
  expect parts.map(part => part.filled) == [[], [first, second], []]
}

// The model below takes a bill a cent at a time, and works out each total from the history.

type Cents = Int where 0 <= it <= 60
type Few = Int where 0 <= it <= 2
type CounterName = a | b | c
data DrawnLimit { counter: CounterName, cents: Cents, scope: Scope }
data DrawnStage { percent: Percent, family: List<CounterName>, plan: List<CounterName> }
data DrawnBill { person: Few, year: Few, cents: Cents }
data Payment { number: Int, bill: DrawnBill, toward: List<CounterName>, cents: Int }

fn model_room(limit: DrawnLimit, number: Int, bill: DrawnBill, history: [Payment]) -> Int {
  limit.cents - history.sum(payment => {
    is_counted = payment.toward.has(limit.counter) and match limit.scope {
      :per_bill => payment.number == number
      :per_person => payment.bill.person == bill.person and payment.bill.year == bill.year
      :per_family => payment.bill.year == bill.year
      :per_person_for_life => payment.bill.person == bill.person
      :per_family_for_life => true
    }

    if is_counted { payment.cents } else { 0 }
  })
}

// A stage takes one more cent unless a counter would be full before the middle of that cent.
fn model_takes_more(stage: DrawnStage, counter: CounterName, room: Int, taken: Int) -> Bool {
  rate = match (stage.family.has(counter), stage.plan.has(counter)) {
    (false, false) => return true
    (true, false) => stage.percent.units
    (false, true) => 10_000 - stage.percent.units
    (true, true) => 10_000
  }

  room > 0 and (2 * taken + 1) * rate <= 2 * room * 10_000
}

fn names(counters: [CounterName]) -> List<Text> { counters.map(counter => "{counter.name}") }

test "a ledger agrees with a model that pays a cent at a time" (
  limits: List<DrawnLimit>,
  limited_stages: List<DrawnStage>,
  last_percent: Percent,
  bills: List<DrawnBill>,
) {
  drawn_stages = limited_stages + [DrawnStage { percent: last_percent, family: [], plan: [] }]
  all_stages = drawn_stages.map(s => stage(s.percent, names(s.family), names(s.plan)))
  var history = List<Payment>()
  var ledger = Ledger(limits.map(l => limit(l.counter.name, money.Dollars.units(l.cents), l.scope)))
  for number, bill in bills {
    occasion = Occasion { bill_number: number, person: bill.person, year: bill.year }
    parts = ledger.pay(all_stages, occasion, money.Dollars.units(bill.cents))
    var unpaid = Int(bill.cents)
    for at, drawn in drawn_stages {
      rooms = limits.map(l => (l.counter, model_room(l, number, bill, history)))
      var taken = 0
      while taken < unpaid and rooms.all(r => model_takes_more(drawn, r.0, r.1, taken)) {
        taken += 1
      }

      family = (taken * drawn.percent.units + 5000) / 10_000
      expect (parts[at].shares.family.units, parts[at].shares.plan.units)
        == (family, taken - family)
      if taken > 0 {
        history.push(Payment { number, bill, toward: drawn.family, cents: family })
        history.push(Payment { number, bill, toward: drawn.plan, cents: taken - family })
        unpaid -= taken
      }

      var filled = List<Limit>()
      for position, l in limits {
        if rooms[position].1 > 0 and model_room(l, number, bill, history) == 0 {
          filled.push(ledger.meters[position].limit)
        }
      }

      expect parts[at].filled == filled
    }

    expect ledger.meters.map(meter => meter.room(occasion).units)
      == limits.map(l => model_room(l, number, bill, history))
  }
}
