// The counters of all the plans, which a credit's are checked against.
import ./lines { Line }
import ./plans { Plan }
import ./spellings { Spellings, case_clash }

pub type KnownCounters {
  names: Set<Text>,
  other_spellings: Map<Text, Text>,
  with_limit_for_life: Set<Text>,
}

pub fn KnownCounters.new(all_plans: [Plan]) -> KnownCounters {
  names = Set.of(all_plans.flat_map(plan => plan.counter_names()))
  KnownCounters {
    other_spellings: other_spellings(names.keys()),
    with_limit_for_life: Set.of(all_plans.flat_map(plan => plan.counters_with_limit_for_life())),
    names,
  }
}

// Maps each name that differs from another only in case to one such other.
fn other_spellings(names: [Text]) -> Map<Text, Text> {
  var spellings = Spellings(), others = Map<Text, Text>()
  for name in names {
    for earlier in spellings.add(name) {
      others[name] = earlier
      others[earlier] = name
    }
  }

  others
}

// Checks one of a credit's counters, which is written at `place`. Each plan ignores a counter or a
// limit that it doesn't have, so a slip in a credit would quietly do nothing.
pub fn KnownCounters.check(self, counter: Str, is_for_life: Bool, place: Line) {
  if not @names.has(counter) {
    fail place.unknown_name(counter, "a counter of any plan", @names.keys())
  }

  if @other_spellings.get(counter) is some(other) { fail case_clash(place, counter, other) }
  if is_for_life and not @with_limit_for_life.has(counter) {
    fail place.mistake("\"{counter}\" has no limit for life in any plan")
  }
}
