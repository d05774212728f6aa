// Finds the days on which a chain of definitions loops back to its starting unit.
part proofs/loops

import time { Date }
import ./spans { End, earlier, is_within }
import ./units { Units }

const first_day = Date { year: 0, month: 1, day: 1 }

// The unit that `id` is defined in on `day`.
pub spec fn defined_in(units: Units, id: Text, day: Date) -> Text? {
  unit = units.contents().get(id) else return none
  unit.history.in_force(day)?.unit
}

// The unit that the chain from `id` has reached after this many steps, unless it ends sooner.
pub spec fn reached(units: Units, id: Text, day: Date, steps: Int) -> Text? {
  if steps <= 0 { return id }
  previous = reached(units, id, day, steps - 1) else return none
  defined_in(units, previous, day)
}

// A number of steps, which has no upper limit.
pub spec data Length { steps: Int }

pub spec fn loops_back(units: Units, id: Text, day: Date) -> Bool {
  any length: Length {
    length.steps >= 1 and reached(units, id, day, length.steps) == id
  }
}

// Whether the chain from `id` loops on `day`, and on no earlier day if `was` had no loops.
pub spec fn first_loops_on(was: Units, units: Units, id: Text, day: Date) -> Bool {
  loops_back(units, id, day)
    and if has_no_loops(was) {
      every other: Date {
        if other < day { not loops_back(units, id, other) }
      }
    }
}

pub spec fn has_no_loops(units: Units) -> Bool {
  every id: Text {
    every day: Date { not loops_back(units, id, day) }
  }
}

// Whether `id` is defined in another unit on `day` than it was, and its chain then loops back.
pub spec fn newly_loops(was: Units, units: Units, id: Text, day: Date) -> Bool {
  defined_in(units, id, day) != defined_in(was, id, day) and loops_back(units, id, day)
}

// Returns the first day on which an edit to `origin` has made its chain lead back to it. A chain
// only changes when one of its units comes to be defined in another, so this goes from one such day
// to the next.
//
// There mustn't be a loop that leaves out `origin`, or this would follow it for ever.
pub fn first_new_loop(was: Units, units: Units, origin: Text) -> Date? {
  claim if result is some(found) { loops_back(units, origin, found) }
  claim every other: Date {
    if is_within(other, first_day, result) { not newly_loops(was, units, origin, other) }
  }

  claim if result is none {
    every other: Date { not newly_loops(was, units, origin, other) }
  }

  var day = first_day
  loop {
    // The days that were skipped had the chain that they had before, or one that was tried.
    invariant every other: Date {
      if other < day { not newly_loops(was, units, origin, other) }
    }

    (before, after) = (link_from(was, origin, day), link_from(units, origin, day))
    if before.unit == after.unit {
      day = try earlier(before.until, after.until)
    } else {
      :clear_until(change) = follow_chain(units, origin, day) else return day
      day = try change
    }
  }
}

// Whether the chain from `id` goes through the same units on both days.
pub spec fn has_same_course(units: Units, id: Text, day: Date, other: Date) -> Bool {
  every length: Length {
    reached(units, id, other, length.steps) == reached(units, id, day, length.steps)
  }
}

// The first day after `day` on which the chain from `id` goes through other units.
pub fn next_relink(units: Units, id: Text, day: Date) -> End {
  claim is_within(day, day, result)
  claim every other: Date {
    if is_within(other, day, result) { has_same_course(units, id, day, other) }
  }

  :clear_until(change) = follow_chain(units, id, day) else panic("no stored chain loops")
  change
}

// `clear_until` has the day on which the chain next changes.
type Outcome = loops | clear_until(End)

fn follow_chain(units: Units, origin: Text, day: Date) -> Outcome {
  claim if result is :loops { loops_back(units, origin, day) }
  claim if result is :clear_until(end) {
    every other: Date {
      if is_within(other, day, end) { not loops_back(units, origin, other) }
    }
  }

  claim if result is :clear_until(end) {
    is_within(day, day, end) and every other: Date {
      if is_within(other, day, end) { has_same_course(units, origin, day, other) }
    }
  }

  var current: Text = origin, change: End = none
  spec var steps = 0
  loop {
    invariant steps >= 0 and is_within(day, day, change)
    invariant every other: Date {
      if is_within(other, day, change) {
        reached(units, origin, other, steps) == current and stays_away(units, origin, other, steps)
      }
    }

    invariant every other: Date {
      if is_within(other, day, change) { runs_alike(units, origin, day, other, steps) }
    }

    link = link_from(units, current, day)
    change = earlier(change, link.until)
    spec steps += 1
    prove every other: Date {
      if is_within(other, day, change) { reached(units, origin, other, steps) == link.unit }
    }

    current = link.unit else {
      prove every other: Date {
        if is_within(other, day, change) { not loops_back(units, origin, other) }
      } by {
        ended_chain_has_no_loop(units, origin, other, steps)
      }

      prove every other: Date {
        if is_within(other, day, change) { has_same_course(units, origin, day, other) }
      } by {
        ended_chains_have_same_course(units, origin, day, other, steps)
      }

      return :clear_until(change)
    }

    if current == origin { return :loops }
  }
}

// The unit that another is defined in, if any, and the day on which that changes.
data Link { unit: Text?, until: End }

fn link_from(units: Units, id: Text, day: Date) -> Link {
  claim is_within(day, day, result.until)
  claim every other: Date {
    if is_within(other, day, result.until) { defined_in(units, id, other) == result.unit }
  }

  link = units.read(id, unit => {
    Link { unit: unit.history.in_force(day)?.unit, until: unit.history.next_relink(day) }
  })

  link else panic("a chain only has stored units")
}
