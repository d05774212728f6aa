// Answers "when does this chain next change?", which has two meanings.
//
// - Its course changes when it comes to go through other units. Whether it loops, and whether it
//   meets another chain, depend only on that. See `has_same_course` and `next_course_change`.
// - The chain itself changes when any of its definitions is superseded, or the unit at its end gets
//   a first one. A unit's size depends on that. See `has_same_chain` and `next_chain_change`.
//
// So a pint that goes from 0.55 to 0.568 litre changes the bushel's chain but not its course, and
// one that comes to be defined in gallons changes both. For a single unit, the same two questions
// are `History.next_relink` and `History.next_start`.
part proofs/chain_changes

import time { Date }
import ./chains {
  Chain, Length, Step, chain_from, chain_stays, defined_in, in_force, is_whole_chain, loops_back,
  reached, steps_add,
}
import ./history { Definition }
import ./spans { End, earlier, is_within }
import ./units { Units }

// Whether the chain from `id` goes through the same units on both days.
pub spec fn has_same_course(units: Units, id: Text, day: Date, other: Date) -> Bool {
  every length: Length {
    reached(units, id, other, length.steps) == reached(units, id, day, length.steps)
  }
}

// The definition that the chain from `id` has after this many others, unless it ends sooner.
spec fn definition_at(units: Units, id: Text, day: Date, steps: Int) -> Definition? {
  unit = reached(units, id, day, steps) else return none
  in_force(units, unit, day)
}

// Whether the chain from `id`, followed to its end, is the same list of definitions on both days.
pub spec fn has_same_chain(units: Units, id: Text, day: Date, other: Date) -> Bool {
  every length: Length {
    definition_at(units, id, other, length.steps) == definition_at(units, id, day, length.steps)
  }
}

// The first day after `day` on which the chain from `id` goes through other units.
pub fn next_course_change(units: Units, id: Text, day: Date) -> End {
  claim is_within(day, day, result)
  claim every other: Date {
    if is_within(other, day, result) { has_same_course(units, id, day, other) }
  }

  :clear_until(change) = follow_course(units, id, day) else panic("no stored chain loops")
  change
}

// `clear_until` has the day on which the chain next changes course.
pub type Course = loops | clear_until(End)

// There mustn't be a loop that leaves out `origin`, or this would follow it for ever.
pub fn follow_course(units: Units, origin: Text, day: Date) -> Course {
  claim if result is :loops { loops_back(units, origin, day) }
  claim if result is :clear_until(end) {
    every other: Date {
      if is_within(other, day, end) { not loops_back(units, origin, other) }
    }
  }

  claim if result is :clear_until(end) {
    is_within(day, day, end) and every other: Date {
      if is_within(other, day, end) { has_same_course(units, origin, day, other) }
    }
  }

  var current: Text = origin, change: End = none
  spec var steps = 0
  loop {
    invariant steps >= 0 and is_within(day, day, change)
    invariant every other: Date {
      if is_within(other, day, change) {
        reached(units, origin, other, steps) == current and stays_away(units, origin, other, steps)
      }
    }

    invariant every other: Date {
      if is_within(other, day, change) { runs_alike(units, origin, day, other, steps) }
    }

    link = link_from(units, current, day)
    change = earlier(change, link.until)
    spec steps += 1
    prove every other: Date {
      if is_within(other, day, change) { reached(units, origin, other, steps) == link.unit }
    }

    current = link.unit else {
      prove every other: Date {
        if is_within(other, day, change) { not loops_back(units, origin, other) }
      } by {
        ended_chain_has_no_loop(units, origin, other, steps)
      }

      prove every other: Date {
        if is_within(other, day, change) { has_same_course(units, origin, day, other) }
      } by {
        ended_chains_have_same_course(units, origin, day, other, steps)
      }

      return :clear_until(change)
    }

    if current == origin { return :loops }
  }
}

// The unit that another is defined in, if any, and the day on which that changes.
pub data Link { unit: Text?, until: End }

pub fn link_from(units: Units, id: Text, day: Date) -> Link {
  claim is_within(day, day, result.until)
  claim every other: Date {
    if is_within(other, day, result.until) { defined_in(units, id, other) == result.unit }
  }

  link = units.read(id, unit => {
    Link { unit: unit.history.in_force(day)?.unit, until: unit.history.next_relink(day) }
  })

  link else panic("a chain only has stored units")
}

// The first day after `day` on which the chain from `id` has another list of definitions. It never
// gets the old list back, since a definition that has been superseded stays so.
pub fn next_chain_change(units: Units, id: Text, day: Date) -> End {
  claim every other: Date {
    if day <= other {
      is_within(other, day, result) == has_same_chain(units, id, day, other)
    }
  }

  chain = chain_from(units, id, day)

  // The chain grows when the unit at its end gets a first definition.
  var next = next_start(units, chain.end, day)
  for at, step in chain.steps {
    invariant every other: Date {
      if day <= other {
        is_within(other, day, next)
          == keep_definitions(units, chain.steps[..at], chain.end, day, other)
      }
    }

    next = earlier(next, next_start(units, step.unit, day))
  }

  prove every other: Date {
    has_same_chain(units, id, day, other)
      == keep_definitions(units, chain.steps, chain.end, day, other)
  } by {
    chain_lasts_with_its_definitions(units, id, day, other, chain)
  }

  next
}

fn next_start(units: Units, id: Text, day: Date) -> End {
  claim every other: Date {
    if day <= other {
      is_within(other, day, result) == (in_force(units, id, other) == in_force(units, id, day))
    }
  }

  found = units.read<End>(id, unit => unit.history.next_start(day))
  found else panic("a chain only has stored units")
}
