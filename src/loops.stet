// Finds the days on which a chain of definitions loops back to its starting unit.
part proofs/loops

import time { Date }
import ./chain_changes { follow_course, link_from }
import ./chains { Length, defined_in, loops_back, reached, steps_add }
import ./spans { earlier, is_within }
import ./units { Units }

const first_day = Date { year: 0, month: 1, day: 1 }

// Whether the chain from `id` loops on `day`, and on no earlier day if `was` had no loops.
pub spec fn first_loops_on(was: Units, units: Units, id: Text, day: Date) -> Bool {
  loops_back(units, id, day)
    and if has_no_loops(was) {
      every other: Date {
        if other < day { not loops_back(units, id, other) }
      }
    }
}

pub spec fn has_no_loops(units: Units) -> Bool {
  every id: Text {
    every day: Date { not loops_back(units, id, day) }
  }
}

// Whether `id` is defined in another unit on `day` than it was, and its chain then loops back.
pub spec fn newly_loops(was: Units, units: Units, id: Text, day: Date) -> Bool {
  defined_in(units, id, day) != defined_in(was, id, day) and loops_back(units, id, day)
}

// Returns the first day on which an edit to `origin` has made its chain lead back to it. That only
// depends on the chain's course, so this goes from one change of course to the next.
//
// There mustn't be a loop that leaves out `origin`, or this would follow it for ever.
pub fn first_new_loop(was: Units, units: Units, origin: Text) -> Date? {
  claim if result is some(found) { loops_back(units, origin, found) }
  claim every other: Date {
    if is_within(other, first_day, result) { not newly_loops(was, units, origin, other) }
  }

  claim if result is none {
    every other: Date { not newly_loops(was, units, origin, other) }
  }

  var day = first_day
  loop {
    // The days that were skipped had the course that they had before, or one that was tried.
    invariant every other: Date {
      if other < day { not newly_loops(was, units, origin, other) }
    }

    (before, after) = (link_from(was, origin, day), link_from(units, origin, day))
    if before.unit == after.unit {
      day = try earlier(before.until, after.until)
    } else {
      :clear_until(change) = follow_course(units, origin, day) else return day
      day = try change
    }
  }
}
