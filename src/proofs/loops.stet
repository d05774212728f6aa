// Why it's enough to follow one chain to its end, from the one unit that was edited.
part of loops

// The chain from `id` doesn't come back to it in this many steps.
spec fn stays_away(units: Units, id: Text, day: Date, steps: Int) -> Bool {
  steps <= 0 or (reached(units, id, day, steps) != id and stays_away(units, id, day, steps - 1))
}

pub proof fn steps_add(units: Units, id: Text, day: Date, first: Int, second: Int) {
  require first >= 0, second >= 0
  claim reached(units, id, day, first + second)
    == if reached(units, id, day, first) is some(middle) {
      reached(units, middle, day, second)
    } else {
      none
    }

  if second > 0 { steps_add(units, id, day, first, second - 1) }
}

proof fn stays_away_at(units: Units, id: Text, day: Date, steps: Int, fewer: Int) {
  require stays_away(units, id, day, steps), 1 <= fewer <= steps
  claim reached(units, id, day, fewer) != id

  if fewer < steps { stays_away_at(units, id, day, steps - 1, fewer) }
}

proof fn ended_chain_has_no_loop(units: Units, id: Text, day: Date, steps: Int) {
  require steps >= 1, reached(units, id, day, steps) is none, stays_away(units, id, day, steps - 1)
  claim not loops_back(units, id, day)

  prove every length: Length {
    if length.steps >= 1 { reached(units, id, day, length.steps) != id }
  } by {
    if length.steps < steps {
      stays_away_at(units, id, day, steps - 1, length.steps)
    } else {
      steps_add(units, id, day, steps, length.steps - steps)
    }
  }
}

// The first `steps` of a loop are as they were before the edit, unless the edited unit loops too.
proof fn loop_is_old(
  was: Units,
  units: Units,
  edited: Text,
  id: Text,
  day: Date,
  length: Length,
  steps: Int,
) {
  require units.differs_only_at(was, edited), not loops_back(units, edited, day)
  require length.steps >= 1, reached(units, id, day, length.steps) == id, steps >= 0
  claim reached(units, id, day, steps) == reached(was, id, day, steps)

  if steps > 0 {
    loop_is_old(was, units, edited, id, day, length, steps - 1)

    // Each unit on a loop loops back too, so the last one reached isn't the edited one.
    steps_add(units, id, day, steps - 1, length.steps)
    steps_add(units, id, day, length.steps, steps - 1)
  }
}

pub proof fn new_loop_has_edited_unit(was: Units, units: Units, edited: Text) {
  require units.differs_only_at(was, edited)
  require every day: Date { not loops_back(units, edited, day) }
  claim if has_no_loops(was) { has_no_loops(units) }

  prove every id: Text {
    every day: Date {
      if loops_back(units, id, day) { loops_back(was, id, day) }
    }
  } by {
    prove every length: Length {
      if length.steps >= 1 and reached(units, id, day, length.steps) == id {
        loops_back(was, id, day)
      }
    } by {
      loop_is_old(was, units, edited, id, day, length, length.steps)
    }
  }
}

// On a day when the edited unit keeps its link, every chain is as it was.
pub proof fn new_loop_has_new_link(was: Units, units: Units, edited: Text) {
  require units.differs_only_at(was, edited)
  claim if has_no_loops(was) {
    every day: Date {
      if loops_back(units, edited, day) { newly_loops(was, units, edited, day) }
    }
  }
}

// For an edit that leaves the definitions alone, such as a new unit or a new name.
pub proof fn same_links_keep_no_loops(was: Units, units: Units, edited: Text) {
  require units.differs_only_at(was, edited)
  require every day: Date {
    defined_in(units, edited, day) == defined_in(was, edited, day)
  }

  claim if has_no_loops(was) { has_no_loops(units) }

  prove every id: Text {
    every day: Date {
      if loops_back(units, id, day) { loops_back(was, id, day) }
    }
  }
}

// The chain from `id` goes through the same units on both days, for this many steps.
spec fn runs_alike(units: Units, id: Text, day: Date, other: Date, steps: Int) -> Bool {
  steps <= 0
    or (reached(units, id, other, steps) == reached(units, id, day, steps)
      and runs_alike(units, id, day, other, steps - 1))
}

proof fn runs_alike_at(units: Units, id: Text, day: Date, other: Date, steps: Int, fewer: Int) {
  require runs_alike(units, id, day, other, steps), fewer <= steps
  claim reached(units, id, other, fewer) == reached(units, id, day, fewer)

  if 0 < fewer < steps { runs_alike_at(units, id, day, other, steps - 1, fewer) }
}

proof fn ended_chains_have_same_course(units: Units, id: Text, day: Date, other: Date, steps: Int) {
  require steps >= 1, runs_alike(units, id, day, other, steps - 1)
  require reached(units, id, day, steps) is none, reached(units, id, other, steps) is none
  claim has_same_course(units, id, day, other)

  prove every length: Length {
    reached(units, id, other, length.steps) == reached(units, id, day, length.steps)
  } by {
    if length.steps < steps {
      runs_alike_at(units, id, day, other, steps - 1, length.steps)
    } else {
      steps_add(units, id, day, steps, length.steps - steps)
      steps_add(units, id, other, steps, length.steps - steps)
    }
  }
}
