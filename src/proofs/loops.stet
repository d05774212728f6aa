// Why it's enough to search for loops from the one unit that was edited.
part of loops

// The first `steps` of a loop are as they were before the edit, unless the edited unit loops too.
proof fn loop_is_old(
  was: Units,
  units: Units,
  edited: Text,
  id: Text,
  day: Date,
  length: Length,
  steps: Int,
) {
  require units.differs_only_at(was, edited), not loops_back(units, edited, day)
  require length.steps >= 1, reached(units, id, day, length.steps) == id, steps >= 0
  claim reached(units, id, day, steps) == reached(was, id, day, steps)

  if steps > 0 {
    loop_is_old(was, units, edited, id, day, length, steps - 1)

    // Each unit on a loop loops back too, so the last one reached isn't the edited one.
    steps_add(units, id, day, steps - 1, length.steps)
    steps_add(units, id, day, length.steps, steps - 1)
  }
}

pub proof fn new_loop_has_edited_unit(was: Units, units: Units, edited: Text) {
  require units.differs_only_at(was, edited)
  require every day: Date { not loops_back(units, edited, day) }
  claim if has_no_loops(was) { has_no_loops(units) }

  prove every id: Text {
    every day: Date {
      if loops_back(units, id, day) { loops_back(was, id, day) }
    }
  } by {
    prove every length: Length {
      if length.steps >= 1 and reached(units, id, day, length.steps) == id {
        loops_back(was, id, day)
      }
    } by {
      loop_is_old(was, units, edited, id, day, length, length.steps)
    }
  }
}

// On a day when the edited unit keeps its link, every chain is as it was.
pub proof fn new_loop_has_new_link(was: Units, units: Units, edited: Text) {
  require units.differs_only_at(was, edited)
  claim if has_no_loops(was) {
    every day: Date {
      if loops_back(units, edited, day) { newly_loops(was, units, edited, day) }
    }
  }
}

// For an edit that leaves the definitions alone, such as a new unit or a new name.
pub proof fn same_links_keep_no_loops(was: Units, units: Units, edited: Text) {
  require units.differs_only_at(was, edited)
  require every day: Date {
    defined_in(units, edited, day) == defined_in(was, edited, day)
  }

  claim if has_no_loops(was) { has_no_loops(units) }

  prove every id: Text {
    every day: Date {
      if loops_back(units, id, day) { loops_back(was, id, day) }
    }
  }
}
