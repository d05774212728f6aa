// Editors' changes to definitions. Call these in a change to the store, and let their failures end
// it: an edit that makes a loop is found by making it, and only the rollback undoes it.
import time { Date }
import ./chain_changes
import ./chains
import ./history { Definition, History, max_definitions }
import ./loops { has_no_loops }
import ./tags { Condition }
import ./units { Unit, Units, has_sound_definitions }

pub type EditRefusal =
  | no_such_unit
  | stale_tag
  | no_such_definition
  | unknown_reference
  | too_many_definitions
  | start_taken
  | loops_on(Date)

// Whether nothing has changed but the history of `id`, which has a higher revision.
pub spec fn only_revises(was: Units, units: Units, id: Text) -> Bool {
  units.differs_only_at(was, id)
    and was.row(id) is some(before)
    and units.row(id) is some(after)
    and after.name == before.name
    and after.region == before.region
    and after.history.revision > before.history.revision
}

// Whether a history has no room for a definition with this start, as an addition or a correction.
spec fn is_full(history: History, start: Date) -> Bool {
  history.definitions.size + (if history.starts_on(start) { 0 } else { 1 }) > 200
}

// Adds a definition to the unit `id`, or corrects the one that has the same start.
pub fn define(edit units: Units, id: Str, definition: Definition, condition: Condition) {
  proved require definition.factor.is_lowest()
  claim if has_sound_definitions(old units) { has_sound_definitions(units) }
  claim if succeeds and has_no_loops(old units) { has_no_loops(units) }
  claim if fails EditRefusal.loops_on(day) { loops.first_loops_on(old units, units, id, day) }
  claim if (old units).row(id) is some(was) {
    if not condition.holds(id, was.history) {
      fails EditRefusal.stale_tag and identical(units, old units)
    } else if (old units).row(definition.unit) is none {
      fails EditRefusal.unknown_reference
    } else if is_full(was.history, definition.start) {
      fails EditRefusal.too_many_definitions
    } else {
      (succeeds or fails EditRefusal.loops_on(_))
        and only_revises(old units, units, id)
        and units.row(id) is some(now)
        and now.history.differs_only_on(was.history, definition.start)
        and now.history.definitions.has(definition)
    }
  } else {
    fails EditRefusal.no_such_unit
  }

  unit = unit_to_edit(units, id, condition)
  if not units.has(definition.unit) { fail EditRefusal.unknown_reference }
  revised = unit.history.with_definition(definition)
  if revised.definitions.size > max_definitions { fail EditRefusal.too_many_definitions }
  put_without_loops(edit units, id, Unit { ..unit, history: revised })
}

// Removes a definition. That can make a loop too, since its predecessor then covers more days.
pub fn withdraw(edit units: Units, id: Str, start: Date, condition: Condition) {
  claim if has_sound_definitions(old units) { has_sound_definitions(units) }
  claim if succeeds and has_no_loops(old units) { has_no_loops(units) }
  claim if fails EditRefusal.loops_on(day) { loops.first_loops_on(old units, units, id, day) }
  claim if (old units).row(id) is some(was) {
    if not condition.holds(id, was.history) {
      fails EditRefusal.stale_tag and identical(units, old units)
    } else if not was.history.starts_on(start) {
      fails EditRefusal.no_such_definition
    } else {
      (succeeds or fails EditRefusal.loops_on(_))
        and only_revises(old units, units, id)
        and units.row(id) is some(now)
        and now.history.differs_only_on(was.history, start)
        and not now.history.starts_on(start)
    }
  } else {
    fails EditRefusal.no_such_unit
  }

  unit = unit_to_edit(units, id, condition)
  if not unit.history.has_start(start) { fail EditRefusal.no_such_definition }
  revised = unit.history.without_definition(start)
  put_without_loops(edit units, id, Unit { ..unit, history: revised })
}

// Gives a definition another start. That can make a loop on the days that it gains, or on those
// that it leaves to another. Only the finished move is searched, since half of one may loop when
// the whole doesn't.
pub fn move(edit units: Units, id: Str, start: Date, new_start: Date, condition: Condition) {
  claim if has_sound_definitions(old units) { has_sound_definitions(units) }
  claim if succeeds and has_no_loops(old units) { has_no_loops(units) }
  claim if fails EditRefusal.loops_on(day) { loops.first_loops_on(old units, units, id, day) }
  claim if (old units).row(id) is some(was) {
    if not condition.holds(id, was.history) {
      fails EditRefusal.stale_tag and identical(units, old units)
    } else if not was.history.starts_on(start) {
      fails EditRefusal.no_such_definition
    } else if new_start == start {
      succeeds and identical(units, old units)
    } else if was.history.starts_on(new_start) {
      fails EditRefusal.start_taken
    } else {
      (succeeds or fails EditRefusal.loops_on(_))
        and only_revises(old units, units, id)
        and units.row(id) is some(now)
        and now.history.is_move_of(was.history, start, new_start)
    }
  } else {
    fails EditRefusal.no_such_unit
  }

  unit = unit_to_edit(units, id, condition)
  if not unit.history.has_start(start) { fail EditRefusal.no_such_definition }
  if new_start == start { return }
  if unit.history.has_start(new_start) { fail EditRefusal.start_taken }
  revised = unit.history.with_start_moved(start, new_start)
  put_without_loops(edit units, id, Unit { ..unit, history: revised })
}

fn unit_to_edit(units: Units, id: Str, condition: Condition) -> Unit {
  unit = units.get(id) else fail EditRefusal.no_such_unit
  if not condition.holds(id, unit.history) { fail EditRefusal.stale_tag }
  unit
}

// There was no loop before, so any loop afterward goes through this unit.
fn put_without_loops(edit units: Units, id: Str, take unit: Unit) {
  claim if succeeds and has_no_loops(old units) { has_no_loops(units) }
  claim units.differs_only_at(old units, id) and identical(units.row(id), some(old unit))

  // An edit is only refused for a day on which it really makes a loop.
  claim succeeds
    or (fails EditRefusal.loops_on(day) and loops.first_loops_on(old units, units, id, day))

  // It doesn't pay for searching a day on which the unit is defined in the same unit as before.
  claim before chain_changes.follow_course(searched, _, day) {
    chains.defined_in(searched, id, day) != chains.defined_in(old units, id, day)
  }

  was = copy units
  units.put(id, unit)
  proof loops.new_loop_has_new_link(was, units, id)
  if loops.first_new_loop(was, units, id) is some(day) { fail EditRefusal.loops_on(day) }
  prove if has_no_loops(was) { has_no_loops(units) } by {
    loops.new_loop_has_edited_unit(was, units, id)
  }
}
