// One unit's dated definitions, and which of them is in force on a day.
part proofs/history

import time { Date }
import server/store
import ./ratio { Ratio }
import ./spans { End, is_within }

pub const max_definitions = 200
pub const max_factor_digits = 40
const factor_bound = ratio.power_of_ten(max_factor_digits)

pub type Factor = Ratio where it.is_positive() and it.has_terms_below(factor_bound)

// From `start` on, one of the defined unit is `factor` of `unit`.
pub data Definition { start: Date, factor: Factor, unit: Text }

// `revision` rises with each edit, so no two states of one unit's history have the same.
pub type History { pub readonly definitions: List<Definition> = [], pub readonly revision: Int = 0 }
  where every i in 1..definitions.size { definitions[i - 1].start < definitions[i].start }

pub History is store.Row, Equal

pub fn History.new() -> History { History {} }

// Whether the definition at position `i` covers `day`, in SPEC.md's words.
spec fn History.covers(self, i: Int, day: Date) -> Bool {
  0 <= i < @definitions.size
    and @definitions[i].start <= day
    and (i + 1 == @definitions.size or day < @definitions[i + 1].start)
}

pub fn History.in_force(self, day: Date) -> read Definition? {
  claim every i in 0..@definitions.size {
    if @covers(i, day) { result == @definitions[i] }
  }

  claim if result is not none {
    any i in 0..@definitions.size { @covers(i, day) }
  }

  claim (result is none) == every definition in @definitions { day < definition.start }

  // No day is converted by a definition that had yet to start, or had been superseded.
  claim if result is some(used) {
    used.start <= day and every other in @definitions { not (used.start < other.start <= day) }
  }

  @definitions.get(@count_started(day) - 1)
}

// The first day after `day` on which a definition starts. The one in force on `day` ends there.
pub fn History.next_start(self, day: Date) -> End {
  claim if result is some(next) { day < next and @starts_on(next) }
  claim every other in @definitions {
    not (day < other.start and is_within(other.start, day, result))
  }

  @definitions.get(@count_started(day))?.start
}

// The first day after `day` on which the unit comes to be defined in a different unit.
pub fn History.next_relink(self, day: Date) -> End {
  claim if result is some(next) { day < next }
  claim every later: Date {
    if is_within(later, day, result) { @in_force(later)?.unit == @in_force(day)?.unit }
  }

  unit = @in_force(day)?.unit
  @definitions[@count_started(day)..].first_where(later => later.unit != unit)?.start
}

pub spec fn History.starts_on(self, day: Date) -> Bool {
  any definition in @definitions { definition.start == day }
}

pub fn History.has_start(self, day: Date) -> Bool {
  claim result == @starts_on(day)

  @in_force(day)?.start == day
}

// Whether this has the same definitions as `was`, apart from any that start on `start`.
pub spec fn History.differs_only_on(self, was: History, start: Date) -> Bool {
  (every other in was.definitions { other.start == start or @definitions.has(other) })
    and every other in @definitions { other.start == start or was.definitions.has(other) }
}

// Adds a definition, or replaces the one that has the same start.
pub fn History.with_definition(self, take definition: Definition) -> History {
  claim result.definitions.has(definition) and result.revision > @revision
  claim result.differs_only_on(self, definition.start)
  claim every kept in result.definitions { kept == definition or @definitions.has(kept) }
  claim result.definitions.size
    == @definitions.size + if @starts_on(definition.start) { 0 } else { 1 }

  proof splits_at(self, definition.start)
  earlier = @definitions.filter(each => each.start < definition.start)
  later = @definitions.filter(each => each.start > definition.start)
  History { definitions: earlier + [definition] + later, revision: @revision + 1 }
}

// Removes the definition that has this start, so that its predecessor covers its days too.
pub fn History.without_definition(self, start: Date) -> History {
  claim not result.starts_on(start) and result.revision > @revision
  claim result.differs_only_on(self, start)
  claim result.definitions.size == @definitions.size - if @starts_on(start) { 1 } else { 0 }

  proof all_but_one_start_otherwise(self, start)
  History { definitions: @definitions.filter(each => each.start != start), revision: @revision + 1 }
}

// Whether this has the same definitions as `was`, but with `new_start` in place of `start`.
pub spec fn History.is_move_of(self, was: History, start: Date, new_start: Date) -> Bool {
  @definitions.size == was.definitions.size
    and (every other in was.definitions {
      @definitions.has(
        if other.start == start { Definition { ..other, start: new_start } } else { other }
      )
    })
    and every kept in @definitions {
      was.definitions.has(if kept.start == new_start { Definition { ..kept, start } } else { kept })
    }
}

// Gives the definition that starts on `start` a new start, which no definition has.
pub fn History.with_start_moved(self, start: Date, new_start: Date) -> History {
  proved require @starts_on(start) and not @starts_on(new_start)
  claim result.is_move_of(self, start, new_start) and result.revision > @revision
  claim not result.starts_on(start)

  definition = @in_force(start) else panic("a definition is in force on its start")
  @without_definition(start).with_definition(Definition { ..definition, start: new_start })
}

fn History.count_started(self, day: Date) -> Int {
  claim 0 <= result <= @definitions.size
  claim every i in 0..@definitions.size { (i < result) == (@definitions[i].start <= day) }

  @definitions.partition_point(definition => definition.start <= day)
}
