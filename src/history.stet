// One unit's dated definitions, and which of them is in force on a day.
import time { Date }
import server/store
import ./ratio { Ratio }

pub const max_definitions = 200
pub const max_factor_digits = 40
const factor_bound = ratio.power_of_ten(max_factor_digits)

pub type Factor = Ratio where it.is_positive() and it.has_terms_below(factor_bound)

// From `start` on, one of the defined unit is `factor` of `unit`.
pub data Definition { start: Date, factor: Factor, unit: Text }

// `revision` counts the edits, so no two states of one unit's history have the same.
pub type History { pub readonly definitions: List<Definition> = [], pub readonly revision: Int = 0 }
  where every i in 1..definitions.size { definitions[i - 1].start < definitions[i].start }

pub History is store.Row, Equal

pub fn History.new() -> History { History {} }

pub fn History.in_force(self, day: Date) -> read Definition? {
  @definitions.get(@count_started(day) - 1)
}

// The first day after `day` on which a definition starts. The one in force on `day` ends there.
pub fn History.next_start(self, day: Date) -> Date? { @definitions.get(@count_started(day))?.start }

// The first day after `day` on which the unit comes to be defined in a different unit.
pub fn History.next_relink(self, day: Date) -> Date? {
  unit = @in_force(day)?.unit
  @definitions[@count_started(day)..].first_where(later => later.unit != unit)?.start
}

pub fn History.has_start(self, day: Date) -> Bool { @in_force(day)?.start == day }

// Adds a definition, or replaces the one that has the same start.
pub fn History.with_definition(self, take definition: Definition) -> History {
  earlier = @definitions.filter(each => each.start < definition.start)
  later = @definitions.filter(each => each.start > definition.start)
  History { definitions: earlier + [definition] + later, revision: @revision + 1 }
}

// Removes the definition that has this start, so that its predecessor covers its days too.
pub fn History.without_definition(self, start: Date) -> History {
  History { definitions: @definitions.filter(each => each.start != start), revision: @revision + 1 }
}

fn History.count_started(self, day: Date) -> Int {
  @definitions.partition_point(definition => definition.start <= day)
}
