// What follows from a history's being in order of start.
part of history

// At most one definition starts on a day, and the rest start before or after it.
proof fn splits_at(history: History, day: Date) {
  claim history.definitions.count(each => each.start < day)
      + history.definitions.count(each => each.start > day)
    == history.definitions.size - if history.starts_on(day) { 1 } else { 0 }
}

// The definitions that don't start on a day are those before it and those after it.
proof fn all_but_one_start_otherwise(history: History, day: Date) {
  claim history.definitions.count(each => each.start != day)
    == history.definitions.size - if history.starts_on(day) { 1 } else { 0 }

  splits_at(history, day)
}

// A move changes no day before both of its starts, and none once a definition after both has begun.
pub proof fn move_keeps_other_days(
  was: History,
  now: History,
  start: Date,
  new_start: Date,
  day: Date,
) {
  require now.is_move_of(was, start, new_start)
  require (day < start and day < new_start)
    or any other in was.definitions { start < other.start and new_start < other.start <= day }
  claim now.in_force(day) == was.in_force(day)
}

// An edit to one definition changes no day before its start, and none from its successor's on.
pub proof fn edit_keeps_other_days(was: History, now: History, start: Date, day: Date) {
  require now.differs_only_on(was, start)
  require day < start or any other in was.definitions { start < other.start <= day }
  claim now.in_force(day) == was.in_force(day)
}
