import ./samples { date, definition, put_definition, undefined_units }

fn three_units() -> Units { undefined_units(["a", "b", "c"]) }

test "a unit can't be defined in itself, or in a unit that isn't stored" {
  var units = three_units()
  expect put_definition(edit units, "z", "1700-01-01", "2", "a") fails :no_such_unit
  expect put_definition(edit units, "a", "1700-01-01", "2", "z") fails :unknown_reference
  start = each("0000-01-01", "1700-01-01", "9999-12-31")
  expect put_definition(edit units, "a", start, "1", "a") fails EditRefusal.loops_on(date(start))
}

test "a loop is refused even if it only closes long after the new definition starts" {
  var units = three_units()
  put_definition(edit units, "b", "1750-01-01", "2", "c")
  put_definition(edit units, "c", "1900-06-01", "2", "a")
  expect put_definition(edit units, "a", "1600-01-01", "2", "b") fails EditRefusal.loops_on(
    date("1900-06-01")
  )
}

// a is defined in b until 1800, and from then on b is defined in a.
fn units_that_trade_places() -> Units {
  var units = three_units()
  put_definition(edit units, "a", "1700-01-01", "2", "b")
  put_definition(edit units, "a", "1800-01-01", "3", "c")
  put_definition(edit units, "b", "1800-01-01", "1/2", "a")
  units
}

test "two units may trade places, but not overlap by a day" {
  var units = units_that_trade_places()
  expect put_definition(edit units, "b", "1799-12-31", "1/2", "a") fails EditRefusal.loops_on(
    date("1799-12-31")
  )
}

test "a definition can't be withdrawn if its predecessor would then close a loop" {
  var units = units_that_trade_places()
  expect withdraw(edit units, "z", date("1800-01-01"), :always) fails :no_such_unit
  expect withdraw(edit units, "a", date("1800-01-02"), :always) fails :no_such_definition
  expect withdraw(edit units, "a", date("1800-01-01"), :always) fails EditRefusal.loops_on(
    date("1800-01-01")
  )
}

test "a move can't close a loop, on the days that a definition gains or on those that it leaves" {
  var units = units_that_trade_places()
  (id, start, new_start, first_loop) = each<(Str, Str, Str, Str)>(
    ("b", "1800-01-01", "1799-12-31", "1799-12-31"),  // It starts earlier.
    ("a", "1700-01-01", "1900-01-01", "1900-01-01"),  // It passes its successor.
    ("a", "1800-01-01", "1800-01-02", "1800-01-01"),  // Its predecessor lasts a day longer,
    ("a", "1800-01-01", "1600-01-01", "1800-01-01"),  // or for ever.
  )
  expect move(edit units, id, date(start), date(new_start), :always) fails EditRefusal.loops_on(
    date(first_loop)
  )
}

test "a move is accepted even if half of it would make a loop" {
  // This definition couldn't be withdrawn.
  var units = units_that_trade_places()
  move(edit units, "a", date("1800-01-01"), date("1750-01-01"), :always)
  expect units.get("a")?.history.definitions
    == [definition("1700-01-01", "2", "b"), definition("1750-01-01", "3", "c")]
}

test "a unit has at most 200 definitions, which can still be corrected" {
  var units = three_units()
  for year in 1601..=1800 { put_definition(edit units, "a", "{year}-01-01", "2", "b") }

  expect put_definition(edit units, "a", "1801-01-01", "2", "b") fails :too_many_definitions
  put_definition(edit units, "a", "1800-01-01", "3", "b")
}
