import ./samples { date, definition, number }

// The later definition is entered first.
fn bushel() -> History {
  History()
    .with_definition(definition("1826-01-01", "8", "gallon"))
    .with_definition(definition("1696-03-25", "64", "pint"))
}

test "a definition covers its start, and the days up to but not including its successor's" {
  (day, unit, next_start) = each<(Str, Str?, Str?)>(
    ("0000-01-01", none, "1696-03-25"),
    ("1696-03-24", none, "1696-03-25"),
    ("1696-03-25", "pint", "1826-01-01"),
    ("1825-12-31", "pint", "1826-01-01"),
    ("1826-01-01", "gallon", none),
    ("9999-12-31", "gallon", none),
  )
  history = bushel()
  expect history.in_force(date(day))?.unit == unit
  expect history.next_start(date(day)) == next_start.map(text => date(text))
}

test "a definition that only changes the factor doesn't relink the unit" {
  history = bushel().with_definition(definition("1750-01-01", "62", "pint"))
  expect history.next_relink(date("1600-01-01")) == date("1696-03-25")
  expect history.next_relink(date("1700-01-01")) == date("1826-01-01")
  expect history.next_relink(date("1826-01-01")) is none
}

test "an empty history has nothing in force" (day: Date) {
  history = History()
  expect history.in_force(day) is none and history.next_start(day) is none
}

test "a definition with the same start is a correction" {
  corrected = definition("1696-03-25", "62", "pint")
  history = bushel().with_definition(corrected)
  expect history.definitions == [corrected, definition("1826-01-01", "8", "gallon")]
  expect history.revision == 3
}

test "once a definition is removed, its predecessor covers its days" {
  history = bushel().without_definition(date("1826-01-01"))
  expect history.in_force(date("1900-01-01"))?.unit == "pint"
  expect history.has_start(date("1696-03-25")) and not history.has_start(date("1826-01-01"))
  expect history.revision == 3
}

test "a factor is positive, and its terms have at most 40 digits" {
  (longest, too_long) = ("9".repeat(40), "1" + "0".repeat(40))
  expect Factor.of(number(each(longest, "1/{longest}"))) is not none
  expect Factor.of(number(each("0", "-1", too_long, "1/{too_long}"))) is none
}
