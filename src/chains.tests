import ./samples { date, put_definition, undefined_units }

fn measures() -> Units {
  var made = undefined_units(["bushel", "gallon", "gill", "pint", "litre"])
  put_definition(edit made, "bushel", "1696-03-25", "64", "pint")
  put_definition(edit made, "bushel", "1826-01-01", "8", "gallon")
  put_definition(edit made, "gallon", "1826-01-01", "9/2", "litre")
  put_definition(edit made, "gill", "1600-01-01", "1/4", "pint")
  put_definition(edit made, "pint", "1800-01-01", "11/20", "litre")
  made
}

test "a factor follows the definitions in force, in either direction" {
  (from, to, day, factor) = each(
    ("bushel", "bushel", "1500-01-01", "1"),
    ("bushel", "pint", "1696-03-25", "64"),
    ("pint", "bushel", "1696-03-25", "1/64"),
    ("bushel", "gill", "1750-01-01", "256"),
    ("bushel", "litre", "1825-12-31", "176/5"),
    ("bushel", "litre", "1826-01-01", "36"),
    ("bushel", "pint", "1826-01-01", "720/11"),
  )
  expect "{connect(measures(), from, to, date(day)).factor()}" == factor
}

test "units aren't connected before the definitions that join them start" {
  expect connect(measures(), "bushel", "pint", date("1696-03-24")) fails :unrelated
  expect connect(measures(), "bushel", "litre", date("1799-12-31")) fails :unrelated
  expect connect(measures(), "peck", "peck", date("1800-01-01")) fails :no_such_unit
}

test "a connection leaves out what lies beyond the first shared unit" {
  connection = connect(measures(), "bushel", "gill", date("1800-01-01"))
  expect connection.from.map(step => step.unit) == ["bushel"]
  expect connection.to.map(step => step.unit) == ["gill"]
}

test "a connection has at most 100 definitions, however long the whole chain is" {
  var line = undefined_units(["u0"])
  for i in 1..=150 {
    line.insert("u{i}", units.Unit { name: "A unit", region: "Kent" })
    put_definition(edit line, "u{i}", "1700-01-01", "2", "u{i - 1}")
  }

  day = date("1700-01-01")
  expect "{connect(line, "u150", "u50", day).factor()}" == "1267650600228229401496703205376"
  expect connect(line, "u150", "u49", day) fails :too_far
  expect connect(line, "u49", "u150", day) fails :too_far
}

expect max_steps * history.max_factor_digits <= ratio.max_digits
