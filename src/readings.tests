import ./samples { date, definition, number, put_definition, undefined_units }

fn measures() -> Units {
  var made = undefined_units(["bushel", "peck", "pint", "litre", "ell", "yard", "foot"])
  put_definition(edit made, "bushel", "1696-03-25", "4", "peck")
  put_definition(edit made, "peck", "1600-01-01", "16", "pint")
  put_definition(edit made, "pint", "1600-01-01", "0.55", "litre")
  put_definition(edit made, "pint", "1825-05-01", "0.568", "litre")
  put_definition(edit made, "ell", "1600-01-01", "5/4", "yard")
  put_definition(edit made, "ell", "1700-01-01", "15/4", "foot")
  made
}

// The first reading of one of each of `ids`.
fn reading_of(units: Units, ids: [Str], to: Str, days: Str) -> Reading {
  amounts = ids.map(id => Amount { quantity: number("1"), unit: id })
  first_reading(units, amounts, to, spans.parse(days) else panic("that's a span"))
}

test "a reading cites each definition once, by id, until one of them is superseded" {
  reading = reading_of(measures(), ["peck", "bushel", "peck"], "litre", "1800/1900")
  expect reading.span == Span { start: date("1800-01-01"), until: date("1825-05-01") }
  expect reading.outcome == :converted(Sum {
    quantity: number("264/5"),
    citations: [
      Citation { id: "bushel", definition: definition("1696-03-25", "4", "peck") },
      Citation { id: "peck", definition: definition("1600-01-01", "16", "pint") },
      Citation { id: "pint", definition: definition("1600-01-01", "0.55", "litre") },
    ],
  })
}

test "a definition beyond where the chains meet is neither cited nor ends a reading" {
  reading = reading_of(measures(), ["pint", "bushel"], "peck", "1800/9999")
  expect reading.span.until is none
  expect reading.outcome is :converted(sum)
    and sum.quantity == number("65/16")
    and sum.citations.map(citation => citation.id) == ["bushel", "peck"]
}

test "a new definition ends a reading, even if it has the same value" {
  var units = measures()
  put_definition(edit units, "peck", "1712-07-01", "16", "pint")
  expect reading_of(units, ["peck"], "pint", "1712").span.until == date("1712-07-01")
}

test "a refusal is of the first amount that can't be converted, for as long as that's so" {
  (ids, days, at, reason, until) = each(
    (["peck", "bushel"], "1690/1700", 1, NoConnection.unrelated, "1696-03-25"),
    (["peck", "bushel"], "1690/1696-03-24", 1, :unrelated, "1696-03-25"),
    (["peck", "bushel"], "1590/1700", 0, :unrelated, "1600-01-01"),
    (["bushel", "bushell"], "1590/1700", 0, :unrelated, "1696-03-25"),
    (["bushell", "bushel"], "1590/1700", 0, :no_such_unit, "1701-01-01"),
    (["ell", "peck"], "1500/1900", 0, :unrelated, "1901-01-01"),
  )
  reading = reading_of(measures(), ids, "litre", days)
  expect reading.outcome == :refused(AmountRefusal { at, reason })
    and reading.span.until == date(until)
}

test "a refusal ends when an earlier amount stops converting" {
  reading = reading_of(measures(), ["ell", "bushell"], "yard", "1650/1750")
  expect reading.outcome == :refused(AmountRefusal { at: 1, reason: :no_such_unit })
  expect reading.span.until == date("1700-01-01")
}

test "a refusal ends when the far end of the other unit's chain is defined" {
  var units = measures()
  put_definition(edit units, "litre", "1900-01-01", "1/28", "foot")
  expect reading_of(units, ["ell"], "bushel", "1500/9999").span.until == date("1900-01-01")
}

test "units that are too far apart are refused until their chains part, or are cut short" {
  var line = undefined_units(["u0", "apart"])
  for i in 1..=101 {
    line.insert("u{i}", units.Unit { name: "A unit", region: "Kent" })
    put_definition(edit line, "u{i}", "1700-01-01", "2", "u{i - 1}")
  }

  put_definition(edit line, "u50", "1750-01-01", "3", "u49")
  put_definition(edit line, "u50", "1800-01-01", "4", each("apart", "u48"))
  reading = reading_of(line, ["u101"], "u0", "1700/1900")
  expect reading.outcome == :refused(AmountRefusal { at: 0, reason: :too_far })
  expect reading.span.until == date("1800-01-01")
}
