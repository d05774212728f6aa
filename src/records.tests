import ./samples { date, number, put_definition, undefined_units }
import ./units { Unit }

// The pint grows in 1825 and shrinks in 1850.
fn measures() -> Units {
  var made = undefined_units(["peck", "pint", "litre"])
  put_definition(edit made, "peck", "1700-01-01", "16", "pint")
  for (start, factor) in [("1600-01-01", "1/2"), ("1825-01-01", "3/4"), ("1850-01-01", "1/4")] {
    put_definition(edit made, "pint", start, factor, "litre")
  }

  made
}

fn entry(days: Str, quantity: Str, unit: Str) -> Entry {
  span = spans.parse(days) else panic("that's a span")
  Entry { span, amounts: [Amount { quantity: number(quantity), unit }] }
}

fn total(low: Str, high: Str, left_out: List<Int>) -> Total {
  Total { bounds: Bounds { low: number(low), high: number(high) }, left_out, unit_changed: false }
}

test "an entry's readings follow one another, from its first day to its last" {
  converted = convert(measures(), [entry("1650/9999", "1", "peck")], "litre")
  expect converted.entries[0].map(reading => reading.span) == [
    Span { start: date("1650-01-01"), until: date("1700-01-01") },
    Span { start: date("1700-01-01"), until: date("1825-01-01") },
    Span { start: date("1825-01-01"), until: date("1850-01-01") },
    Span { start: date("1850-01-01"), until: none },
  ]
}

test "the total adds each entry's least and greatest quantity, whichever day has it" {
  entries = [entry("1800/1900", "1", "peck"), entry("1800/1830", "-4", "pint")]
  expect convert(measures(), entries, "litre").total == total("1", "10", [])
}

test "an entry that's refused on any day is left out of the total" {
  (partly, wholly) = (entry("1699/1700", "1", "peck"), entry("1700", "1", "gill"))
  expect convert(measures(), [partly, entry("1700", "3", "pint"), wholly], "litre").total
    == total("3/2", "3/2", [1, 3])
  expect convert(measures(), [partly, wholly], "litre").total == total("0", "0", [1, 2])
}

test "the total's unit has changed even if a new definition kept its size" {
  var units = measures()
  entries = [entry("1800", "1", "pint"), entry("1700", "1", "pint")]
  expect not convert(units, entries, "peck").total.unit_changed

  // That may be its own definition, or a first one for the unit where its chain ended.
  units.insert("gill", Unit { name: "Gill", region: "Kent" })
  (id, factor, unit) =
    each(("peck", "16", "pint"), ("pint", "1/2", "litre"), ("litre", "7", "gill"))
  put_definition(edit units, id, "1800-12-31", factor, unit)
  expect convert(units, entries, "peck").total.unit_changed
}

test "a record can't be converted to a unit that isn't stored" {
  expect convert(measures(), [entry("1700", "1", "gill")], "gill") fails :unknown_unit
}

test "readings and their definitions count toward one limit, over all of the entries" {
  // The first has a refusal and two readings of two definitions, and the second one with none.
  entries = [entry("1650/1830", "1", "peck"), entry("1700", "1", "litre")]
  expect convert(measures(), entries, "litre", limit: 8).entries.size == 2
  expect convert(measures(), entries, "litre", limit: each(7, 6)) fails :too_many_items
}

test "a reading's terms have at most 5,000 digits, even if its entry is left out" {
  fits = "1" + "0".repeat(4998)
  days = each("1700", "1699/1700")
  expect convert(measures(), [entry(days, fits, "peck")], "pint").entries.size == 1
  expect convert(measures(), [entry(days, "{fits}0", "peck")], "pint") fails :term_too_long
  expect convert(measures(), [entry(days, "1/{fits}0", "pint")], "peck") fails :term_too_long
}

test "a running total's terms have at most 5,000 digits, even if a later entry shortens them" {
  // Each of these is at most 3/4 of 10^5000, and at least 1/4. So only one bound gets too long.
  sign = each("", "-")
  large = entry("1800/1900", "{sign}{"9".repeat(4999)}6", "pint")
  back = entry("1830", "{if sign == "" { "-" } else { "" }}{"9".repeat(4999)}6", "pint")
  expect convert(measures(), [large, back, large], "litre").entries.size == 3
  expect convert(measures(), [large, large, back], "litre") fails :term_too_long
}
