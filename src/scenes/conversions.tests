// Converting one quantity, and the factors that are remembered for that.
import tasks
import server/scenarios { anonymous, start, wait }
import ./measures { add_french_measures, add_measures, bushel_derived_at }
import ./service { add_unit, convert, define, log_in, size_on, with_server, withdraw }

with scenarios

test "anyone converts a quantity as it stood on a day, and back again" {
  with_server(() => {
    add_measures(log_in("admin"))
    converted = convert("2.5", "bushel", "litre", "1825-12-31")
    expect converted.text_at("quantity") == "88" and converted.text_at("factor") == "176/5"
    expect converted.header("cache-control") == "no-store"
    expect converted.text_at("unit") == "litre" and converted.text_at("date") == "1825-12-31"
    expect convert("1", "bushel", "litre", "1826-01-01").text_at("quantity") == "454609/12500"

    for quantity in ["0", "1", "-22/7", "123456789012345678901234567890/11"] {
      pints = convert(quantity, "bushel", "pint", "1900-01-01").text_at("quantity")
      expect convert(pints, "pint", "bushel", "1900-01-01").text_at("quantity") == quantity
    }
  })
}

test "two units swap roles if the older is defined in the newer throughout" {
  with_server(() => {
    editor = log_in("admin")
    add_french_measures(editor)
    too_early = convert("1", "toise", "metre", "1799-12-09")
    expect too_early.status() == 422 and too_early.text_at("error") == "unrelated"
    expect size_on("1812-02-11", "toise", "metre") == "27000/13853"
    expect size_on("1812-02-12", "toise", "metre") == "2"
    expect size_on("1800-01-01", "metre", "ligne") == "55412/125"

    looping = define(editor, "metre", "1799-12-10", "443.296", "ligne")
    expect looping.status() == 409 and looping.text_at("error") == "loop"
    expect looping.text_at("date") == "1799-12-10"
  })
}

test "a conversion that can't be made says why" {
  with_server(() => {
    add_measures(log_in("admin"))
    expect convert("1", "bushel", "litre", "1799-12-31").text_at("error") == "unrelated"
    expect convert("1", "peck", "litre", "1900-01-01").status() == 404
    expect convert("1", "litre", "peck", "1900-01-01").status() == 404
    expect convert("1/0", "bushel", "litre", "1900-01-01").text_at("field") == "quantity"
    expect convert("1", "bushel", "litre", "1900-02-29").text_at("field") == "date"
    expect anonymous().get("/convert?quantity=1&from=pint&to=pint").text_at("field") == "date"
  })
}

test "a conversion goes through 100 definitions and no more, on its two chains together" {
  set_time_limit(2m)
  with_server(() => {
    // a1 to a51 and b1 to b50 are two chains that meet at the litre. Each unit is twice the last.
    editor = log_in("admin")
    _ = add_unit(editor, "litre")
    for (chain, length) in [("a", 51), ("b", 50)] {
      for i in 1..=length {
        _ = add_unit(editor, "{chain}{i}")
        smaller: Text = if i == 1 { "litre" } else { "{chain}{i - 1}" }
        expect define(editor, "{chain}{i}", "1700-01-01", "2", smaller).status() == 200
      }
    }

    expect convert("3", "a50", "b50", "1700-01-01").text_at("quantity") == "3"
    expect convert("3", "a51", "b49", "1700-01-01").text_at("quantity") == "12"
    for (from, to) in [("a51", "b50"), ("b50", "a51")] {
      refusal = convert("3", from, to, "1700-01-01")
      expect refusal.status() == 422 and refusal.text_at("error") == "too_far"
    }
  })
}

test "no result is too large to convert back" {
  with_server(() => {
    add_measures(log_in("admin"))
    largest = "1" + "0".repeat(4998)
    pints = convert(largest, "bushel", "pint", "1700-01-01").text_at("quantity")
    expect pints.size == 5000
    expect convert(pints, "pint", "bushel", "1700-01-01").text_at("quantity") == largest
    expect convert("{largest}0", "bushel", "pint", "1700-01-01").text_at("error") == "too_large"
    expect convert("1/{largest}0", "pint", "bushel", "1700-01-01").text_at("error") == "too_large"
  })
}

test "a factor is remembered, for other quantities and days, and through unrelated edits" {
  with_server(() => {
    editor = log_in("admin")
    add_measures(editor)
    first = bushel_derived_at()
    expect define(editor, "gallon", "1826-01-01", "9/2", "litre").status() == 200
    expect define(editor, "pint", "1800-01-01", "1", "bushel").status() == 409
    expect bushel_derived_at() == first
    expect convert("7", "bushel", "litre", "1825-12-31").text_at("derived_at") == first
  })
}

test "a factor is worked out again after a restart" {
  with_server(() => {
    add_french_measures(log_in("admin"))
    first = convert("1", "toise", "metre", "1820-01-01").text_at("derived_at")
    wait(1m)
    expect convert("1", "toise", "metre", "1820-01-01").text_at("derived_at") == first

    start([])
    again = convert("1", "toise", "metre", "1820-01-01")
    expect again.text_at("derived_at") > first and again.text_at("quantity") == "2"
  })
}

test "a factor is never served again once a unit that it depends on is redefined" {
  with_server(() => {
    editor = log_in("admin")
    add_measures(editor)
    var seen = Set.of([bushel_derived_at()])

    // Only the first of these gives the factor a new value, and the second gives the old one back.
    for (id, start_day, factor, unit, expected) in [
      ("pint", "1800-01-01", "1/2", "litre", "32"),
      ("pint", "1800-01-01", "11/20", "litre", "176/5"),
      ("pint", "1900-01-01", "3", "litre", "176/5"),
      ("bushel", "1826-01-01", "9", "gallon", "176/5"),
    ] {
      expect define(editor, id, start_day, factor, unit).status() == 200
      seen.add(bushel_derived_at())
      expect convert("1", "bushel", "litre", "1810-01-01").text_at("factor") == expected
    }

    expect withdraw(editor, "pint", "1900-01-01").status() == 204
    seen.add(bushel_derived_at())
    expect seen.size == 6

    expect withdraw(editor, "pint", "1800-01-01").status() == 204
    expect convert("1", "bushel", "litre", "1810-01-01").text_at("error") == "unrelated"
  })
}

test "conversions that race with a correction don't bring the old factor back" {
  with_server(() => {
    editor = log_in("admin")
    add_measures(editor)
    seen = simulate(only: [], () => tasks.map_index(4, i => {
      if i == 0 {
        expect define(editor, "pint", "1800-01-01", "1/2", "litre").status() == 200
      }

      convert("1", "bushel", "litre", "1810-01-01").text_at("factor")
    }))

    expect seen[0] == "32" and seen.all(factor => factor == "32" or factor == "176/5")
    expect convert("1", "bushel", "litre", "1810-01-01").text_at("factor") == "32"
  })
}
