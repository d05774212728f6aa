// Converting a whole record: its readings, its total, and what's refused.
import json
import tasks
import server/scenarios { anonymous }
import ./measures { add_french_measures, add_pint, add_tithe_measures }
import ./record_calls { convert_record, entry, number_at, readings_at, total_of }
import ./service { bad_field, define, log_in, unknown_field, with_server }

with scenarios

const tithe = "3 quarter, 2 bushel, 1 peck"

test "anyone converts a record, and is told the definitions that were used" {
  with_server(() => {
    add_tithe_measures(log_in("admin"))
    expect convert_record("litre", [entry("1712-09-29", tithe)]).body
      == `{"unit":"litre","entries":[{"readings":[{"start":"1712-09-29","until":"1712-09-30",`
        + `"quantity":"924","decimal":"924.00","definitions":[`
        + `{"id":"bushel","start":"1696-03-25","factor":"4","unit":"peck"},`
        + `{"id":"peck","start":"1600-01-01","factor":"16","unit":"pint"},`
        + `{"id":"pint","start":"1600-01-01","factor":"11/20","unit":"litre"},`
        + `{"id":"quarter","start":"1600-01-01","factor":"8","unit":"bushel"}]}]}],`
        + `"total":{"low":{"quantity":"924","decimal":"924.00"},`
        + `"high":{"quantity":"924","decimal":"924.00"},"left_out":[],"unit_changed":false}}`
  })
}

test "an entry has a reading for each set of definitions, and the total has their bounds" {
  with_server(() => {
    add_tithe_measures(log_in("admin"))
    litres = convert_record("litre", [entry("1712-09-29", tithe), entry("1825", "1 bushel")])
    expect readings_at(litres, 1) == [
      "1825-01-01 1825-05-01: 176/5 (35.20) bushel@1696 peck@1600 pint@1600",
      "1825-05-01 1826-01-01: 4544/125 (36.35) bushel@1696 peck@1600 pint@1825",
    ]
    expect total_of(litres) == "4796/5 (959.20) to 120044/125 (960.35) without []"

    bushels = convert_record("bushel", [entry("1824-09-29/1825-05", "44 litre")])
    expect readings_at(bushels, 0) == [
      "1824-09-29 1825-05-01: 5/4 (1.25) bushel@1696 peck@1600 pint@1600",
      "1825-05-01 1825-06-01: 1375/1136 (1.21) bushel@1696 peck@1600 pint@1825",
    ]
    expect total_of(bushels) == "1375/1136 (1.21) to 5/4 (1.25) without []"
  })
}

test "1811-12 is a month, and 1811/1812 is two years" {
  with_server(() => {
    add_french_measures(log_in("admin"))
    expect readings_at(convert_record("metre", [entry("1811-12", "1 toise")]), 0)
      == ["1811-12-01 1812-01-01: 27000/13853 (1.95) toise@1799"]

    years = convert_record("metre", [entry("1811/1812", "1 toise")])
    expect readings_at(years, 0) == [
      "1811-01-01 1812-02-12: 27000/13853 (1.95) toise@1799",
      "1812-02-12 1813-01-01: 2 (2.00) toise@1812",
    ]
    expect total_of(years) == "27000/13853 (1.95) to 2 (2.00) without []"
  })
}

test "a reading only has the definitions up to where the chains meet" {
  with_server(() => {
    add_tithe_measures(log_in("admin"))
    reply = convert_record("pint", [
      entry("1825", "1 bushel"),
      entry("1824-02", "1 bushel, -1/2 peck"),
      entry("9999", "2 pint"),
    ])
    expect readings_at(reply, 0) == ["1825-01-01 1826-01-01: 64 (64.00) bushel@1696 peck@1600"]
    expect readings_at(reply, 1) == ["1824-02-01 1824-03-01: 56 (56.00) bushel@1696 peck@1600"]
    expect reply.json_at("entries.2.readings")
      == `[{"start":"9999-01-01","until":null,"quantity":"2","decimal":"2.00","definitions":[]}]`
    expect total_of(reply) == "122 (122.00) to 122 (122.00) without []"
  })
}

test "an entry that can't be converted says why and when, and the rest are still answered" {
  with_server(() => {
    add_tithe_measures(log_in("admin"))
    reply = convert_record("litre", [
      entry("1696", "1 peck, 1 bushel"),
      entry("1700", "1 bushell"),
      entry("1700", "1 peck"),
    ])
    expect reply.status() == 200
    expect reply.json_at("entries.0.readings.0")
      == `{"start":"1696-01-01","until":"1696-03-25","error":"unrelated","unit":"bushel"}`
    expect readings_at(reply, 0)[1..]
      == ["1696-03-25 1697-01-01: 44 (44.00) bushel@1696 peck@1600 pint@1600"]
    expect readings_at(reply, 1) == ["1700-01-01 1701-01-01: unknown_unit bushell"]
    expect readings_at(reply, 2) == ["1700-01-01 1701-01-01: 44/5 (8.80) peck@1600 pint@1600"]
    expect total_of(reply) == "44/5 (8.80) to 44/5 (8.80) without [1,2]"

    for unit in ["", "Winchester Bushel", "é".repeat(64)] {
      unknown = convert_record("litre", [entry("1700", "1 {unit}")])
      expect readings_at(unknown, 0) == ["1700-01-01 1701-01-01: unknown_unit {unit}"]
      expect total_of(unknown) == "0 (0.00) to 0 (0.00) without [1]"
    }
  })
}

test "an amount of 0 still needs its definitions, and lists them" {
  with_server(() => {
    add_french_measures(log_in("admin"))
    expect readings_at(convert_record("metre", [entry("1820", "0 toise")]), 0)
      == ["1820-01-01 1821-01-01: 0 (0.00) toise@1812"]

    too_early = convert_record("metre", [entry("1790", "0 toise")])
    expect readings_at(too_early, 0) == ["1790-01-01 1791-01-01: unrelated toise"]
    expect too_early.json_at("total.left_out") == "[1]"
  })
}

test "each decimal is rounded from its own exact quantity" {
  with_server(() => {
    add_tithe_measures(log_in("admin"))
    pints = convert_record("litre", List.filled(3, entry("1700", "1 pint")), "1")
    for i in 0..3 {
      expect number_at(pints, "entries.{i}.readings.0") == "11/20 (0.6)"
    }

    expect total_of(pints) == "33/20 (1.7) to 33/20 (1.7) without []"

    for (amount, places, shown) in [
      ("-1 pint", "1", "-11/20 (-0.6)"),
      ("-1/2 pint", "0", "-11/40 (0)"),
      ("1/3 pint", "20", "11/60 (0.18333333333333333333)"),
    ] {
      reply = convert_record("litre", [entry("1700", amount)], places)
      expect number_at(reply, "entries.0.readings.0") == shown
    }
  })
}

test "a total says that its unit changed, even if the change was far down the chain" {
  with_server(() => {
    add_tithe_measures(log_in("admin"))
    entries = [entry("1700", "100 pint"), entry("1900", "100 pint")]
    for (to, sum, is_changed) in [
      ("pint", "200 (200.00)", true),
      ("bushel", "25/8 (3.13)", true),
      ("litre", "559/5 (111.80)", false),
    ] {
      reply = convert_record(to, entries)
      expect total_of(reply) == "{sum} to {sum} without []"
      expect reply.json_at("total.unit_changed") == "{is_changed}"
    }
  })
}

test "whether a total's unit changed goes by just the days that it counts" {
  with_server(() => {
    add_pint(log_in("admin"))
    early = entry("1700", "100 pint")
    cases: List<(List<Text>, Bool, Str)> = [
      ([early, entry("1800/1825-04-30", "100 pint")], false, "[]"),
      ([early, entry("1800/1825-05-01", "100 pint")], true, "[]"),
      ([entry("1599/1600", "1 pint")], true, "[]"),
      ([early, entry("1900", "1 bushell")], false, "[2]"),
      ([entry("1700/1900", "1 bushell")], false, "[1]"),
      ([entry("1900", "1 pint"), early], true, "[]"),
      ([entry("1825-05-01/9999", "1 pint")], false, "[]"),
      ([entry("1825-04-30/9999", "1 pint")], true, "[]"),
    ]
    for (entries, is_changed, left_out) in cases {
      reply = convert_record("pint", entries)
      expect reply.json_at("total.unit_changed") == "{is_changed}"
      expect reply.json_at("total.left_out") == left_out
    }
  })
}

test "a record is converted by the latest edits" {
  with_server(() => {
    editor = log_in("admin")
    add_tithe_measures(editor)
    expect define(editor, "bushel", "1712-07-01", "64", "pint").status() == 200
    expect readings_at(convert_record("litre", [entry("1712", "1 bushel")]), 0) == [
      "1712-01-01 1712-07-01: 176/5 (35.20) bushel@1696 peck@1600 pint@1600",
      "1712-07-01 1713-01-01: 176/5 (35.20) bushel@1712 pint@1600",
    ]

    expect define(editor, "pint", "1600-01-01", "0.56", "litre").status() == 200
    corrected = convert_record("litre", [entry("1712", "1 bushel")])
    expect readings_at(corrected, 0) == [
      "1712-01-01 1712-07-01: 896/25 (35.84) bushel@1696 peck@1600 pint@1600",
      "1712-07-01 1713-01-01: 896/25 (35.84) bushel@1712 pint@1600",
    ]
    expect corrected.text_at("entries.0.readings.0.definitions.2.factor") == "14/25"
    expect corrected.text_at("entries.0.readings.1.definitions.1.factor") == "14/25"
  })
}

test "a record that races with a correction is all from before it, or all from after" {
  with_server(() => {
    editor = log_in("admin")
    add_tithe_measures(editor)
    entries = List.filled(20, entry("1825", tithe))
    before = convert_record("litre", entries).body
    seen = simulate(only: [], () => tasks.map_index(4, i => {
      if i == 0 {
        expect define(editor, "peck", "1600-01-01", "15", "pint").status() == 200
      }

      convert_record("litre", entries).body
    }))

    after = convert_record("litre", entries).body
    expect after.count(`"factor":"15"`) == 40 and seen[0] == after
    expect seen.all(body => body == before or body == after)
  })
}

// A malformed record is refused as that, even if it's to a unit that isn't stored.
test "a refused record names the part that's wrong" {
  with_server(() => {
    add_tithe_measures(log_in("admin"))
    (to, sound) = (each("litre", "gallon"), entry("1712", tithe))
    for date in ["1700-02-29", "1712-13", "712", "1713/1712"] {
      expect bad_field(convert_record(to, [sound, entry(date, tithe)])) == "entries[1].date"
    }

    for quantity in ["1/0", "9".repeat(41), "-1/{"9".repeat(41)}", "0.{"9".repeat(40)}", "two"] {
      expect bad_field(convert_record(to, [sound, entry("1712", "{tithe}, {quantity} pint")]))
        == "entries[1].amounts[3].quantity"
    }

    for count in [0, 1001] {
      expect bad_field(convert_record(to, List.filled(count, sound))) == "entries"
    }

    for (written, field) in [
      (`{"date":"1712","amounts":[]}`, "amounts"),
      (entry("1712", "1 pint, ".repeat(10) + "1 pint"), "amounts"),
      (`{"date":1712,"amounts":[{"quantity":"1","unit":"pint"}]}`, "date"),
      (`{"date":"1712","amounts":[{"quantity":1,"unit":"pint"}]}`, "amounts[0].quantity"),
      (`{"date":"1712","amounts":[{"quantity":"1"}]}`, "amounts[0].unit"),
    ] {
      expect bad_field(convert_record(to, [sound, written])) == "entries[1].{field}"
    }

    for places in ["21", "-1", "2.5", `"2"`, "null"] {
      expect bad_field(convert_record(to, [sound], places)) == "places"
    }

    expect anonymous().post("/convert/record", `{"to":`).text_at("error") == "bad_request"
    unknown = convert_record("gallon", [sound])
    expect unknown.status() == 422 and unknown.text_at("error") == "unknown_unit"
    expect unknown.text_at("field") == "to"
  })
}

test "a record can't have an unknown field" {
  with_server(() => {
    add_french_measures(log_in("admin"))
    noted = `{"date":"1820","amounts":[{"quantity":"1","unit":"toise"}],"note":"a wall"}`
    expect unknown_field(convert_record("metre", [noted])) == "entries[0].note"
  })
}

test "a quantity's digits are counted in lowest terms" {
  with_server(() => {
    add_french_measures(log_in("admin"))
    ten = "1{"0".repeat(45)}/1{"0".repeat(44)}"
    expect readings_at(convert_record("metre", [entry("1820", "{ten} toise")]), 0)
      == ["1820-01-01 1821-01-01: 20 (20.00) toise@1812"]
  })
}

test "an amount's unit has at most 64 characters" {
  with_server(() => {
    add_tithe_measures(log_in("admin"))
    for unit in ["x".repeat(64), "é".repeat(64)] {
      expect readings_at(convert_record("litre", [entry("1700", "1 pint, 1 {unit}")]), 0)
        == ["1700-01-01 1701-01-01: unknown_unit {unit}"]
    }

    for unit in ["x".repeat(65), "é".repeat(65), "x".repeat(1_000_000)] {
      refusal = convert_record("litre", [entry("1700", "1 pint, 1 {unit}")])
      expect bad_field(refusal) == "entries[0].amounts[1].unit" and refusal.body.size < 1000
    }
  })
}

type TextLength = Int where 65 <= it <= 20_000

test "no long text in a record comes back in its reply" (letter: Char, length: TextLength) {
  with_server(() => {
    add_tithe_measures(log_in("admin"))

    // The bushel is unrelated until 1696, so the second amount's error has a reading of its own.
    record = `{"to":"litre","places":2,"entries":[{"date":"1600/1900","amounts":[`
      + `{"quantity":"1","unit":"bushel"},{"quantity":"2","unit":"gill"}]}]}`
    long = json.quote("{letter}".repeat(length))
    for at, text in record.split('"').list() {
      if at % 2 == 0 { continue }
      reply = anonymous().post("/convert/record", record.replace("\"{text}\"", long))
      expect reply.status() < 500 and reply.body.size < 2000
    }
  })
}

test "an entry may be just within its limits" {
  with_server(() => {
    add_tithe_measures(log_in("admin"))
    expect readings_at(convert_record("pint", [entry("1712-09-29/1712", "1 pint")]), 0)
      == ["1712-09-29 1713-01-01: 1 (1.00)"]

    nines = "9".repeat(40)
    longest = entry("1712", "{nines} pint, ".repeat(9) + "-{nines}/{nines} pint")
    expect convert_record("pint", [longest]).text_at("total.low.quantity") == "8{nines[1..]}0"
  })
}

test "a record may have 1,000 entries" {
  with_server(() => {
    editor = log_in("admin")
    add_tithe_measures(editor)
    expect define(editor, "bushel", "1712-07-01", "64", "pint").status() == 200
    expect define(editor, "pint", "1600-01-01", "0.56", "litre").status() == 200
    reply = convert_record("litre", List.filled(1000, entry("1825", tithe)))
    expect reply.int_at("entries.size") == 1000
    expect reply.body.count(`"quantity":"4704/5"`) == 1000
    expect reply.body.count(`"quantity":"23856/25"`) == 1000
    expect reply.body.count(`"until"`) == 2000
    expect total_of(reply) == "940800 (940800.00) to 954240 (954240.00) without []"
  })
}
