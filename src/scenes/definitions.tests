// Adding, correcting and withdrawing definitions, and the start that names one in a path.
import tasks
import server/scenarios { Reply, TestClient, anonymous }
import ./measures { add_french_measures, add_measures, add_pint, add_units }
import ./service {
  add_unit, bad_field, convert, define, definitions_of, if_match, log_in, move, refused_edit,
  restart_after_power_loss, unknown_field, with_server, withdraw,
}

with scenarios

test "editors add, correct and withdraw definitions, in any order" {
  with_server(() => {
    editor = log_in("admin")
    add_measures(editor)
    corrected = define(editor, "bushel", "1696-03-25", "125/2", "pint")
    expect corrected.json_at("definitions.0")
      == `{"start":"1696-03-25","until":"1826-01-01","factor":"125/2","unit":"pint"}`
    expect corrected.json_at("definitions.1")
      == `{"start":"1826-01-01","until":null,"factor":"8","unit":"gallon"}`

    expect withdraw(editor, "bushel", "1826-01-01").status() == 204
    expect withdraw(editor, "bushel", "1826-01-01").status() == 404
    expect editor.put("/units/bushel", `{"name":"Bushel","region":"Kent"}`).status() == 200
    restart_after_power_loss()
    expect definitions_of("bushel").json_at("definitions")
      == `[{"start":"1696-03-25","until":null,"factor":"125/2","unit":"pint"}]`
  })
}

test "a refused definition says why, and changes nothing" {
  with_server(() => {
    editor = log_in("admin")
    add_measures(editor)
    expect define(anonymous(), "litre", "1700-01-01", "2", "pint").status() == 401
    expect withdraw(anonymous(), "pint", "1800-01-01").status() == 401
    expect define(editor, "peck", "1700-01-01", "2", "pint").status() == 404
    expect bad_field(define(editor, "litre", "1700-02-29", "2", "pint")) == "start"
    expect define(editor, "litre", "1700-01-01", "2", "peck").text_at("error") == "unknown_unit"
    for factor in ["0", "-2", "1/0", "two", "1" + "0".repeat(40)] {
      expect define(editor, "litre", "1700-01-01", factor, "pint").text_at("field") == "factor"
    }

    noted = `{"factor":"2","unit":"pint","note":"a guess"}`
    expect unknown_field(editor.put("/units/litre/definitions/1700-01-01", noted)) == "note"

    looping = define(editor, "litre", "1700-01-01", "1/36", "bushel")
    expect looping.status() == 409 and looping.text_at("error") == "loop"
    expect looping.text_at("date") == "1800-01-01"
    expect definitions_of("litre").int_at("definitions.size") == 0
  })
}

test "a withdrawal that would make a loop is refused, and changes nothing" {
  with_server(() => {
    editor = log_in("admin")
    add_measures(editor)

    // From 1826 the bushel no longer rests on the pint, so the pint may come to rest on the bushel.
    expect define(editor, "pint", "1850-01-01", "1/64", "bushel").status() == 200
    refusal = refused_edit("bushel", () => withdraw(editor, "bushel", "1826-01-01"))
    expect refusal.status() == 409 and refusal.text_at("error") == "loop"
    expect refusal.text_at("date") == "1850-01-01"
    expect convert("8", "pint", "gallon", "1850-01-01").text_at("quantity") == "1"

    expect withdraw(editor, "pint", "1850-01-01").status() == 204
    expect withdraw(editor, "bushel", "1826-01-01").status() == 204
  })
}

test "a unit's 201st definition is refused, until another is withdrawn" {
  set_time_limit(2m)
  with_server(() => {
    editor = log_in("admin")
    add_units(editor, ["gill", "pint"])
    for year in 1601..=1800 {
      expect define(editor, "gill", "{year}-01-01", "1/4", "pint").status() == 200
    }

    refusal = refused_edit("gill", () => define(editor, "gill", "1801-01-01", "1/5", "pint"))
    expect refusal.status() == 409 and refusal.text_at("error") == "too_many_definitions"

    expect define(editor, "gill", "1800-01-01", "1/3", "pint").int_at("definitions.size") == 200
    expect withdraw(editor, "gill", "1601-01-01").status() == 204
    expect define(editor, "gill", "1801-01-01", "1/5", "pint").int_at("definitions.size") == 200
  })
}

test "when three editors each add one link of a loop at once, just one is refused" {
  with_server(() => {
    editor = log_in("admin")
    for i in 0..3 { _ = add_unit(editor, "u{i}") }
    statuses = simulate(only: [], () => tasks.map_index(3, i => {
      define(editor, "u{i}", "170{i}-01-01", "2", "u{(i + 1) % 3}").status()
    }))

    expect statuses.sorted() == [200, 200, 409]
  })
}

test "of a withdrawal and a definition that make a loop together, just one is refused" {
  with_server(() => {
    editor = log_in("admin")
    add_measures(editor)
    statuses = simulate(only: [], () => tasks.map_index(2, i => {
      if i == 0 { return withdraw(editor, "bushel", "1826-01-01").status() }

      define(editor, "pint", "1850-01-01", "1/64", "bushel").status()
    }))

    expect statuses == [204, 409] or statuses == [409, 200]
    expected = if statuses[0] == 204 { "176/5" } else { "454609/12500" }
    expect convert("1", "bushel", "litre", "1850-01-01").text_at("quantity") == expected
  })
}

fn add_gill_definition(editor: TestClient, i: Int) -> Reply {
  define(editor, "gill", "170{i}-01-01", "1/{i + 2}", "pint")
}

// This runs many times, with a crash, a power loss, a full disk or a failed sync at each step.
test "whatever fails, an acknowledged definition is kept, and conversions follow what was kept" {
  with_server(() => {
    editor = log_in("admin")
    add_units(editor, ["gill", "pint"])
    _ = define(editor, "gill", "1600-01-01", "1", "pint")
    expect convert("1", "gill", "pint", "1800-01-01").text_at("quantity") == "1"
    replies = simulate(() => tasks.map_index(3, i => add_gill_definition(editor, i)))

    saved = definitions_of("gill")
    for i, reply in replies {
      if reply.end is :status(200) { expect saved.contains("170{i}-01-01") }
    }

    latest = saved.text_at("definitions.{saved.int_at("definitions.size") - 1}.factor")
    expect convert("1", "gill", "pint", "1800-01-01").text_at("quantity") == latest

    // An editor who got no reply sends the definition again.
    for i in 0..3 { expect add_gill_definition(editor, i).status() == 200 }
    expect definitions_of("gill").int_at("definitions.size") == 4
  })
}

// Sends a PUT, a PATCH and a DELETE to one of the pint's starts.
fn edit_pint_at(editor: TestClient, start_day: Str) -> List<Reply> {
  [
    define(editor, "pint", start_day, "0.56", "litre"),
    move(editor, "pint", start_day, "1751-01-01"),
    withdraw(editor, "pint", start_day),
  ]
}

test "an editor whose start isn't a day is shown how to write one" {
  with_server(() => {
    editor = log_in("admin")
    add_pint(editor)
    before = definitions_of("pint").body
    for start_day in ["1750", "1700-02-29", "01%2F05%2F1825"] {
      for refusal in edit_pint_at(editor, start_day) {
        expect bad_field(refusal) == "start" and refusal.text_at("message").contains("1826-01-01")
      }

      expect edit_pint_at(anonymous(), start_day).all(reply => reply.status() == 401)
    }

    missing = withdraw(editor, "pint", "1750-01-01")
    expect missing.status() == 404 and missing.text_at("error") == "not_found"
    expect definitions_of("pint").body == before
  })
}

test "a start with a bare slash is no route's, and one with a control character is an odd path" {
  with_server(() => {
    editor = log_in("admin")
    add_french_measures(editor)
    slashed = define(editor, "toise", "1812/02/12", "2", "metre")
    expect slashed.status() == 404 and slashed.text_at("error") == "no_route"
    odd = define(editor, "toise", "1812-02-12%0A", "2", "metre")
    expect odd.status() == 400 and odd.text_at("error") == "odd_path"
  })
}

type Century = Int where 0 <= it <= 99

type MonthNumber = Int where 0 <= it <= 13

type DayNumber = Int where 0 <= it <= 32

test "a start is taken if it's a day, and otherwise named before anything else that's wrong" (
  century: Century,
  month: MonthNumber,
  day: DayNumber,
  letter: Char,
) {
  with_server(() => {
    editor = log_in("admin")
    add_units(editor, ["pint", "litre"])
    (yyyy, mm, dd) = ("{century.zero_pad(2)}00", month.zero_pad(2), day.zero_pad(2))
    var mistyped: List<Text> = [
      yyyy,
      "{yyyy}-{mm}",
      "{yyyy}{mm}{dd}",
      "{dd}-{mm}-{yyyy}",
      "{yyyy}/{mm}/{dd}",
    ]

    // The library refuses an ASCII control character anywhere in a path, before it looks for a
    // route.
    if Int(letter) >= 32 and Int(letter) != 127 { mistyped.push("{yyyy}-{mm}-{dd}{letter}") }

    february = if century % 4 == 0 { 29 } else { 28 }
    if 1 <= day <= [0, 31, february, 31, 30, 31, 30, 31, 31, 30, 31, 30, 31, 0][month] {
      expect edit_pint_at(editor, "{yyyy}-{mm}-{dd}").map(reply => reply.status())
        == [200, 200, 404]
    } else {
      mistyped.push("{yyyy}-{mm}-{dd}")
    }

    for text in mistyped {
      start_day = text.percent_encode()
      expect edit_pint_at(editor, start_day).all(reply => bad_field(reply) == "start")
      for method in ["PUT", "PATCH", "DELETE"] {
        worse =
          if_match(editor, `"old"`).call(method, "/units/gill/definitions/{start_day}", `{"a":1}`)
        expect bad_field(worse) == "start"
      }
    }
  })
}
