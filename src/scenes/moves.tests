// Moving a definition to another start.
import tasks
import server/scenarios { Reply, TestClient, anonymous }
import ./measures { add_measures, add_pint, add_tithe_measures, add_units, bushel_derived_at }
import ./record_calls { convert_record, entry, readings_at }
import ./service {
  bad_field, convert, define, definitions_of, log_in, move, refused_edit, restart_after_power_loss,
  sheet_header, size_on, unknown_field, with_server,
}

with scenarios

test "an editor moves a definition, and conversions, records, the list and the sheet show it" {
  with_server(() => {
    editor = log_in("admin")
    add_tithe_measures(editor)
    expect size_on("1825-09-29", "bushel", "litre") == "4544/125"

    moved = move(editor, "pint", "1825-05-01", "1826-01-01")
    expect moved.status() == 200
    expect moved.body
      == `{"definitions":[{"start":"1600-01-01","until":"1826-01-01","factor":"11/20","unit":"litre"},`
        + `{"start":"1826-01-01","until":null,"factor":"71/125","unit":"litre"}]}`

    expect definitions_of("pint").body == moved.body
    expect size_on("1825-09-29", "bushel", "litre") == "176/5"
    expect size_on("1825-12-31", "bushel", "litre") == "176/5"
    expect size_on("1826-01-01", "bushel", "litre") == "4544/125"
    expect readings_at(convert_record("litre", [entry("1825", "1 bushel")]), 0)
      == ["1825-01-01 1826-01-01: 176/5 (35.20) bushel@1696 peck@1600 pint@1600"]
    expect anonymous().get("/units/pint/definitions.csv").body
      == sheet_header
        + "pint,pint,Kent,1600-01-01,1826-01-01,11,20,litre\r\n"
        + "pint,pint,Kent,1826-01-01,,71,125,litre\r\n"

    again = move(editor, "pint", "1825-05-01", "1826-01-01")
    expect again.status() == 404 and again.text_at("error") == "not_found"
  })
}

test "a unit's only definition moves later or earlier, by any distance" {
  with_server(() => {
    editor = log_in("admin")
    add_tithe_measures(editor)
    expect move(editor, "bushel", "1696-03-25", "1700-01-01").status() == 200
    too_early = convert("1", "bushel", "peck", "1699-12-31")
    expect too_early.status() == 422 and too_early.text_at("error") == "unrelated"
    expect size_on("1700-01-01", "bushel", "peck") == "4"

    var current = "1700-01-01"
    for day in ["1650-01-01", "9999-12-31", "0000-01-01"] {
      expect move(editor, "bushel", current, day).status() == 200
      expect size_on(day, "bushel", "peck") == "4"
      current = day
    }
  })
}

// Gives the pint a third definition, and moves that from last to second.
fn reorder_pint(editor: TestClient) -> Reply {
  add_tithe_measures(editor)
  expect move(editor, "pint", "1825-05-01", "1826-01-01").status() == 200
  expect define(editor, "pint", "1900-01-01", "0.57", "litre").status() == 200
  move(editor, "pint", "1900-01-01", "1700-01-01")
}

test "a definition moves past another, which keeps its own start" {
  with_server(() => {
    expect reorder_pint(log_in("admin")).json_at("definitions")
      == `[{"start":"1600-01-01","until":"1700-01-01","factor":"11/20","unit":"litre"},`
        + `{"start":"1700-01-01","until":"1826-01-01","factor":"57/100","unit":"litre"},`
        + `{"start":"1826-01-01","until":null,"factor":"71/125","unit":"litre"}]`

    expect size_on("1750-01-01", "pint", "litre") == "57/100"
    expect size_on("1950-01-01", "pint", "litre") == "71/125"
  })
}

test "a move never overwrites a definition, and one to the same start changes nothing" {
  with_server(() => {
    editor = log_in("admin")
    before = reorder_pint(editor).body
    refusal = refused_edit("pint", () => move(editor, "pint", "1700-01-01", "1826-01-01"))
    expect refusal.status() == 409 and refusal.text_at("error") == "taken"

    derived_at = bushel_derived_at()
    unmoved = move(editor, "pint", "1700-01-01", "1700-01-01")
    expect unmoved.status() == 200 and unmoved.body == before
    expect definitions_of("pint").body == before and bushel_derived_at() == derived_at

    // A real move ends the factor, even if it's in another period.
    expect move(editor, "pint", "1826-01-01", "1827-01-01").status() == 200
    expect bushel_derived_at() != derived_at
  })
}

test "a mistaken move says why, and changes nothing" {
  with_server(() => {
    editor = log_in("admin")
    before = reorder_pint(editor).body
    for new_start in ["1700-02-29", "1701", "1701-02", ""] {
      expect bad_field(move(editor, "pint", "1700-01-01", new_start)) == "start"
    }

    for body in [`{}`, `{"start":null}`, `{"start":1701}`, "", "[]", `{"date":"1701-01-01"}`] {
      expect bad_field(editor.patch("/units/pint/definitions/1700-01-01", body)) == "start"
    }

    expect bad_field(move(editor, "pint", "1700", "1702-01-01")) == "start"

    // A factor that's sent along isn't silently dropped.
    extra =
      editor.patch("/units/pint/definitions/1700-01-01", `{"start":"1701-01-01","factor":"2"}`)
    expect extra.status() == 400 and extra.text_at("field") == "factor"

    for (id, start_day, new_start) in [
      ("pint", "1701-01-01", "1702-01-01"),
      ("gallon", "1700-01-01", "1702-01-01"),
      ("pint", "1701-01-01", "1701-01-01"),
      ("pint", "1701-01-01", "1826-01-01"),
    ] {
      missing = move(editor, id, start_day, new_start)
      expect missing.status() == 404 and missing.text_at("error") == "not_found"
    }

    expect move(anonymous(), "pint", "1700-01-01", "1702-01-01").status() == 401
    expect definitions_of("pint").body == before
  })
}

test "a move's body is refused for its start, however much else is wrong with it" {
  with_server(() => {
    editor = log_in("admin")
    add_pint(editor)
    path = "/units/pint/definitions/1600-01-01"

    // The library only lists a body's first 100 faults.
    others = List.filled_by(150, i => "\"note{i}\":1").join(",")
    expect bad_field(editor.patch(path, "\{{others},\"start\":\"1701\"}")) == "start"
    expect unknown_field(editor.patch(path, "\{{others},\"start\":\"1701-01-01\"}")) == "note0"
  })
}

test "a move that would make a loop is refused, and changes nothing" {
  with_server(() => {
    editor = log_in("admin")
    add_measures(editor)
    expect define(editor, "pint", "1850-01-01", "1/64", "bushel").status() == 200
    refusal = refused_edit("bushel", () => move(editor, "bushel", "1826-01-01", "1850-01-02"))
    expect refusal.status() == 409 and refusal.text_at("error") == "loop"
    expect refusal.text_at("date") == "1850-01-01"
    expect move(editor, "bushel", "1826-01-01", "1850-01-01").status() == 200
  })
}

test "a unit that has 200 definitions can have one moved" {
  set_time_limit(2m)
  with_server(() => {
    editor = log_in("admin")
    add_units(editor, ["peck", "pint"])
    for year in 1601..=1800 {
      factor = if year == 1800 { "17" } else { "16" }
      expect define(editor, "peck", "{year}-01-01", factor, "pint").status() == 200
    }

    expect move(editor, "peck", "1800-01-01", "1500-01-01").status() == 200
    for is_restarted in [false, true] {
      if is_restarted { restart_after_power_loss() }
      expect definitions_of("peck").int_at("definitions.size") == 200
      expect size_on("1600-12-31", "peck", "pint") == "17"
      expect size_on("1800-01-01", "peck", "pint") == "16"
    }
  })
}

test "of two moves that clash, just one is made" {
  with_server(() => {
    editor = log_in("admin")
    add_tithe_measures(editor)
    expect define(editor, "bushel", "1800-01-01", "36", "litre").status() == 200
    expect define(editor, "pint", "1850-01-01", "1/64", "bushel").status() == 200

    // They move the same definition, or move two to the same start, or make a loop together.
    (moves, refusal) = each<(List<(Str, Str, Str)>, Str)>(
      ([("pint", "1825-05-01", "1826-01-01"), ("pint", "1825-05-01", "1827-01-01")], "not_found"),
      ([("pint", "1825-05-01", "1700-01-01"), ("pint", "1600-01-01", "1700-01-01")], "taken"),
      ([("pint", "1850-01-01", "1830-01-01"), ("bushel", "1800-01-01", "1840-01-01")], "loop"),
    )

    replies = simulate(only: [], () => tasks.map_index(2, i => {
      (id, start_day, new_start) = moves[i]
      move(editor, id, start_day, new_start)
    }))

    winner = if replies[0].status() == 200 { 0 } else { 1 }
    expect replies[1 - winner].text_at("error") == refusal
    expect definitions_of(moves[winner].0).body == replies[winner].body
    expect replies[winner].int_at("definitions.size")
      == if moves[winner].0 == "pint" { 3 } else { 2 }
  })
}

// Each of the ways to look at the pint. Half a move would show in every one: with the definition
// gone, 1 pint would be 11/20 litre in 1900, and with it doubled there would be two readings in
// 1825.
fn view_pint(way: Int) -> Reply {
  match way {
    0 => definitions_of("pint")
    1 => anonymous().get("/units/pint/definitions.csv")
    else => convert_record("litre", [entry("1825", "1 pint"), entry("1900", "1 pint")])
  }
}

test "whatever fails, a move is seen whole or not at all, and an acknowledged one is kept" {
  with_server(() => {
    editor = log_in("admin")
    add_pint(editor)
    expect move(editor, "pint", "1825-05-01", "1826-01-01").status() == 200
    after = List.filled_by(3, way => view_pint(way).body)
    expect move(editor, "pint", "1826-01-01", "1825-05-01").status() == 200
    before = List.filled_by(3, way => view_pint(way).body)
    expect size_on("1825-09-29", "pint", "litre") == "71/125"

    replies = simulate(() => tasks.map_index(4, i => {
      if i == 3 { move(editor, "pint", "1825-05-01", "1826-01-01") } else { view_pint(i) }
    }))

    for way in 0..3 {
      seen = replies[way]
      if seen.end is :status(200) { expect seen.body == before[way] or seen.body == after[way] }
    }

    // The move may have been saved with no reply.
    for is_restarted in [false, true] {
      if is_restarted { restart_after_power_loss() }
      kept = List.filled_by(3, way => view_pint(way).body)
      expect kept == after or (kept == before and replies[3].end is not :status(200))
      expect size_on("1825-09-29", "pint", "litre")
        == if kept == after { "11/20" } else { "71/125" }
    }
  })
}
