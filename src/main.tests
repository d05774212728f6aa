// These run the real server on a simulated network, disk and clock.
import json
import tasks
import time
import server/access_test { Customer }
import server/request_search
import server/scenarios { Reply, TestClient, anonymous }
import ./model { Edit, Entry, Line, Model, Name }
import ./scenes/measures { add_measures }
import ./scenes/record_calls { convert_record, entry }
import ./scenes/service {
  add_unit, convert, credentials, define, definitions_of, if_match, log_in, move,
  restart_after_power_loss, tag_of, with_server, withdraw,
}

with scenarios

test "a refusal's values are in its message, and are fields too" (limit: Int, day: time.Date) {
  refusal = error.with_sentence(
    error.conflict(code: "full"),
    `On {date} the limit of {limit} was reached. Remove one of the {limit}.`,
    [("limit", "{limit}"), ("date", "{day}")],
  )

  message = "On {day} the limit of {limit} was reached. Remove one of the {limit}."
  expected = json.object().put("error", "full").put("message", message)
  expect body_with_sentence(refusal)
    == expected.put("limit", "{limit}").put("date", "{day}").finish()
}

fn send_edit(editor: TestClient, change: Edit) -> Reply {
  match change {
    :define(entry) => {
      factor = "{entry.numerator}/{entry.denominator}"
      define(editor, entry.unit.name, "1700-01-0{entry.start}", factor, entry.of.name)
    }
    :withdraw(unit, day) => withdraw(editor, unit.name, "1700-01-0{day}")
    :move(unit, day, new_day) => move(editor, unit.name, "1700-01-0{day}", "1700-01-0{new_day}")
  }
}

fn expect_same_factors(expected: Model, from: Name) {
  for to in Name.all {
    for day in 1..=5 {
      reply = convert("1", from.name, to.name, "1700-01-0{day}")
      match expected.factor(from, to, day) {
        some(factor) => expect reply.text_at("quantity") == factor
        none => expect reply.text_at("error") == "unrelated"
      }
    }
  }
}

// The conversions after each edit also fill the cache, so a stale factor would show after the next.
test "edits and conversions agree with a plain model" (edits: [Edit; 18], watched: Name) {
  set_time_limit(5m)
  with_server(() => {
    editor = log_in("admin")
    for name in Name.all { _ = add_unit(editor, name.name) }
    var expected = Model {}
    for change in edits {
      expect send_edit(editor, change).status() == expected.apply(change)
      expect_same_factors(expected, watched)
      for name in Name.all {
        listed = definitions_of(name.name).json_at("definitions")
        expect listed == expected.listing(name)
      }
    }
  })
}

// Generated moves seldom find a definition, so this tries every move of each one that was made.
test "every move agrees with a plain model" (entries: [Entry; 8]) {
  set_time_limit(5m)
  with_server(() => {
    editor = log_in("admin")
    for name in Name.all { _ = add_unit(editor, name.name) }
    var expected = Model {}
    for each_entry in entries {
      expect send_edit(editor, :define(each_entry)).status() == expected.apply(:define(each_entry))
    }

    for made in copy expected.entries {
      for day in 2..=4 {
        // An accepted move is undone, so that the next starts from the same definitions.
        for change in [
          Edit.move(made.unit, made.start, day),
          Edit.move(made.unit, day, made.start),
        ] {
          expect send_edit(editor, change).status() == expected.apply(change)
          listed = definitions_of(made.unit.name).json_at("definitions")
          expect listed == expected.listing(made.unit)
        }
      }
    }
  })
}

// How many changes ago an editor read a unit's definitions.
type Age = Int where 0 <= it <= 2

test "a tagged edit is made as any other if its unit is unchanged, and otherwise never" (
  edits: [(Edit, Age); 24],
) {
  set_time_limit(5m)
  with_server(() => {
    editor = log_in("admin")
    for name in Name.all { _ = add_unit(editor, name.name) }

    // Each unit's tags, earliest first, with one more for each change.
    var expected = Model {}, given = Name.all.map(name => List.filled(1, tag_of(name.name)))
    for (change, age) in edits {
      edit tags = given[Int(change.unit())]
      sent = max(tags.size - 1 - age, 0)
      reply = send_edit(if_match(editor, tags[sent]), change)
      expect reply.status() == if sent == tags.size - 1 { expected.apply(change) } else { 412 }

      is_unmoved = change is :move(_, day, new_day) and day == new_day
      now = tag_of(change.unit().name)
      if reply.status() == 200 { expect reply.header("etag") == now }
      if reply.status() < 300 and not is_unmoved {
        expect not tags.has(now)
        tags.push(now)
      }

      for name in Name.all {
        listed = definitions_of(name.name)
        expect listed.json_at("definitions") == expected.listing(name)
        expect listed.header("etag") == given[Int(name)].last()
      }
    }
  })
}

fn line_entry(line: Line) -> Text {
  amounts = line.shares.map(share => "{share.halves}/2 {share.id()}")
  entry("1700-01-0{line.first_day()}/1700-01-0{line.last_day()}", amounts.join(", "))
}

test "records agree with a plain model after each edit" (edits: [Edit; 18], lines: [Line; 3]) {
  set_time_limit(5m)
  with_server(() => {
    editor = log_in("admin")
    for name in Name.all { _ = add_unit(editor, name.name) }
    var expected = Model {}
    for change in edits {
      expect send_edit(editor, change).status() == expected.apply(change)
      for to in Name.all {
        expect convert_record(to.name, lines.map(line_entry), "1").body
          == expected.record(lines, to)
      }
    }
  })
}

test "whatever fails, the other acknowledged edits are kept, and a refused one never is" {
  with_server(() => {
    editor = log_in("admin")
    add_measures(editor)
    expect convert("1", "bushel", "litre", "1900-01-01").text_at("quantity") == "454609/12500"
    replies = simulate(() => tasks.map_index(4, i => match i {
      0 => withdraw(editor, "bushel", "1826-01-01")
      1 => define(editor, "litre", "1900-01-01", "2", "pint")
      2 => add_unit(editor, "peck")
      else => editor.put("/units/pint", `{"name":"Corn pint","region":"Kent"}`)
    }))

    // The conversion was remembered before the withdrawal, which may have been saved with no reply.
    is_withdrawn = not definitions_of("bushel").contains("gallon")
    expect convert("1", "bushel", "litre", "1900-01-01").text_at("quantity")
      == if is_withdrawn { "176/5" } else { "454609/12500" }

    restart_after_power_loss()
    if replies[0].end is :status(204) {
      expect is_withdrawn and not definitions_of("bushel").contains("gallon")
    }

    expect definitions_of("litre").int_at("definitions.size") == 0
    if replies[2].end is :status(201) { expect anonymous().get("/units/peck").status() == 200 }
    if replies[3].end is :status(200) {
      expect anonymous().get("/units/pint").text_at("name") == "Corn pint"
    }

    expect convert("20", "pint", "litre", "1900-01-01").text_at("quantity") == "11"
  })
}

// Makes an editor, and sends one request that works to each route that's hard to guess one for.
fn set_up_editor(name: Str) -> Customer {
  admin = log_in("admin")
  _ = admin.post("/editors", credentials(name))
  spare_id = admin.post("/editors", credentials("{name}-spare")).text_at("id")
  editor = log_in(name)
  (pint, gill) = ("{name}-pint", "{name}-gill")
  for id in [pint, gill] { _ = add_unit(editor, id) }
  for start_day in ["1700-01-01", "1800-01-01"] { _ = define(editor, gill, start_day, "1/4", pint) }
  _ = withdraw(editor, gill, "1800-01-01")
  _ = move(editor, gill, "1700-01-01", "1701-01-01")
  _ = editor.get("/convert?quantity=1&from={gill}&to={pint}&date=1750-01-01")
  _ = editor.post(
    "/convert/record",
    "\{\"to\":\"{pint}\",\"entries\":[{entry("1690/1750", "1 {gill}")}]}",
  )
  change =
    json.object().put("old_password", "{name}-spare password").put("password", "a new secret")
  _ = log_in("{name}-spare").post("/password", change.finish())
  _ = admin.delete("/editors/{spare_id}")
  Customer { people: [editor], staff: [admin], staff_only: ["/editors/*"] }
}

// Editors share all of the units, so this only tests the admin's routes and forged credentials.
test "each route refuses those who may not use it" {
  set_time_limit(5m)
  access_test.run(with_server, set_up_editor, [
    :shared("/units/*"),
    :shared("/convert"),
    :shared("/convert/record"),
  ])
}

test "no sequence of requests breaks a rule, panics or gets a 500" (seed: request_search.Seed) {
  request_search.run(with_server, seed, set_up_editor)
}
