// Tests of the service as a whole. Those of each subject are in scenes/.
import json
import tasks
import time
import server/access_test { Customer }
import server/request_search
import server/scenarios { anonymous }
import ./scenes/measures { add_measures }
import ./scenes/record_calls { entry }
import ./scenes/service {
  add_unit, convert, credentials, define, definitions_of, log_in, move, restart_after_power_loss,
  with_server, withdraw,
}

with scenarios

test "a refusal's values are in its message, and are fields too" (limit: Int, day: time.Date) {
  refusal = error.with_sentence(
    error.conflict(code: "full"),
    `On {date} the limit of {limit} was reached. Remove one of the {limit}.`,
    [("limit", "{limit}"), ("date", "{day}")],
  )

  message = "On {day} the limit of {limit} was reached. Remove one of the {limit}."
  expected = json.object().put("error", "full").put("message", message)
  expect body_with_sentence(refusal)
    == expected.put("limit", "{limit}").put("date", "{day}").finish()
}

test "whatever fails, the other acknowledged edits are kept, and a refused one never is" {
  with_server(() => {
    editor = log_in("admin")
    add_measures(editor)
    expect convert("1", "bushel", "litre", "1900-01-01").text_at("quantity") == "454609/12500"
    replies = simulate(() => tasks.map_index(4, i => match i {
      0 => withdraw(editor, "bushel", "1826-01-01")
      1 => define(editor, "litre", "1900-01-01", "2", "pint")
      2 => add_unit(editor, "peck")
      else => editor.put("/units/pint", `{"name":"Corn pint","region":"Kent"}`)
    }))

    // The conversion was remembered before the withdrawal, which may have been saved with no reply.
    is_withdrawn = not definitions_of("bushel").contains("gallon")
    expect convert("1", "bushel", "litre", "1900-01-01").text_at("quantity")
      == if is_withdrawn { "176/5" } else { "454609/12500" }

    restart_after_power_loss()
    if replies[0].end is :status(204) {
      expect is_withdrawn and not definitions_of("bushel").contains("gallon")
    }

    expect definitions_of("litre").int_at("definitions.size") == 0
    if replies[2].end is :status(201) { expect anonymous().get("/units/peck").status() == 200 }
    if replies[3].end is :status(200) {
      expect anonymous().get("/units/pint").text_at("name") == "Corn pint"
    }

    expect convert("20", "pint", "litre", "1900-01-01").text_at("quantity") == "11"
  })
}

// Makes an editor, and sends one request that works to each route that's hard to guess one for.
fn set_up_editor(name: Str) -> Customer {
  admin = log_in("admin")
  _ = admin.post("/editors", credentials(name))
  spare_id = admin.post("/editors", credentials("{name}-spare")).text_at("id")
  editor = log_in(name)
  (pint, gill) = ("{name}-pint", "{name}-gill")
  for id in [pint, gill] { _ = add_unit(editor, id) }
  for start_day in ["1700-01-01", "1800-01-01"] { _ = define(editor, gill, start_day, "1/4", pint) }
  _ = withdraw(editor, gill, "1800-01-01")
  _ = move(editor, gill, "1700-01-01", "1701-01-01")
  _ = editor.get("/convert?quantity=1&from={gill}&to={pint}&date=1750-01-01")
  _ = editor.post(
    "/convert/record",
    "\{\"to\":\"{pint}\",\"entries\":[{entry("1690/1750", "1 {gill}")}]}",
  )
  change =
    json.object().put("old_password", "{name}-spare password").put("password", "a new secret")
  _ = log_in("{name}-spare").post("/password", change.finish())
  _ = admin.delete("/editors/{spare_id}")
  Customer { people: [editor], staff: [admin], staff_only: ["/editors/*"] }
}

// Editors share all of the units, so this only tests the admin's routes and forged credentials.
test "each route refuses those who may not use it" {
  set_time_limit(5m)
  access_test.run(with_server, set_up_editor, [
    :shared("/units/*"),
    :shared("/convert"),
    :shared("/convert/record"),
  ])
}

test "no sequence of requests breaks a rule, panics or gets a 500" (seed: request_search.Seed) {
  request_search.run(with_server, seed, set_up_editor)
}
