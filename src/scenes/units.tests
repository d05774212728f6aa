// Adding, listing and renaming units.
import json
import server/scenarios { anonymous }
import ./measures { add_units }
import ./service {
  add_unit, bad_field, log_in, restart_after_power_loss, unknown_field, with_server,
}

with scenarios

test "a unit outlasts a power failure, and its id can't be used again" {
  with_server(() => {
    editor = log_in("admin")
    created = add_unit(editor, "pint")
    expect created.status() == 201
    expect created.body == `{"id":"pint","name":"pint","region":"Kent"}`

    restart_after_power_loss()
    expect add_unit(editor, "pint").text_at("error") == "taken"
  })
}

test "a unit needs an editor, a plain id and a name" {
  with_server(() => {
    editor = log_in("admin")
    expect add_unit(anonymous(), "pint").status() == 401
    expect add_unit(editor, "Pint/2").text_at("field") == "id"
    expect editor.post("/units", `{"id":"pint","name":" ","region":"Kent"}`).text_at("field")
      == "name"
  })
}

test "a unit can't have an unknown field" {
  with_server(() => {
    noted = `{"id":"pied","name":"Pied du roi","region":"Paris","note":"a sixth of a toise"}`
    expect unknown_field(log_in("admin").post("/units", noted)) == "note"
    expect anonymous().get("/units/pied").status() == 404
  })
}

test "anyone can list the units, a page at a time" {
  with_server(() => {
    editor = log_in("admin")
    add_units(editor, ["pint", "bushel", "litre"])

    first = anonymous().get("/units?limit=2")
    expect first.int_at("units.size") == 2
    expect first.text_at("units.0.id") == "bushel" and first.text_at("units.1.id") == "litre"
    second = anonymous().get("/units?limit=2&cursor={first.text_at("next")}")
    expect second.body == `{"units":[{"id":"pint","name":"pint","region":"Kent"}],"next":null}`
  })
}

test "a page has 1 to 200 units" {
  with_server(() => {
    expect anonymous().get("/units?limit=200").status() == 200
    for limit in [0, 201] {
      expect bad_field(anonymous().get("/units?limit={limit}")) == "limit"
    }
  })
}

test "an editor corrects a unit's name and region" {
  with_server(() => {
    editor = log_in("admin")
    labels = `{"name":"Scots pint","region":"Stirling"}`
    expect editor.put("/units/pint", labels).status() == 404
    expect anonymous().get("/units/pint").status() == 404

    _ = add_unit(editor, "pint")
    expect anonymous().put("/units/pint", labels).status() == 401
    expect editor.put("/units/pint", labels).status() == 200
    shown = anonymous().get("/units/pint")
    expect shown.text_at("name") == "Scots pint" and shown.text_at("region") == "Stirling"
  })
}

fn labels_named(name: Str) -> Text {
  json.object().put("name", name).put("region", "Paris").finish()
}

test "a name has at most 200 characters, and a body at most 65,536 bytes" {
  with_server(() => {
    editor = log_in("admin")
    add_units(editor, ["toise"])
    expect editor.put("/units/toise", labels_named("é".repeat(200))).status() == 200
    expect bad_field(editor.put("/units/toise", labels_named("é".repeat(201)))) == "name"
    expect editor.put("/units/toise", labels_named("Toise").pad_end(65_536)).status() == 200
    expect editor.put("/units/toise", labels_named("Toise").pad_end(65_537)).status() == 413
  })
}
