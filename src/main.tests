// These run the real server on a simulated network, disk and clock.
import json
import server/scenarios { Reply, TestClient, anonymous, as_user, power_loss, start }

with scenarios

fn with_server(scene: fn()) {
  scenarios.run(main, settings: ["ADMIN_NAME=admin", "ADMIN_PASSWORD=admin password"], scene)
}

fn credentials(name: Str) -> Text {
  json.object().put("name", name).put("password", "{name} password").finish()
}

fn log_in(name: Str) -> TestClient {
  as_user(name).with_login(anonymous().post("/login", credentials(name)))
}

fn add_unit(editor: TestClient, id: Str) -> Reply {
  editor.post("/units", json.object().put("id", id).put("name", id).put("region", "Kent").finish())
}

test "a unit outlasts a power failure, and its id can't be used again" {
  with_server(() => {
    editor = log_in("admin")
    created = add_unit(editor, "pint")
    expect created.status() == 201
    expect created.body == `{"id":"pint","name":"pint","region":"Kent"}`

    power_loss()
    start([])
    expect add_unit(editor, "pint").text_at("error") == "taken"
  })
}

test "a unit needs an editor, a plain id and a name" {
  with_server(() => {
    editor = log_in("admin")
    expect add_unit(anonymous(), "pint").status() == 401
    expect add_unit(editor, "Pint/2").text_at("field") == "id"
    expect editor.post("/units", `{"id":"pint","name":" ","region":"Kent"}`).text_at("field")
      == "name"
  })
}

test "anyone can list the units, a page at a time" {
  with_server(() => {
    editor = log_in("admin")
    for id in ["pint", "bushel", "litre"] { _ = add_unit(editor, id) }

    first = anonymous().get("/units?limit=2")
    expect first.int_at("units.size") == 2
    expect first.text_at("units.0.id") == "bushel" and first.text_at("units.1.id") == "litre"
    second = anonymous().get("/units?limit=2&cursor={first.text_at("next")}")
    expect second.body == `{"units":[{"id":"pint","name":"pint","region":"Kent"}],"next":null}`
  })
}

test "an editor corrects a unit's name and region" {
  with_server(() => {
    editor = log_in("admin")
    labels = `{"name":"Scots pint","region":"Stirling"}`
    expect editor.put("/units/pint", labels).status() == 404
    expect anonymous().get("/units/pint").status() == 404

    _ = add_unit(editor, "pint")
    expect anonymous().put("/units/pint", labels).status() == 401
    expect editor.put("/units/pint", labels).status() == 200
    shown = anonymous().get("/units/pint")
    expect shown.text_at("name") == "Scots pint" and shown.text_at("region") == "Stirling"
  })
}

test "only an admin adds and removes editors, and what an editor entered stays" {
  with_server(() => {
    admin = log_in("admin")
    expect anonymous().post("/editors", credentials("ann")).status() == 401
    ann_id = admin.post("/editors", credentials("ann")).text_at("id")
    expect admin.get("/editors").text_at("editors.1.name") == "ann"

    ann = log_in("ann")
    expect add_unit(ann, "pint").status() == 201
    expect ann.post("/editors", credentials("bo")).status() == 403
    expect ann.get("/editors").status() == 403
    expect ann.delete("/editors/{ann_id}").status() == 403

    expect admin.delete("/editors/{ann_id}").status() == 204
    expect add_unit(ann, "bushel").status() == 401
    expect anonymous().get("/units/pint").status() == 200
  })
}

test "an editor changes their password and logs out" {
  with_server(() => {
    before = log_in("admin")
    changed =
      before.post("/password", `{"old_password":"admin password","password":"a new secret"}`)
    after = as_user("admin").with_login(changed)
    expect anonymous().post("/login", credentials("admin")).status() == 401
    expect add_unit(before, "pint").status() == 401
    expect add_unit(after, "pint").status() == 201

    expect after.post("/logout", "").status() == 204
    expect add_unit(after, "bushel").status() == 401
  })
}
